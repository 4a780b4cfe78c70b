#!/usr/bin/env python3
"""An amendment that's refused for its own fault gets the same refusal when memory is short."""
from harness import (
    PAID_ORDER, Client, Server, amendment, consume, declaration, declare_x, fill, heavy_line, longest_key,
    open_until_turned_away, part_of_x, put_request, status,
)

NO_HEADER = ("conflict", "no header has that id")
NO_ROOM = ("full", "the server has no room for more data")

LINE = put_request("o", "line", "1", ["order"])
PAYMENT = put_request("o", "payment", "1", ["invoice"])
HEADER = put_request("o", "header", "h", ["order", "invoice"], counts={"line": 1})


def refusal(client, request):
    """Returns the code and the message of a refusal, which has to change nothing."""
    before = client.stats("o")
    reply = client.call(**request)
    assert not reply["ok"], reply
    assert client.stats("o") == before
    return reply["error"], reply["message"]


def client_with_order():
    client = Client()
    client.expect_ok(**declaration("o", PAID_ORDER, timeout_ms=600_000))
    return client


def fill_to_the_brim(client):
    declare_x(client)
    count = fill(client, lambda number: part_of_x(number, 20_000))
    fill(client, lambda number: put_request("x", "a", f"{count + number}", [f"{count + number}"]))


def a_missing_header_names_heavy_sets(megabytes):
    """There's room for the lines, but not to link them."""
    with Server(megabytes):
        client = client_with_order()
        assert [status(client, heavy_line(i)) for i in range(48)] == ["held"] * 48
        header = dict(HEADER, keys=[longest_key(i, 0) for i in range(48)], counts={"line": 48})
        assert refusal(client, amendment(header)) == NO_HEADER
        assert refusal(client, header) == NO_ROOM
        assert status(client, PAYMENT) == "held"


def an_ordinary_order_is_amended():
    with Server(64):
        client = client_with_order()
        assert status(client, LINE) == status(client, PAYMENT) == "held"
        fill_to_the_brim(client)
        assert refusal(client, amendment(HEADER)) == NO_HEADER
        assert refusal(client, amendment(HEADER, keys=["order"])) == NO_HEADER

        assert refusal(client, amendment(HEADER, recipe="none"))[0] == "unknown_recipe"
        no_counts = {name: value for name, value in HEADER.items() if name != "counts"}
        for request in (amendment(no_counts), no_counts):
            assert refusal(client, request) == ("bad_request", "a part of kind header must give a count for line")
        assert refusal(client, amendment(LINE, keys=HEADER["keys"])) == ("conflict", "a part's keys can't be amended")

        good = amendment(LINE, body="x" * 1_000_000)
        assert refusal(client, good) == NO_ROOM
        consume(client, "x")
        assert status(client, good) == "held"
        assert status(client, HEADER) == "complete"


def a_closed_set_is_amended():
    with Server(64):
        client, header = client_with_order(), dict(HEADER, counts={"line": 0})
        assert status(client, PAYMENT) == "held" and status(client, header) == "complete"
        fill_to_the_brim(client)
        assert refusal(client, amendment(header, counts={"line": 1})) == ("conflict", "the part's set has closed")
        assert status(client, amendment(header)) == "duplicate"


def a_set_would_be_too_heavy():
    with Server(64):
        client, last = client_with_order(), put_request("o", "line", "16", ["k"])
        for id in range(16):
            assert status(client, put_request("o", "line", f"{id}", ["k"], body="x" * 1_000_000)) == "held"
        assert status(client, last) == "held"
        fill_to_the_brim(client)
        assert refusal(client, amendment(last, body="x" * 1_000_000))[0] == "too_large"


def the_longest_amendments_keep_their_refusals():
    """The server is as full as it gets, of both data and idle connections."""
    with Server(64):
        client = client_with_order()
        assert status(client, LINE) == status(client, PAYMENT) == "held"
        many_keys = HEADER["keys"] + [longest_key(0, j) for j in range(998)]
        requests = [
            amendment(part, recipe=recipe, **size)
            for part in (HEADER, dict(HEADER, counts={}), LINE)
            for recipe in ("o", "none")
            for size in (dict(keys=HEADER["keys"], body="x" * 1_048_000), dict(keys=many_keys, body="x" * 917_000))
        ]
        with_room = [refusal(client, request) for request in requests]
        assert {code for code, _ in with_room} == {"unknown_recipe", "bad_request", "conflict"}, with_room

        fill_to_the_brim(client)
        _crowd = open_until_turned_away()
        assert [refusal(client, request) for request in requests] == with_room


if __name__ == "__main__":
    # The quick build that `stet test` makes has more code, so the lines don't all fit in 48M.
    a_missing_header_names_heavy_sets(56)
    an_ordinary_order_is_amended()
    a_closed_set_is_amended()
    a_set_would_be_too_heavy()
    the_longest_amendments_keep_their_refusals()
