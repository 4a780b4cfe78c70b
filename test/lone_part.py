#!/usr/bin/env python3
"""A part that's sent alone always gets a reply, however little memory is left."""
from harness import (
    HEADER_AND_LINES, Client, Server, amendment, consume, declaration, declare_x, fill, heavy_line, lone_line,
    longest_key, open_until_turned_away, part_of_x, put_request, send_until_full, status,
)


def sizes(bundles):
    return [len(bundle) for bundle in bundles]


def a_large_part_is_answered(megabytes):
    with Server(megabytes):
        client = Client()
        declare_x(client)
        count = fill(client, lambda number: part_of_x(number, 1_000_000))
        retries = [status(client, part_of_x(count, 1_000_000)) for _ in range(5)]
        assert set(retries) <= {"full", "complete", "duplicate"}, retries  # The journal's buffers come and go.
        count += "complete" in retries
        assert status(client, part_of_x(0, 1_000_000)) == "duplicate"
        assert sizes(consume(client, "x")) == [1] * count
        assert status(client, part_of_x(count, 1_000_000)) == "complete"


def a_server_that_is_over_full_answers():
    """Its data was saved under a higher limit, and leaves no room to read a large part."""
    with Server(128) as server:
        client = Client()
        declare_x(client)
        for number in range(150):
            client.expect_ok(**part_of_x(number, 300_000))

        server.megabytes = 64
        server.kill_and_restart()
        client = Client()
        assert status(client, part_of_x(150, 1_000_000)) == "full"
        assert sizes(consume(client, "x")) == [1] * 150


def expect_linked_or_full(client, lines):
    """Puts a header that links the lines' sets, and returns its status."""
    before = client.stats("o")
    keys = sorted({line["keys"][0] for line in lines})
    header = put_request("o", "header", "h", keys, counts={"line": len(lines)})
    answer = status(client, header)
    if answer == "full":
        assert client.stats("o") == before
    else:
        assert answer == "complete" and sizes(consume(client, "o")) == [len(lines) + 1], answer
    return answer


def a_linking_part_is_answered():
    with Server(48):
        client, lines = Client(), [heavy_line(i) for i in range(48)]
        client.expect_ok(**declaration("o", HEADER_AND_LINES, timeout_ms=600_000))
        statuses = [status(client, line) for line in lines]
        assert set(statuses) <= {"held", "full"}, statuses
        expect_linked_or_full(client, [line for line, answer in zip(lines, statuses) if answer == "held"])


# Each of these is about as large as a line allows, and some take ten times that to parse.
LARGE_BODIES = [
    "x" * 1_048_000,
    "\n" * 524_000,
    [0] * 524_000,
    [[]] * 349_000,
    {f"{i}": 0 for i in range(100_000)},
]


def any_part_is_answered(megabytes):
    """The server is as full as it gets, of both data and idle connections."""
    with Server(megabytes):
        client = Client()
        client.expect_ok(**declaration("o", HEADER_AND_LINES, timeout_ms=600_000))
        parts = [lone_line("o", id, body=body) for id, body in enumerate(LARGE_BODIES)] + [heavy_line(9)]
        statuses = [status(client, part) for part in parts]
        assert statuses[0] == "held" and set(statuses) <= {"held", "full"}, statuses
        stored = [part for part, answer in zip(parts, statuses) if answer == "held"]

        declare_x(client)
        fill(client, lambda number: part_of_x(number, 50_000))
        _crowd = open_until_turned_away()
        before = client.stats("o")
        for part in stored:
            assert status(client, part) == status(client, amendment(part)) == "duplicate"
        for body in LARGE_BODIES:
            assert status(client, lone_line("o", "new", body=body)) == "full"
            assert status(client, amendment(lone_line("o", 0, body=[body]))) == "full"
        assert client.stats("o") == before


def any_link_is_answered(megabytes, line_count, line_for):
    """The header is sent again as the server is emptied, until there's room for all that it moves."""
    with Server(megabytes):
        client, lines = Client(), [line_for(i) for i in range(line_count)]
        client.expect_ok(**declaration("o", HEADER_AND_LINES, timeout_ms=600_000))
        assert len(send_until_full(lines.__getitem__, limit=line_count)) == line_count
        declare_x(client)
        fill(client, lambda number: part_of_x(number, 500_000))
        while expect_linked_or_full(client, lines) == "full":
            for _ in range(4):
                client.expect_ok(op="ack", receipt=client.expect_ok(op="take", recipe="x")["delivery"]["receipt"])


def light_line(i):
    return put_request("o", "line", f"{i}".ljust(128, "i"), [longest_key(i % 1000, 0)])


if __name__ == "__main__":
    for each_size in (32, 48, 64, 72):
        a_large_part_is_answered(each_size)
    a_server_that_is_over_full_answers()
    a_linking_part_is_answered()
    for each_size in (32, 64, 128):
        any_part_is_answered(each_size)
    any_link_is_answered(128, 64, heavy_line)
    any_link_is_answered(128, 9_999, light_line)
