#!/usr/bin/env python3
"""A part that's sent alone always gets a reply, however little memory is left."""
from harness import Client, declaration, declare_x, fill, part_of_x, put, server

ORDER = [{"name": "header"}, {"name": "line", "count_from": "header"}]


def consume(client, recipe):
    """Acknowledges every bundle, and returns how many parts each had."""
    sizes = []
    while delivery := client.expect_ok(op="take", recipe=recipe)["delivery"]:
        sizes.append(len(delivery["parts"]))
        client.expect_ok(op="ack", receipt=delivery["receipt"])
    return sizes


def status(client, request):
    reply = client.call(**request)
    return "duplicate" if reply.get("duplicate") else reply.get("status") or reply["error"]


def a_large_part_is_answered(megabytes):
    with server(megabytes):
        client = Client()
        declare_x(client)
        count = fill(client, lambda number: part_of_x(number, 1_000_000))
        retries = [status(client, part_of_x(count, 1_000_000)) for _ in range(5)]
        assert set(retries) <= {"full", "complete", "duplicate"}, retries  # The journal's buffers come and go.
        count += "complete" in retries
        assert status(client, part_of_x(0, 1_000_000)) == "duplicate"
        assert consume(client, "x") == [1] * count
        assert status(client, part_of_x(count, 1_000_000)) == "complete"


def key(i, j):
    return f"{i}.{j}".ljust(128, "k")


def heavy_line(i):
    return dict(put("o", "line", f"{i}", ""), keys=[key(i, j) for j in range(1000)])


def expect_linked_or_full(client, lines):
    """Puts a header that links the lines' sets, and returns its status."""
    before = client.expect_ok(op="stats", recipe="o")
    header = dict(put("o", "header", "h", ""), keys=[line["keys"][0] for line in lines], counts={"line": len(lines)})
    answer = status(client, header)
    if answer == "full":
        assert client.expect_ok(op="stats", recipe="o") == before
    else:
        assert answer == "complete" and consume(client, "o") == [len(lines) + 1], answer
    return answer


def a_linking_part_is_answered():
    with server(48):
        client, lines = Client(), [heavy_line(i) for i in range(48)]
        client.expect_ok(**declaration("o", ORDER, timeout_ms=600_000))
        statuses = [status(client, line) for line in lines]
        assert set(statuses) <= {"held", "full"}, statuses
        expect_linked_or_full(client, [line for line, answer in zip(lines, statuses) if answer == "held"])


if __name__ == "__main__":
    for each_size in (32, 48, 64, 72):
        a_large_part_is_answered(each_size)
    a_linking_part_is_answered()
