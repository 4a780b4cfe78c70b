#!/usr/bin/env python3
"""Runs the largest requests and sets that the limits allow through the built server."""
import time
from concurrent.futures import ThreadPoolExecutor

from harness import (
    HEADER_AND_LINES, Client, Server, amendment, declaration, encode, lone_line, put_request, revision, status,
)

MAX_LINE = 1 << 20
MAX_PARTS = 10_000
MAX_WEIGHT = 16 << 20
ITEM_WEIGHT = 256


def declare(recipe, needs):
    Client().expect_ok(**declaration(recipe, needs, timeout_ms=600_000, remember_ms=0))


def answer(request):
    return status(Client(), request)


def hold_all(requests):
    """Sends the requests from 50 producers at once."""

    def hold(share):
        client = Client()
        for request in share:
            assert status(client, request) == "held"

    with ThreadPoolExecutor(50) as pool:
        list(pool.map(hold, [requests[i::50] for i in range(50)]))


def expect_one_bundle(recipe, parts, left_over=0):
    """Expects one bundle of exactly these parts, and waits until the server has forgotten it."""
    client = Client()
    delivery = client.call(op="take", recipe=recipe)["delivery"]

    def contents(some):
        return sorted((part["id"], sorted(part["keys"]), part.get("body")) for part in some)

    assert contents(delivery["parts"]) == contents(parts)
    assert client.call(op="ack", receipt=delivery["receipt"])["ok"]
    for _ in range(600):
        if client.stats(recipe)["weight"] == left_over:
            return
        time.sleep(0.05)
    raise AssertionError("the set wasn't forgotten")


def most_parts():
    """The last part links 999 sets, which then have as many parts as one set may."""
    declare("many", HEADER_AND_LINES)
    lines = [put_request("many", "line", f"{i}", [f"{i % 999}"], body=i) for i in range(MAX_PARTS - 1)]
    hold_all(lines + [lone_line("many", "extra")])

    keys = [f"{i}" for i in range(999)]
    header = put_request("many", "header", "h", keys, counts={"line": len(lines)})
    assert answer(dict(header, keys=keys + ["extra"])) == "too_large"
    assert answer(header) == "complete"
    return "many", lines + [header], 2 * ITEM_WEIGHT + len("null")  # The extra line stays open.


def most_keys():
    """The last part merges a set that's nearly all keys, with the longest names and the most escapes."""
    recipe, kind = "r" * 64, "k" * 64
    count = MAX_WEIGHT // (1001 * ITEM_WEIGHT)
    declare(recipe, [{"name": kind, "count": count + 1}])

    def part(name, keys):
        return put_request(recipe, kind, name.ljust(128, '"'), [key.ljust(128, '"') for key in keys])

    parts = [part(f"{i}", [f"{i}.{j}" for j in range(1000)]) for i in range(count)]
    hold_all(parts)
    link = part("link", [f"{i}.0" for i in range(count)])
    assert answer(link) == "complete"
    return recipe, parts + [link]


def most_bytes():
    """Each request is as long as a line may be, until the set weighs exactly as much as it may."""
    declare("heavy", [{"name": "page", "count": 16}])

    def page(number, size):
        return put_request("heavy", "page", f"{number:02}", ["k"], body="x" * size)

    longest = MAX_LINE - len(encode(page(0, 0)))
    pages = [page(number, longest) for number in range(15)]
    hold_all(pages)

    overhead = 2 * ITEM_WEIGHT + len('""')
    room = MAX_WEIGHT - 15 * (longest + overhead) - overhead
    assert answer(page(15, room + 1)) == "too_large"
    assert answer(page(15, room)) == "complete"
    return "heavy", pages + [page(15, room)]


def largest_recipe():
    """One part announces a count for each of the other 63 needs."""
    needs = [{"name": f"n{i}", "kinds": [f"{i}.{j}".ljust(64, "k") for j in range(16)]} for i in range(64)]
    declare("wide", needs[:1] + [dict(need, count_from="n0") for need in needs[1:]])
    counts = {need["name"]: 0 for need in needs[1:]}
    part = put_request("wide", needs[0]["kinds"][15], "1", ["k"], counts=counts)
    assert answer(part) == "complete"
    return "wide", [part]


def most_to_count_again():
    """The last part joins the most parts to an older set, with the most and the largest versions in use."""

    def name(*numbers):
        return ".".join(map(str, numbers)).rjust(64, "n")

    def needs(version):
        """Each need announces the next, and the last has a kind that's only in this version."""
        lines = [{"name": name(i), "kinds": [name(i, j) for j in range(16)]} for i in range(64)]
        lines[63]["kinds"][0] = name("version", version)
        return lines[:1] + [dict(need, count_from=name(i), or_more=True) for i, need in enumerate(lines[1:])]

    def part(id, keys, kind=name(63, 15), **more):
        return put_request("revised", kind, id, keys, **more)

    def revise(version):
        return Client().call(**revision("revised", version, needs(version), timeout_ms=600_000)).get("error")

    declare("revised", needs(1))
    parts = []
    for version in range(1, 9):
        assert version == 1 or revise(version) is None
        parts.append(part(f"first{version}", [f"{version}"], kind=name("version", max(version - 1, 1))))
        assert answer(parts[-1]) == "held"
    assert revise(9) == "full"

    many = [part(f"{i}", ["8"]) for i in range(MAX_PARTS - 9)]
    hold_all(many)
    link = part("link", [f"{version}" for version in range(1, 9)], kind=name(0, 0), counts={name(1): 0})
    assert answer(link) == "complete"
    assert Client().stats("revised")["versions"] == [{"version": 8, "open": 0}]
    return "revised", parts + many + [link]


def most_parts_amended():
    """Each part of a set that can take no more is amended, and the last of them releases it."""
    declare("mended", HEADER_AND_LINES)
    keys = [f"{i}".ljust(128, '"') for i in range(1000)]
    header = put_request("mended", "header", "h", keys, counts={"line": MAX_PARTS})
    lines = [put_request("mended", "line", f"{i}", keys[:1]) for i in range(MAX_PARTS - 1)]
    hold_all([header] + lines)

    lines = [dict(line, body=line["id"]) for line in lines]
    hold_all([amendment(line) for line in lines])
    assert answer(amendment(header, keys=keys[::-1], counts={"line": len(lines)})) == "complete"
    return "mended", lines + [header]


def most_bytes_amended():
    """Amendments as long as a line may be take a set to exactly its weight limit, and back."""
    declare("grown", [{"name": "page", "count": 17}])

    def page(number, size, letter="x"):
        return put_request("grown", "page", f"{number:02}", ["k"], body=letter * size)

    hold_all([page(number, 1) for number in range(16)])
    longest = MAX_LINE - len(encode(amendment(page(0, 0))))
    pages = [page(number, longest) for number in range(15)]
    hold_all([amendment(each) for each in pages])

    overhead = 2 * ITEM_WEIGHT + len('""')
    room = MAX_WEIGHT - 15 * (longest + overhead) - overhead
    assert answer(amendment(page(15, room + 1))) == "too_large"
    assert answer(amendment(page(15, room))) == "held"
    assert answer(amendment(page(15, room, "y"))) == "held"
    assert answer(page(16, 0)) == "too_large"

    assert answer(amendment(page(15, room - overhead))) == "held"
    assert answer(page(16, 1)) == "too_large"
    assert answer(page(16, 0)) == "complete"
    return "grown", pages + [page(15, room - overhead), page(16, 0)]


with Server() as server:
    bundles = [build() for build in (most_parts, most_keys, most_bytes, largest_recipe, most_to_count_again)]
    bundles += [most_parts_amended(), most_bytes_amended()]
    server.kill_and_restart()
    for bundle in bundles:
        expect_one_bundle(*bundle)
    server.shut_down()
