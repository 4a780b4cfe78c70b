#!/usr/bin/env python3
"""Runs the largest requests and sets that the limits allow through the built server."""
import time
from concurrent.futures import ThreadPoolExecutor

from harness import Client, Server, declaration, encode

MAX_LINE = 1 << 20
MAX_PARTS = 10_000
MAX_WEIGHT = 16 << 20
ITEM_WEIGHT = 256


def declare(recipe, needs):
    Client().expect_ok(**declaration(recipe, needs, timeout_ms=600_000, remember_ms=0))


def put(part):
    reply = Client().call(op="put", **part)
    return reply.get("status") or reply["error"]


def amend(part):
    reply = Client().call(op="amend", **part)
    return reply.get("status") or reply["error"]


def hold_all(parts, op="put"):
    """Sends the parts from 50 producers at once."""

    def hold(share):
        client = Client()
        for part in share:
            reply = client.call(op=op, **part)
            assert reply.get("status") == "held", reply

    with ThreadPoolExecutor(50) as pool:
        list(pool.map(hold, [parts[i::50] for i in range(50)]))


def consume(recipe, parts, left_over=0):
    """Expects one bundle of exactly these parts, and waits until the server has forgotten it."""
    client = Client()
    delivery = client.call(op="take", recipe=recipe)["delivery"]

    def contents(some):
        return sorted((part["id"], sorted(part["keys"]), part.get("body")) for part in some)

    assert contents(delivery["parts"]) == contents(parts)
    assert client.call(op="ack", receipt=delivery["receipt"])["ok"]
    for _ in range(600):
        if client.stats(recipe)["weight"] == left_over:
            return
        time.sleep(0.05)
    raise AssertionError("the set wasn't forgotten")


def most_parts():
    """The last part links 999 sets, which then have as many parts as one set may."""
    declare("many", [{"name": "header"}, {"name": "line", "count_from": "header"}])
    line = dict(recipe="many", kind="line")
    lines = [dict(line, id=f"{i}", keys=[f"{i % 999}"], body=i) for i in range(MAX_PARTS - 1)]
    hold_all(lines + [dict(line, id="extra", keys=["extra"])])

    keys = [f"{i}" for i in range(999)]
    header = dict(recipe="many", kind="header", id="h", keys=keys, counts={"line": len(lines)})
    assert put(dict(header, keys=keys + ["extra"])) == "too_large"
    assert put(header) == "complete"
    return "many", lines + [header], 2 * ITEM_WEIGHT + len("null")  # The extra line stays open.


def most_keys():
    """The last part merges a set that's nearly all keys, with the longest names and the most escapes."""
    recipe, kind = "r" * 64, "k" * 64
    count = MAX_WEIGHT // (1001 * ITEM_WEIGHT)
    declare(recipe, [{"name": kind, "count": count + 1}])

    def part(name, keys):
        return dict(recipe=recipe, kind=kind, id=name.ljust(128, '"'), keys=[key.ljust(128, '"') for key in keys])

    parts = [part(f"{i}", [f"{i}.{j}" for j in range(1000)]) for i in range(count)]
    hold_all(parts)
    link = part("link", [f"{i}.0" for i in range(count)])
    assert put(link) == "complete"
    return recipe, parts + [link]


def most_bytes():
    """Each request is as long as a line may be, until the set weighs exactly as much as it may."""
    declare("heavy", [{"name": "page", "count": 16}])

    def page(number, size):
        return dict(recipe="heavy", kind="page", id=f"{number:02}", keys=["k"], body="x" * size)

    longest = MAX_LINE - len(encode(dict(page(0, 0), op="put")))
    pages = [page(number, longest) for number in range(15)]
    hold_all(pages)

    overhead = 2 * ITEM_WEIGHT + len('""')
    room = MAX_WEIGHT - 15 * (longest + overhead) - overhead
    assert put(page(15, room + 1)) == "too_large"
    assert put(page(15, room)) == "complete"
    return "heavy", pages + [page(15, room)]


def largest_recipe():
    """One part announces a count for each of the other 63 needs."""
    needs = [{"name": f"n{i}", "kinds": [f"{i}.{j}".ljust(64, "k") for j in range(16)]} for i in range(64)]
    declare("wide", needs[:1] + [dict(need, count_from="n0") for need in needs[1:]])
    counts = {need["name"]: 0 for need in needs[1:]}
    part = dict(recipe="wide", kind=needs[0]["kinds"][15], id="1", keys=["k"], counts=counts)
    assert put(part) == "complete"
    return "wide", [part]


def most_to_count_again():
    """The last part joins the most parts to an older set, with the most and the largest versions in use."""

    def name(*numbers):
        return ".".join(map(str, numbers)).rjust(64, "n")

    def needs(version):
        """Each need announces the next, and the last has a kind that's only in this version."""
        lines = [{"name": name(i), "kinds": [name(i, j) for j in range(16)]} for i in range(64)]
        lines[63]["kinds"][0] = name("version", version)
        return lines[:1] + [dict(need, count_from=name(i), or_more=True) for i, need in enumerate(lines[1:])]

    def part(id, keys, kind=name(63, 15), **more):
        return dict(recipe="revised", kind=kind, id=id, keys=keys, **more)

    def revise(version):
        request = dict(recipe="revised", version=version, needs=needs(version), timeout_ms=600_000)
        return Client().call(op="revise", **request).get("error")

    declare("revised", needs(1))
    parts = []
    for version in range(1, 9):
        assert version == 1 or revise(version) is None
        parts.append(part(f"first{version}", [f"{version}"], kind=name("version", max(version - 1, 1))))
        assert put(parts[-1]) == "held"
    assert revise(9) == "full"

    many = [part(f"{i}", ["8"]) for i in range(MAX_PARTS - 9)]
    hold_all(many)
    link = part("link", [f"{version}" for version in range(1, 9)], kind=name(0, 0), counts={name(1): 0})
    assert put(link) == "complete"
    assert Client().stats("revised")["versions"] == [{"version": 8, "open": 0}]
    return "revised", parts + many + [link]


def most_parts_amended():
    """Each part of a set that can take no more is amended, and the last of them releases it."""
    declare("mended", [{"name": "header"}, {"name": "line", "count_from": "header"}])
    keys = [f"{i}".ljust(128, '"') for i in range(1000)]
    header = dict(recipe="mended", kind="header", id="h", keys=keys, counts={"line": MAX_PARTS})
    lines = [dict(recipe="mended", kind="line", id=f"{i}", keys=keys[:1]) for i in range(MAX_PARTS - 1)]
    hold_all([header] + lines)

    lines = [dict(line, body=line["id"]) for line in lines]
    hold_all(lines, op="amend")
    assert amend(dict(header, keys=keys[::-1], counts={"line": len(lines)})) == "complete"
    return "mended", lines + [header]


def most_bytes_amended():
    """Amendments as long as a line may be take a set to exactly its weight limit, and back."""
    declare("grown", [{"name": "page", "count": 17}])

    def page(number, size, letter="x"):
        return dict(recipe="grown", kind="page", id=f"{number:02}", keys=["k"], body=letter * size)

    hold_all([page(number, 1) for number in range(16)])
    longest = MAX_LINE - len(encode(dict(page(0, 0), op="amend")))
    pages = [page(number, longest) for number in range(15)]
    hold_all(pages, op="amend")

    overhead = 2 * ITEM_WEIGHT + len('""')
    room = MAX_WEIGHT - 15 * (longest + overhead) - overhead
    assert amend(page(15, room + 1)) == "too_large"
    assert amend(page(15, room)) == "held"
    assert amend(page(15, room, "y")) == "held"
    assert put(page(16, 0)) == "too_large"

    assert amend(page(15, room - overhead)) == "held"
    assert put(page(16, 1)) == "too_large"
    assert put(page(16, 0)) == "complete"
    return "grown", pages + [page(15, room - overhead), page(16, 0)]


with Server() as server:
    bundles = [build() for build in (most_parts, most_keys, most_bytes, largest_recipe, most_to_count_again)]
    bundles += [most_parts_amended(), most_bytes_amended()]
    server.kill_and_restart()
    for bundle in bundles:
        consume(*bundle)
    server.shut_down()
