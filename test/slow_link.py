#!/usr/bin/env python3
"""A full server sends each consumer its whole delivery, however slowly the consumer reads it."""
import json
import time
from concurrent.futures import ThreadPoolExecutor

from harness import (
    ETHERNET, SMALL_WINDOW, WIDEST, Client, Server, declaration, declare_x, fill, lone_line, part_of_x, put_request,
    wait_until_none_is_open,
)

BYTES_PER_SECOND = 200_000


def receive_slowly(client):
    began, line = time.monotonic(), bytearray()
    while not line.endswith(b"\n"):
        piece = client.file.read1(20_000)
        assert piece, "the connection was closed"
        line += piece
        time.sleep(max(began + len(line) / BYTES_PER_SECOND - time.monotonic(), 0))
    return json.loads(line)


def slow_consumers_get_their_bundles(megabytes, consumers, least_bundles):
    def take_slowly(client):
        client.send(op="take", recipe="x")
        delivery = receive_slowly(client)["delivery"]
        if delivery is None:
            return 0
        assert delivery["attempt"] == 1
        assert [part["body"] for part in delivery["parts"]] == ["x" * 1_000_000] * 2
        client.expect_ok(op="ack", receipt=delivery["receipt"])
        return 1

    with Server(megabytes):
        producer = Client()
        declare_x(producer, count=2)
        bundles = fill(producer, lambda number: part_of_x(number, 1_000_000, count=2)) // 2
        assert bundles >= least_bundles, bundles

        clients = [Client(ETHERNET) for _ in range(consumers)]
        with ThreadPoolExecutor(consumers) as pool:
            assert sum(pool.map(take_slowly, clients)) == min(bundles, consumers)


# Each of these fills the server with sets that are large in one of the ways that a delivery can be.
# It returns their queue, how many there are, and a test that a delivery is whole.


def large_bodies(producer):
    body = "é" * 100_000
    declare_x(producer)
    count = fill(producer, lambda number: dict(part_of_x(number, 0), body=body))
    return "bundles", count, lambda delivery: delivery["parts"][0]["body"] == body


def many_keys(producer):
    def keys(id):
        return sorted(f"{id}.{i}".ljust(128, '"') for i in range(1000))

    declare_x(producer)
    count = fill(producer, lambda number: dict(part_of_x(number, 0), keys=keys(number)))
    return "bundles", count, lambda delivery: delivery["parts"][0]["keys"] == keys(delivery["parts"][0]["id"])


def long_reports(producer):
    producer.expect_ok(**declaration("x", WIDEST, timeout_ms=1))
    count = fill(producer, lambda number: lone_line("x", number))
    wait_until_none_is_open("x")
    missing = [dict(need=need["name"], kinds=need["kinds"], have=0, needed=1) for need in WIDEST[1:]]
    return "expired", count, lambda delivery: delivery["missing"] == missing


def many_missed_sets(producer):
    declare_x(producer)
    sets = sorted(producer.expect_ok(**part_of_x(number, 0))["set"] for number in range(1000))
    count = fill(producer, lambda number: put_request("x", "a", f"late{number}", [f"{i}" for i in range(1000)]))
    return "late", count, lambda delivery: sorted(missed["set"] for missed in delivery["late_for"]) == sets


def every_delivery_can_be_under_way_at_once(fill_up):
    """No consumer reads anything until all have asked, and those that are still waiting hold up nobody."""
    with Server(64):
        queue, count, is_whole = fill_up(Client())
        assert count >= 40, count
        clients = [Client(ETHERNET, SMALL_WINDOW) for _ in range(min(count, 400))]
        for client in clients:
            client.send(op="take", recipe="x", queue=queue, lease_ms=600_000)
        time.sleep(1)

        for client in reversed(clients):
            delivery = client.receive()["delivery"]
            assert delivery["attempt"] == 1 and is_whole(delivery)
            client.expect_ok(op="ack", receipt=delivery["receipt"])


if __name__ == "__main__":
    slow_consumers_get_their_bundles(128, consumers=40, least_bundles=25)
    for each_shape in (large_bodies, many_keys, long_reports, many_missed_sets):
        every_delivery_can_be_under_way_at_once(each_shape)
