#!/usr/bin/env python3
"""Measures how many small parts a second the server takes, from producers that don't wait for each reply.

Run it from an empty folder, with the built program's path in PROGRAM and a free port in PORT.
"""
import pathlib
import sys
import time
from concurrent.futures import ThreadPoolExecutor

sys.path.insert(0, str(pathlib.Path(__file__).resolve().parent.parent / "test"))
from harness import PAID_ORDER, Client, Server, declaration, encode, put_request

PRODUCERS = 32
ORDERS_EACH = 1_000
RUNS = 5


def requests_of(producer):
    """Each order is a line and a payment, and then the header that links them and completes it."""
    requests = []
    for number in range(ORDERS_EACH):
        id = f"{producer}.{number}"
        cart, invoice = f"cart:{id}", f"invoice:{id}"
        requests += [
            put_request("order", "line", id, [cart], body={"sku": "tea"}),
            put_request("order", "payment", id, [invoice], body={"cents": 450}),
            put_request("order", "header", id, [cart, invoice], counts={"line": 1}),
        ]
    return b"".join(encode(request) + b"\n" for request in requests)


def read_replies(client):
    for _ in range(3 * ORDERS_EACH):
        assert client.file.readline().startswith(b'{"ok":true,"duplicate":false')


def parts_per_second(requests):
    with Server(), ThreadPoolExecutor(2 * PRODUCERS) as pool:
        Client().expect_ok(**declaration("order", PAID_ORDER, timeout_ms=600_000))
        clients = [Client() for _ in range(PRODUCERS)]
        began = time.monotonic()
        writes = pool.map(lambda client, lines: client.socket.sendall(lines), clients, requests)
        reads = pool.map(read_replies, clients)
        list(writes), list(reads)
        seconds = time.monotonic() - began
        assert Client().stats("order")["bundles"] == PRODUCERS * ORDERS_EACH
    return 3 * PRODUCERS * ORDERS_EACH / seconds


all_requests = [requests_of(producer) for producer in range(PRODUCERS)]
for _ in range(RUNS):
    print(f"{parts_per_second(all_requests):,.0f} parts a second", flush=True)
