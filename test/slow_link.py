#!/usr/bin/env python3
"""A full server sends each consumer its whole delivery, however slowly the consumer reads it."""
import json
import socket
import time
from concurrent.futures import ThreadPoolExecutor

from harness import Client, declare_x, fill, part_of_x, server

ETHERNET = (socket.IPPROTO_TCP, socket.TCP_MAXSEG, 1460)
BYTES_PER_SECOND = 200_000


def receive_slowly(client):
    began, line = time.monotonic(), bytearray()
    while not line.endswith(b"\n"):
        piece = client.file.read1(20_000)
        assert piece, "the connection was closed"
        line += piece
        time.sleep(max(began + len(line) / BYTES_PER_SECOND - time.monotonic(), 0))
    return json.loads(line)


def slow_consumers_get_their_bundles(megabytes, consumers, least_bundles):
    def consume(client):
        client.send(op="take", recipe="x")
        delivery = receive_slowly(client)["delivery"]
        if delivery is None:
            return 0
        assert delivery["attempt"] == 1
        assert [part["body"] for part in delivery["parts"]] == ["x" * 1_000_000] * 2
        client.expect_ok(op="ack", receipt=delivery["receipt"])
        return 1

    with server(megabytes):
        producer = Client()
        declare_x(producer, count=2)
        bundles = fill(producer, lambda number: part_of_x(number, 1_000_000, count=2)) // 2
        assert bundles >= least_bundles, bundles

        clients = [Client(ETHERNET) for _ in range(consumers)]
        with ThreadPoolExecutor(consumers) as pool:
            assert sum(pool.map(consume, clients)) == min(bundles, consumers)


if __name__ == "__main__":
    slow_consumers_get_their_bundles(128, consumers=40, least_bundles=30)
