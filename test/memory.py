#!/usr/bin/env python3
"""Fills the built server's memory. Whatever it accepted, consumers have to be able to finish with."""
import itertools
import json
import os
import socket
import subprocess
import tempfile
import time
from concurrent.futures import ThreadPoolExecutor
from contextlib import contextmanager

PORT = int(os.environ["PORT"])
CLIENTS = 32

ORDER = [
    {"name": "header"},
    {"name": "line", "count_from": "header"},
    {"name": "funding", "kinds": ["payment", "approval"], "or_more": True},
]


class Client:
    def __init__(self):
        self.file = socket.create_connection(("127.0.0.1", PORT), 60).makefile("rwb")

    def call(self, **request):
        self.file.write(json.dumps(request).encode() + b"\n")
        self.file.flush()
        return json.loads(self.file.readline())

    def expect_ok(self, **request):
        reply = self.call(**request)
        assert reply["ok"], (request["op"], reply)
        return reply


@contextmanager
def server(megabytes):
    data = tempfile.mkdtemp(dir=".")
    command = [os.environ["PROGRAM"], "--listen", f"127.0.0.1:{PORT}", "--data", data]
    environment = dict(os.environ, STET_MEMORY=f"{megabytes}M")
    process = subprocess.Popen(command, stdout=subprocess.PIPE, env=environment)
    try:
        assert process.stdout.readline().startswith(b"listening")
        yield
    finally:
        process.kill()
        process.wait()


def together(work):
    """Has many clients do the work at once, and joins the lists that they return."""
    with ThreadPoolExecutor(CLIENTS) as pool:
        return [item for share in pool.map(lambda _: work(Client()), range(CLIENTS)) for item in share]


def send_until_full(request_for, limit=1_000_000):
    """Sends numbered requests until the server is full, and returns those that it accepted."""
    numbers = itertools.count()

    def send(client):
        accepted = []
        while (number := next(numbers)) < limit:
            request = request_for(number)
            if not (reply := client.call(**request))["ok"]:
                assert reply["error"] == "full", reply
                break
            accepted.append(request)
        return accepted

    return together(send)


def declaration(recipe, needs, timeout_ms=3_000):
    return dict(op="declare", recipe=recipe, needs=needs, timeout_ms=timeout_ms)


def put(recipe, kind, id, key, **more):
    return dict(op="put", recipe=recipe, kind=kind, id=id, keys=[key], **more)


def wait_until_none_is_open(recipe):
    deadline = time.monotonic() + 45
    while count := Client().expect_ok(op="stats", recipe=recipe)["stats"]["open"]:
        assert time.monotonic() < deadline, f"{count} sets never expired"
        time.sleep(0.1)


def expect_consumed(recipe, parts):
    """Leases every set before it acknowledges any, which is what takes the most memory."""

    def take_all(client):
        deliveries = []
        for queue in ("bundles", "expired", "late"):
            request = dict(op="take", recipe=recipe, queue=queue, lease_ms=600_000)
            while delivery := client.expect_ok(**request)["delivery"]:
                deliveries.append((delivery["receipt"], [part["id"] for part in delivery["parts"]]))
        return deliveries

    wait_until_none_is_open(recipe)
    deliveries = together(take_all)
    assert sorted(id for _, ids in deliveries for id in ids) == sorted(part["id"] for part in parts)

    receipts = iter([receipt for receipt, _ in deliveries])
    together(lambda client: [client.expect_ok(op="ack", receipt=receipt) for receipt in receipts])


def orders_that_only_get_a_line_are_consumed():
    with server(48):
        Client().expect_ok(**declaration("order", ORDER, timeout_ms=8_000))
        parts = send_until_full(lambda number: put("order", "line", f"{number}", f"order:{number}"))
        expect_consumed("order", parts)


orders_that_only_get_a_line_are_consumed()
