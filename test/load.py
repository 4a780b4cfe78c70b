#!/usr/bin/env python3
"""Puts the built server under load: a kill amid many clients, and then memory that's full."""
import json
import os
import random
import socket
import subprocess
import time
from concurrent.futures import ThreadPoolExecutor

PORT = int(os.environ["PORT"])
NEEDS = [{"name": "header"}, {"name": "line", "count_from": "header"}, {"name": "payment"}]


class Client:
    """Sends a request again, on a new connection, until it's answered."""

    file = None

    def call(self, **request):
        for _ in range(600):
            try:
                if self.file is None:
                    self.file = socket.create_connection(("127.0.0.1", PORT), 60).makefile("rwb")
                self.file.write(json.dumps(request).encode() + b"\n")
                self.file.flush()
                line = self.file.readline()
                if line.endswith(b"\n"):
                    return json.loads(line)
            except ConnectionError:
                pass
            self.file = None
            time.sleep(0.05)
        raise AssertionError("the server doesn't answer")


def start(data, remember_ms=3_600_000, **environment):
    command = [os.environ["PROGRAM"], "--listen", f"127.0.0.1:{PORT}", "--data", data]
    server = subprocess.Popen(command, stdout=subprocess.PIPE, env=dict(os.environ, **environment))
    servers.append(server)
    assert server.stdout.readline().startswith(b"listening")
    reply = Client().call(op="declare", recipe="order", needs=NEEDS, timeout_ms=3_600_000, remember_ms=remember_ms)
    assert reply["ok"], reply
    return server


def order(number, lines, body=None):
    """Only the header links the lines to the payment."""
    cart, invoice = f"cart:{number}", f"invoice:{number}"
    part = dict(op="put", recipe="order", body=body)
    return [dict(part, kind="line", id=f"{number}/{i}", keys=[cart]) for i in range(lines)] + [
        dict(part, kind="payment", id=f"{number}", keys=[invoice]),
        dict(part, kind="header", id=f"{number}", keys=[cart, invoice], counts={"line": lines}),
    ]


def names(parts):
    return sorted((part["kind"], part["id"]) for part in parts)


def stats():
    return Client().call(op="stats", recipe="order")["stats"]


def consume():
    """Takes and acknowledges bundles until none is ready, and returns their parts' names."""
    client, bundles = Client(), []
    while delivery := client.call(op="take", recipe="order", lease_ms=600_000)["delivery"]:
        bundles.append(names(delivery["parts"]))
        assert client.call(op="ack", receipt=delivery["receipt"]) == {"ok": True}
    return bundles


def consume_together():
    with ThreadPoolExecutor(8) as pool:
        return sorted(bundle for share in pool.map(lambda _: consume(), range(8)) for bundle in share)


def each_order_comes_once_despite_a_kill():
    server = start("killed")
    orders = [order(number, number % 5) for number in range(2000)]
    parts = [part for each in orders for part in each]
    random.Random(1).shuffle(parts)

    def produce(share):
        client = Client()
        for part in share:
            reply = client.call(**part)
            assert reply.get("status") in ("held", "complete"), reply

    with ThreadPoolExecutor(40) as pool:
        producers = [pool.submit(produce, parts[i::40]) for i in range(40)]
        while stats()["bundles"] < 100 and not any(producer.done() for producer in producers):
            time.sleep(0.01)
        server.kill()
        server.wait()
        server = start("killed")
        for producer in producers:
            producer.result()

    assert consume_together() == sorted(names(each) for each in orders)
    assert [stats()[count] for count in ("open", "bundles", "expired", "late")] == [0, 0, 0, 0]
    server.terminate()
    assert server.wait(30) == 0


def a_large_set_is_forgotten_when_memory_is_full():
    server = start("stuck", remember_ms=0, STET_MEMORY=str(64 << 20))
    client, parts = Client(), order("large", 30)
    for number, part in enumerate(parts):
        part["keys"] += [f"{number}.{i}".ljust(128, "x") for i in range(998)]
        assert client.call(**part)["ok"]

    assert client.call(op="declare", recipe="other", needs=NEEDS, timeout_ms=3_600_000)["ok"]
    for part in order("filler", 5000, "x" * 20_000):
        if not (reply := client.call(**dict(part, recipe="other", keys=[part["id"]])))["ok"]:
            break
    assert reply["error"] == "full", reply

    assert consume() == [names(parts)]
    deadline = time.monotonic() + 30
    while stats()["weight"] > 0:
        assert time.monotonic() < deadline, "the set wasn't forgotten"
        time.sleep(0.05)
    server.terminate()
    assert server.wait(30) == 0


def consumers_are_served_when_memory_is_full():
    server = start("full", STET_MEMORY=str(256 << 20))
    client, complete = Client(), []

    # The first bundles have many parts or the largest ones, and small parts use up the last room.
    for lines, size in [(5000, 1)] + [(10, 1_000_000)] * 30 + [(1, 10_000)] * 10_000:
        parts = order(f"{len(complete)}-{size}", lines, "x" * size)
        refusal = next((reply for part in parts if not (reply := client.call(**part))["ok"]), None)
        if refusal is None:
            complete.append(names(parts))
        elif size == 10_000:
            break
    assert refusal["error"] == "full", refusal

    assert consume_together() == sorted(complete)
    assert client.call(**order("afterward", 0)[0])["status"] == "held"
    server.terminate()
    assert server.wait(30) == 0


servers = []
try:
    each_order_comes_once_despite_a_kill()
    consumers_are_served_when_memory_is_full()
    a_large_set_is_forgotten_when_memory_is_full()
finally:
    for each_server in servers:
        each_server.kill()
