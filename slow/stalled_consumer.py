#!/usr/bin/env python3
"""A consumer that reads nothing is reset after a minute, and keeps its lease.

Run it from an empty folder, with the built program's path in PROGRAM and a free port in PORT.
"""
import pathlib
import select
import sys
import time

sys.path.insert(0, str(pathlib.Path(__file__).resolve().parent.parent / "test"))
from harness import HEADER_AND_LINES, SMALL_WINDOW, Client, Server, declaration, put_request, status

with Server():
    client = Client()
    client.expect_ok(**declaration("o", HEADER_AND_LINES, timeout_ms=600_000))
    for id in range(16):
        assert status(client, put_request("o", "line", f"{id}", ["k"], body="x" * 1_000_000)) == "held"
    assert status(client, put_request("o", "header", "h", ["k"], counts={"line": 16})) == "complete"

    stalled, began = Client(SMALL_WINDOW), time.monotonic()
    stalled.send(op="take", recipe="o", lease_ms=600_000)
    resets = select.poll()
    resets.register(stalled.socket, select.POLLERR)
    assert resets.poll(90_000), "the connection wasn't reset"
    assert 55 < (seconds := time.monotonic() - began) < 70, seconds

    assert client.expect_ok(op="take", recipe="o")["delivery"] is None
    assert client.stats("o")["bundles"] == 1
