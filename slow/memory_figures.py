#!/usr/bin/env python3
"""Measures what the figures at the top of src/memory.stet stand for, by the server's resident memory.

Run it from an empty folder, with the built program's path in PROGRAM and a free port in PORT. It needs Linux,
and takes about two minutes.
"""
import pathlib
import re
import sys
import time

sys.path.insert(0, str(pathlib.Path(__file__).resolve().parent.parent / "test"))
from harness import (
    HEADER_AND_LINES, WIDEST, Client, Server, declaration, heavy_line, lone_line, longest_key, put_request,
    send_until_full, together, wait_until_none_is_open,
)


def peak_growth(server, work):
    """Returns how far the server's resident memory rises during the work, in bytes."""
    process = pathlib.Path(f"/proc/{server.process.pid}")

    def peak():
        return 1024 * int(re.search(r"VmHWM:\s*(\d+)", (process / "status").read_text())[1])

    time.sleep(8)  # Memory that was freed has to go back to the system, or it would hide the rise.
    (process / "clear_refs").write_text("5")  # The peak starts again from what's resident now.
    before = peak()
    work()
    return peak() - before


def store(needs, count, request_for, timeout_ms=600_000):
    Client().expect_ok(**declaration("o", needs, timeout_ms))
    assert len(send_until_full(request_for, limit=count)) == count


def ask_all(clients, request_for):
    for number, client in enumerate(clients):
        client.send(**request_for(number))
    assert all(client.receive()["ok"] for client in clients)


def crowd(count):
    clients = [Client() for _ in range(count)]
    ask_all(clients, lambda _: dict(op="stats", recipe="o"))
    return clients


def set_that_is_taken(server):
    def take_all(client):
        while client.expect_ok(op="take", recipe="o", lease_ms=600_000)["delivery"]:
            pass
        return []

    store([{"name": "line"}], 50_000, lambda number: lone_line("o", number))
    return peak_growth(server, lambda: together(take_all)) / 50_000


def widest_report(server):
    store(WIDEST, 500, lambda number: lone_line("o", number), timeout_ms=10_000)
    return peak_growth(server, lambda: wait_until_none_is_open("o")) / 500


def acked_part(server):
    store([{"name": "k" * 64, "count": 10_000}], 10_000, lambda i: put_request("o", "k" * 64, f"{i:0128}", ["k"]))
    receipt = Client().expect_ok(op="take", recipe="o")["delivery"]["receipt"]
    return peak_growth(server, lambda: Client().expect_ok(op="ack", receipt=receipt)) / 10_000


def growth_of_link(server, sets):
    header = put_request("o", "header", "h", [longest_key(i, 0) for i in range(sets)], counts={"line": 0})
    return peak_growth(server, lambda: Client().expect_ok(**header))


def moved_part(server):
    store(HEADER_AND_LINES, 9_999, lambda i: put_request("o", "line", f"{i:0128}", [longest_key(i % 1000, 0)]))
    return growth_of_link(server, 1000) / 9_989


def moved_key(server):
    store(HEADER_AND_LINES, 64, heavy_line)
    return growth_of_link(server, 64) / 63_000


def change(server):
    store(HEADER_AND_LINES, 1, lambda number: lone_line("o", "first"))
    clients = crowd(400)
    return peak_growth(server, lambda: ask_all(clients, lambda number: lone_line("o", number))) / 400


def copied_report(server):
    store(WIDEST, 50, lambda number: lone_line("o", number), timeout_ms=1)
    wait_until_none_is_open("o")
    clients = crowd(50)
    return peak_growth(server, lambda: ask_all(clients, lambda _: dict(op="take", recipe="o", queue="expired"))) / 50


def line_byte(server):
    line = lone_line("o", 0, body="x" * 1_048_000)
    store(HEADER_AND_LINES, 1, lambda _: line)
    return peak_growth(server, lambda: Client().expect_ok(**line)) / 1_048_000


def stored_byte(server):
    def put_lines():
        store(HEADER_AND_LINES, 2_000, lambda number: lone_line("o", number, body="x" * 33_000))

    return peak_growth(server, put_lines) / (2_000 * 33_000)


def connection(server):
    def wait_for_sets():
        ask_all(crowd(2_000), lambda _: dict(op="take", recipe="o", wait_ms=2_000))

    store(HEADER_AND_LINES, 1, lambda number: lone_line("o", number))
    return peak_growth(server, wait_for_sets) / 2_000


# Each measurement is for one item, and should come out below what src/memory.stet allows for that.
ALLOWANCES = {
    set_that_is_taken: "room_per_set",
    widest_report: "64 * room_per_need + 1088 * (room_per_name + 64)",
    acked_part: "room_per_acked_part",
    moved_part: "room_per_moved_part",
    moved_key: "copies_of_moved_key * (room_per_key + 128)",
    change: "room_per_change",
    copied_report: "room_per_copied_report",
    line_byte: "room_per_line_byte",
    connection: "room_per_connection + room_per_connection_buffer",
    stored_byte: "room_per_weight",
}

for measure, allowance in ALLOWANCES.items():
    with Server(1024) as each_server:
        print(f"{measure.__name__}: {measure(each_server):,.1f} bytes, against {allowance}", flush=True)
