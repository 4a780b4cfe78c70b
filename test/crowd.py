#!/usr/bin/env python3
"""A full server can be emptied by the clients that it has let in, however many they are."""
import time
from concurrent.futures import ThreadPoolExecutor
from contextlib import suppress

from harness import (
    WIDEST, Client, Server, declaration, declare_x, encode, fill, lone_line, open_until_turned_away, part_of_x,
    put_request, wait_until_none_is_open,
)


def empty(clients, bundles):
    """In each round, every client takes a bundle before any is acknowledged."""
    while bundles:
        leases = []
        for client in clients:
            delivery = client.expect_ok(op="take", recipe="x", lease_ms=600_000)["delivery"]
            assert (delivery is not None) == (len(leases) < bundles)
            if delivery:
                leases.append((client, delivery["receipt"]))
        for client, receipt in leases:
            client.expect_ok(op="ack", receipt=receipt)
        bundles -= len(leases)
    assert clients[0].stats("x")["bundles"] == 0


def an_idle_crowd_empties_it(megabytes, most):
    with Server(megabytes):
        producer = Client()
        declare_x(producer)
        bundles = fill(producer, lambda number: part_of_x(number, 20_000))
        clients = open_until_turned_away(most)
        assert len(clients) >= 400 * megabytes / 64, len(clients)
        empty(clients, bundles)


def a_place_comes_free():
    with Server(64):
        clients = [Client()]
        declare_x(clients[0])
        clients += open_until_turned_away()
        assert len(clients) == 416, len(clients)
        refusal = {"ok": False, "error": "full", "message": "the server has no room for this connection"}
        assert Client().call(op="stats", recipe="x") == refusal

        clients.pop().close()
        time.sleep(1)
        Client().stats("x")


# Each of these is something that every client but one does, while that one empties the server.


def wait(client):
    assert client.expect_ok(op="take", recipe="x", queue="late", wait_ms=3_000)["delivery"] is None


def ask_without_reading(client):
    client.write(b'{"op":"stats","recipe":"x"}\n' * 1_000)
    time.sleep(3)
    assert all(client.file.readline().startswith(b'{"ok":true') for _ in range(1_000))


def pause_in_a_part(client):
    client.write(b'{"op":"put","recipe":"x","kind":"a","id":"0","keys":["0"],"body":"' + b"x" * 30_000)
    time.sleep(3)
    client.write(b'"}\n')
    assert client.receive()["error"] == "conflict"


def retry_a_large_part(client):
    assert client.call(**part_of_x(0, 200_000))["duplicate"]


def a_busy_crowd_lets_it_be_emptied(megabytes, act):
    """The data is large parts, for which the least is kept back."""
    with Server(megabytes):
        consumer = Client()
        declare_x(consumer)
        bundles = fill(consumer, lambda number: part_of_x(number, 200_000))
        clients = open_until_turned_away()
        with ThreadPoolExecutor(len(clients)) as pool:
            acts = pool.map(act, clients)
            time.sleep(0.2)
            empty([consumer], bundles)
            list(acts)


def a_crowd_takes_and_acknowledges_all_at_once():
    """These are the sets whose changes take the most memory."""

    def ask_all(clients, requests):
        for client, request in zip(clients, requests):
            client.send(**request)
        replies = [client.receive() for client, _ in zip(clients, requests)]
        assert all(reply["ok"] for reply in replies), [reply for reply in replies if not reply["ok"]][0]
        return replies

    with Server(64):
        producer = Client()
        producer.expect_ok(**declaration("x", WIDEST, timeout_ms=1))
        sets = fill(producer, lambda number: lone_line("x", number))
        wait_until_none_is_open("x")
        clients = open_until_turned_away()
        replies = ask_all(clients, [dict(op="take", recipe="x", queue="expired")] * len(clients))
        receipts = [reply["delivery"]["receipt"] for reply in replies if reply["delivery"]]
        assert len(receipts) == min(sets, len(clients))
        ask_all(clients, [dict(op="extend", receipt=receipt, lease_ms=60_000) for receipt in receipts])
        ask_all(clients, [dict(op="ack", receipt=receipt) for receipt in receipts])


def consumers_outlast_costly_producers():
    """Checking a dense body takes more memory than is kept for it, and so would joining heavy sets."""

    def pester(client, request):
        line = encode(request) + b"\n"
        with suppress(ConnectionError):  # The README allows this when many large requests come at once.
            while time.monotonic() < end:
                client.write(line)
                client.file.readline()

    def take_and_give_back(client):
        while time.monotonic() < end:
            if delivery := client.expect_ok(op="take", recipe="x", queue="expired", wait_ms=500)["delivery"]:
                client.expect_ok(op="nack", receipt=delivery["receipt"])

    with Server(64):
        producer = Client()
        producer.expect_ok(**declaration("o", [{"name": "a", "count": 99}], timeout_ms=600_000))
        for i in range(30):
            producer.expect_ok(**put_request("o", "a", f"{i}", [f"{i}.{j:0120}" for j in range(1000)]))
        producer.expect_ok(**declaration("x", WIDEST, timeout_ms=1))
        assert fill(producer, lambda number: lone_line("x", number)) >= 50

        link = put_request("o", "a", "link", [f"{i}.{0:0120}" for i in range(30)])
        requests = [link, put_request("o", "a", "dense", ["k"], body=[0] * 500_000)] * 5
        clients, end = open_until_turned_away(), time.monotonic() + 5
        with ThreadPoolExecutor(len(clients)) as pool:
            producers = pool.map(pester, clients, requests)
            list(pool.map(take_and_give_back, clients[len(requests):]))
            list(producers)


if __name__ == "__main__":
    a_place_comes_free()
    an_idle_crowd_empties_it(64, most=1_200)
    an_idle_crowd_empties_it(128, most=3_500)
    for each_act in (wait, ask_without_reading, pause_in_a_part, retry_a_large_part):
        a_busy_crowd_lets_it_be_emptied(64, each_act)
    a_crowd_takes_and_acknowledges_all_at_once()
    consumers_outlast_costly_producers()
