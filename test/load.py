#!/usr/bin/env python3
"""Puts the built server under load: a kill amid many clients, and then memory that's full."""
import random
import time
from concurrent.futures import ThreadPoolExecutor

from harness import PAID_ORDER, Client, Server, consume, declaration, names, put_request, together


class RetryingClient:
    """Sends a request again, on a new connection, until it's answered."""

    client = None

    def call(self, **request):
        for _ in range(600):
            try:
                self.client = self.client or Client()
                return self.client.call(**request)
            except ConnectionError:
                self.client = None
                time.sleep(0.05)
        raise AssertionError("the server doesn't answer")


def declare(recipe, remember_ms=3_600_000):
    Client().expect_ok(**declaration(recipe, PAID_ORDER, timeout_ms=3_600_000, remember_ms=remember_ms))


def order(number, lines, body=None):
    """Only the header links the lines to the payment."""
    cart, invoice = f"cart:{number}", f"invoice:{number}"
    return [put_request("order", "line", f"{number}/{i}", [cart], body=body) for i in range(lines)] + [
        put_request("order", "payment", f"{number}", [invoice], body=body),
        put_request("order", "header", f"{number}", [cart, invoice], body=body, counts={"line": lines}),
    ]


def consume_together():
    return sorted(together(lambda client: consume(client, "order"), clients=8))


def each_order_comes_once_despite_a_kill():
    orders = [order(number, number % 5) for number in range(2000)]
    parts = [part for each in orders for part in each]
    random.Random(1).shuffle(parts)

    def produce(share):
        client = RetryingClient()
        for part in share:
            reply = client.call(**part)
            assert reply.get("status") in ("held", "complete"), reply

    with Server(flags=["--data", "killed"]) as server:
        declare("order")
        with ThreadPoolExecutor(40) as pool:
            producers = [pool.submit(produce, parts[i::40]) for i in range(40)]
            while Client().stats("order")["bundles"] < 100 and not any(producer.done() for producer in producers):
                time.sleep(0.01)
            server.kill_and_restart()
            declare("order")
            for producer in producers:
                producer.result()

        assert consume_together() == sorted(names(each) for each in orders)
        stats = Client().stats("order")
        assert [stats[count] for count in ("open", "bundles", "expired", "late")] == [0, 0, 0, 0]
        server.shut_down()


def a_large_set_is_forgotten_when_memory_is_full():
    with Server(64) as server:
        declare("order", remember_ms=0)
        client, parts = Client(), order("large", 30)
        for number, part in enumerate(parts):
            part["keys"] += [f"{number}.{i}".ljust(128, "x") for i in range(998)]
            client.expect_ok(**part)

        declare("other")
        for part in order("filler", 5000, "x" * 20_000):
            if not (reply := client.call(**dict(part, recipe="other", keys=[part["id"]])))["ok"]:
                break
        assert reply["error"] == "full", reply

        assert consume(client, "order") == [names(parts)]
        deadline = time.monotonic() + 30
        while client.stats("order")["weight"] > 0:
            assert time.monotonic() < deadline, "the set wasn't forgotten"
            time.sleep(0.05)
        server.shut_down()


def consumers_are_served_when_memory_is_full():
    with Server(256) as server:
        declare("order")
        client, complete = Client(), []

        # The first bundles have many parts or the largest ones, and small parts use up the last room.
        for lines, size in [(5000, 1)] + [(10, 1_000_000)] * 30 + [(1, 10_000)] * 10_000:
            parts = order(f"{len(complete)}-{size}", lines, "x" * size)
            refusal = next((reply for part in parts if not (reply := client.call(**part))["ok"]), None)
            if refusal is None:
                complete.append(names(parts))
            elif size == 10_000:
                break
        assert refusal["error"] == "full", refusal

        assert consume_together() == sorted(complete)
        assert client.call(**order("afterward", 0)[0])["status"] == "held"
        server.shut_down()


each_order_comes_once_despite_a_kill()
consumers_are_served_when_memory_is_full()
a_large_set_is_forgotten_when_memory_is_full()
