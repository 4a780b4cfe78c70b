#!/usr/bin/env python3
"""A full server can be emptied by the clients that it has let in, however many they are."""
import resource

from harness import Client, declare_x, fill, part_of_x, server


def open_until_turned_away(most):
    clients = []
    while len(clients) < most:
        client = Client()
        if not (reply := client.call(op="stats", recipe="x"))["ok"]:
            assert reply["error"] == "full", reply
            break
        clients.append(client)
    return clients


def empty(clients, bundles):
    """In each round, every client takes a bundle before any is acknowledged."""
    while bundles:
        leases = []
        for client in clients:
            delivery = client.expect_ok(op="take", recipe="x", lease_ms=600_000)["delivery"]
            assert (delivery is not None) == (len(leases) < bundles)
            if delivery:
                leases.append((client, delivery["receipt"]))
        for client, receipt in leases:
            client.expect_ok(op="ack", receipt=receipt)
        bundles -= len(leases)
    assert clients[0].expect_ok(op="stats", recipe="x")["stats"]["bundles"] == 0


def an_idle_crowd_empties_it(megabytes, most):
    with server(megabytes):
        producer = Client()
        declare_x(producer)
        bundles = fill(producer, lambda number: part_of_x(number, 20_000))
        clients = open_until_turned_away(most)
        assert len(clients) >= 400 * megabytes / 64, len(clients)
        empty(clients, bundles)


_, most_files = resource.getrlimit(resource.RLIMIT_NOFILE)
resource.setrlimit(resource.RLIMIT_NOFILE, (most_files, most_files))

if __name__ == "__main__":
    an_idle_crowd_empties_it(64, most=1_200)
    an_idle_crowd_empties_it(128, most=3_500)
