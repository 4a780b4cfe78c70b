#!/usr/bin/env python3
"""Fills the built server's memory. Whatever it accepted, consumers have to be able to finish with."""
from harness import (
    FUNDED_ORDER, WIDEST, Client, Server, amendment, declaration, lone_line, needs_of_size, put_request, revision,
    send_until_full, together, wait_until_none_is_open,
)


def filler_part(number):
    return lone_line("filler", number, body="x" * 20_000)


def expect_consumed(recipe, parts):
    """Leases every set before it acknowledges any, which is what takes the most memory."""

    def take_all(client):
        deliveries = []
        for queue in ("bundles", "expired", "late"):
            request = dict(op="take", recipe=recipe, queue=queue, lease_ms=600_000)
            while delivery := client.expect_ok(**request)["delivery"]:
                deliveries.append((delivery["receipt"], [part["id"] for part in delivery["parts"]]))
        return deliveries

    wait_until_none_is_open(recipe)
    deliveries = together(take_all)
    assert sorted(id for _, ids in deliveries for id in ids) == sorted(part["id"] for part in parts)

    receipts = iter([receipt for receipt, _ in deliveries])
    together(lambda client: [client.expect_ok(op="ack", receipt=receipt) for receipt in receipts])


def small_sets_are_consumed(needs, key_for=str):
    """Such sets grow the most once they're accepted, and free next to nothing when they're done."""
    with Server(64):
        recipe = declaration("small", needs)
        Client().expect_ok(**recipe)
        parts = send_until_full(lambda number: put_request("small", "line", f"{number}", [key_for(number)]))
        assert len(parts) >= 100, "too little was accepted"

        # Neither of these adds anything.
        assert Client().expect_ok(**parts[0])["duplicate"]
        Client().expect_ok(**recipe)

        expect_consumed("small", parts)


def other_data_leaves_room_for_sets_to_expire(filler_for):
    with Server(64):
        Client().expect_ok(**declaration("wide", WIDEST))
        parts = send_until_full(lambda number: lone_line("wide", number), limit=150)
        assert len(parts) == 150
        Client().expect_ok(**declaration("filler", FUNDED_ORDER, timeout_ms=600_000))
        send_until_full(filler_for)
        expect_consumed("wide", parts)


def sets_that_outlast_a_revision_have_room_to_expire():
    """A set that joins an older one gets that version's report, which is far larger than its own."""

    def put_lines(id, *keys):
        def line(number):
            return put_request("wide", "line", f"{id}{number}", [f"{key}{number}" for key in keys])

        parts = send_until_full(line, limit=150)
        assert len(parts) == 150
        return parts

    with Server(64):
        Client().expect_ok(**declaration("wide", WIDEST))
        parts = put_lines("old", "a")
        Client().expect_ok(**revision("wide", 2, [{"name": "line", "count": 9}], timeout_ms=4_000))
        parts += put_lines("new", "b") + put_lines("link", "a", "b")
        send_until_full(lambda number: declaration(f"filler{number}", WIDEST))
        expect_consumed("wide", parts)


def the_set_with_most_parts_is_consumed():
    recipe, kind = "r" * 64, "k" * 64
    with Server(96):
        Client().expect_ok(**declaration(recipe, [{"name": kind, "count": 10_000}], timeout_ms=600_000))
        parts = send_until_full(lambda number: put_request(recipe, kind, f"{number:0128}", ["k"]), limit=10_000)
        assert len(parts) == 10_000

        Client().expect_ok(**declaration("filler", FUNDED_ORDER, timeout_ms=600_000))
        send_until_full(filler_part)
        expect_consumed(recipe, parts)


def a_revision_is_refused_when_it_has_no_room():
    """Each revision replaces a small recipe with the largest, while an order is under way."""
    with Server(64):
        client, recipes = Client(), [f"r{number}" for number in range(500)]
        for name in recipes:
            client.expect_ok(**declaration(name, FUNDED_ORDER, timeout_ms=600_000))
            client.expect_ok(**put_request(name, "line", "1", ["k"]))

        for name in recipes:
            if not (reply := client.call(**revision(name, 2, WIDEST, 600_000)))["ok"]:
                break
        assert reply.get("error") == "full" and name != recipes[0], reply
        assert client.stats(name)["versions"] == [{"version": 1, "open": 1}]
        client.expect_ok(**revision(recipes[0], 2, WIDEST, 600_000))  # A repeat adds nothing.


def amendments_leave_room_for_sets_to_expire():
    with Server(64):
        Client().expect_ok(**declaration("wide", WIDEST))
        parts = send_until_full(lambda number: lone_line("wide", number), limit=150)
        Client().expect_ok(**declaration("filler", FUNDED_ORDER, timeout_ms=600_000))
        fillers = send_until_full(lambda number: dict(filler_part(number), body=None), limit=1_000)
        assert (len(parts), len(fillers)) == (150, 1_000)

        grown = send_until_full(lambda number: amendment(fillers[number], body="x" * 50_000), limit=1_000)
        assert 0 < len(grown) < len(fillers)
        assert Client().expect_ok(**grown[0])["duplicate"]  # A repeat adds nothing.
        expect_consumed("wide", parts)


for each_recipe in (FUNDED_ORDER, needs_of_size(64, 16, 5), WIDEST):
    small_sets_are_consumed(each_recipe)  # These expire.
small_sets_are_consumed([{"name": "line"}])  # These are bundles.
small_sets_are_consumed([{"name": "line"}], key_for=lambda _: "k")  # All but the first are late.
other_data_leaves_room_for_sets_to_expire(lambda number: declaration(f"filler{number}", WIDEST))
other_data_leaves_room_for_sets_to_expire(filler_part)
sets_that_outlast_a_revision_have_room_to_expire()
a_revision_is_refused_when_it_has_no_room()
amendments_leave_room_for_sets_to_expire()
the_set_with_most_parts_is_consumed()
