// A scene only pretends that memory is short, so what fits at the limit is tested by test/.
import json
import runtime
import tasks
import server/scenarios { wait, write_bytes }
import ./client { ack, delivered, field, ok, part, put_order, send, take_request, with_server }

with scenarios

test "requests that are saved at the same time each hold their own room, and then give it back" {
  totals = simulate(only: [], () => tasks.map([100, 20, 3], bytes => {
    _hold = Holds.hold(bytes)
    _ = tasks.sleep(1s)
    total = Holds.total()
    _ = tasks.sleep(1s)
    total
  }))

  expect totals.max() == 123
  expect Holds.total() == 0
}

test "a hold that's released twice frees only its own room" {
  first = Holds.hold(100)
  _second = Holds.hold(20)
  for _ in 0..2 { Holds.release(first.id) }
  expect Holds.total() == 20
}

// The pretended shortage is so bad that the store refuses even a take.
test "consumers wait out a shortage, which uses none of their leases" {
  with_server(() => {
    for id in 0..40 { put_order("{id}") }
    runtime.simulate_memory_shortage(true)
    expect client.refusal(take_request("bundles")) == "full"  // This one gives up.

    request = client.with_member(take_request("bundles"), `"lease_ms":2000`)
    (bundles, _) = tasks.all(
      () => tasks.map_index(40, number => send("c{number}", request)),
      () => {
        wait(3s)
        runtime.simulate_memory_shortage(false)
      },
    )

    expect Set.of(bundles.map(bundle => delivered(bundle, "set"))).size == 40
    expect client.take_from("bundles") == client.nothing
    for bundle in bundles {
      expect delivered(bundle, "attempt") == "1" and ack(bundle) == ok
    }
  })
}

test "a waiting consumer doesn't hold up long lines, and a stalled producer only does for 30s" {
  with_server(() => {
    long_part = client.with_body(part("line", "2", ["2"]), json.quote("x".repeat(10_000)))
    expect client.put(long_part) == "held"
    runtime.simulate_memory_shortage(true)

    padded_take = client.with_member(take_request("late"), `"wait_ms":600000` + " ".repeat(5_000))
    expect send("waiting", padded_take, 1s) == ""
    expect send("producer", long_part).contains(`"duplicate":true`)

    expect write_bytes("stalled", long_part.first_bytes(9_000), 1s).bytes() == ""
    expect client.refusal(part("line", "1", ["1"])) == "full"  // A short line doesn't wait.
    expect send("producer", long_part) == ""
    expect field(client.receive("producer", 30s), "status") == "held"
  })
}
