// Adding data while memory is short, against the real main. amending.tests has the amendments.
import json
import runtime
import server/scenarios
import ./client {
  Rules, declaration, header, held_already, ok, order, part, refused, revision, send, with_body,
  with_server,
}

with scenarios

fn answer(request: Str) -> Text { send("producer", request) }

fn no_room_reply() -> Text { refused("full", "the server has no room for more data") }

test "without room, a repeat is accepted and anything new is refused" {
  with_server(() => {
    expect client.put(part("line", "1", ["a"])) == "held"
    runtime.simulate_memory_shortage(true)

    expect answer(part("line", "1", ["a"])) == held_already
    expect answer(declaration(order)) == ok and answer(revision(order, 1)) == ok

    other = Rules { ..order, recipe: "other" }
    for request in [part("line", "2", ["a"]), declaration(other), revision(order, 2)] {
      expect answer(request) == no_room_reply()
    }
  })
}

test "without room, a part that links sets is checked against its recipe, but not its quota" {
  with_server(flags: ["--quota-mb", "1"], () => {
    body = json.quote("x".repeat(600_000))
    expect client.put(with_body(part("line", "1", ["a"]), body)) == "held"
    expect client.put(part("payment", "1", ["b"])) == "held"
    runtime.simulate_memory_shortage(true)

    expect client.refusal(part("header", "1", ["a", "b"])) == "bad_request"
    expect client.refusal(part("payment", "1", ["a", "b"])) == "conflict"
    expect answer(with_body(header("1", ["a", "b"], 1), body)) == no_room_reply()
    expect answer(with_body(header("1", ["a"], 1), body))
      == refused("full", "order has used up its quota")

    runtime.simulate_memory_shortage(false)
    expect client.put(header("1", ["a", "b"], 1)) == "complete"
  })
}
