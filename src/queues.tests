// Consumers' requests, against the real main.
import tasks
import server/scenarios { close, wait }
import ./client {
  about, ack, delivered, field, header, header_and_lines, nothing, ok, part_names, put, put_order,
  refusal, send, take_from, take_request, with_member, with_server,
}

with scenarios

test "a bundle isn't delivered until it's complete, and has its parts as they were sent" {
  with_server(() => {
    body = `{"total":1.10,"big":123456789012345678901234567890,"name":"Zoë\\n"}`
    expect put(with_member(header("h", ["z", "a", "z"], 0), `"body":` + body)) == "held"
    expect take_from("bundles") == nothing

    completion = send("producer", client.part("approval", "c", ["a"]))
    bundle = take_from("bundles")
    expect delivered(bundle, "set") == json.quote(field(completion, "set"))
    expect part_names(bundle) == "approval/c header/h"
    expect bundle.contains(`"id":"h","keys":["a","z"],"counts":{"line":0},`)
    expect bundle.contains(`"body":` + body)
  })
}

test "a carriage return in a body doesn't reach the consumer" {
  with_server(() => {
    expect put(with_member(header("h", ["k"], 0), "\"body\":[1,\r2]")) == "held"
    expect put(client.part("payment", "p", ["k"])) == "complete"
    expect take_from("bundles").contains(`"body":[1,2]`)
  })
}

test "bundles are delivered in the order that they were completed" {
  with_server(() => {
    expect put(header("1", ["1"], 0)) == "held"
    put_order("2")
    expect put(client.part("payment", "1", ["1"])) == "complete"
    expect part_names(take_from("bundles")) == "header/2 payment/2"
    expect part_names(take_from("bundles")) == "header/1 payment/1"
    expect take_from("bundles") == nothing
  })
}

test "a bundle's parts are in order as text, and its lease outlasts its connection" {
  with_server(header_and_lines, () => {
    for id in ["2", "10", "a", "B"] { expect put(client.part("line", id, ["k"])) == "held" }
    expect put(header("h", ["k"], 4)) == "complete"
    bundle = send("first", take_request("bundles"))
    expect part_names(bundle) == "header/h line/10 line/2 line/B line/a"

    close("first")
    expect take_from("bundles") == nothing
    expect ack(bundle) == ok
  })
}

test "when a lease runs out, the same parts are delivered again under a new receipt" {
  with_server(() => {
    put_order("1")
    first = take_from("bundles")
    wait(29s)
    expect take_from("bundles") == nothing

    wait(1s)
    second = take_from("bundles")
    expect delivered(second, "set") == delivered(first, "set")
    expect delivered(second, "parts") == delivered(first, "parts")
    expect (delivered(first, "attempt"), delivered(second, "attempt")) == ("1", "2")
    expect field(ack(first), "error") == "stale_receipt"
    expect ack(second) == ok
  })
}

test "an acknowledgment is final, may be repeated, and may be late if nobody else took the bundle" {
  with_server(() => {
    put_order("1")
    bundle = take_from("bundles")
    wait(each(0s, 40s))
    expect ack(bundle) == ok
    expect ack(bundle) == ok
    wait(40s)
    expect take_from("bundles") == nothing
  })
}

test "a bundle that's given back goes to the end of the queue, and its receipt is void" {
  with_server(() => {
    for id in ["1", "2"] { put_order(id) }
    first = take_from("bundles")
    expect send("consumer", about("nack", first)) == ok
    expect field(ack(first), "error") == "stale_receipt"
    expect part_names(take_from("bundles")) == "header/2 payment/2"
    expect delivered(take_from("bundles"), "parts") == delivered(first, "parts")
  })
}

test "a bundle can be held for longer, or given back with a delay" {
  with_server(() => {
    put_order("1")
    first = take_from("bundles")
    (op, time) = each(("extend", `"lease_ms":90000`), ("nack", `"delay_ms":90000`))
    expect send("consumer", with_member(about(op, first), time)) == ok
    wait(89s)
    expect take_from("bundles") == nothing
    wait(1s)
    expect delivered(take_from("bundles"), "attempt") == "2"
    expect refusal(with_member(about(op, first), time)) == "stale_receipt"
  })
}

test "an acknowledged bundle can't be brought back" {
  with_server(() => {
    put_order("1")
    bundle = take_from("bundles")
    expect ack(bundle) == ok
    expect refusal(about("nack", bundle)) == "stale_receipt"
    expect refusal(with_member(about("extend", bundle), `"lease_ms":1`)) == "stale_receipt"
    expect take_from("bundles") == nothing
  })
}

test "an unknown recipe or receipt is refused" {
  with_server(() => {
    expect refusal(`{"op":"take","recipe":"other"}`) == "unknown_recipe"
    expect refusal(`{"op":"ack","receipt":"guess"}`) == "stale_receipt"
  })
}

test "consumers that ask at once get different bundles" {
  with_server(() => {
    for id in ["1", "2"] { put_order(id) }
    replies = simulate(only: [], () => {
      tasks.map_index(3, i => part_names(send("consumer-{i}", take_request("bundles"))))
    })

    expect replies.sorted() == ["header/1 payment/1", "header/2 payment/2", nothing]
  })
}

test "stats counts the sets that are open, or haven't been acknowledged" {
  with_server(() => {
    for id in ["1", "2", "3"] { put_order(id) }
    expect ack(take_from("bundles")) == ok
    _ = take_from("bundles")
    expect put(client.part("line", "1", ["1"])) == "late"
    expect put(client.part("line", "2", ["open"])) == "held"

    // There are 8 parts, 8 keys and 3 counts, and 6 bodies of "null" are left.
    expect send("admin", `{"op":"stats","recipe":"order"}`)
      == `{"ok":true,"stats":{"open":1,"bundles":2,"expired":0,"late":1,"weight":`
        + "{19 * 256 + 6 * 4}"
        + `,"versions":[{"version":1,"open":1}]}}`
    expect refusal(`{"op":"stats","recipe":"other"}`) == "unknown_recipe"
  })
}
