// Putting parts, against the real main.
import json
import tasks
import server/scenarios { wait }
import ./client {
  Rules, ack, declaration, declare, delivered, field, header, header_and_lines, held, held_already,
  nothing, ok, order, part, part_names, put, put_order, refusal, refused, send, take_from,
  with_body, with_member, with_server,
}

with scenarios

test "an order is complete when its last part arrives" {
  with_server(() => {
    expect put(part("line", "1", ["order:7"])) == "held"
    expect put(header("1", ["order:7"], 2)) == "held"
    expect put(part(each("payment", "approval"), "1", ["order:7"])) == "held"
    expect put(part("line", "2", ["order:8"])) == "held"
    expect put(part("line", "3", ["order:7"])) == "complete"
  })
}

test "the linking part may come last, and link several sets" {
  with_server(() => {
    expect put(part("line", "1", ["cart:1"])) == "held"
    expect put(part("line", "2", ["cart:2", "gift:5"])) == "held"
    expect put(part("payment", "1", ["invoice:9"])) == "held"
    expect put(header("1", ["cart:1", "cart:2", "gift:5", "invoice:9"], 2)) == "complete"
  })
}

test "a merged set keeps the keys of both" {
  with_server(() => {
    expect put(part("line", "1", ["a", "b"])) == "held"
    expect put(part("line", "2", ["c", "d"])) == "held"
    expect put(header("1", ["b", "c"], 3)) == "held"
    expect put(part("line", "3", ["a"])) == "held"
    expect put(part("payment", "1", ["d"])) == "complete"
  })
}

test "recipes don't share keys or ids" {
  with_server(() => {
    declare(Rules { ..order, recipe: "refund" })
    expect put(header("1", ["k"], 0)) == "held"
    expect put(part("payment", "1", ["k"], recipe: "refund")) == "held"
    expect put(part("payment", "1", ["k"])) == "complete"
  })
}

test "a part that doesn't fit its recipe is refused" {
  with_server(() => {
    expect refusal(part("line", "1", ["k"], recipe: "other")) == "unknown_recipe"
    expect refusal(part("funding", "1", ["k"])) == "bad_request"
    expect refusal(part("line", "1", [])) == "bad_request"
    expect refusal(part("line", "1", [""])) == "bad_request"
    expect refusal(part("header", "1", ["k"])) == "bad_request"
    expect refusal(header("1", ["k"], each(-1, 10_001))) == "bad_request"
    expect refusal(with_member(part("line", "1", ["k"]), `"counts":{"line":1}`)) == "bad_request"
  })
}

test "a recipe can only be changed while it has no open sets" {
  with_server(() => {
    slower = Rules { ..order, timeout_ms: 70_000 }
    expect put(header("1", ["k"], 0)) == "held"
    declare(order)
    expect refusal(declaration(slower)) == "conflict"
    expect put(part("payment", "1", ["k"])) == "complete"
    declare(slower)
  })
}

test "when a payment and an approval race, exactly one completes the order" {
  with_server(() => {
    expect put(header("1", ["k"], 0)) == "held"
    statuses = simulate(only: [], () => {
      tasks.map(
        ["payment", "approval"],
        kind => field(send(kind, part(kind, "1", ["k"])), "status"),
      )
    })

    expect statuses.sorted() == ["complete", "late"]
  })
}

// ## Latecomers

test "a latecomer is reported with the bundle that it missed, which doesn't change" {
  with_server(() => {
    put_order("1")
    first = take_from("bundles")
    expect put(part("approval", "9", ["1"])) == "late"

    wait(31s)
    second = take_from("bundles")
    expect delivered(second, "parts") == delivered(first, "parts")

    report = take_from("late")
    expect part_names(report) == "approval/9"
    expect delivered(report, "late_for")
      == `[{"set":`
        + delivered(first, "set")
        + `,"queue":"bundles","closed_at":`
        + delivered(first, "closed_at")
        + "}]"
    expect ack(report) == ok

    wait(2m)
    expect take_from(each("expired", "late")) == nothing
  })
}

test "a part is still late once its set has been acknowledged" {
  with_server(() => {
    expect put(part("line", "1", ["k"])) == "held"
    wait(61s)
    expect ack(take_from("expired")) == ok
    expect put(header("1", ["k"], 1)) == "late"
    expect delivered(take_from("late"), "late_for").contains(`"queue":"expired"`)
  })
}

test "a latecomer links nothing, so an open set with one of its keys can still complete" {
  with_server(() => {
    put_order("1")
    expect put(part("payment", "2", ["open"])) == "held"
    expect put(part("approval", "1", ["1", "open", "unused"])) == "late"
    expect put(header("2", ["open", "unused"], 0)) == "complete"
  })
}

// ## Retries

test "a part that's sent again counts once" {
  with_server(() => {
    expect put(header("1", ["k"], 2)) == "held"
    expect put(part("payment", "1", ["k"])) == "held"
    expect send("a", part("line", "1", ["k", "x"]))
      == `{"ok":true,"duplicate":false,"status":"held"}`
    expect send("b", part("line", "1", ["x", "k"]))
      == `{"ok":true,"duplicate":true,"status":"held"}`
    expect put(part("line", "2", ["k"])) == "complete"
    expect part_names(take_from("bundles")) == "header/1 line/1 line/2 payment/1"
  })
}

test "a retry isn't a latecomer, and is told where its part went" {
  with_server(() => {
    put_order("1")
    expect ack(take_from("bundles")) == ok
    expect put(part("line", "2", ["2"])) == "held"
    wait(61s)

    expect put(header("1", ["1"], 0)) == "complete"
    expect put(part("line", "2", ["2"])) == "expired"
    expect take_from("late") == nothing
  })
}

test "a latecomer that's sent again is reported once" {
  with_server(() => {
    put_order("1")
    for _ in 0..2 { expect put(part("line", "1", ["1"])) == "late" }
    expect part_names(take_from("late")) == "line/1"
    expect take_from("late") == nothing
  })
}

test "an id can't be used for a different part" {
  with_server(() => {
    expect put(with_member(header("1", ["k"], 1), `"body":[1, 2]`)) == "held"
    expect put(with_member(header("1", ["k"], 1), `"body":[1,2]`)) == "held"
    expect refusal(with_member(header("1", ["k"], 1), `"body":[1,3]`)) == "conflict"
    expect refusal(with_member(header("1", ["k"], 2), `"body":[1,2]`)) == "conflict"
    expect refusal(with_member(header("1", ["j"], 1), `"body":[1,2]`)) == "conflict"
  })
}

test "only white space may differ in a retry's body, in a short line or a long one" {
  padding = " ".repeat(each(0, 5_000))
  with_server(header_and_lines, () => {
    replies = [`{"a":1,"b":2}`, `{ "a": 1, "b": 2 }`, `{"b":2,"a":1}`, `{"a":1,"a":2}`].map(
      body => send("producer", with_body(part("line", "1", ["k"]), "{body}{padding}"))
    )
    expect replies[0] == held and replies[1] == held_already
    expect replies[2] == refused("conflict", "a different line already has that id")
    expect field(replies[3], "error") == "bad_request"
  })
}

// ## Limits

// With one key, such a part weighs a quarter of a mebibyte.
fn with_large_body(request: Str) -> Text {
  with_member(request, `"body":` + json.quote("x".repeat((1 << 18) - 2 * 256 - 2)))
}

test "a recipe that has used up its quota stops only its own new parts, until some are acknowledged" {
  with_server(flags: ["--quota-mb", "1"], () => {
    for id in 1..=4 {
      expect put(with_large_body(part("line", "{id}", ["k"]))) == "held"
    }

    expect refusal(part("line", "5", ["j"])) == "full"
    expect put(with_large_body(part("line", "4", ["k"]))) == "held"

    declare(Rules { ..order, recipe: "refund" })
    expect put(part("line", "5", ["j"], recipe: "refund")) == "held"

    wait(61s)
    expect ack(take_from("expired")) == ok
    expect put(part("line", "5", ["j"])) == "held"
  })
}
