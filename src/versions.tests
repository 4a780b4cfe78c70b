// Changing a recipe, against the real main.
import tasks
import server/scenarios { close, kill, move_clock, start, wait }
import ./client {
  Rules, ack, declaration, delivered, field, funding_need, header, header_and_lines, header_need,
  header_with, line_need, nothing, ok, order, parcel_need, part, part_names, payment_need, put,
  put_order, refusal, refused, request_with, revise_to, revision, send, take_from, versions_in_use,
  with_member, with_old_data, with_server,
}

with scenarios

// Two sets of rules for an order. The second drops approvals, and adds parcels and a check.
const one = Rules { ..order, timeout_ms: 6_000 }

const two = Rules {
  timeout_ms: 2_000,
  remember_ms: 0,
  needs: [header_need, line_need, parcel_need, payment_need, `{"name":"check"}`],
}

// ## Which version a set follows

test "an old order finishes under its own version, even after a restart" {
  with_server(one, () => {
    expect put(header("1", ["a"], 1)) == "held"
    revise_to(two, 2)
    expect versions_in_use() == `[{"version":1,"open":1},{"version":2,"open":0}]`

    kill()
    for connection in ["admin", "producer"] { close(connection) }
    start([])
    expect put(part("line", "1", ["a"])) == "held"
    expect put(part("approval", "1", ["a"])) == "complete"
    expect delivered(take_from("bundles"), "version") == "1"
    expect versions_in_use() == `[{"version":2,"open":0}]`

    expect refusal(part("approval", "2", ["b"])) == "bad_request"
    retry = send("producer", part("approval", "1", ["a"]))
    expect retry.contains(`"duplicate":true`) and field(retry, "status") == "complete"
  })
}

test "a new order follows the new rules" {
  with_server(one, () => {
    revise_to(two, 2)
    expect put(header_with("1", ["a"], `{"line":1,"parcel":0}`)) == "held"
    for kind in ["line", "payment"] { expect put(part(kind, "1", ["a"])) == "held" }
    expect put(part("check", "1", ["a"])) == "complete"
    expect delivered(take_from("bundles"), "version") == "2"
  })
}

test "linked sets follow the oldest of their versions, and are remembered by it" {
  with_server(one, () => {
    expect put(part("line", "1", ["a"])) == "held"
    revise_to(two, 2)
    for kind in ["payment", "check"] { expect put(part(kind, "1", ["i"])) == "held" }
    expect versions_in_use() == `[{"version":1,"open":1},{"version":2,"open":1}]`

    expect put(header_with("1", ["a", "i"], `{"line":1,"parcel":3}`)) == "complete"
    bundle = take_from("bundles")
    expect delivered(bundle, "version") == "1"
    expect part_names(bundle) == "check/1 header/1 line/1 payment/1"
    expect bundle.contains(`"counts":{"line":1,"parcel":3}`)
    expect ack(bundle) == ok

    wait(1s)
    expect put(part("parcel", "1", ["a"])) == "late"
    late = take_from("late")
    expect part_names(late) == "parcel/1" and not late.contains("version")

    // The latecomer has the current version's `remember_ms`, so its id is soon free.
    expect ack(late) == ok
    wait(1s)
    expect put(part("parcel", "1", ["b"])) == "held"
  })
}

test "the old deadline stands" {
  with_server(one, () => {
    expect put(part("line", "1", ["a"])) == "held"
    revise_to(two, 2)
    expect put(part("payment", "1", ["i"])) == "held"
    expect put(header("1", ["a", "i"], 2)) == "held"
    wait(4s)
    expect take_from("expired") == nothing

    wait(2s)
    expired = take_from("expired")
    expect delivered(expired, "version") == "1"
    expect part_names(expired) == "header/1 line/1 payment/1"
    expect delivered(expired, "missing") == `[{"need":"line","kinds":["line"],"have":1,"needed":2}]`
    expect delivered(expired, "surplus") == "[]"
    expect take_from("expired") == nothing
    expect versions_in_use() == `[{"version":2,"open":0}]`
  })
}

test "the old deadline stands even if the clock was set back before a newer set began" {
  with_server(one, () => {
    expect put(part("line", "1", ["a"])) == "held"
    revise_to(Rules { ..one, timeout_ms: 600_000 }, 2)
    move_clock(-1m)
    expect put(part("payment", "1", ["i"])) == "held"

    // By the clock, the payment is the first part, and has waited too long for version 1.
    wait(10s)
    expect put(header("1", ["a", "i"], 1)) == "complete"
  })
}

test "a set isn't released on a count that was never given" {
  with_server(one, () => {
    expect put(part("line", "z", ["z"])) == "held"
    revise_to(two, 2)
    expect put(header("1", ["a"], 1)) == "held"
    for kind in ["line", "payment", "check", "approval"] {
      expect put(part(kind, "1", ["a"])) == "held"
    }

    wait(2s)
    expired = take_from("expired")
    expect delivered(expired, "version") == "2"
    expect part_names(expired) == "approval/1 check/1 header/1 line/1 payment/1"
    expect delivered(expired, "missing") == `[{"need":"parcel","kinds":["parcel"],"have":0}]`
    expect delivered(expired, "surplus") == "[]"
  })
}

test "a part's kind and counts have to fit the same version" {
  with_server(one, () => {
    expect put(part("line", "1", ["a"])) == "held"
    var covers = two
    covers.needs[0] = `{"name":"header","kinds":["cover"]}`
    revise_to(covers, 2)
    expect refusal(header_with("1", ["a"], `{"line":1,"parcel":0}`)) == "bad_request"
    expect refusal(with_member(part("cover", "1", ["a"]), `"counts":{"line":1}`)) == "bad_request"
  })
}

test "a part that fits no version is told why it doesn't fit the current one" {
  with_server(header_and_lines, () => {
    expect put(part("line", "1", ["k"])) == "held"
    revise_to(Rules { ..header_and_lines, needs: [header_need, line_need, parcel_need] }, 2)
    expect send("producer", header_with("h", ["k"], `{"line":0,"box":1}`))
      == refused("bad_request", "a part of kind header must give a count for parcel")
  })
}

// ## Numbers

test "a revision takes the next number, or repeats the current one" {
  with_server(one, () => {
    expect put(part("line", "1", ["a"])) == "held"
    for version in [3, 0, -1, Int.max_value()] {
      expect refusal(revision(two, version)) == "conflict"
    }

    for _ in 0..2 { revise_to(two, 2) }
    for version in [2, 1] { expect refusal(revision(one, version)) == "conflict" }
    client.declare(two)
    expect refusal(declaration(one)) == "conflict"
    revise_to(one, 3)
    expect versions_in_use() == `[{"version":1,"open":1},{"version":3,"open":0}]`
    expect refusal(revision(Rules { ..one, recipe: "other" }, 1)) == "unknown_recipe"
  })
}

test "a revision is checked as a declaration is, and has to have a version" {
  with_server(one, () => {
    no_time = Rules { ..one, timeout_ms: 0 }
    expect send("admin", revision(no_time, 2)) == send("admin", declaration(no_time))

    second_header = `{"name":"header","count_from":"header"}`
    ambiguous = Rules { ..one, needs: [header_need, second_header, funding_need] }
    expect refusal(revision(ambiguous, 2)) == "bad_request"
    expect refusal(with_member(revision(two, 2), `"colour":1`)) == "bad_request"
    expect refusal(request_with("revise", two).finish()) == "bad_request"
    expect refusal(with_member(declaration(two), `"version":2`)) == "bad_request"
    expect versions_in_use() == `[{"version":1,"open":0}]`
  })
}

test "when two revisions race for a number, exactly one gets it" {
  with_server(one, () => {
    requests = [revision(one, 2), revision(two, 2)]
    replies = simulate(only: [], () => tasks.map_index(2, i => send("admin-{i}", requests[i])))
    expect replies.map(reply => field(reply, "error")).sorted() == ["conflict", ok]
    for i, request in requests { expect send("admin", request) == replies[i] }
  })
}

test "at most eight versions are in use" {
  with_server(one, () => {
    for version in 1..=8 {
      revise_to(one, version)
      expect put(part("line", "{version}", ["k{version}"])) == "held"
    }

    expect refusal(revision(one, 9)) == "full"
    revise_to(one, 8)
    expect put(header("1", ["k1"], 1)) == "held"
    expect put(part("payment", "1", ["k1"])) == "complete"
    revise_to(one, 9)

    in_use = List.filled_by(7, index => `{"version":` + "{index + 2}" + `,"open":1}`).join(",")
    expect versions_in_use() == "[{in_use}," + `{"version":9,"open":0}]`
    revise_to(one, 10)  // It takes the place of 9, which has no open sets.
  })
}

test "a change by declare takes the next number, and a closed set keeps its own" {
  with_server(() => {
    put_order("1")
    for _ in 0..2 { client.declare(Rules { ..order, timeout_ms: 5_000 }) }
    expect put(header("2", ["2"], 0)) == "held"
    expect versions_in_use() == `[{"version":2,"open":1}]`

    wait(6s)
    expect put(part("line", "1", ["1"])) == "late"
    expect delivered(take_from("bundles"), "version") == "1"
    expect delivered(take_from("expired"), "version") == "2"
    late = take_from("late")
    expect part_names(late) == "line/1" and not late.contains("version")
  })
}

// ## Old data

// The last build without versions saved this, with an order recipe whose sets have ten minutes. It
// has a bundle, and an open set with only a header, whose key is "a" and which announces no lines.
const old_journal: [u8] = embed "../test/before_versions.journal"
const old_journal_saved_at = Moment.from_ms(1_799_230_942_000)

test "data that was saved before there were versions is all version 1" {
  with_old_data(old_journal, old_journal_saved_at, () => {
    expect versions_in_use() == `[{"version":1,"open":1}]`
    first = take_from("bundles")
    expect delivered(first, "version") == "1" and ack(first) == ok

    revise_to(two, 2)
    expect put(part("approval", "2", ["a"])) == "complete"
    second = take_from("bundles")
    expect delivered(second, "version") == "1" and part_names(second) == "approval/2 header/2"
  })
}
