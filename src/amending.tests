// Correcting a part, against the real main.
import json
import random
import runtime
import tasks
import server/scenarios { close, kill, move_clock, start, wait }
import ./client {
  Rules, ack, amendment, delivered, field, header, header_and_lines, header_need, header_with, held,
  held_already, line_need, nothing, ok, parcel_need, part, part_names, payment_need, put, put_order,
  refusal, refused, revise_to, send, stat, stats, take_from, versions_in_use, with_body,
  with_member, with_server,
}

with scenarios

const paid_order = Rules { timeout_ms: 6_000, needs: [header_need, line_need, payment_need] }

// In version 2, a header has to announce parcels too.
fn revise_to_add_parcels(first: Rules = paid_order) {
  revise_to(Rules { ..first, needs: first.needs + [parcel_need] }, 2)
}

fn amend(request: Str) -> Text { send("producer", amendment(request)) }

fn line(id: Str, body: Str) -> Text { with_body(part("line", id, ["a"]), body) }

fn payment() -> Text { part("payment", "1", ["a"]) }

fn conflict(message: Str) -> Text { refused("conflict", message) }

fn weight() -> Text { stat("weight") }

// Returns a member of each of a delivery's parts, as JSON.
fn of_each_part(reply: Str, name: Str) -> List<Text> {
  parts = json.parse(delivered(reply, "parts"))
  parts.root().items().map(part => Text(part.at(name).json()))
}

test "a wrong body is corrected, and stays so after a restart" {
  with_server(paid_order, () => {
    (wrong, right) = (line("1", `{"sku":"tae"}`), line("1", `{"sku":"tea"}`))
    began = Clock.now()
    expect put(wrong) == "held"
    wait(2s)
    expect amend(right) == held

    kill()
    close("producer")
    start([])
    expect amend(right) == held_already
    expect send("producer", right) == held_already
    expect refusal(wrong) == "conflict"

    expect put(header("1", ["a"], 1)) == "held"
    expect put(payment()) == "complete"
    bundle = take_from("bundles")
    expect part_names(bundle) == "header/1 line/1 payment/1"
    expect of_each_part(bundle, "body")[1] == `{"sku":"tea"}`
    expect began <= json.decode<Moment>(of_each_part(bundle, "received_at")[1]) < began + 1s
  })
}

test "a corrected count releases its set at once, and the body is replaced too" {
  with_server(paid_order, () => {
    expect put(with_body(header("1", ["a"], each(3, 1)), `"rush"`)) == "held"
    for request in [line("1", "1"), line("2", "2"), payment()] { expect put(request) == "held" }

    reply = amend(header("1", ["a"], 2))
    bundle = take_from("bundles")
    expect reply
      == `{"ok":true,"duplicate":false,"status":"complete","set":` + delivered(bundle, "set") + "}"
    expect part_names(bundle) == "header/1 line/1 line/2 payment/1"
    expect of_each_part(bundle, "counts")[0] == `{"line":2}`
    expect of_each_part(bundle, "body")[0] == "null"

    expect ack(bundle) == ok
    expect amend(header("1", ["a"], 2)) == reply.replace("false", "true")
  })
}

test "an amendment doesn't move the deadline, and the report has the new count" {
  with_server(paid_order, () => {
    for request in [header("1", ["a"], 1), payment()] { expect put(request) == "held" }
    wait(4s)
    expect amend(header("1", ["a"], 2)) == held
    expect put(line("1", "1")) == "held"
    expect take_from("expired") == nothing

    wait(2s)
    expired = take_from("expired")
    expect part_names(expired) == "header/1 line/1 payment/1"
    expect delivered(expired, "missing") == `[{"need":"line","kinds":["line"],"have":1,"needed":2}]`
    expect delivered(expired, "surplus") == "[]"
  })
}

// ## Versions

test "a count that was left out can be given" {
  with_server(paid_order, () => {
    expect put(part("line", "z", ["z"])) == "held"
    revise_to_add_parcels()
    for request in [header("1", ["a"], 0), payment()] { expect put(request) == "held" }
    expect field(amend(header_with("1", ["a"], `{"line":0,"parcel":0}`)), "status") == "complete"
    expect delivered(take_from("bundles"), "version") == "2"
  })
}

test "an amendment in the old format can't take away a count that its set needs" {
  with_server(paid_order, () => {
    expect put(part("line", "z", ["z"])) == "held"
    revise_to_add_parcels()
    expect put(header_with("1", ["a"], `{"line":0,"parcel":1}`)) == "held"
    expect put(payment()) == "held"
    expect amend(with_body(header("1", ["a"], 0), `"rush"`))
      == conflict("the part's set needs its count for parcel")
    expect refusal(amendment(header_with("1", ["a"], `{"parcel":1}`))) == "bad_request"

    expect put(part("parcel", "1", ["a"])) == "complete"
    bundle = take_from("bundles")
    expect of_each_part(bundle, "counts")[0] == `{"line":0,"parcel":1}`
    expect of_each_part(bundle, "body")[0] == "null"
  })
}

test "an amendment may leave out a count that was never given, or that its set ignores" {
  with_server(paid_order, () => {
    for kind in ["line", "payment"] { expect put(part(kind, "z", ["z"])) == "held" }
    revise_to_add_parcels()
    expect put(header("b", ["b"], 0)) == "held"
    expect amend(with_body(header("b", ["b"], 0), `"rush"`)) == held

    expect put(header_with("z", ["z"], `{"line":2,"parcel":1}`)) == "held"
    expect field(amend(header("z", ["z"], 1)), "status") == "complete"
    expect delivered(take_from("bundles"), "version") == "1"
  })
}

test "an amended set keeps its version, which goes out of use if that was its last" {
  with_server(paid_order, () => {
    for request in [header("1", ["a"], 1), payment()] { expect put(request) == "held" }
    revise_to_add_parcels()
    right = header_with("1", ["a"], each(`{"line":0}`, `{"line":0,"parcel":5}`))
    reply = amend(right)
    expect field(reply, "status") == "complete"
    expect delivered(take_from("bundles"), "version") == "1"
    expect versions_in_use() == `[{"version":2,"open":0}]`

    expect amend(right) == reply.replace("false", "true")
    expect refusal(amendment(header("1", ["a"], 2))) == "bad_request"
  })
}

// ## Refusals

test "an amendment has to name a stored part, have its keys and fit a version" {
  with_server(paid_order, () => {
    first = header("1", ["a", "i"], 1)
    expect put(first) == "held"
    expect amend(header("1", ["a"], 1)) == conflict("a part's keys can't be amended")
    expect amend(header("1", ["a", "i", "j"], 2)) == conflict("a part's keys can't be amended")
    expect amend(header("2", ["a", "i"], 1)) == conflict("no header has that id")
    expect refusal(amendment(part("header", "1", ["a", "i"]))) == "bad_request"
    expect refusal(amendment(part("parcel", "1", ["a", "i"]))) == "bad_request"
    expect refusal(amendment(with_member(first, `"colour":1`))) == "bad_request"
    expect refusal(amendment(part("header", "1", ["a", "i"], recipe: "other"))) == "unknown_recipe"

    expect send("producer", first) == held_already
    expect amend(header("1", ["i", "a"], 2)) == held
  })
}

test "a bundle's part can't be amended, before it's taken or afterward" {
  with_server(paid_order, () => {
    put_order("1")
    too_late = with_body(header("1", ["1"], 0), "1")
    expect amend(too_late) == conflict("the part's set has closed")
    bundle = take_from("bundles")
    expect of_each_part(bundle, "body") == ["null", "null"]
    expect amend(too_late) == conflict("the part's set has closed")
    expect ack(bundle) == ok
    expect amend(too_late) == conflict("the part's set has closed")
    expect take_from("late") == nothing
  })
}

test "an amendment can't save a set after its deadline, even if the timer is behind" {
  with_server(paid_order, () => {
    for request in [header("1", ["a"], 1), payment()] { expect put(request) == "held" }
    move_clock(6s)
    expect refusal(amendment(header("1", ["a"], 0))) == "conflict"
    wait(6s)
    expect amend(header("1", ["a"], 0)) == conflict("the part's set has closed")
    expect field(amend(header("1", ["a"], 1)), "status") == "expired"
    expect of_each_part(take_from("expired"), "counts")[0] == `{"line":1}`
  })
}

test "a latecomer can't be amended" {
  with_server(paid_order, () => {
    put_order("a")
    expect put(line("1", "1")) == "late"
    expect amend(line("1", "2")) == conflict("a latecomer can't be amended")
    expect field(amend(line("1", "1")), "status") == "late"
    expect of_each_part(take_from("late"), "body") == ["1"]
  })
}

fn text_of(letter: Str, count: Size) -> Text { json.quote(letter.repeat(count)) }

test "the quota counts the new weight in place of the old" {
  with_server(paid_order, flags: ["--quota-mb", "1"], () => {
    expect put(line("1", `"ab"`)) == "held" and weight() == "516"
    expect amend(line("1", `"abcdef"`)) == held and weight() == "520"
    expect put(line("2", text_of("x", 600_000))) == "held" and weight() == "601034"
    expect refusal(amendment(line("1", text_of("x", 600_000)))) == "full"
    expect amend(line("2", text_of("y", 600_000))) == held and weight() == "601034"

    longest = (1 << 20) - 601_034 + "abcdef".size
    expect refusal(amendment(line("1", text_of("x", longest + 1)))) == "full"
    expect amend(line("1", text_of("x", longest))) == held and weight() == "{1 << 20}"
    expect amend(line("2", `"ab"`)) == held and weight() == "{(1 << 20) - 599_998}"
  })
}

test "under a lowered quota, an amendment has to be a duplicate or get back within it" {
  with_server(header_and_lines, flags: ["--quota-mb", "2"], () => {
    for id in ["1", "2"] { expect put(line(id, text_of("x", 600_000))) == "held" }
    expect weight() == "1201028"

    kill()
    for connection in ["admin", "producer"] { close(connection) }
    start(client.listen + ["--quota-mb", "1"])
    expect amend(line("1", text_of("x", 600_000))) == held_already
    expect amend(line("1", text_of("x", 500_000))) == refused("full", "order has used up its quota")
    expect amend(part("line", "1", ["a"])) == held and weight() == "601030"
  })
}

// ## When memory is short

const no_room = `{"ok":false,"error":"full","message":"the server has no room for more data"}`

// Sends an amendment while memory is short, and again once it isn't. Only one that's then carried
// out may have had another reply the first time. Returns the second reply's message or status.
fn amend_without_and_with_room(request: Str) -> Text {
  before = stats()
  runtime.simulate_memory_shortage(true)
  without_room = amend(request)
  runtime.simulate_memory_shortage(false)
  expect stats() == before

  with_room = amend(request)
  expect without_room == if with_room.contains(`"duplicate":false`) { no_room } else { with_room }
  if with_room.contains(`"duplicate":true`) { return "duplicate" }
  field(with_room, if with_room.contains(`"ok":true`) { "status" } else { "message" })
}

// Each round has just a few ids and keys, so that its parts often share them.
fn random_part(edit rng: random.Rng, round: Int) -> Text {
  keys = List.filled_by(1 + rng.below(3), _ => "{round}.{rng.below(4)}")
  (kind, id) = (["header", "line", "payment"][rng.below(3)], "{round}.{rng.below(2)}")
  part(kind, id, keys, recipe: if rng.below(20) == 0 { "other" } else { "order" })
}

// The counts may fit either version or neither, and the body may be too much for the quota.
fn with_random_content(edit rng: random.Rng, request: Str) -> Text {
  body = if rng.below(20) == 0 { text_of("x", 300_000) } else { "{rng.below(2)}" }
  if not request.contains("header") { return with_body(request, body) }
  counts = [`{}`, `{"line":0}`, `{"line":1}`, `{"line":0,"parcel":0}`][rng.below(4)]
  with_member(with_body(request, body), `"counts":` + counts)
}

// test/amendments.py has `too_large`, which takes a set of 16 MiB.
test "lack of memory is the last reason to refuse an amendment" {
  set_time_limit(120s)
  lasting_order = Rules { ..paid_order, timeout_ms: 3_600_000 }
  with_server(lasting_order, flags: ["--quota-mb", "1"], () => {
    expect put(line("1", text_of("x", 750_000))) == "held"
    revise_to_add_parcels(lasting_order)

    var rng = random.new(0), outcomes = Set<Text>()
    for round in 0..80 {
      parts = List.filled_by(5, _ => random_part(edit rng, round))
      for request in parts {
        _ = put(with_random_content(edit rng, request))
        for amended in [request, parts[rng.below(parts.size)]] {
          outcomes.add(amend_without_and_with_room(with_random_content(edit rng, amended)))
        }
      }
    }

    // Otherwise the replies could agree just because some refusal never comes up.
    expect outcomes == Set.of([
      "duplicate",
      "there's no recipe named other",
      "a part of kind header must give a count for line",
      "no header has that id",
      "no line has that id",
      "no payment has that id",
      "a part's keys can't be amended",
      "a latecomer can't be amended",
      "the part's set has closed",
      "the part's set needs its count for parcel",
      "order has used up its quota",
      "held",
      "complete",
    ])
  })
}

// ## Races

// Sends each request on its own connection, all at once.
fn race(requests: [Text]) -> List<Text> {
  simulate(only: [], () => tasks.map_index(requests.size, i => send("racer-{i}", requests[i])))
}

test "when an amendment races the last part, the bundle has it exactly if it was confirmed" {
  with_server(paid_order, () => {
    wrong = line("1", `"wrong"`)
    for request in [header("1", ["a"], 1), wrong] { expect put(request) == "held" }
    requests = [amendment(line("1", `"right"`)), wrong, payment()]
    reply = if each(false, true) { race(requests.reversed())[2] } else { race(requests)[0] }

    body = of_each_part(take_from("bundles"), "body")[1]
    expect (reply == held and body == `"right"`)
      or (reply == conflict("the part's set has closed") and body == `"wrong"`)
    expect take_from("late") == nothing
  })
}

test "when two amendments race, the part has one of them whole, and counts once" {
  with_server(paid_order, () => {
    for request in [header("1", ["a"], 1), payment()] { expect put(request) == "held" }
    requests = [2, 3].map(count => amendment(with_body(header("1", ["a"], count), "{count}")))
    expect race(requests) == [held, held]

    wait(6s)
    expired = take_from("expired")
    count = of_each_part(expired, "body")[0]
    expect count is "2" | "3" and of_each_part(expired, "counts")[0] == `{"line":` + "{count}}"
    expect delivered(expired, "missing")
      == `[{"need":"line","kinds":["line"],"have":0,"needed":` + "{count}}]"
  })
}
