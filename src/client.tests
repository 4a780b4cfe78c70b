// A client for the tests that run the real main on a simulated network, disk and clock.
import json
import server/scenarios { move_clock, start, write_bytes }
import ./main

pub const ok = `{"ok":true}`

// ## Recipes

// What a declaration or a revision says. Each need is written in JSON.
pub data Rules {
  recipe: Text = "order",
  timeout_ms: Int,
  remember_ms: Int? = none,
  needs: List<Text>,
}

pub const header_need = `{"name":"header"}`
pub const line_need = `{"name":"line","count_from":"header"}`
pub const parcel_need = `{"name":"parcel","count_from":"header"}`
pub const payment_need = `{"name":"payment"}`
pub const funding_need = `{"name":"funding","kinds":["payment","approval"],"or_more":true}`

// The recipe from SPEC.md.
pub const order = Rules { timeout_ms: 60_000, needs: [header_need, line_need, funding_need] }

pub const header_and_lines = Rules { timeout_ms: 600_000, needs: [header_need, line_need] }

pub fn declaration(rules: Rules) -> Text { request_with("declare", rules).finish() }

pub fn revision(rules: Rules, version: Int) -> Text {
  request_with("revise", rules).put("version", version).finish()
}

pub fn request_with(op: Str, rules: Rules) -> json.Writer {
  request = json.object()
    .put("op", op)
    .put("recipe", rules.recipe)
    .put("timeout_ms", rules.timeout_ms)
    .raw_list("needs", rules.needs)
  if rules.remember_ms is some(ms) { request.put("remember_ms", ms) } else { request }
}

pub fn declare(rules: Rules) { expect send("admin", declaration(rules)) == ok }

pub fn revise_to(rules: Rules, version: Int) {
  expect send("admin", revision(rules, version)) == ok
}

// ## Servers

pub const listen: List<Text> = ["--listen", "127.0.0.1:8090"]

// Starts a server, declares its first recipe, and runs `scenario` against it.
pub fn with_server(rules: Rules = order, flags: [Text] = [], scenario: fn()) {
  scenarios.run(main.main, settings: listen + flags, () => {
    declare(rules)
    scenario()
  })
}

// Starts a server on a journal that an earlier build saved, at the time that it was saved.
pub fn with_old_data(journal: [u8], saved_at: Moment, scenario: fn()) {
  files: List<(Str, [u8])> = [("data/state.1", journal)]
  scenarios.run(main.main, autostart: false, settings: listen, files: files, () => {
    move_clock(saved_at - Clock.now())
    start([])
    scenario()
  })
}

// ## Requests and replies

// Sends a request on the named connection, which stays open. Returns the reply, which is empty if
// there wasn't one in time.
pub fn send(connection: Str, request: Str, timeout: Duration = 10s) -> Text {
  exchange(connection, "{request}\n", timeout)
}

// Goes on waiting for a reply.
pub fn receive(connection: Str, timeout: Duration) -> Text { exchange(connection, "", timeout) }

fn exchange(connection: Str, text: Str, timeout: Duration) -> Text {
  write_bytes(connection, text, timeout).bytes().utf8_lossy().trim_end()
}

// Returns a text field of a reply, or else the whole reply, so that a failed test shows it.
pub fn field(reply: Str, name: Str) -> Text {
  document = json.parse_object(reply) else return reply
  document.at(name).as_text() else reply
}

// A request to put a part, with an empty body.
pub fn part(kind: Str, id: Str, keys: [Str], recipe: Str = "order") -> Text {
  json.object()
    .put("op", "put")
    .put("recipe", recipe)
    .put("kind", kind)
    .put("id", id)
    .put("keys", keys)
    .finish()
}

pub fn header(id: Str, keys: [Str], lines: Int) -> Text {
  with_member(part("header", id, keys), `"counts":{"line":` + "{lines}}")
}

pub fn header_with(id: Str, keys: [Str], counts: Str) -> Text {
  with_member(part("header", id, keys), `"counts":` + counts)
}

pub fn with_body(request: Str, body: Str) -> Text { with_member(request, `"body":` + body) }

// Turns a request to put a part into one to amend it.
pub fn amendment(request: Str) -> Text { request.replace(`"op":"put"`, `"op":"amend"`) }

pub fn with_member(request: Str, member: Str) -> Text { "{request.trim_suffix("}")},{member}}" }

// Puts a part, and returns its status.
pub fn put(request: Str) -> Text { field(send("producer", request), "status") }

// Sends a request, and returns the code that it's refused with.
pub fn refusal(request: Str) -> Text { field(send("producer", request), "error") }

// Puts an order with no lines, whose parts have this id and key.
pub fn put_order(id: Str) {
  expect put(header(id, [id], 0)) == "held"
  expect put(part("payment", id, [id])) == "complete"
}

// A request to take from one of the order recipe's queues, with a lease of 30 seconds.
pub fn take_request(queue: Str) -> Text { `{"op":"take","recipe":"order","queue":"` + queue + `"}` }

pub fn take_from(queue: Str) -> Text { send("consumer", take_request(queue)) }

pub const held = `{"ok":true,"duplicate":false,"status":"held"}`
pub const held_already = `{"ok":true,"duplicate":true,"status":"held"}`

// The whole reply to a request that's refused.
pub fn refused(code: Str, message: Str) -> Text {
  json.object().put("ok", false).put("error", code).put("message", message).finish()
}

pub const nothing = `{"ok":true,"delivery":null}`

// Returns a member of the delivery in a reply to `take`, as JSON.
pub fn delivered(reply: Str, name: Str) -> Text {
  json.parse(reply).at("delivery").at(name).json() catch _ { reply }
}

// Returns the parts in a reply to `take`, as in "header/1 line/1".
pub fn part_names(reply: Str) -> Text {
  {
    document = json.parse(reply)
    parts = document.at("delivery").at("parts").items()
    parts.map(part => "{part.at("kind").text()}/{part.at("id").text()}").join(" ")
  } catch _ {
    reply
  }
}

// A request about the delivery in a reply to `take`.
pub fn about(op: Str, reply: Str) -> Text {
  `{"op":"` + op + `","receipt":` + delivered(reply, "receipt") + "}"
}

pub fn ack(reply: Str) -> Text { send("consumer", about("ack", reply)) }

pub fn stats() -> Text { send("admin", `{"op":"stats","recipe":"order"}`) }

// Returns a member of the order recipe's stats, as JSON.
pub fn stat(name: Str) -> Text {
  reply = stats()
  json.parse(reply).at("stats").at(name).json() catch _ { reply }
}

pub fn versions_in_use() -> Text { stat("versions") }
