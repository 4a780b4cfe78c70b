// A client for the tests that run the real main on a simulated network, disk and clock.
import json
import server/scenarios { write_bytes }
import ./main

pub const ok = `{"ok":true}`

// The recipe from SPEC.md. Its sets expire after a minute.
pub const order_recipe = `{"op":"declare","recipe":"order","timeout_ms":60000,"needs":[`
  + `{"name":"header"},{"name":"line","count_from":"header"},`
  + `{"name":"funding","kinds":["payment","approval"],"or_more":true}]}`

// Starts a server that has the order recipe and a quota of 1 MiB, and runs `scenario` against it.
pub fn with_server(scenario: fn()) {
  scenarios.run(main.main, settings: ["--listen", "127.0.0.1:8090", "--quota-mb", "1"], () => {
    expect send("admin", order_recipe) == ok
    scenario()
  })
}

// Sends a request on the named connection, which stays open. Returns the reply, which is empty if
// there wasn't one.
pub fn send(connection: Str, request: Str) -> Text {
  write_bytes(connection, "{request}\n", 10s).bytes().utf8_lossy().trim_end()
}

// Returns a text field of a reply, or else the whole reply, so that a failed test shows it.
pub fn field(reply: Str, name: Str) -> Text {
  document = json.parse_object(reply) else return reply
  document.at(name).as_text() else reply
}

// A request to put a part of an order, with an empty body.
pub fn part(kind: Str, id: Str, keys: [Str]) -> Text {
  json.object()
    .put("op", "put")
    .put("recipe", "order")
    .put("kind", kind)
    .put("id", id)
    .put("keys", keys)
    .finish()
}

pub fn header(id: Str, keys: [Str], lines: Int) -> Text {
  with_member(part("header", id, keys), `"counts":{"line":` + "{lines}}")
}

pub fn header_with(id: Str, keys: [Str], counts: Str) -> Text {
  with_member(part("header", id, keys), `"counts":` + counts)
}

pub fn with_body(request: Str, body: Str) -> Text { with_member(request, `"body":` + body) }

// Turns a request to put a part into one to amend it.
pub fn amendment(request: Str) -> Text { request.replace(`"op":"put"`, `"op":"amend"`) }

pub fn with_member(request: Str, member: Str) -> Text { "{request.trim_suffix("}")},{member}}" }

// Puts a part, and returns its status.
pub fn put(request: Str) -> Text { field(send("producer", request), "status") }

// Sends a request, and returns the code that it's refused with.
pub fn refusal(request: Str) -> Text { field(send("producer", request), "error") }

// Puts an order with no lines, whose parts have this id and key.
pub fn put_order(id: Str) {
  expect put(header(id, [id], 0)) == "held"
  expect put(part("payment", id, [id])) == "complete"
}

// A request to take from one of the order recipe's queues, with a lease of 30 seconds.
pub fn take_request(queue: Str) -> Text { `{"op":"take","recipe":"order","queue":"` + queue + `"}` }

pub fn take_from(queue: Str) -> Text { send("consumer", take_request(queue)) }

pub const nothing = `{"ok":true,"delivery":null}`

// Returns a member of the delivery in a reply to `take`, as JSON.
pub fn delivered(reply: Str, name: Str) -> Text {
  json.parse(reply).at("delivery").at(name).json() catch _ { reply }
}

// Returns the parts in a reply to `take`, as in "header/1 line/1".
pub fn part_names(reply: Str) -> Text {
  {
    document = json.parse(reply)
    parts = document.at("delivery").at("parts").items()
    parts.map(part => "{part.at("kind").text()}/{part.at("id").text()}").join(" ")
  } catch _ {
    reply
  }
}

// A request about the delivery in a reply to `take`.
pub fn about(op: Str, reply: Str) -> Text {
  `{"op":"` + op + `","receipt":` + delivered(reply, "receipt") + "}"
}

pub fn ack(reply: Str) -> Text { send("consumer", about("ack", reply)) }

// Returns the `versions` in the order recipe's stats, as JSON.
pub fn versions_in_use() -> Text {
  reply = send("admin", `{"op":"stats","recipe":"order"}`)
  json.parse(reply).at("stats").at("versions").json() catch _ { reply }
}
