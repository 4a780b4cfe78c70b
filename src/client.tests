// A client for the tests that run the real main on a simulated network, disk and clock.
import json
import server/scenarios { write_bytes }
import ./main

pub const ok = `{"ok":true}`

// The recipe from SPEC.md. Its sets expire after a minute.
pub const order_recipe = `{"op":"declare","recipe":"order","timeout_ms":60000,"needs":[`
  + `{"name":"header"},{"name":"line","count_from":"header"},`
  + `{"name":"funding","kinds":["payment","approval"],"or_more":true}]}`

// Starts a server that has the order recipe, and runs `scenario` against it.
pub fn with_server(scenario: fn()) {
  scenarios.run(main.main, settings: ["--listen", "127.0.0.1:8090"], () => {
    expect send("admin", order_recipe) == ok
    scenario()
  })
}

// Sends a request on the named connection, which stays open. Returns the reply, which is empty if
// there wasn't one.
pub fn send(connection: Str, request: Str) -> Text {
  write_bytes(connection, "{request}\n", 10s).bytes().utf8_lossy().trim_end()
}

// Returns a text field of a reply, or else the whole reply, so that a failed test shows it.
pub fn field(reply: Str, name: Str) -> Text {
  document = json.parse_object(reply) else return reply
  document.at(name).as_text() else reply
}
