// Connections, malformed requests and shutting down.
import server/scenarios { checkpoint, send_sigterm, set_disk_fault, write_bytes }
import ./client { Rules, declaration, field, ok, order, send, with_server }

with scenarios

test "a malformed request is explained, and the connection stays open" {
  with_server(() => {
    expect send("a", declaration(Rules { ..order, timeout_ms: 0 }))
      == `{"ok":false,"error":"bad_request","message":"\"timeout_ms\": must be 1 to 31622400000"}`
    misspelled = Rules { ..order, needs: [`{"name":"funding","or_less":true}`] }
    expect field(send("a", declaration(misspelled)), "error") == "bad_request"
    expect field(send("a", `{"op":"dance"}`), "error") == "bad_request"
    expect send("a", declaration(order)) == ok
  })
}

test "a line that isn't JSON closes the connection, and the lines after it aren't run" {
  with_server(() => {
    line = each(Text("HELLO"), "x".repeat(5_000))
    reply = write_bytes("a", "{line}\n{declaration(order)}\n", 1s)
    expect reply.bytes()
      == `{"ok":false,"error":"bad_request","message":"the line isn't JSON"}` + "\n"
    expect reply.is_closed()
  })
}

test "a full disk refuses a change until there's room again" {
  with_server(() => {
    other_recipe = declaration(Rules { ..order, recipe: "other" })
    set_disk_fault(:full)
    expect field(send("a", other_recipe), "error") == "full"
    set_disk_fault(:ok)
    expect send("a", other_recipe) == ok
  })
}

test "a shutdown doesn't wait for an idle client" {
  with_server(() => {
    since = checkpoint()
    send_sigterm()
    expect since.exit_codes() == [0]
    expect checkpoint().at - since.at < 1000
  })
}

test "a line that's too long is refused, and closes the connection" {
  with_server(() => {
    reply = write_bytes("a", "x".repeat((1 << 20) + 1) + "\n", 5s)
    expect field(reply.bytes().utf8_lossy(), "error") == "too_large"
    expect reply.is_closed()
  })
}
