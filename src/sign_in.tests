import server/scenarios { checkpoint, start, wait, write_bytes }
import ./client { declaration, field, listen, ok, order, send }
import ./main

with scenarios

const token = "0123456789abcdef0123456789abcdef"

fn with_tokens(scenario: fn()) {
  scenarios.run(main.main, settings: listen + ["TOKENS=shop:{token}"], scenario)
}

fn auth(given: Str) -> Text { json.object().put("op", "auth").put("token", given).finish() }

test "a client with a token may make requests, and the token isn't logged" {
  with_tokens(() => {
    since = checkpoint()
    expect send("a", auth(token)) == ok
    wait(1m)
    expect send("a", declaration(order)) == ok
    expect since.places_reached(token) == []
  })
}

test "any other first line closes the connection, and nothing after it is run" {
  with_tokens(() => {
    first_line = each(declaration(order), auth("guess"), auth(""))
    reply = write_bytes("a", "{first_line}\n{auth(token)}\n{declaration(order)}\n", 1s)
    expect field(reply.bytes().utf8_lossy(), "error") == "denied"
    expect reply.is_closed()

    expect send("b", auth(token)) == ok
    expect field(send("b", `{"op":"stats","recipe":"order"}`), "error") == "unknown_recipe"
  })
}

test "without tokens, the server won't listen to other machines" {
  scenarios.run(main.main, autostart: false, settings: ["--listen", "0.0.0.0:8090"], () => {
    since = checkpoint()
    start([])
    expect since.exit_codes() == [2]
  })
}
