// Ids, keys and receipts, against the real main.
import json
import server/scenarios
import ./client {
  ack, amendment, field, header_and_lines, ok, part, put, refusal, refused, send, with_old_data,
  with_server,
}

with scenarios

// A request to put a line, whose id and key are given as they're written in JSON.
fn line(id: Str, key: Str) -> Text {
  `{"op":"put","recipe":"order","kind":"line","id":"` + id + `","keys":["k","` + key + `"]}`
}

test "an id or a key with a control character is refused" {
  with_server(() => {
    for text in [`x\u007f`, `x\u0085`, `x\u009f`] {
      for request in [line(text, "x"), line("x", text)] {
        expect refusal(request) == "bad_request"
        expect refusal(amendment(request)) == "bad_request"
      }
    }

    for text in ["x~", `x\u00a0`, "xé"] { expect put(line(text, text)) == "held" }
  })
}

const rule = "must be 1 to 128 bytes, with no control characters"

test "an id or a key is measured in bytes" {
  with_server(header_and_lines, () => {
    longest = "é".repeat(64)
    expect put(part("line", longest, [longest])) == "held"
    for too_long in [part("line", "{longest}x", [longest]), part("line", longest, ["{longest}x"])] {
      reply = send("producer", too_long)
      expect field(reply, "error") == "bad_request" and field(reply, "message").ends_with(rule)
    }
  })
}

test "an id that's empty or has any control character is refused in the same words" {
  with_server(() => {
    expect send("producer", line(each("", `x\u0001`, `x\u007f`), "x"))
      == refused("bad_request", "\"id\": {rule}")
  })
}

test "a receipt is only malformed if it has a control character below U+0020, or the wrong size" {
  with_server(header_and_lines, () => {
    (op, more) = each(("ack", ""), ("nack", ""), ("extend", `,"lease_ms":1`))
    replies = [Text(`x\u007f`), "x".repeat(128), `x\u0001`, "x".repeat(129), ""].map(
      receipt => send("consumer", `{"op":"` + op + `","receipt":"` + receipt + "\"{more}}")
    )
    for reply in replies[..2] { expect field(reply, "error") == "stale_receipt" }
    for reply in replies[2..] {
      expect reply == refused("bad_request", "\"receipt\": {rule}")
    }
  })
}

// The last build that accepted control characters saved this. It has a bundle of the recipe `x`,
// whose one part has `odd` as its id and its key.
const odd = "x\u{7f}\u{85}"
const old_journal: [u8] = embed "../test/with_control_characters.journal"
const old_journal_saved_at = Moment.from_ms(1_799_293_585_000)

test "a part that was saved with control characters is delivered unchanged" {
  with_old_data(old_journal, old_journal_saved_at, () => {
    bundle = send("consumer", `{"op":"take","recipe":"x"}`)
    document = json.parse(bundle)
    parts = document.at("delivery").at("parts").items().list()
    expect parts.map(part => part.at("id").text()) == [odd]
    expect parts[0].at("keys").items().map(key => key.text()) == [odd]
    expect ack(bundle) == ok
  })
}
