// Ids and keys, against the real main.
import json
import server/scenarios
import ./client { ack, amendment, ok, put, refusal, send, with_old_data, with_server }

with scenarios

// A request to put a line, whose id and key are given as they're written in JSON.
fn line(id: Str, key: Str) -> Text {
  `{"op":"put","recipe":"order","kind":"line","id":"` + id + `","keys":["k","` + key + `"]}`
}

test "an id or a key with a control character is refused" {
  with_server(() => {
    for text in [`x\u007f`, `x\u0085`, `x\u009f`] {
      for request in [line(text, "x"), line("x", text)] {
        expect refusal(request) == "bad_request"
        expect refusal(amendment(request)) == "bad_request"
      }
    }

    for text in ["x~", `x\u00a0`, "xé"] { expect put(line(text, text)) == "held" }
  })
}

// The last build that accepted them saved this. It has a bundle of the recipe `x`, whose one part
// has `odd` as its id and its key.
const odd = "x\u{7f}\u{85}"
const old_journal: [u8] = embed "../test/with_control_characters.journal"
const old_journal_saved_at = Moment.from_ms(1_799_293_585_000)

test "a part that was saved with control characters is delivered unchanged" {
  with_old_data(old_journal, old_journal_saved_at, () => {
    bundle = send("consumer", `{"op":"take","recipe":"x"}`)
    document = json.parse(bundle)
    parts = document.at("delivery").at("parts").items().list()
    expect parts.map(part => part.at("id").text()) == [odd]
    expect parts[0].at("keys").items().map(key => key.text()) == [odd]
    expect ack(bundle) == ok
  })
}
