// The wire format. Each request and each reply is one JSON object on one line.
import json { Json }
import ./assembly { Answer }
import ./part { Submission }
import ./queues { Ack, Backlog, Extend, Nack, Stats, Take }
import ./recipe { Declaration, Revision }
import ./refusal { Refusal }

pub const max_line_size = 1 << 20

pub type Request =
  | declare(Declaration)
  | revise(Revision)
  | put(Submission)
  | amend(Submission)
  | take_next(Take)
  | ack(Ack)
  | nack(Nack)
  | extend(Extend)
  | stats(Stats)

pub Request is Json {
  tag = :member("op")
  take_next as "take"
}

// The line isn't JSON at all, so the client may be speaking some other protocol.
pub data NotJson {}

pub fn parse(line: [u8]) -> Request fails Refusal | NotJson {
  json.decode_strict<Request>(line) catch e {
    if e.cause is :not_json { fail NotJson {} }
    fail Refusal(:bad_request, e.public_message())
  }
}

pub const ok = `{"ok":true}`

pub fn placed(answer: Answer) -> Text {
  reply = json.object().put("ok", true).put("duplicate", answer.is_duplicate)
  match answer.placement {
    :held => reply.put("status", "held").finish()
    :complete(set) => reply.put("status", "complete").put("set", set).finish()
    :expired(set) => reply.put("status", "expired").put("set", set).finish()
    :late(set) => reply.put("status", "late").put("set", set).finish()
  }
}

pub const no_delivery = `{"ok":true,"delivery":null}`

pub fn counted(backlog: Backlog) -> Text {
  json.object().put("ok", true).put("stats", backlog).finish()
}

pub fn refused(refusal: Refusal) -> Text {
  json.object().put("ok", false).put("error", refusal.code).put("message", refusal.message).finish()
}
