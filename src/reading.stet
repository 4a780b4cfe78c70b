// Reads a closed set a little at a time, so that a delivery never has a copy of anything large.
//
// Another consumer may acknowledge the set between two reads. Its parts can't be read from then on,
// since their bodies are dropped. Its report is in the set's own row, which doesn't change, so that
// can be read until the set is forgotten. A delivery ends with its parts, so it's cut off either
// way.
import ./part { Identifier, PartKey }
import ./recipe { Count, Name }
import ./state { MissedSet, SetId, State }
import ./tally { Mismatch }

// An excerpt of a list takes a few KB at most.
const keys_per_excerpt = 16
const lines_per_excerpt = 4

pub data AlreadyAcknowledged {}

// Some of a list or a text. `next` is where the rest starts, if there is any.
pub data Excerpt<T> { content: T, next: Size? }

// All of a part but its keys and its body.
pub data DeliveredPart { key: PartKey, counts: Map<Name, Count>, received_at: Moment }

// ## A set's parts

// Returns a closed set's next part, or none after the last.
pub fn part_after(state: State, id: SetId, last: PartKey?) -> DeliveredPart?
    fails AlreadyAcknowledged {
  // Nothing more is read of a set once it's acknowledged.
  claim succeeds == is_unacknowledged(state, id)

  // It's one of the set's own parts, as it's stored. That none is skipped or repeated is only
  // tested, since the prover didn't follow how `after` compares these keys.
  claim if succeeds and result is some(found) {
    state.parts.row(found.key) is some(part)
      and (part.set, part.counts, part.received_at) == (id, found.counts, found.received_at)
  }

  check_unacknowledged(state, id)
  var rest = state.parts.all_with_key(it => it.set, id)
  if last is some(key) { rest = rest.after(key) }
  key = (try rest.next()).key()
  state.parts.read(key, part => DeliveredPart {
    key,
    counts: part.counts,
    received_at: part.received_at,
  }) else panic("an indexed part exists")
}

// `key` is a part of the set `id`, as it is for `body_from`.
pub fn keys_from(state: State, id: SetId, key: PartKey, start: Size) -> Excerpt<List<Identifier>>
    fails AlreadyAcknowledged {
  claim succeeds == is_unacknowledged(state, id)
  claim if succeeds {
    state.parts.row(key) is some(part) and is_excerpt(result, part.keys, start)
  }

  check_unacknowledged(state, id)
  state.parts.read(key, part => excerpt(part.keys, start, keys_per_excerpt))
    else panic("a part is kept until its set is acknowledged")
}

pub fn body_from(
  state: State,
  id: SetId,
  key: PartKey,
  start: Size,
  max_bytes: Size,
) -> Excerpt<Text> fails AlreadyAcknowledged {
  claim succeeds == is_unacknowledged(state, id)
  claim if succeeds {
    state.bodies.row(key) is some(body)
      and result.content.size <= max_bytes
      and result.content.bytes == body.json.bytes[start..(result.next else body.json.size)]
  }

  check_unacknowledged(state, id)
  state.bodies.read(key, body => {
    content = body.json[start..].first_bytes(max_bytes)
    Excerpt { content: Text(content), next: start_of_rest(start + content.size, body.json.size) }
  }) else panic("a body is kept until its set is acknowledged")
}

// Once a set is acknowledged it may be forgotten, and its parts' ids given to others.
fn check_unacknowledged(state: State, id: SetId) fails AlreadyAcknowledged {
  claim succeeds == is_unacknowledged(state, id)

  if state.closed_sets.read(id, set => set.delivery.is_acknowledged()) != false {
    fail AlreadyAcknowledged {}
  }
}

// ## A set's report

// The two lists in an expired set's report. A delivery gives them in this order, under these names.
pub type Mismatches = missing | surplus

pub fn mismatches_from(
  state: State,
  id: SetId,
  list: Mismatches,
  start: Size,
) -> Excerpt<List<Mismatch>> fails AlreadyAcknowledged {
  claim fails == is_forgotten(state, id)
  claim if succeeds {
    state.closed_sets.row(id)?.outcome is some(:expired(report))
      and is_excerpt(result, if list is :missing { report.missing } else { report.surplus }, start)
  }

  state.closed_sets.read(id, set => {
    :expired(report) = set.outcome else panic("the set has expired")
    match list {
      :missing => excerpt(report.missing, start, lines_per_excerpt)
      :surplus => excerpt(report.surplus, start, lines_per_excerpt)
    }
  }) else fail AlreadyAcknowledged {}
}

pub fn late_for_from(state: State, id: SetId, start: Size) -> Excerpt<List<MissedSet>>
    fails AlreadyAcknowledged {
  claim fails == is_forgotten(state, id)
  claim if succeeds {
    state.closed_sets.row(id)?.outcome is some(:late(missed)) and is_excerpt(result, missed, start)
  }

  state.closed_sets.read(id, set => {
    :late(missed) = set.outcome else panic("the set is a latecomer")
    excerpt(missed, start, lines_per_excerpt)
  }) else fail AlreadyAcknowledged {}
}

// ## Excerpts

fn excerpt<T: Copy + Owned + Equal>(items: [T], start: Size, count: Size) -> Excerpt<List<T>> {
  claim is_excerpt(result, items, start)

  end = min(start + count, items.size)
  Excerpt { content: copy items[start..end], next: start_of_rest(end, items.size) }
}

fn start_of_rest(end: Size, size: Size) -> Size? {
  if end < size { end } else { none }
}

// ## What the claims mean

spec fn is_unacknowledged(state: State, id: SetId) -> Bool {
  state.closed_sets.row(id) is some(set) and set.delivery.custody is not :acknowledged(_, _)
}

spec fn is_forgotten(state: State, id: SetId) -> Bool { state.closed_sets.row(id) is none }

// So a caller that follows `next` from 0 gets each item once, and in order.
spec fn is_excerpt<T: Copy + Owned + Equal>(
  found: Excerpt<List<T>>,
  items: [T],
  start: Size,
) -> Bool {
  found.content == items[start..(found.next else items.size)]
}
