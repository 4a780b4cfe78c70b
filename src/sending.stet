// Sends replies, and a delivery in small pieces. Consumers have to be served even when memory is
// full, since it's they who free it, so one that's slow to read mustn't keep more than a piece
// waiting.
import json { Json }
import server/listener
import ./part { PartKey }
import ./queues { Parcel }
import ./reading { AlreadyAcknowledged, Excerpt, Mismatches }
import ./state { Queue, SetId, State, database }

const piece_size = 8 << 10
const max_held_back_bytes = 4 << 10

// Each connection has one. The listener would hold back 64 KB of replies to a client that sends
// without waiting, which is more than a connection has room for.
pub type Sender { held_back: Int = 0 }

pub fn Sender.new() -> Sender { Sender {} }

// Sends some text, and ends the line.
pub fn Sender.send(edit self, edit connection: listener.Connection, text: Str) {
  connection.send("{text}\n")
  @held_back += text.size
  if @held_back > max_held_back_bytes {
    connection.flush()
    @held_back = 0
  }
}

// Each piece is read from the latest state, so that a slow consumer doesn't keep an old one in
// memory.
pub fn Sender.send_delivery(
  edit self,
  edit connection: listener.Connection,
  parcel: Parcel,
  queue: Queue,
) {
  var reply = Reply { unsent: `{"ok":true,"delivery":` }
  reply.open_delivery(parcel)
  {
    reply.add_report(edit connection, parcel.set, queue)
    reply.add_parts(edit connection, parcel.set)
  } catch AlreadyAcknowledged(_) {
    // The lease ran out, and another consumer has finished with the set.
    fail listener.EndReason.aborted
  }

  reply.unsent.add("}}")
  @send(edit connection, reply.unsent)
}

// ## Writing a delivery

type Reply { unsent: Text }

// The delivery's object is left open, since the report and the parts are members of it too.
fn Reply.open_delivery(edit self, parcel: Parcel) {
  @unsent.add(`{"set":` + json.quote(parcel.set))
  @add_member("receipt", parcel.receipt)
  @add_member("attempt", parcel.attempt)
  @add_member("closed_at", parcel.closed_at)
  if parcel.version is some(version) { @add_member("version", version) }
}

fn Reply.add_report(edit self, edit connection: listener.Connection, set: SetId, queue: Queue) {
  match queue {
    :bundles => {}
    :expired => for list in Mismatches.all {
      @add_list(
        edit connection,
        list.name,
        (state, at) => reading.mismatches_from(state, set, list, at),
      )
    }
    :late =>
      @add_list(edit connection, "late_for", (state, at) => reading.late_for_from(state, set, at))
  }
}

fn Reply.add_parts(edit self, edit connection: listener.Connection, set: SetId) {
  @unsent.add(`,"parts":[`)
  var last: PartKey? = none
  while reading.part_after(database.state(), set, last) is some(part) {
    if last is not none { @unsent.add(",") }
    last = part.key

    @unsent.add(`{"kind":` + json.quote(part.key.1))
    @add_member("id", part.key.2)
    @add_list(edit connection, "keys", (state, at) => reading.keys_from(state, set, part.key, at))
    @add_member("counts", part.counts)
    @add_member("received_at", part.received_at)
    @add_body(edit connection, set, part.key)
    @unsent.add("}")
  }

  @unsent.add("]")
}

fn Reply.add_member<T: Json>(edit self, name: Str, value: T) {
  @add_name(name)
  json.encode_to(value, edit @unsent)
}

fn Reply.add_name(edit self, name: Str) { @unsent.add(",\"{name}\":") }

fn Reply.add_list<T: Json + Owned>(
  edit self,
  edit connection: listener.Connection,
  name: Str,
  read_from: fn(State, Size) -> Excerpt<List<T>> fails AlreadyAcknowledged,
) {
  @add_name(name)
  @unsent.add("[")
  var next: Size? = 0
  while next is some(start) {
    @send_if_over(edit connection, piece_size / 2)
    excerpt = read_from(database.state(), start)
    for index, item in excerpt.content {
      if start + index > 0 { @unsent.add(",") }
      json.encode_to(item, edit @unsent)
    }

    next = excerpt.next
  }

  @unsent.add("]")
}

fn Reply.add_body(edit self, edit connection: listener.Connection, set: SetId, key: PartKey) {
  @add_name("body")
  var next: Size? = 0
  while next is some(start) {
    @send_if_over(edit connection, piece_size / 2)
    excerpt = reading.body_from(database.state(), set, key, start, piece_size - @unsent.size)
    @unsent.add(excerpt.content)
    next = excerpt.next
  }
}

fn Reply.send_if_over(edit self, edit connection: listener.Connection, size: Size) {
  if @unsent.size <= size { return }
  connection.send(@unsent)
  connection.flush()  // Otherwise pieces pile up whenever another request has already arrived.
  @unsent.clear()
}
