// Sends a delivery a part at a time. Building the whole reply would take several times the set's
// size, and consumers have to be served even when memory is full, since it's they who free it.
import server/listener
import ./part { PartKey }
import ./protocol
import ./queues { Parcel }
import ./state { database }

const batch_size = 32 << 10

// Returns the end of the reply, for the caller to send, which for a small set is all of it. Each
// part is read from the latest state, so that a slow consumer doesn't keep an old one in memory.
pub fn stream_delivery(edit connection: listener.Connection, parcel: Parcel) -> Text {
  var unsent = protocol.delivery_start(parcel), last: PartKey? = none
  loop {
    next = queues.part_after(database.state(), parcel.set, last) catch _ {
      // The lease ran out, and another consumer has finished with the set.
      fail listener.EndReason.aborted
    }

    (key, part, body) = next else return unsent + protocol.delivery_end
    if last is not none { unsent.add(",") }
    last = key

    unsent.add(protocol.part_start(part))
    if unsent.size + body.size <= batch_size {
      unsent.add(body)
    } else {
      connection.send(replace(edit unsent, ""))
      connection.send(body)
    }

    unsent.add(protocol.part_end)
  }
}
