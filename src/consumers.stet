// Saves consumers' changes. It's they who free memory, so room is kept for them, and they wait for
// it where a producer would be refused.
import tasks
import server/listener
import ./delivery { Receipt }
import ./memory
import ./queues { Extend, Nack, Parcel, Take }
import ./refusal { Refusal, no_room }
import ./storage { Change }
import ./waiting { Waiter }

const max_shortage = 5s
const retry_delay = 50ms

// Returns none if no set became ready while the consumer waited.
pub fn take_or_wait(
  edit connection: listener.Connection,
  edit waiter: Waiter,
  request: Take,
) -> Parcel? {
  deadline = Clock.monotonic() + Duration.from_ms(request.wait_ms)
  loop {
    parcel = take_now(request)
    if parcel is not none or not waiter.until_ready(edit connection, request, deadline) {
      return parcel
    }
  }
}

// The lease begins in the change, so none of it is spent waiting for a turn.
fn take_now(request: Take) -> Parcel? {
  save_despite_shortage(
    memory.room_to_lease(request.queue),
    (state, tx) => queues.take_next(edit state, edit tx, request),
  )
}

pub fn acknowledge(receipt: Receipt) {
  settle(receipt, (state, tx) => queues.acknowledge(edit state, edit tx, receipt))
}

pub fn give_back(request: Nack) {
  settle(request.receipt, (state, tx) => queues.give_back(edit state, edit tx, request))
}

pub fn extend(request: Extend) {
  settle(request.receipt, (state, tx) => queues.extend(edit state, edit tx, request))
}

// Saves a change to the set that has this receipt.
fn settle(receipt: Receipt, change: Change<()>) {
  save_despite_shortage(memory.room_to_settle(receipt), change)
}

// A producer's request may use up the room for a moment, as when a dense body is checked. So a
// consumer is only refused if the shortage lasts.
fn save_despite_shortage<T: Copy + Owned>(bytes: Size, change: Change<T>) -> T {
  deadline = Clock.monotonic() + max_shortage
  loop {
    return memory.in_turn(bytes, () => storage.save(change)) catch Refusal { code: :full, .. } {
      if Clock.monotonic() >= deadline or tasks.sleep(retry_delay) is not :woke { fail no_room() }
      continue
    }
  }
}
