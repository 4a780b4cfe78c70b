// Hands closed sets to consumers. Each function that edits is one change to the store, which is
// discarded if it fails.
import json { Json }
import server/saved_state { Tx }
import ./delivery { Delivery, Receipt }
import ./recipe { Milliseconds, Name, PositiveMilliseconds, Version }
import ./refusal { Refusal }
import ./state { ClosedSet, Queue, SetId, State }
import ./validity { amends_no_part, keeps_valid }

// A receipt as a consumer may send it. Clients already know this message, though it says more than
// the rule does: a receipt with U+007F to U+009F in it is let in, and then refused as stale.
pub type SentReceipt = Text
  where 1 <= it.size <= 128 and it.bytes.all(byte => byte >= ' '),
    "must be 1 to 128 bytes, with no control characters"

pub data Take is Json {
  recipe: Name,
  queue: Queue = :bundles,
  lease_ms: PositiveMilliseconds = 30_000,
  wait_ms: Milliseconds = 0,
}

pub data Ack is Json { receipt: SentReceipt }

pub data Nack is Json { receipt: SentReceipt, delay_ms: Milliseconds = 0 }

pub data Extend is Json { receipt: SentReceipt, lease_ms: PositiveMilliseconds }

pub data Stats is Json { recipe: Name }

// How many sets a recipe has. A queue's count includes the sets that are leased.
pub data Backlog is Json {
  open: Int,
  bundles: Size,
  expired: Size,
  late: Size,
  weight: Size,
  versions: List<VersionInUse>,  // oldest first
}

pub data VersionInUse is Json { version: Version, open: Int }

// What a consumer is told about a set, before its report and its parts.
pub data Parcel {
  set: SetId,
  receipt: Receipt,
  attempt: Size,
  closed_at: Moment,
  version: Version?,  // not for a latecomer
}

// Returns the first of a queue's new sets, or of those that a consumer has had before.
pub fn front(state: State, recipe: Name, queue: Queue, is_new: Bool) -> (SetId, ClosedSet)? {
  claim if result is some((id, set)) { is_in_queue(state, id, set, recipe, queue) }

  var sets = state.closed_sets.all_by(it => it.ready).under((recipe, queue.name, is_new))
  row = try sets.next()
  (row.key(), row.value())
}

// Returns the set that has been ready longest. If none is ready, it may return one that isn't.
fn next_in_turn(state: State, recipe: Name, queue: Queue, now: Moment) -> (SetId, ClosedSet)? {
  claim if result is some((id, set)) { is_in_queue(state, id, set, recipe, queue) }

  returning = front(state, recipe, queue, is_new: false)
  new = front(state, recipe, queue, is_new: true) else return returning
  if returning is some((_, set))
      and set.delivery.ready_at() is some(time)
      and time <= now
      and time < new.1.closed_at {
    returning
  } else {
    new
  }
}

pub fn backlog(state: State, recipe: Name) -> Backlog fails Refusal {
  versions = state.versions_of(recipe)
  Backlog {
    open: state.open_count(recipe),
    bundles: length(state, recipe, :bundles),
    expired: length(state, recipe, :expired),
    late: length(state, recipe, :late),
    weight: state.weight_of(recipe),
    versions: versions.map(version => VersionInUse {
      version,
      open: state.open_count_of(recipe, version),
    }),
  }
}

fn length(state: State, recipe: Name, queue: Queue) -> Size {
  state.closed_sets.all_by(it => it.ready).under((recipe, queue.name)).count()
}

// Leases the set that has been ready longest.
pub fn take_next(edit state: State, edit tx: Tx, request: Take) -> Parcel? fails Refusal {
  claim keeps_valid(old state, state) and amends_no_part(old state, state)

  // The consumer is given a set from the queue that it asked for, for as long as it asked, and is
  // told what's stored about it.
  claim if succeeds and result is some(given) {
    state.closed_sets.differs_only_at(old state.closed_sets, given.set)
      and state.closed_sets.row(given.set) is some(set)
      and set.delivery.custody
        == :leased(given.receipt, tx.now + Duration.from_ms(request.lease_ms))
      and given.describes(set)
  }

  claim if succeeds and result is some(given) {
    state.closed_sets.row(given.set) is some(set)
      and set.recipe == request.recipe
      and set.outcome.queue() == request.queue
  }

  claim if succeeds and result is none { identical(state, old state) }

  tx.allow_when_full()  // Consumers have to go on, since it's they who free the room.
  _ = state.recipe(request.recipe)
  (id, next) = try next_in_turn(state, request.recipe, request.queue, tx.now)
  var set = next
  receipt = tx.new_id()
  if not set.delivery.lease(receipt, tx.now, tx.now + Duration.from_ms(request.lease_ms)) {
    tx.rollback()  // Otherwise the unused receipt would cost a write.
    return none
  }

  state.closed_sets.put(id, set)
  parcel(id, set, receipt)
}

fn parcel(id: SetId, set: ClosedSet, receipt: Receipt) -> Parcel {
  Parcel {
    set: id,
    receipt,
    attempt: set.delivery.attempts,
    closed_at: set.closed_at,
    version: if set.outcome is :late(_) { none } else { set.version },
  }
}

// The parts' bodies are dropped. The rest stays, to recognize latecomers and retries by.
pub fn acknowledge(edit state: State, edit tx: Tx, receipt: Receipt) fails Refusal {
  claim keeps_valid(old state, state) and amends_no_part(old state, state)
  claim only_edits_held_set(old state, state, receipt)
  claim if succeeds {
    any id: SetId {
      state.closed_sets.row(id)?.delivery.custody is some(:acknowledged(holder, _))
        and holder == receipt
    }
  }

  tx.allow_when_full()
  id = edit_delivery(edit state, receipt, delivery => delivery.acknowledge(receipt, tx.now))
  for key in state.parts_of(id) { state.bodies.remove(key) }
}

pub fn give_back(edit state: State, edit tx: Tx, request: Nack) fails Refusal {
  claim keeps_valid(old state, state) and amends_no_part(old state, state)
  claim only_edits_held_set(old state, state, request.receipt)
  claim if succeeds {
    any id: SetId {
      (old state.closed_sets).row(id)?.delivery.custody is some(:leased(holder, _))
        and holder == request.receipt
        and state.closed_sets.row(id)?.delivery.custody
          == :queued(tx.now + Duration.from_ms(request.delay_ms))
    }
  }

  tx.allow_when_full()
  ready_at = tx.now + Duration.from_ms(request.delay_ms)
  _ = edit_delivery(
    edit state,
    request.receipt,
    delivery => delivery.give_back(request.receipt, ready_at),
  )
}

pub fn extend(edit state: State, edit tx: Tx, request: Extend) fails Refusal {
  claim keeps_valid(old state, state) and amends_no_part(old state, state)
  claim only_edits_held_set(old state, state, request.receipt)
  claim if succeeds {
    any id: SetId {
      state.closed_sets.row(id)?.delivery.custody
        == :leased(request.receipt, tx.now + Duration.from_ms(request.lease_ms))
    }
  }

  tx.allow_when_full()
  until = tx.now + Duration.from_ms(request.lease_ms)
  _ = edit_delivery(
    edit state,
    request.receipt,
    delivery => delivery.extend(request.receipt, until),
  )
}

// Applies `step` to the delivery that has this receipt, and returns its set's id.
fn edit_delivery(edit state: State, receipt: Receipt, step: fn(edit Delivery) -> Bool) -> SetId
    fails Refusal {
  stale = Refusal(:stale_receipt, "no set is held under that receipt")
  (id, found) = state.closed_sets.find(it => it.receipt, receipt) else fail stale
  var set = found
  if not step(edit set.delivery) { fail stale }
  state.closed_sets.put(id, set)
  id
}

// ## What the claims mean

spec fn is_in_queue(state: State, id: SetId, set: ClosedSet, recipe: Name, queue: Queue) -> Bool {
  state.closed_sets.row(id) == set and set.recipe == recipe and set.outcome.queue() == queue
}

// A receipt gives no power over any set but the one that's leased under it.
spec fn only_edits_held_set(before: State, after: State, receipt: Receipt) -> Bool {
  every id: SetId {
    after.closed_sets.row(id) == before.closed_sets.row(id)
      or (before.closed_sets.row(id) is some(set)
        and set.delivery.custody is :leased(holder, _)
        and holder == receipt)
  }
}

spec fn Parcel.describes(self, set: ClosedSet) -> Bool {
  (@attempt, @closed_at) == (set.delivery.attempts, set.closed_at)
    and (if set.outcome is :late(_) { @version is none } else { @version == set.version })
}
