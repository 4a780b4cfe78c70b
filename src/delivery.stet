// Who has a closed set, and until when. Other modules can't write a Delivery's fields.
import server/store

// Proves to the server that a consumer was the last to take a set.
pub type Receipt = Text

// A lease that has run out is still `leased`, so that nothing has to happen when it ends, and its
// holder can still acknowledge the set if nobody else has taken it.
pub type Custody =
  | queued(ready_at: Moment)
  | leased(receipt: Receipt, until: Moment)
  | acknowledged(receipt: Receipt, at: Moment)

pub type Delivery { pub readonly custody: Custody, pub readonly attempts: Size = 0 }
  // An acknowledgment is final.
  claim every method {
    if old @custody is :acknowledged(_, _) { self == old self }
  }

pub Delivery is store.Row

pub fn Delivery.new(now: Moment) -> Delivery { Delivery { custody: :queued(now) } }

// The set's place in its queue, or none once it has left. Unless the set is new, no consumer may
// take it before this time.
pub fn Delivery.ready_at(self) -> Moment? {
  match @custody {
    :queued(ready_at) => ready_at
    :leased(_, until) => until
    :acknowledged(_, _) => none
  }
}

pub fn Delivery.receipt(self) -> Receipt? {
  match @custody {
    :queued(_) => none
    :leased(receipt, _) | :acknowledged(receipt, _) => receipt
  }
}

pub fn Delivery.is_acknowledged(self) -> Bool { @custody is :acknowledged(_, _) }

// A set that nobody has had yet is ready whatever the time, since the clock may have been set back.
pub fn Delivery.is_new(self) -> Bool { @custody is :queued(_) and @attempts == 0 }

pub fn Delivery.is_ready(self, now: Moment) -> Bool {
  @is_new() or (@ready_at() is some(time) and now >= time)
}

// Returns false if the set isn't ready.
pub fn Delivery.lease(edit self, receipt: Receipt, now: Moment, until: Moment) -> Bool {
  // Nobody is given a set during another consumer's lease, and anybody can have it afterward.
  claim if old @custody is :leased(_, end) { result == (now >= end) }
  claim if old @custody is :queued(ready_at) { result == (old @attempts == 0 or now >= ready_at) }
  claim if old @custody is :acknowledged(_, _) { not result }
  claim if result { @custody == :leased(receipt, until) } else { self == old self }

  if not @is_ready(now) { return false }
  @custody = :leased(receipt, until)
  @attempts += 1
  true
}

// Returns false unless `receipt` is the latest. Repeating an acknowledgment changes nothing.
pub fn Delivery.acknowledge(edit self, receipt: Receipt, now: Moment) -> Bool {
  // Only the last consumer to take a set can acknowledge it, and it always can.
  claim result
    == (old @custody is :leased(latest, _) | :acknowledged(latest, _) and latest == receipt)
  claim if result { @custody is :acknowledged(_, _) } else { self == old self }

  if @is_leased_with(receipt) { @custody = :acknowledged(receipt, now) }
  @receipt() == receipt
}

// Gives the set back, to be taken again from `ready_at`. Returns false unless it's leased under
// `receipt`, which is then no longer valid.
pub fn Delivery.give_back(edit self, receipt: Receipt, ready_at: Moment) -> Bool {
  claim result == (old @custody is :leased(latest, _) and latest == receipt)
  claim if result { @custody == :queued(ready_at) } else { self == old self }

  if not @is_leased_with(receipt) { return false }
  @custody = :queued(ready_at)
  true
}

// Moves the end of the lease. Returns false unless the set is leased under `receipt`.
pub fn Delivery.extend(edit self, receipt: Receipt, until: Moment) -> Bool {
  claim result == (old @custody is :leased(latest, _) and latest == receipt)
  claim if result { @custody == :leased(receipt, until) } else { self == old self }

  if not @is_leased_with(receipt) { return false }
  @custody = :leased(receipt, until)
  true
}

fn Delivery.is_leased_with(self, receipt: Receipt) -> Bool {
  @custody is :leased(latest, _) and latest == receipt
}
