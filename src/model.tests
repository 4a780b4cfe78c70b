// Compares assembly and the queues with a slow model of orders, which is written from SPEC.md and
// README.md. The model keeps no open sets, and searches the waiting parts for links at each step.
import json
import random
import server/saved_state
import ./assembly
import ./client
import ./part { Submission }
import ./queues { Parcel }
import ./recipe { Declaration }
import ./state { Queue, State }
import ./refusal

// In milliseconds, and short, so that steps often fall exactly on a deadline.
const timeout = 9
const lease = 3
const remember = 4

type Few = Int where 0 <= it < 4
type Kind = header | line | payment | approval
data Message { kind: Kind, id: Few, key: Few, other_key: Few, lines: Few }

// `ack` and `nack` name a receipt by how many were given out after it.
type Step = put(Message) | wait(Few) | run_timers | take_from(Queue) | ack(Few) | nack(Few)

// ## The model

data Held { message: Message, since: Int }

data Closed {
  queue: Queue,
  messages: List<Message>,
  ready_at: Int,
  receipt: Text? = none,
  acknowledged_at: Int? = none,
}

data Model { now: Int = 0, held: List<Held> = [], closed: List<Closed> = [] }

fn Message.name(self) -> Text { "{@kind.name}/{@id}" }

fn Message.keys(self) -> Set<Int> { Set.of([Int(@key), @other_key]) }

fn Message.shares_key(self, other: Message) -> Bool { @keys().has_any(other.keys()) }

fn Message.says_same(self, other: Message) -> Bool {
  @keys() == other.keys() and (@kind is not :header or @lines == other.lines)
}

fn names(messages: [Message]) -> List<Text> { messages.map(message => message.name()).sorted() }

// Returns the needs that have too few parts, and those that have too many.
fn faults(messages: [Message]) -> (List<Text>, List<Text>) {
  headers = messages.filter(message => message.kind is :header)
  announced = headers.sum(header => Int(header.lines))
  lines = messages.count(message => message.kind is :line)
  var missing = List<Text>(), surplus = List<Text>()
  if headers.size == 0 { missing.push("header") }
  if headers.size > 1 { surplus.push("header") }
  if headers.size == 0 or lines < announced { missing.push("line") }
  if headers.size > 0 and lines > announced { surplus.push("line") }
  if not messages.any(message => message.kind is :payment | :approval) { missing.push("funding") }
  (missing, surplus)
}

// Returns the held parts that a message is linked to, directly or through others.
fn Model.linked_to(self, message: Message) -> List<Held> {
  var found = @held.filter(held => held.message.shares_key(message))
  for _ in 0..@held.size {
    found = @held.filter(held => found.any(other => other.message.shares_key(held.message)))
  }

  found
}

fn Model.close(edit self, queue: Queue, take messages: List<Message>) {
  @held.retain(held => not messages.has(held.message))
  @closed.push(Closed { queue, messages, ready_at: @now })
}

// Expires each set that's overdue and has a part that's `wanted`.
fn Model.expire(edit self, wanted: fn(Message) -> Bool) {
  for held in copy @held {
    set = @linked_to(held.message)
    if wanted(held.message) and set.any(part => @now >= part.since + timeout) {
      @close(:expired, set.map(part => part.message))
    }
  }
}

fn Model.put(edit self, message: Message) -> Text {
  known = @held.map(held => held.message) + @closed.flat_map(set => set.messages)
  if known.first_where(other => other.name() == message.name()) is some(earlier) {
    return if earlier.says_same(message) { "duplicate" } else { "conflict" }
  }

  @expire(other => other.shares_key(message))
  if @closed.any(
    set => set.queue is not :late and set.messages.any(other => other.shares_key(message))
  ) {
    @close(:late, [message])
    return "late"
  }

  @held.push(Held { message, since: @now })
  set = @linked_to(message).map(held => held.message)
  (missing, surplus) = faults(set)
  if missing.size + surplus.size > 0 { return "held" }
  @close(:bundles, set)
  "complete"
}

// ## Both together

type World {
  tx: saved_state.Tx,
  model: Model = Model {},
  tables: State = State {},
  receipts: List<Text> = [],
}

// Two fake Txs with the same time would make the same ids, so one is kept until the time moves.
fn World.wait(edit self, ms: Int) {
  @model.now += ms
  if ms > 0 { @tx = saved_state.fake_tx("", Moment.from_ms(@model.now)) }
}

// Makes a change as the store does. It has to follow the rules, and is discarded if it's refused.
fn World.change<T: Owned>(
  edit self,
  apply: fn(edit State, edit saved_state.Tx) -> T fails refusal.Refusal,
) -> T {
  var draft = copy @tables
  outcome = apply(edit draft, edit @tx)
  saved_state.run_rules(@tables, draft, edit @tx)
  expect @tx.broken_rule is none
  @tables = draft
  outcome
}

fn World.put(edit self, message: Message) {
  keys: List<Str> = [["a", "b", "c", "d"][message.key], ["a", "b", "c", "d"][message.other_key]]
  request = if message.kind is :header {
    client.header("{message.id}", keys, message.lines)
  } else {
    client.part(message.kind.name, "{message.id}", keys)
  }

  expected = @model.put(message)
  submission = json.decode<Submission>(request)
  answer = @change(
    (tables, tx) => assembly.add_part(edit tables, edit tx, submission, 1 << 30)
  ) catch e {
    expect (e.code, expected) == (:conflict, "conflict")
    return
  }

  status = match answer.placement {
    :held => "held"
    :complete(_) => "complete"
    :expired(_) => "expired"
    :late(_) => "late"
  }

  expect expected == if answer.is_duplicate { "duplicate" } else { status }
}

fn World.run_timers(edit self) {
  now = @model.now
  @model.expire(_ => true)
  @model.closed.retain(set => not (set.acknowledged_at is some(at) and now >= at + remember))
  @change((tables, tx) => {
    for id in tables.open_sets.all().keys() { assembly.expire_if_due(edit tables, id, tx.now) }
    for id in tables.closed_sets.all().keys() { assembly.forget_if_due(edit tables, id, tx.now) }
  })
}

// Returns false if the queue had nothing ready.
fn World.take_from(edit self, queue: Queue) -> Bool {
  now = @model.now
  ready = @model.closed.filter(
    set => set.queue == queue and set.acknowledged_at is none and set.ready_at <= now
  )
  request = queues.Take { recipe: "order", queue, lease_ms: lease }
  taken = @change((tables, tx) => queues.take_next(edit tables, edit tx, request))
  expect (taken is none) == ready.is_empty()
  parcel = taken else return false

  delivered = @delivered_names(parcel)
  edit set = @model.closed.first_where(set => names(set.messages) == delivered)
    else panic("the model has no such set")
  expect ready.has(set) and ready.all(other => set.ready_at <= other.ready_at)
  if queue is :expired { expect reported_faults(parcel) == faults(set.messages) }

  set.ready_at = now + lease
  set.receipt = parcel.receipt
  @receipts.insert(0, parcel.receipt)
  true
}

fn World.delivered_names(self, parcel: Parcel) -> List<Text> {
  var delivered = List<Text>(), last: part.PartKey? = none
  loop {
    (key, found, _) = queues.part_after(@tables, parcel.set, last) else return delivered.sorted()
    delivered.push("{found.kind}/{found.id}")
    last = key
  }
}

fn reported_faults(parcel: Parcel) -> (List<Text>, List<Text>) {
  (some(missing), some(surplus)) = (parcel.missing, parcel.surplus) else panic("there's no report")
  (missing.map(each => Text(each.need)), surplus.map(each => Text(each.need)))
}

fn World.ack(edit self, receipt: Text) {
  now = @model.now
  was_accepted = {
    @change((tables, tx) => queues.acknowledge(edit tables, edit tx, receipt))
    true
  } catch _ {
    false
  }

  expect was_accepted == @model.closed.any(set => set.receipt == receipt)
  for edit set in @model.closed {
    if set.receipt == receipt { set.acknowledged_at = set.acknowledged_at else now }
  }
}

fn World.nack(edit self, receipt: Text) {
  now = @model.now
  request = queues.Nack { receipt, delay_ms: 1 }
  was_accepted = {
    @change((tables, tx) => queues.give_back(edit tables, edit tx, request))
    true
  } catch _ {
    false
  }

  held_at = @model.closed.find_where(set => set.receipt == receipt and set.acknowledged_at is none)
  expect was_accepted == (held_at is not none)
  edit set = @model.closed[held_at else return]
  set.receipt = none
  set.ready_at = now + 1
}

// Takes the steps, and then lets everything expire and be consumed, which has to leave nothing.
fn play(steps: [Step]) {
  var world = World { tx: saved_state.fake_tx("", Moment.epoch()) }
  declared = json.decode<Declaration>(client.order_recipe)
  world.tables.recipes.put(
    "order",
    Declaration { ..declared, timeout_ms: timeout, remember_ms: remember }.to_recipe(),
  )

  for step in steps {
    match step {
      :put(message) => world.put(message)
      :wait(ms) => world.wait(ms)
      :run_timers => world.run_timers()
      :take_from(queue) => _ = world.take_from(queue)
      :ack(age) => world.ack(world.receipts.get(age) else "unknown")
      :nack(age) => world.nack(world.receipts.get(age) else "unknown")
    }
  }

  world.wait(timeout)
  world.run_timers()
  for queue in Queue.all {
    while world.take_from(queue) { world.ack(world.receipts[0]) }
  }

  world.wait(remember)
  world.run_timers()
  expect world.model.held.is_empty() and world.model.closed.is_empty()
  expect world.tables.parts.size() + world.tables.bodies.size() == 0
}

test "the queues agree with the model" (steps: List<Step>) { play(steps) }

// Generated lists are short, so these add runs in which ids and keys are forgotten and used again.
test "the queues agree with the model over long runs" {
  var rng = random.new(each(0..30))
  play(List.filled_by(300, _ => random_step(edit rng)))
}

fn random_step(edit rng: random.Rng) -> Step {
  match rng.below(16) {
    0..=4 => {
      key: Few = rng.below(4)
      other_key: Few = if rng.below(3) == 0 { rng.below(4) } else { key }
      :put(Message {
        kind: Kind.all[rng.below(4)],
        id: rng.below(4),
        key,
        other_key,
        lines: rng.below(3),
      })
    }
    5..=6 => :wait(rng.below(4))
    7..=8 => :run_timers
    9..=11 => :take_from(Queue.all[rng.below(3)])
    12..=14 => :ack(rng.below(3))
    else => :nack(rng.below(3))
  }
}
