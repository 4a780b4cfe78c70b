// Compares the changes to the store with a slow model, which is written from SPEC.md and README.md.
// The model keeps no open sets, and searches the waiting parts for links at each step.
import json
import random
import server/saved_state
import ./amending
import ./assembly
import ./expiring
import ./forgetting
import ./part { Submission }
import ./putting
import ./queues { Parcel }
import ./reading { Excerpt }
import ./recipe { Declaration, Recipe }
import ./state { Queue, State }
import ./tally { Mismatch }
import ./refusal
import ./versions

// Times are in milliseconds, and short, so that steps often fall exactly on a deadline.
type Lease = Int where 1 <= it <= 6
type Few = Int where 0 <= it < 4
type Team = red | blue  // Each has a recipe of its own, under its name.
type Kind = header | line | payment | approval

// A part that's to be sent. If its recipe has it announce any counts, they're made from `count`.
// Its producer may be `behind` by some versions.
data Draft {
  team: Team,
  behind: Few,
  kind: Kind,
  id: Few,
  key: Few,
  other_key: Few,
  count: Few,
  body: Bool,
}

// `resend`, `correct`, `ack`, `nack` and `extend` name a part or a receipt by how many came after
// it. `correct` amends a part that was sent, and has its keys, which `amend` seldom does.
type Step =
  | declare(Team, Shape)
  | revise(Team, Shape)
  | revise_as(Team, Shape, version: Few)
  | put(Draft)
  | resend(Few)
  | amend(Draft)
  | correct(age: Few, behind: Few, count: Few, body: Bool)
  | wait(Few)
  | set_clock_back(Few)
  | run_timers
  | take_from(Team, Queue, Lease)
  | ack(Few)
  | nack(age: Few, delay: Few)
  | extend(Few, Lease)

// ## Recipes

// They all use the same kinds, so that a part means something else once its recipe has changed.
table Shape  | timeout: Int | remember: Int {
  order      | 9            | 4
  pair       | 6            | 0
  two_levels | 12           | 2
  open_ended | 10           | 7
}

data Want is json.Json {
  name: Text,
  kinds: List<Text>,
  count: Int? = none,
  count_from: Text? = none,
  or_more: Bool = false,
}

fn Shape.wants(self) -> List<Want> {
  header = Want { name: "header", kinds: ["header"], count: 1 }
  line = Want { name: "line", kinds: ["line"], count_from: "header" }
  funding = Want { name: "funding", kinds: ["payment", "approval"] }
  match self {
    :order => [header, line, Want { ..funding, count: 1, or_more: true }]
    :pair => [Want { ..funding, count: 2 }, header]
    :two_levels => [header, line, Want { ..funding, count_from: "line" }]
    :open_ended => [
      Want { ..header, count: 2, or_more: true },
      Want { ..line, or_more: true },
      Want { ..funding, count_from: "header" },
    ]
  }
}

fn Shape.need_of(self, kind: Kind) -> Text? {
  @wants().first_where(want => want.kinds.has(kind.name))?.name
}

// Returns the needs that a part of this kind has to give counts for.
fn Shape.announced_by(self, kind: Kind) -> List<Text> {
  own = @need_of(kind) else return []
  @wants().filter(want => want.count_from == own).map(want => want.name)
}

// A line of an expired set's report: the need, its kinds, how many it has and how many it needed.
type Fault = (Text, List<Text>, Int, Int?)

fn have(want: Want, messages: [Message]) -> Int {
  messages.count(message => want.kinds.has(message.kind.name))
}

fn Shape.fits(self, message: Message) -> Bool {
  @need_of(message.kind) is not none and message.counts.keys() == @announced_by(message.kind)
}

// Returns none if some of the parts that announce the count haven't come, or didn't give it.
fn Shape.needed(self, want: Want, messages: [Message]) -> Int? {
  announcer = @wants().first_where(other => want.count_from == other.name) else return want.count
  if have(announcer, messages) < try @needed(announcer, messages) { return none }
  var total = 0
  for message in messages {
    if announcer.kinds.has(message.kind.name) { total += try message.counts.get(want.name) }
  }

  total
}

// Returns the needs that have too few parts, and those that have too many.
fn Shape.faults(self, messages: [Message]) -> (List<Fault>, List<Fault>) {
  var missing = List<Fault>(), surplus = List<Fault>()
  for want in @wants() {
    count = have(want, messages)
    needed = @needed(want, messages)
    fault: Fault = (want.name, want.kinds, count, needed)
    match needed {
      some(exact) if count == exact => {}
      some(exact) if count > exact => if not want.or_more { surplus.push(fault) }
      else => missing.push(fault)
    }
  }

  (missing, surplus)
}

// ## The model

data Message {
  team: Team,
  kind: Kind,
  id: Int,
  keys: List<Text>,
  counts: Map<Text, Int>,
  body: Bool,
  sent_at: Int,
  version: Int = 0,  // the current one when it arrived
}

// The number, the queue and the closing time of a set that a latecomer missed.
type Missed = (Int, Queue, Int)

data Closed {
  number: Int,
  team: Team,
  version: Int,
  shape: Shape,
  queue: Queue,
  messages: List<Message>,
  late_for: List<Missed>,
  closed_at: Int,
  ready_at: Int,
  attempts: Int = 0,
  receipt: Text? = none,
  acknowledged_at: Int? = none,
}

data Model {
  now: Int = 0,
  shapes: [List<Shape>; 2] = [[], []],  // every version that each team has had
  held: List<Message> = [],             // in the order that they arrived
  closed: List<Closed> = [],
  sets_closed: Int = 0,
}

fn Message.name(self) -> Text { "{@team.name}/{@kind.name}/{@id}" }

fn Message.shares_key(self, other: Message) -> Bool {
  @team == other.team and @keys.any(key => other.keys.has(key))
}

fn Message.says_same(self, other: Message) -> Bool {
  Set.of(@keys) == Set.of(other.keys) and (@counts, @body) == (other.counts, other.body)
}

fn names(messages: [Message]) -> List<Text> { messages.map(message => message.name()).sorted() }

fn Model.current(self, team: Team) -> Int { @shapes[Int(team)].size }

fn Model.shape(self, team: Team, version: Int) -> Shape { @shapes[Int(team)][version - 1] }

// Returns the version of each of a team's open sets.
fn Model.open_versions(self, team: Team) -> List<Int> {
  @held
    .filter(held => held.team == team and @linked_to(held)[0] == held)
    .map(first => first.version)
}

fn Model.in_use(self, team: Team) -> List<Int> {
  Set.of(@open_versions(team) + [@current(team)]).keys().sorted()
}

// Returns false if it's refused.
fn Model.declare(edit self, team: Team, shape: Shape) -> Bool {
  if @shapes[Int(team)].last() == shape { return true }
  if @held.any(held => held.team == team) { return false }
  @shapes[Int(team)].push(shape)
  true
}

// Returns "ok", or the code that it's refused with.
fn Model.revise(edit self, team: Team, shape: Shape, version: Int) -> Text {
  if version == @current(team) and shape == @shape(team, version) { return "ok" }
  if version != @current(team) + 1 { return "conflict" }
  if Set.of(@open_versions(team) + [version]).size > 8 { return "full" }
  @shapes[Int(team)].push(shape)
  "ok"
}

fn Model.counts(self, team: Team, kind: Kind, behind: Few, count: Few) -> Map<Text, Int> {
  var counts = Map<Text, Int>()
  shape = @shape(team, max(@current(team) - behind, 1))
  for index, need in shape.announced_by(kind) { counts[need] = count >> index }
  counts
}

fn Model.message(self, draft: Draft) -> Message {
  counts = @counts(draft.team, draft.kind, draft.behind, draft.count)
  keys: List<Text> = ["key{draft.key}", "key{draft.other_key}"]
  Message {
    team: draft.team,
    kind: draft.kind,
    id: draft.id,
    keys,
    counts,
    body: draft.body,
    sent_at: @now,
  }
}

// Returns the held parts that a message is linked to, directly or through others, in the order that
// they arrived.
fn Model.linked_to(self, message: Message) -> List<Message> {
  var found = @held.filter(held => held.shares_key(message))
  loop {
    wider = @held.filter(held => found.any(other => other.shares_key(held)))
    if wider.size == found.size { return found }
    found = wider
  }
}

fn Model.close(
  edit self,
  queue: Queue,
  take messages: List<Message>,
  take late_for: List<Missed> = [],
) {
  (team, version) = (messages[0].team, messages[0].version)
  @held.retain(held => not messages.has(held))
  @sets_closed += 1
  @closed.push(Closed {
    number: @sets_closed,
    team,
    version,
    shape: @shape(team, version),
    queue,
    messages,
    late_for,
    closed_at: @now,
    ready_at: @now,
  })
}

// Expires each set that's overdue and has a part that's `wanted`.
fn Model.expire(edit self, wanted: fn(Message) -> Bool) {
  for held in copy @held {
    if not wanted(held) { continue }
    set = @linked_to(held)
    if not set.is_empty() and @is_overdue(set) { @close(:expired, set) }
  }
}

// If the clock has been set back, it still says which of one version's parts came first.
fn Model.is_overdue(self, set: [Message]) -> Bool {
  first = set[0]
  timeout = @shape(first.team, first.version).timeout
  set.any(part => part.version == first.version and @now >= part.sent_at + timeout)
}

fn Model.stored(self, name: Str) -> Message? {
  known = @held + @closed.flat_map(set => set.messages)
  known.first_where(other => other.name() == name)
}

fn Model.fits(self, message: Message) -> Bool {
  @in_use(message.team).any(version => @shape(message.team, version).fits(message))
}

fn Model.release_if_satisfied(edit self, member: Message) {
  set = @linked_to(member)
  (missing, surplus) = @shape(member.team, set[0].version).faults(set)
  if missing.size + surplus.size == 0 { @close(:bundles, set) }
}

// Returns "new", "duplicate", or the code that the part is refused with.
fn Model.put(edit self, message: Message) -> Text {
  if @stored(message.name()) is some(earlier) {
    return if earlier.says_same(message) { "duplicate" } else { "conflict" }
  }

  if not @fits(message) { return "bad_request" }

  @expire(other => other.shares_key(message))
  missed = @closed.filter(
    set => set.queue is not :late and set.messages.any(other => other.shares_key(message))
  )
  if missed.is_empty() {
    @held.push(message)
    @release_if_satisfied(message)
  } else {
    @close(:late, [message], missed.map(set => (set.number, set.queue, set.closed_at)))
  }

  "new"
}

// Returns what `put` does.
fn Model.amend(edit self, message: Message) -> Text {
  if @stored(message.name()) is some(earlier) and earlier.says_same(message) { return "duplicate" }
  if not @fits(message) { return "bad_request" }

  at = @held.find_where(held => held.name() == message.name()) else return "conflict"
  if Set.of(@held[at].keys) != Set.of(message.keys) or @is_overdue(@linked_to(message)) {
    return "conflict"
  }

  asked = @shape(message.team, @linked_to(message)[0].version).announced_by(message.kind)
  if asked.any(need => @held[at].counts.has(need) and not message.counts.has(need)) {
    return "conflict"
  }

  @held[at] = Message { ..@held[at], counts: message.counts, body: message.body }
  @release_if_satisfied(message)
  "new"
}

// ## Both together

type World {
  tx: saved_state.Tx,
  other_txs: Map<Int, saved_state.Tx> = Map(),  // by their times
  model: Model = Model {},
  tables: State = State {},
  set_ids: Map<Int, Text> = Map(),  // what the server calls each of the model's closed sets
  sent: List<Message> = [],
  receipts: List<Text> = [],
  deliveries: Set<(Text, Text)> = Set(),  // the names of each shape and queue that has had one
  mixed_deliveries: Set<Text> = Set(),    // each queue that has had a set that outlasted a revision
  amendment_outcomes: Set<Text> = Set(),
}

// Two fake Txs with the same time would make the same ids, so each time keeps its own.
fn World.move_clock(edit self, ms: Int) {
  was = @model.now
  @model.now += ms
  if ms == 0 { return }
  next = @other_txs.swap_remove(@model.now) else saved_state.fake_tx("", Moment.from_ms(@model.now))
  @other_txs[was] = replace(edit @tx, next)
}

// Makes a change as the store does. It has to follow the rules, and is discarded if it's refused.
fn World.change<T: Owned>(
  edit self,
  apply: fn(edit State, edit saved_state.Tx) -> T fails refusal.Refusal,
) -> T {
  var draft = copy @tables
  outcome = apply(edit draft, edit @tx)
  saved_state.run_rules(@tables, draft, edit @tx)
  expect @tx.broken_rule is none
  @tables = draft
  for set in @model.closed {
    if not @set_ids.has(set.number) {
      @set_ids[set.number] = @tables.parts.get(set.messages[0].key())?.set else "lost"
    }
  }

  outcome
}

fn Message.key(self) -> part.PartKey { (@team.name, @kind.name, "{@id}") }

// Makes a change, and returns false if it's refused.
fn World.accepts(
  edit self,
  apply: fn(edit State, edit saved_state.Tx) fails refusal.Refusal,
) -> Bool {
  @change(apply) catch _ { return false }
  true
}

fn Shape.declaration(self, team: Team) -> Declaration {
  request = json.object()
    .put("recipe", team.name)
    .put("needs", @wants())
    .put("timeout_ms", @timeout)
    .put("remember_ms", @remember)
    .finish()
  json.decode<Declaration>(request)
}

fn World.revise(edit self, team: Team, shape: Shape, version: Int) {
  declared = shape.declaration(team)
  recipe = Recipe { ..declared.to_recipe(), version }
  expected = @model.revise(team, shape, version)
  _ = @change((tables, _) => versions.revise(edit tables, declared.recipe, recipe)) catch e {
    expect e.code.name == expected
    return
  }

  expect expected == "ok"
}

fn World.check_versions(self, team: Team) {
  open = @model.open_versions(team)
  expected = @model.in_use(team)
    .map(version => queues.VersionInUse { version, open: open.count(each => each == version) })
  backlog = queues.backlog(@tables, team.name)
  expect backlog.versions == expected and backlog.open == open.size
}

fn World.declare(edit self, team: Team, shape: Shape) {
  declared = shape.declaration(team)
  recipe = declared.to_recipe()
  expect @accepts((tables, _) => { _ = versions.declare(edit tables, declared.recipe, recipe) })
    == @model.declare(team, shape)
}

fn as_submission(message: Message) -> Submission {
  request = json.object()
    .put("recipe", message.team.name)
    .put("kind", message.kind.name)
    .put("id", "{message.id}")
    .put("keys", message.keys)
    .put("counts", message.counts)
    .put("body", message.body)
    .finish()
  json.decode<Submission>(request)
}

fn World.put(edit self, message: Message) {
  submission = as_submission(message)
  @sent.insert(0, message)

  expected =
    @model.put(Message { ..message, sent_at: @model.now, version: @model.current(message.team) })
  answer = @change(
    (tables, tx) => putting.add_part(edit tables, edit tx, submission, 1 << 30)
  ) catch e {
    expect e.code.name == expected
    return
  }

  expect expected == if answer.is_duplicate { "duplicate" } else { "new" }
  expect answer.placement == @expected_placement(message)
}

fn World.amend(edit self, message: Message) {
  amendment = as_submission(message)
  @sent.insert(0, message)

  expected = @model.amend(message)
  @amendment_outcomes.add(expected)
  answer = @change(
    (tables, tx) => amending.amend_part(edit tables, amendment, 1 << 30, tx.now)
  ) catch e {
    expect e.code.name == expected
    return
  }

  expect expected == if answer.is_duplicate { "duplicate" } else { "new" }
  expect answer.placement == @expected_placement(message)
  if expected == "new" and answer.placement is :complete(_) { @amendment_outcomes.add("released") }
}

fn World.correct(edit self, age: Few, behind: Few, count: Few, body: Bool) {
  sent = @sent.get(age) else return
  @amend(Message { ..sent, counts: @model.counts(sent.team, sent.kind, behind, count), body })
}

fn World.expected_placement(self, message: Message) -> assembly.Placement {
  set = @model.closed.first_where(set => names(set.messages).has(message.name())) else return :held
  id = @set_ids[set.number]
  match set.queue {
    :bundles => :complete(id)
    :expired => :expired(id)
    :late => :late(id)
  }
}

fn World.run_timers(edit self) {
  now = @model.now
  @model.expire(_ => true)
  @model.closed.retain(
    set => not (set.acknowledged_at is some(at) and now >= at + set.shape.remember)
  )
  @change((tables, tx) => {
    for id in tables.open_sets.all().keys() { expiring.expire_if_due(edit tables, id, tx.now) }
    for id in tables.closed_sets.all().keys() { forgetting.forget_if_due(edit tables, id, tx.now) }
  })
}

// Returns false if the queue had nothing ready.
fn World.take_from(edit self, team: Team, queue: Queue, lease: Lease) -> Bool {
  now = @model.now
  ready = @model.closed.filter(
    set => (set.team, set.queue) == (team, queue)
      and set.acknowledged_at is none
      and (set.attempts == 0 or set.ready_at <= now)  // Only a consumer can hold a set back.
  )
  request = queues.Take { recipe: team.name, queue, lease_ms: lease }
  taken = @change((tables, tx) => queues.take_next(edit tables, edit tx, request))
  expect (taken is none) == ready.is_empty()
  parcel = taken else return false

  at = @model.closed.find_where(set => @set_ids[set.number] == parcel.set)
    else panic("the model has no such set")
  expected = @model.closed[at]
  expect ready.has(expected) and ready.all(other => expected.ready_at <= other.ready_at)
  @check_parts(parcel, expected)
  @check_report(parcel, expected)

  @model.closed[at] = Closed {
    ..expected,
    ready_at: now + lease,
    attempts: expected.attempts + 1,
    receipt: parcel.receipt,
  }

  @receipts.insert(0, parcel.receipt)
  @deliveries.add((expected.shape.name, queue.name))
  if expected.messages.any(sent => sent.version != expected.version) {
    @mixed_deliveries.add(queue.name)
  }

  true
}

// A delivery has each of the set's parts once, in order, and as it was sent.
fn World.check_parts(self, parcel: Parcel, set: Closed) {
  var last: part.PartKey? = none
  for sent in set.messages.sorted_by(message => message.name()) {
    found = reading.part_after(@tables, parcel.set, last) else panic("a part is lost")
    key = found.key
    keys = read_all(start => reading.keys_from(@tables, parcel.set, key, start))
    body = reading.body_from(@tables, parcel.set, key, 0, 100).content
    expect key == sent.key() and key.1 == sent.kind.name and key.2 == "{sent.id}"
    expect "{keys}" == "{Set.of(sent.keys).keys().sorted()}"
    expect json.encode(found.counts) == json.encode(sent.counts)
    expect found.received_at.ms() == sent.sent_at and body == "{sent.body}"
    last = key
  }

  expect reading.part_after(@tables, parcel.set, last) is none
}

fn World.check_report(self, parcel: Parcel, set: Closed) {
  expect parcel.attempt == set.attempts + 1 and parcel.closed_at.ms() == set.closed_at
  expect parcel.version == if set.queue is :late { none } else { some(set.version) }

  if set.queue is :expired {
    (missing, surplus) = set.shape.faults(set.messages)
    expect read_all(start => reading.mismatches_from(@tables, parcel.set, :missing, start))
        .map(as_fault)
      == missing
    expect read_all(start => reading.mismatches_from(@tables, parcel.set, :surplus, start))
        .map(as_fault)
      == surplus
  }

  if set.queue is :late {
    reported = read_all(start => reading.late_for_from(@tables, parcel.set, start))
      .map(missed => (missed.set, missed.queue, Int(missed.closed_at.ms())))
    expected = set.late_for.map(((number, queue, at)) => (@set_ids[number], queue, at))
    expect reported.sorted_by(missed => missed.0) == expected.sorted_by(missed => missed.0)
  }
}

fn read_all<T: Copy + Owned, E>(read_from: fn(Size) -> Excerpt<List<T>> fails E) -> List<T> {
  var items = List<T>()
  loop {
    excerpt = read_from(items.size)
    items.extend(excerpt.content)
    if excerpt.next is none { return items }
  }
}

fn as_fault(line: Mismatch) -> Fault {
  (
    Text(line.need),
    line.kinds.map(kind => Text(kind)),
    line.have,
    line.needed.map(count => Int(count)),
  )
}

fn World.ack(edit self, receipt: Text) {
  now = @model.now
  was_accepted = @accepts((tables, tx) => queues.acknowledge(edit tables, edit tx, receipt))
  expect was_accepted == @model.closed.any(set => set.receipt == receipt)
  for edit set in @model.closed {
    if set.receipt == receipt { set.acknowledged_at = set.acknowledged_at else now }
  }
}

fn World.nack(edit self, receipt: Text, delay: Few) {
  now = @model.now
  request = queues.Nack { receipt, delay_ms: delay }
  was_accepted = @accepts((tables, tx) => queues.give_back(edit tables, edit tx, request))
  held_at = @model.closed.find_where(set => set.receipt == receipt and set.acknowledged_at is none)
  expect was_accepted == (held_at is not none)
  edit set = @model.closed[held_at else return]
  set.receipt = none
  set.ready_at = now + delay
}

fn World.extend(edit self, receipt: Text, lease: Lease) {
  request = queues.Extend { receipt, lease_ms: lease }
  was_accepted = @accepts((tables, tx) => queues.extend(edit tables, edit tx, request))
  held_at = @model.closed.find_where(set => set.receipt == receipt and set.acknowledged_at is none)
  expect was_accepted == (held_at is not none)
  @model.closed[held_at else return].ready_at = @model.now + lease
}

fn World.receipt(self, age: Few) -> Text { @receipts.get(age) else "unknown" }

// Takes the steps, and then lets everything expire and be consumed, which has to leave nothing.
fn play(red: Shape, blue: Shape, steps: [Step]) -> World {
  var world = World { tx: saved_state.fake_tx("", Moment.epoch()) }
  world.declare(:red, red)
  world.declare(:blue, blue)
  for step in steps {
    match step {
      :declare(team, shape) => world.declare(team, shape)
      :revise(team, shape) => world.revise(team, shape, world.model.current(team) + 1)
      :revise_as(team, shape, version) => world.revise(team, shape, version)
      :put(draft) => world.put(world.model.message(draft))
      :resend(age) => if world.sent.get(age) is some(message) { world.put(message) }
      :amend(draft) => world.amend(world.model.message(draft))
      :correct(age, behind, count, body) => world.correct(age, behind, count, body)
      :wait(ms) => world.move_clock(ms)
      :set_clock_back(ms) => world.move_clock(-min(ms, world.model.now))
      :run_timers => world.run_timers()
      :take_from(team, queue, lease) => _ = world.take_from(team, queue, lease)
      :ack(age) => world.ack(world.receipt(age))
      :nack(age, delay) => world.nack(world.receipt(age), delay)
      :extend(age, lease) => world.extend(world.receipt(age), lease)
    }

    for team in Team.all { world.check_versions(team) }
  }

  world.move_clock(10_000)
  world.run_timers()
  for team in Team.all {
    for queue in Queue.all {
      while world.take_from(team, queue, 1) { world.ack(world.receipt(0)) }
    }
  }

  world.move_clock(10_000)
  world.run_timers()
  expect world.model.held.is_empty() and world.model.closed.is_empty()
  expect world.tables.parts.size() + world.tables.bodies.size() == 0
  expect world.tables.earlier_versions.size() == 0
  world
}

test "the queues agree with the model" (red: Shape, blue: Shape, steps: List<Step>) {
  _ = play(red, blue, steps)
}

// Generated lists are short, so these add runs in which ids and keys are forgotten and used again.
test "the queues agree with the model over long runs" {
  set_time_limit(120s)
  shape = each(Shape.all)
  var deliveries = Set<(Text, Text)>()
  for seed in 0..30 {
    var rng = random.new(seed)
    deliveries.add_all(
      play(shape, shape, List.filled_by(300, _ => random_step(edit rng))).deliveries
    )
  }

  // Otherwise the runs could agree just because no set of this shape is ever completed.
  for queue in Queue.all { expect deliveries.has((shape.name, queue.name)) }
}

// Red's recipe is revised all the time, and its producers lag.
test "the queues agree with the model while a recipe is revised" {
  set_time_limit(120s)
  var mixed = Set<Text>()
  for seed in 0..60 {
    var rng = random.new(seed), steps = List<Step>()
    for _ in 0..100 {
      step = random_step(edit rng)
      if step is :put(draft) {
        if rng.below(3) == 0 { steps.push(:revise(:red, Shape.all[rng.below(4)])) }
        steps.push(:put(Draft { ..draft, team: :red, behind: rng.below(3) }))
      } else {
        steps.push(step)
      }
    }

    mixed.add_all(play(:order, :order, steps).mixed_deliveries)
  }

  // Otherwise the runs could agree just because no set ever has parts from two versions' times.
  expect mixed.has("bundles") and mixed.has("expired")
}

test "the queues agree with the model while parts are amended" {
  set_time_limit(120s)
  var outcomes = Set<Text>()
  for seed in 0..60 {
    var rng = random.new(seed), steps = List<Step>()
    for _ in 0..80 {
      steps.push(random_step(edit rng))
      if rng.below(15) == 0 { steps.push(:revise(:red, Shape.all[rng.below(4)])) }
      if rng.below(2) == 0 {
        steps.push(:correct(rng.below(4), rng.below(2), rng.below(3), rng.below(2) == 0))
      }
    }

    shape = Shape.all[seed % 4]
    outcomes.add_all(play(shape, shape, steps).amendment_outcomes)
  }

  // Otherwise the runs could agree just because every amendment is refused.
  expect outcomes.keys().sorted() == ["bad_request", "conflict", "duplicate", "new", "released"]
}

// Red gets most of the steps, so that its sets grow, and only blue's recipe changes.
fn random_step(edit rng: random.Rng) -> Step {
  team: Team = if rng.below(4) == 0 { :blue } else { :red }
  match rng.below(22) {
    0..=6 => {
      key: Few = rng.below(4)
      other_key: Few = if rng.below(3) == 0 { rng.below(4) } else { key }
      :put(Draft {
        team,
        behind: 0,
        kind: Kind.all[rng.below(4)],
        id: rng.below(4),
        key,
        other_key,
        count: rng.below(3),
        body: rng.below(4) == 0,
      })
    }
    7 => :resend(rng.below(4))
    8 => :declare(:blue, Shape.all[rng.below(4)])
    9..=10 => :wait(rng.below(4))
    11..=12 => :run_timers
    13..=15 => :take_from(team, Queue.all[rng.below(3)], 1 + rng.below(6))
    16..=18 => :ack(rng.below(3))
    19 => :nack(rng.below(3), rng.below(4))
    20 => :set_clock_back(rng.below(4))
    else => :extend(rng.below(3), 1 + rng.below(6))
  }
}
