// These tests break each rule on purpose, which the requests never do.
import json
import sha256
import server/saved_state { Tx }
import ./client
import ./delivery { Delivery }
import ./expiring
import ./forgetting
import ./part { PartKey, Submission }
import ./putting
import ./queues
import ./recipe { Declaration }
import ./tally
import ./versions

const open_header: PartKey = ("order", "header", "open")
const open_line: PartKey = ("order", "line", "open")
const bundled_header: PartKey = ("order", "header", "bundled")

fn submit(edit tables: State, edit tx: Tx, request: Str) {
  _ = putting.add_part(edit tables, edit tx, json.decode<Submission>(request), 1 << 30)
}

fn set_of(tables: State, key: PartKey) -> SetId {
  tables.parts.get(key)?.set else panic("no such part")
}

fn at(time: Duration) -> Moment { Moment.epoch() + time }

// There's one bundle, and one order that lacks only its payment. Both began at the epoch.
fn two_orders() -> State {
  var tables = State {}, tx = saved_state.fake_tx("", at(0s))
  tables.recipes.put(
    "order",
    json.decode<Declaration>(client.declaration(client.order)).to_recipe(),
  )
  submit(edit tables, edit tx, client.header("bundled", ["bundled"], 0))
  submit(edit tables, edit tx, client.part("payment", "bundled", ["bundled"]))
  submit(edit tables, edit tx, client.header("open", ["open"], 1))
  submit(edit tables, edit tx, client.part("line", "open", ["open"]))
  tables
}

// Returns the rule that an edit breaks, if it's made at `time`.
fn rule_broken_at<E>(
  time: Duration,
  before: State,
  make_edit: fn(edit State, edit Tx) fails E,
) -> Text {
  var after = copy before, tx = saved_state.fake_tx("", at(time))
  make_edit(edit after, edit tx)
  saved_state.run_rules(before, after, edit tx)
  tx.broken_rule?.text() else "none"
}

fn rule_broken_by<E>(make_edit: fn(edit State, edit Tx) fails E) -> Text {
  rule_broken_at(1s, two_orders(), make_edit)
}

// Adds a copy of the open order's line to a set, under another id.
fn add_line(edit tables: State, set: SetId, key: part.Identifier) {
  line = tables.parts.get(open_line) else panic("no such part")
  tables.parts.put(("order", "line", "extra"), Part { ..line, set, keys: [key] })
  tables.bodies.put(("order", "line", "extra"), state.Body { json: "null" })
}

fn closed_order(outcome: state.Outcome, now: Moment) -> state.ClosedSet {
  state.ClosedSet {
    recipe: "order",
    outcome,
    closed_at: now,
    delivery: Delivery(now),
    remember_ms: 24h.ms(),
  }
}

fn close_open_order(edit tables: State, outcome: state.Outcome, now: Moment) {
  id = set_of(tables, open_header)
  tables.open_sets.remove(id)
  tables.closed_sets.put(id, closed_order(outcome, now))
}

test "a fair change breaks no rule" {
  expect rule_broken_by((tables, tx) => submit(edit tables, edit tx, client.part("payment", "1", [
    "open",
  ]))) == "none"
}

test "a recipe can't be changed under an open set, or removed at all" {
  rule = "a recipe stays, and doesn't change under an open set"
  expect rule_broken_by((tables, _) => {
    _ = tables.recipes.update("order", recipe => { recipe.needs[1].or_more = true })
  }) == rule

  var unused = two_orders()
  unused.recipes.put("unused", unused.recipe("order"))
  expect rule_broken_at(1s, unused, (tables, _) => tables.recipes.remove("unused")) == rule
}

test "a part can't be left without a set, or be in one that's both open and closed" {
  rule = "each part is in exactly one set"
  expect rule_broken_by((tables, _) => add_line(edit tables, "nowhere", "new")) == rule
  expect rule_broken_by((tables, _) => tables.open_sets.remove(set_of(tables, open_header))) == rule
  expect rule_broken_by((tables, _) => {
    set = tables.open_sets.all().values()[0]
    tables.open_sets.put(set_of(tables, bundled_header), set)
  }) == rule
}

const kept_rule = "a part is kept as it was sent or amended until it's acknowledged"

test "a part or its body can't be dropped before the acknowledgment" {
  key = each(open_header, bundled_header)
  expect rule_broken_by((tables, _) => tables.parts.remove(key)) == kept_rule
  expect rule_broken_by((tables, _) => tables.bodies.remove(key)) == kept_rule
}

fn edit_part(edit tables: State, key: PartKey, make_edit: fn(edit Part)) {
  expect tables.parts.update(key, make_edit)
}

test "a part's counts and body can only change while its set is open, and before the deadline" {
  (key, time, rule) = each(
    (open_header, 1m - 1ms, "none"),
    (open_header, 1m, kept_rule),
    (bundled_header, 1s, kept_rule),
  )
  expect rule_broken_at(time, two_orders(), (tables, _) => {
    edit_part(edit tables, key, part => part.counts.clear())
  }) == rule

  expect rule_broken_at(time, two_orders(), (tables, _) => {
    tables.bodies.put(key, state.Body { json: "1" })
    edit_part(edit tables, key, part => { part.body_hash = sha256.sha256("1") })
  }) == rule
}

test "a body can't change without its hash, nor a hash without its body" {
  key = each(open_header, bundled_header)
  expect rule_broken_by((tables, _) => tables.bodies.put(key, state.Body { json: "1" }))
    == kept_rule
  expect rule_broken_by((tables, _) => {
    edit_part(edit tables, key, part => { part.body_hash = sha256.sha256("1") })
  }) == kept_rule
}

test "a part's keys and its arrival can't change" {
  field = each("keys", "received_at", "version")
  expect rule_broken_by((tables, _) => edit_part(edit tables, open_header, part => match field {
    "keys" => part.keys.push("other")
    "received_at" => part.received_at = at(1s)
    else => part.version = 2
  })) == kept_rule
}

test "parts that share a key can't be kept apart" {
  rule = "parts that share a key are in the same set"
  expect rule_broken_by((tables, _) => add_line(edit tables, set_of(tables, open_line), "bundled"))
    == rule
  expect rule_broken_by((tables, _) => {
    tables.open_sets.put("split", tables.open_sets.all().values()[0])
    _ = tables.parts.update(open_line, part => { part.set = "split" })
  }) == rule
}

test "a part can't join a bundle" {
  expect rule_broken_by(
    (tables, _) => add_line(edit tables, set_of(tables, bundled_header), "bundled")
  ) == "nothing joins or leaves a closed set"
}

test "a bundle can't turn into an expired set" {
  expect rule_broken_by((tables, _) => {
    _ = tables.closed_sets.update(set_of(tables, bundled_header), set => {
      set.outcome = :expired(tally.Shortfall {})
    })
  }) == "a closed set's outcome is final"
}

test "a bundle's version can't change" {
  expect rule_broken_by((tables, _) => edit_bundle(edit tables, set => { set.version = 2 }))
    == "a closed set's outcome is final"
}

test "a wrong tally can't release a bundle" {
  expect rule_broken_by((tables, tx) => {
    add_line(edit tables, set_of(tables, open_line), "open")
    submit(edit tables, edit tx, client.part("payment", "1", ["open"]))
  }) == "a bundle satisfies its recipe"

  expect rule_broken_by((tables, tx) => close_open_order(edit tables, :complete, tx.now))
    == "a bundle satisfies its recipe"
}

test "a bundle can't be released on a count that wasn't given, or that came from the wrong part" {
  var before = two_orders(), earlier = saved_state.fake_tx("", at(500ms))
  submit(edit before, edit earlier, client.header("bare", ["bare"], 0))
  submit(edit before, edit earlier, client.part("payment", "bare", ["paid"]))
  expect before.parts.update(("order", "header", "bare"), part => part.counts.clear())
  if each(false, true) {
    expect before.parts.update(("order", "payment", "bare"), part => { part.counts["line"] = 0 })
  }

  expect rule_broken_at(1s, before, (tables, tx) => {
    submit(edit tables, edit tx, client.part("approval", "bare", ["bare", "paid"]))
  }) == "a bundle satisfies its recipe"
}

// ## Versions

// The second version has an hour for each set, and takes any number of lines.
fn second_version(tables: State) -> Recipe {
  var recipe = Recipe { ..tables.recipe("order"), version: 2, timeout_ms: 1h.ms() }
  recipe.needs[1].or_more = true
  recipe
}

// The open order is still on the first version.
fn revised() -> State {
  var tables = two_orders()
  expect versions.revise(edit tables, "order", second_version(tables))
  tables
}

test "a revision can't drop the version that an open set follows, edit it or skip a number" {
  rule = "a recipe stays, and doesn't change under an open set"
  expect rule_broken_by((tables, _) => tables.recipes.put("order", second_version(tables))) == rule
  expect rule_broken_at(1s, revised(), (tables, _) => {
    _ = tables.earlier_versions.update(("order", 1), recipe => { recipe.timeout_ms = 1 })
  }) == rule

  (version, broken) = each((1, rule), (3, "none"), (4, rule))
  expect rule_broken_at(1s, revised(), (tables, _) => {
    _ = tables.recipes.update("order", recipe => { recipe.version = version })
  }) == broken
}

test "an earlier version can't go before its last open set, or stay after it" {
  rule = "an earlier version is kept for just as long as it has open sets"
  expect rule_broken_at(1s, revised(), (tables, _) => tables.earlier_versions.remove(("order", 1)))
    == rule
  expect rule_broken_at(1m, revised(), (tables, tx) => {
    close_open_order(edit tables, :expired(tally.Shortfall {}), tx.now)
  }) == rule
}

test "a set can't close under a later version than its first part's" {
  var moved = revised()
  expect moved.open_sets.update(set_of(moved, open_header), set => { set.version = 2 })
  expect rule_broken_at(1s, moved, (tables, tx) => {
    submit(edit tables, edit tx, client.part("payment", "1", ["open"]))
  }) == deadline_rule
}

// ## Leases

fn edit_bundle(edit tables: State, make_edit: fn(edit state.ClosedSet)) {
  expect tables.closed_sets.update(set_of(tables, bundled_header), make_edit)
}

// The bundle is Ann's for the first 30 seconds.
fn leased_to_ann() -> State {
  var tables = two_orders()
  edit_bundle(edit tables, set => { expect set.delivery.lease("ann", at(0s), at(30s)) })
  tables
}

// Returns the rule that's broken if the bundle's delivery is edited at `time`.
fn rule_broken_by_delivery(time: Duration, before: State, step: fn(edit Delivery) -> Bool) -> Text {
  rule_broken_at(time, before, (tables, _) => {
    edit_bundle(edit tables, set => { expect step(edit set.delivery) })
  })
}

const lease_rule = "a set has one holder at a time"

test "a set can't be leased again until its lease has run out" {
  (time, rule) = each((29_999ms, lease_rule), (30s, "none"))
  expect rule_broken_by_delivery(time, leased_to_ann(), it => it.lease("bo", at(30s), at(60s)))
    == rule
}

test "a set can't be leased during the delay that it was given back with" {
  var tables = leased_to_ann()
  edit_bundle(edit tables, set => { expect set.delivery.give_back("ann", at(10s)) })
  (time, rule) = each((9_999ms, lease_rule), (10s, "none"))
  expect rule_broken_by_delivery(time, tables, it => it.lease("bo", at(10s), at(60s))) == rule
}

test "a lease can't be wiped out, or acknowledged by someone who never held it" {
  expect rule_broken_by_delivery(1s, leased_to_ann(), it => {
    it = Delivery(at(1s))
    true
  }) == lease_rule

  expect rule_broken_by_delivery(1s, each(two_orders(), leased_to_ann()), it => {
    it = Delivery(at(0s))
    it.lease("bo", at(1s), at(2s)) and it.acknowledge("bo", at(1s))
  }) == lease_rule
}

test "an acknowledgment can't be backdated, which would have the set forgotten early" {
  (time, rule) = each((0s, lease_rule), (1s, "none"))
  expect rule_broken_by_delivery(1s, leased_to_ann(), it => it.acknowledge("ann", at(time))) == rule
}

// ## Forgetting

// The bundle was acknowledged at the epoch, so it's to be remembered for the first day.
fn acknowledged() -> State {
  var tables = leased_to_ann(), tx = saved_state.fake_tx("", at(0s))
  queues.acknowledge(edit tables, edit tx, "ann")
  tables
}

const memory_rule = "a set is remembered for as long as its recipe says"

test "an acknowledged set's parts can't go, one or all, until its time is up" {
  (time, rule) = each((24h - 1ms, memory_rule), (24h, "none"))
  expect rule_broken_at(time, acknowledged(), (tables, _) => tables.parts.remove(bundled_header))
    == rule
  expect rule_broken_at(time, acknowledged(), (tables, _) => {
    forgetting.forget_if_due(edit tables, set_of(tables, bundled_header), at(24h))
  }) == rule
}

test "the time that a set is remembered for can't be cut, and can only grow once it's up" {
  time = each(24h - 1ms, 24h)
  change = each(-1, 1)
  expect rule_broken_at(time, acknowledged(), (tables, _) => {
    edit_bundle(edit tables, set => { set.remember_ms += change })
  }) == if time == 24h and change > 0 { "none" } else { memory_rule }
}

test "a set can't close with another time than its recipe's" {
  expect rule_broken_by((tables, tx) => {
    submit(edit tables, edit tx, client.part("payment", "1", ["open"]))
    _ = tables.closed_sets.update(set_of(tables, open_header), set => { set.remember_ms = 0 })
  }) == memory_rule
}

// ## Deadlines

const deadline_rule = "a set closes by the version and the deadline of its first part"

// Only the parts' own times say when the deadline really is.
fn with_stored_deadline(deadline: Duration) -> State {
  var tables = two_orders()
  expect tables.open_sets.update(set_of(tables, open_header), set => {
    set.deadline = at(deadline)
  })

  tables
}

test "a wrong deadline can't expire a set early" {
  (time, rule) = each((1m - 1ms, deadline_rule), (1m, "none"))
  expect rule_broken_at(time, with_stored_deadline(1s), (tables, tx) => {
    expiring.expire_if_due(edit tables, set_of(tables, open_header), tx.now)
  }) == rule
}

test "a wrong deadline can't let an overdue set complete" {
  (time, rule) = each((1m - 1ms, "none"), (1m, deadline_rule))
  expect rule_broken_at(time, with_stored_deadline(1h), (tables, tx) => {
    submit(edit tables, edit tx, client.part("payment", "1", ["open"]))
  }) == rule
}

// ## Latecomers

const late_rule = "latecomers, and only they, are reported as late"

// Adds a part with this key to a set of its own, which is reported as late or else is open.
fn add_alone(
  edit tables: State,
  now: Moment,
  key: part.Identifier,
  is_late: Bool,
  is_reported: Bool,
) {
  add_line(edit tables, "alone", key)
  _ = tables.parts.update(("order", "line", "extra"), part => { part.is_late = is_late })
  if is_reported {
    tables.closed_sets.put("alone", closed_order(:late([]), now))
  } else {
    tables.open_sets.put("alone", tables.open_sets.all().values()[0])
  }
}

test "a latecomer can't start a new set" {
  is_reported = each(false, true)
  expect rule_broken_by(
    (tables, tx) => add_alone(
      edit tables,
      tx.now,
      "bundled",
      is_late: true,
      is_reported: is_reported,
    )
  ) == if is_reported { "none" } else { late_rule }
}

test "a latecomer can't pass for a part that's on time" {
  expect rule_broken_by((tables, tx) => {
    add_alone(edit tables, tx.now, "bundled", is_late: false, is_reported: false)
  }) == "parts that share a key are in the same set"
}

test "a part that's on time can't be called late" {
  (key, is_late) = each(("open", true), ("new", true), ("new", false))
  expect rule_broken_by(
    (tables, tx) => add_alone(edit tables, tx.now, key, is_late, is_reported: true)
  ) == late_rule
}

test "a part can't join a set whose deadline has come" {
  (time, rule) = each((1m - 1ms, "none"), (1m, late_rule))
  expect rule_broken_at(time, two_orders(), (tables, _) => {
    add_line(edit tables, set_of(tables, open_line), "open")
  }) == rule
}

test "a latecomer can't take an open set's parts with it" {
  expect rule_broken_by((tables, tx) => {
    add_alone(edit tables, tx.now, "bundled", is_late: true, is_reported: true)
    tables.open_sets.remove(set_of(tables, open_header))
    for key in [open_header, open_line] {
      _ = tables.parts.update(key, part => { part.set = "alone" })
    }
  }) == late_rule
}
