// These tests break each rule on purpose, which the requests never do.
import json
import server/saved_state { Tx }
import ./assembly
import ./client
import ./part { PartKey, Submission }
import ./recipe { Declaration }
import ./tally

const open_header: PartKey = ("order", "header", "open")
const open_line: PartKey = ("order", "line", "open")
const bundled_header: PartKey = ("order", "header", "bundled")

fn submit(edit tables: State, edit tx: Tx, request: Str) {
  _ = assembly.add_part(edit tables, edit tx, json.decode<Submission>(request), 1 << 30)
}

fn set_of(tables: State, key: PartKey) -> SetId {
  tables.parts.get(key)?.set else panic("no such part")
}

// Returns the rule that an edit breaks. It starts with one bundle, and one order that lacks only
// its payment.
fn rule_broken_by<E>(make_edit: fn(edit State, edit Tx) fails E) -> Text {
  var before = State {}, tx = saved_state.fake_tx("", Moment.epoch())
  before.recipes.put("order", json.decode<Declaration>(client.order_recipe).to_recipe())
  submit(edit before, edit tx, client.header("bundled", ["bundled"], 0))
  submit(edit before, edit tx, client.part("payment", "bundled", ["bundled"]))
  submit(edit before, edit tx, client.header("open", ["open"], 1))
  submit(edit before, edit tx, client.part("line", "open", ["open"]))

  var after = copy before
  make_edit(edit after, edit tx)
  saved_state.run_rules(before, after, edit tx)
  tx.broken_rule?.text() else "none"
}

// Adds a copy of the open order's line to a set, under another id.
fn add_line(edit tables: State, set: SetId, key: part.Identifier) {
  line = tables.parts.get(open_line) else panic("no such part")
  tables.parts.put(("order", "line", "extra"), Part { ..line, set, keys: [key] })
  tables.bodies.put(("order", "line", "extra"), state.Body { json: "null" })
}

test "a fair change breaks no rule" {
  expect rule_broken_by((tables, tx) => submit(edit tables, edit tx, client.part("payment", "1", [
    "open",
  ]))) == "none"
}

test "a part can't be left without a set, or be in one that's both open and closed" {
  rule = "each part is in exactly one set"
  expect rule_broken_by((tables, _) => add_line(edit tables, "nowhere", "new")) == rule
  expect rule_broken_by((tables, _) => tables.open_sets.remove(set_of(tables, open_header))) == rule
  expect rule_broken_by((tables, _) => {
    set = tables.open_sets.all().values()[0]
    tables.open_sets.put(set_of(tables, bundled_header), set)
  }) == rule
}

test "a part or its body can't be dropped or edited before the acknowledgment" {
  rule = "a part is kept as it was sent until it's acknowledged"
  key = each(open_header, bundled_header)
  expect rule_broken_by((tables, _) => tables.parts.remove(key)) == rule
  expect rule_broken_by((tables, _) => tables.bodies.remove(key)) == rule
  expect rule_broken_by((tables, _) => tables.bodies.put(key, state.Body { json: "1" })) == rule
  expect rule_broken_by((tables, _) => {
    _ = tables.parts.update(key, part => part.counts.clear())
  }) == rule
}

test "parts that share a key can't be kept apart" {
  rule = "parts that share a key are in the same set"
  expect rule_broken_by((tables, _) => add_line(edit tables, set_of(tables, open_line), "bundled"))
    == rule
  expect rule_broken_by((tables, _) => {
    tables.open_sets.put("split", tables.open_sets.all().values()[0])
    _ = tables.parts.update(open_line, part => { part.set = "split" })
  }) == rule
}

test "a part can't join a bundle" {
  expect rule_broken_by(
    (tables, _) => add_line(edit tables, set_of(tables, bundled_header), "bundled")
  ) == "nothing joins or leaves a closed set"
}

test "a bundle can't turn into an expired set" {
  expect rule_broken_by((tables, _) => {
    _ = tables.closed_sets.update(set_of(tables, bundled_header), set => {
      set.outcome = :expired(tally.Shortfall {})
    })
  }) == "a closed set's outcome is final"
}

test "a wrong tally can't release a bundle" {
  expect rule_broken_by((tables, tx) => {
    add_line(edit tables, set_of(tables, open_line), "open")
    submit(edit tables, edit tx, client.part("payment", "1", ["open"]))
  }) == "a bundle satisfies its recipe"

  expect rule_broken_by((tables, _) => {
    id = set_of(tables, open_header)
    tables.open_sets.remove(id)
    tables.closed_sets.put(id, tables.closed_sets.all().values()[0])
  }) == "a bundle satisfies its recipe"
}
