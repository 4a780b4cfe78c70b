// The stored tables. A part names the set that it's in, and a set is either open or closed.
import json { Json }
import server/saved_state
import server/store
import ./delivery { Delivery, Receipt }
import ./invariants
import ./part { Identifier, PartKey }
import ./recipe { Count, Name, Recipe, Version }
import ./refusal { Refusal }
import ./tally { Shortfall, Tally }
import ./validity

const max_recipes = 10_000

pub type SetId = Text

// ## Parts

// The body is kept in a table of its own, so that moving a part to another set doesn't rewrite it.
pub data Part {
  set: SetId,
  keys: List<Identifier>,
  counts: Map<Name, Count>,
  body_hash: [u8; 32],  // to recognize a retry by, after the body has been dropped
  received_at: Moment,
  is_late: Bool,
  version: Version = 1,  // the one that was current when it arrived, whichever ones it fits
}

pub data Body { json: Text }

pub data PartIndexes {
  set: store.Index<SetId>,
  link: store.Index<(Name, Identifier)>,
  recipe: store.Index<Name>,
}

pub PartIndexes is store.Indexes<PartKey, Part> {
  fn add_keys(edit self, id: PartKey, row: Part) {
    claim every set: SetId { @set.has(set) == ((old @set).has(set) or set == row.set) }
    claim every link: (Name, Identifier) {
      @link.has(link)
        == ((old @link).has(link) or (not row.is_late and link.0 == id.0 and row.keys.has(link.1)))
    }

    @set.add(row.set)
    @recipe.add_amount(id.0, part.overhead(row.keys, row.counts))

    // A latecomer may have an open set's key too, and mustn't make that set look closed.
    if row.is_late { return }
    for key in row.keys { @link.add((id.0, key)) }
  }
}

pub data BodyIndexes { recipe: store.Index<Name> }

pub BodyIndexes is store.Indexes<PartKey, Body> {
  fn add_keys(edit self, id: PartKey, body: Body) { @recipe.add_amount(id.0, body.json.size) }
}

// ## Sets

pub data OpenSet {
  recipe: Name,
  tally: Tally,
  part_count: Size,
  weight: Size,
  deadline: Moment,
  report_size: Size = 0,  // the memory that's kept back in case it expires
  version: Version = 1,
}

// The one key of an index that's only there to keep a total.
const total = 0

pub data OpenSetIndexes {
  version: store.Index<(Name, Version)>,
  expires: store.Due,
  report_size: store.Index<Int>,
}

pub OpenSetIndexes is store.Indexes<SetId, OpenSet> {
  fn add_keys(edit self, _id: SetId, set: OpenSet) {
    @version.add((set.recipe, set.version))
    @expires.add(set.deadline)
    @report_size.add_amount(total, set.report_size)
  }
}

pub type Queue = bundles | expired | late
pub Queue is Json

// A set that had already closed when a latecomer came for it.
pub data MissedSet is Json { set: SetId, queue: Queue, closed_at: Moment }

// A latecomer is kept as a closed set of one part, so that it's delivered as the others are.
pub type Outcome = complete | expired(Shortfall) | late(List<MissedSet>)

pub fn Outcome.queue(self) -> Queue {
  // `take` and its claims both call this, so only these would notice a mistake in it.
  claim (result is :bundles) == (self is :complete)
  claim (result is :late) == (self is :late(_))

  match self {
    :complete => :bundles
    :expired(_) => :expired
    :late(_) => :late
  }
}

pub data ClosedSet {
  recipe: Name,
  outcome: Outcome,
  closed_at: Moment,
  delivery: Delivery,
  remember_ms: Size,
  version: Version = 1,
}

// Returns none until the set has been acknowledged.
pub fn ClosedSet.forget_at(self) -> Moment? {
  :acknowledged(_, at) = @delivery.custody else return none
  at + Duration.from_ms(@remember_ms)
}

// `ready` has each recipe's queues, by name. Each is in two lines, by whether a set is new, and
// each line is in the order that its sets can be taken.
pub data ClosedSetIndexes {
  ready: store.Index<(Name, Text, Bool, Moment)>,
  receipt: store.Index<Receipt>,
  forgotten: store.Due,
}

pub ClosedSetIndexes is store.Indexes<SetId, ClosedSet> {
  fn add_keys(edit self, _id: SetId, set: ClosedSet) {
    if set.delivery.ready_at() is some(time) {
      @ready.add((set.recipe, set.outcome.queue().name, set.delivery.is_new(), time))
    }

    if set.delivery.receipt() is some(receipt) { @receipt.add_unique(receipt) }
    @forgotten.add(set.forget_at())
  }
}

// ## The tables

pub data State {
  // Each recipe's current version, and those before it that still have open sets.
  recipes: store.Table<Name, Recipe> = store.Table(max_rows: max_recipes),
  earlier_versions: store.Table<(Name, Version), Recipe> = store.Table(),

  parts: store.Table<PartKey, Part, store.InMemory, PartIndexes> = store.Table(),
  bodies: store.Table<PartKey, Body, store.InMemory, BodyIndexes> = store.Table(),
  open_sets: store.Table<SetId, OpenSet, store.InMemory, OpenSetIndexes> = store.Table(),
  closed_sets: store.Table<SetId, ClosedSet, store.InMemory, ClosedSetIndexes> = store.Table(),
}

pub State is store.Tables

pub const database = saved_state.Database<State>.new()

pub State is saved_state.Stored {
  fn rules(before: State, after: State, edit tx: saved_state.Tx) {
    hold_still = invariants.recipes_hold_still(before, after)
    kept_recipes = tx.keeps_rule("a recipe stays, and doesn't change under an open set", hold_still)
    proved require kept_recipes

    are_in_use = invariants.versions_are_in_use(before, after)
    tx.guard_rule("an earlier version is kept for just as long as it has open sets", are_in_use)

    have_one_set = invariants.parts_have_one_set(before, after)
    tx.guard_rule("each part is in exactly one set", have_one_set)

    are_kept = invariants.parts_are_kept(before, after, tx.now)
    kept_as_sent =
      tx.keeps_rule("a part is kept as it was sent or amended until it's acknowledged", are_kept)
    proved require kept_as_sent

    are_together = invariants.linked_parts_are_together(before, after)
    tx.guard_rule("parts that share a key are in the same set", are_together)

    keep_their_parts = invariants.closed_sets_keep_their_parts(before, after)
    kept_parts = tx.keeps_rule("nothing joins or leaves a closed set", keep_their_parts)
    proved require kept_parts

    are_final = invariants.outcomes_are_final(before, after)
    kept_outcomes = tx.keeps_rule("a closed set's outcome is final", are_final)
    proved require kept_outcomes

    are_honored = invariants.leases_are_honored(before, after, tx.now)
    kept_leases = tx.keeps_rule("a set has one holder at a time", are_honored)
    proved require kept_leases

    are_remembered = invariants.sets_are_remembered(before, after, tx.now)
    kept_memory =
      tx.keeps_rule("a set is remembered for as long as its recipe says", are_remembered)
    proved require kept_memory

    follow_first = invariants.sets_follow_their_first_part(before, after, tx.now)
    tx.guard_rule("a set closes by the version and the deadline of its first part", follow_first)

    are_apart = invariants.latecomers_are_apart(before, after, tx.now)
    tx.guard_rule("latecomers, and only they, are reported as late", are_apart)

    tx.guard_rule("a bundle satisfies its recipe", invariants.bundles_are_complete(before, after))

    // This is proved of every change, and never runs. It assumes that the saved rows are valid, so
    // the guards above stay. Only the tests that break a rule on purpose skip it.
    if not tx.skips_proof {
      proved require validity.keeps_promises(before, after, tx.now)
    }
  }
}

pub fn State.recipe(self, name: Name) -> Recipe fails Refusal {
  @recipes.get(name) else fail Refusal(:unknown_recipe, "there's no recipe named {name}")
}

// Returns none unless that version is in use.
pub fn State.version(self, name: Name, version: Version) -> Recipe? {
  claim identical(result, validity.stored_version(self, name, version))

  current = try @recipes.get(name)
  if current.version == version { current } else { @earlier_versions.get((name, version)) }
}

// The versions that are in use, oldest first.
pub fn State.versions_of(self, name: Name) -> List<Version> fails Refusal {
  @earlier_versions.all().under(name).keys().map(key => key.1) + [@recipe(name).version]
}

pub fn State.open_count(self, recipe: Name) -> Size {
  @open_sets.all_by(it => it.version).under(recipe).count()
}

pub fn State.open_count_of(self, recipe: Name, version: Version) -> Int {
  @open_sets.count_by(it => it.version, (recipe, version))
}

// The weight of all that's stored for a recipe, including the parts that are only remembered.
pub fn State.weight_of(self, recipe: Name) -> Size {
  @parts.sum_by(it => it.recipe, recipe) + @bodies.sum_by(it => it.recipe, recipe)
}

pub fn State.size_of_reports_to_come(self) -> Size {
  @open_sets.sum_by(it => it.report_size, total)
}

// Returns a set's parts in the order of their kinds, and then of their ids.
pub fn State.parts_of(self, set: SetId) -> List<PartKey> {
  claim every key: PartKey { result.has(key) == (@parts.row(key)?.set == set) }
  claim result.all_distinct(key => key)

  @parts.all_with_key(it => it.set, set).keys()
}

// Whether a stored part links others by this key.
pub spec fn State.has_link(self, id: PartKey, recipe: Name, key: Identifier) -> Bool {
  @parts.row(id) is some(part) and not part.is_late and id.0 == recipe and part.keys.has(key)
}

// Latecomers aside, all the parts that have a key are in the same set, so any one of them will do.
pub fn State.set_with_key(self, recipe: Name, key: Identifier) -> SetId? {
  claim if result is some(id) {
    any other: PartKey {
      @has_link(other, recipe, key) and @parts.row(other)?.set == id
    }
  } else {
    every other: PartKey { not @has_link(other, recipe, key) }
  }

  var linked = @parts.all_with_key(it => it.link, (recipe, key))
  row = try linked.next()
  row.read(part => part.set)
}
