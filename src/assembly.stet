// Puts parts into sets, and closes the sets. Each public function is one change to the store, which
// is discarded if it fails.
import server/saved_state { Tx }
import ./counting { all_members, contents, contributions }
import ./delivery { Delivery }
import ./part { Identifier, PartKey, Submission }
import ./recipe { Name, Recipe, max_set_parts }
import ./refusal { Refusal }
import ./state { Body, ClosedSet, MissedSet, OpenSet, Outcome, Part, SetId, State }
import ./tally { Tally }
import ./validity { closes_as_counted, closes_on_time, is_valid, keeps_valid, time_limit }

// This keeps a merge within what one change may write.
const max_set_weight = 16 << 20

const keys_per_batch = 500

// Where a part is now. An open set's id isn't given out, since a merge may end it.
pub type Placement = held | complete(SetId) | expired(SetId) | late(SetId)

pub data Answer { placement: Placement, is_duplicate: Bool }

// An open set's tally only makes sense under the recipe that it was counted by.
pub fn declare(edit state: State, name: Name, recipe: Recipe) fails Refusal {
  claim keeps_valid(old state, state)
  claim if succeeds { state.recipes.row(name) == recipe }

  if state.recipes.get(name) == recipe { return }
  if state.open_sets.count_by(it => it.recipe, name) > 0 {
    fail Refusal(:conflict, "{name} can't be changed while it has open sets")
  }

  state.recipes.put(name, recipe)
}

// `quota` is the most weight that one recipe may store, so that one team's backlog can't stop the
// rest.
pub fn add_part(edit state: State, edit tx: Tx, submission: Submission, quota: Size) -> Answer
    fails Refusal {
  claim if succeeds { keeps_valid(old state, state) }
  claim if succeeds and is_valid(old state) {
    validity.sets_latecomers_apart(old state, state, tx.now)
  }

  claim if succeeds and is_valid(old state) { closes_on_time(old state, state, tx.now) }
  claim if succeeds and is_valid(old state) { closes_as_counted(old state, state) }
  claim keeps_closed_sets(old state, state)

  // Unrelated sets aren't mixed up: a part only moves if its set has one of the new part's keys.
  claim every key: PartKey {
    if (old state.parts).row(key) is some(was) and not identical(state.parts.row(key), some(was)) {
      is_linked(old state, submission, was.set)
    }
  }

  // A part that's accepted is stored as it was sent, and a retry stores nothing.
  claim if succeeds {
    result.is_duplicate == ((old state.parts).row(submission.key()) is not none)
  }

  claim if succeeds and result.is_duplicate { identical(state, old state) }
  claim if succeeds and not result.is_duplicate { is_stored(state, submission, tx.now) }

  // The producer is told where its part really is.
  claim if succeeds {
    state.parts.row(submission.key()) is some(stored)
      and is_placement_of(state, stored.set, result.placement)
  }

  // No count is taken for 0 because its announcer left it out.
  claim if succeeds and not result.is_duplicate {
    state.recipes.row(submission.recipe) is some(declared)
      and part.fits(submission.contribution(), declared)
  }

  // A retry is recognized first, since the recipe may have changed since its set closed.
  if state.parts.get(submission.key()) is some(earlier) {
    if not repeats(submission, earlier) {
      fail Refusal(:conflict, "a different {submission.kind} already has that id")
    }

    return Answer { placement: placement(state, earlier.set), is_duplicate: true }
  }

  recipe = state.recipe(submission.recipe)
  part.check_fits(submission.contribution(), recipe)
  if state.weight_of(submission.recipe) + submission.weight() > quota {
    fail Refusal(:full, "{submission.recipe} has used up its quota")
  }

  // The timer may be behind, as after a restart, and that mustn't let a part in after the deadline.
  linked = linked_sets(state, submission)
  expire_those_due(edit state, linked, tx.now)
  missed = linked.filter_map(id => missed_set(state, id))
  prove missed.is_empty() == every id in linked { state.closed_sets.row(id) is none }
  prove missed.is_empty() == every id in linked { not validity.has_ended(old state, id, tx.now) }
  proof linked_sets_tell_if_late(old state, submission, linked, tx.now)

  spec expired = state
  set = if missed.is_empty() {
    prove identical(state, old state)
    join_sets(edit state, edit tx, submission, recipe, linked)
  } else {
    report_latecomer(edit state, edit tx, submission, missed)
  }

  prove every key: PartKey {
    key == submission.key()
      or (state.parts.row(key) is none) == ((old state.parts).row(key) is none)
  }

  prove state.parts.row(submission.key()) is some(part)
    and part.is_late != missed.is_empty()
    and part.set == set
  prove if is_valid(old state) and not missed.is_empty() {
    validity.is_only_reported(old state, state, submission.key(), set)
      and closes_on_time(old state, state, tx.now)
      and closes_as_counted(old state, state)
  } by {
    reporting_keeps_expiries(old state, expired, state, submission.key(), set, tx.now)
  }

  Answer { placement: placement(state, set), is_duplicate: false }
}

fn repeats(submission: Submission, earlier: Part) -> Bool {
  submission.distinct_keys() == earlier.keys
    and submission.counts == earlier.counts
    and submission.body_hash() == earlier.body_hash
}

// Makes one set of the part and all the open sets that it links, and returns its id.
fn join_sets(
  edit state: State,
  edit tx: Tx,
  submission: Submission,
  recipe: Recipe,
  linked: [SetId],
) -> SetId {
  proved require every id in linked { state.closed_sets.row(id) is none }
  proved require state.parts.row(submission.key()) is none
  proved require are_linked_sets(state, submission, linked)
  proved require identical(state.recipes.row(submission.recipe), some(recipe))
  proved require every id in linked { not validity.has_ended(state, id, tx.now) }
  proved require if validity.related_parts_are_together(state) {
    has_each_linked_set(state, submission, linked)
  }

  claim keeps_closed_sets(old state, state)
  claim only_edits_open_sets(old state, state)
  claim if succeeds and is_valid(old state) { closes_on_time(old state, state, tx.now) }
  claim if succeeds and is_valid(old state) { closes_as_counted(old state, state) }
  claim if succeeds {
    state.parts.row(submission.key()) is some(part) and not part.is_late and part.set == result
  }

  claim every key: PartKey {
    key == submission.key()
      or (state.parts.row(key) is none) == ((old state.parts).row(key) is none)
  }

  claim every key: PartKey {
    if (old state.parts).row(key) is some(was) and not linked.has(was.set) {
      identical(state.parts.row(key), some(was))
    }
  }

  claim if succeeds { keeps_valid(old state, state) }
  claim if succeeds { is_stored(state, submission, tx.now) }

  // The largest set keeps its id, so a part moves at most log2(max_set_parts) times.
  id = linked.max_by(id => open_set(state, id).part_count) else new_set_id(state, edit tx)
  set = joined(state, submission, recipe, linked, tx.now)
  if set.part_count > max_set_parts or set.weight > max_set_weight {
    fail Refusal(
      :too_large,
      "a set can have at most {max_set_parts} parts and weigh {max_set_weight} bytes",
    )
  }

  prove state.closed_sets.row(id) is none
  dissolve(edit state, linked, id)
  save_part(edit state, submission, id, tx.now, is_late: false)
  prove if is_valid(old state) { validity.is_deadline_of(state, id, recipe, set.deadline) }
  prove tx.now < set.deadline
  prove if is_valid(old state) { set.tally.describes(recipe, contents(state.parts, id)) } by {
    prove have_right_tallies(old state, recipe, linked)
    counting.tally_fits_merger(
      recipe,
      set.tally,
      old state.parts,
      state.parts,
      submission.key(),
      all_members(old state.parts, linked),
      id,
    )
  }

  prove if is_valid(old state) {
    set.tally.is_complete(recipe) == tally.satisfies(contents(state.parts, id), recipe)
  } by {
    tally.complete_means_satisfied(recipe, set.tally, contents(state.parts, id))
  }

  if set.tally.is_complete(recipe) {
    close(edit state, id, set.recipe, :complete, tx.now)
  } else {
    state.open_sets.insert(id, set)
  }

  prove if is_valid(old state) { validity.each_part_has_one_set(state) }
  prove if is_valid(old state) { validity.related_parts_are_together(state) }
  prove if is_valid(old state) { validity.deadlines_are_right(state) }
  prove if is_valid(old state) { validity.tallies_are_right(state) } by {
    validity.other_tallies_stay_right(old state, state, id)
  }

  id
}

// Returns the set that a part makes with the open sets that it links.
fn joined(
  state: State,
  submission: Submission,
  recipe: Recipe,
  linked: [SetId],
  now: Moment,
) -> OpenSet {
  claim result.recipe == submission.recipe
  claim if have_right_tallies(state, recipe, linked) {
    result.tally.describes(
      recipe,
      [submission.contribution()] + contributions(state.parts, all_members(state.parts, linked)),
    )
  }

  claim is_earliest(result.deadline, now + Duration.from_ms(recipe.timeout_ms), state, linked)

  var set = OpenSet {
    recipe: submission.recipe,
    tally: Tally.of(recipe, [submission.contribution()]),
    part_count: 1,
    weight: submission.weight(),
    deadline: now + Duration.from_ms(recipe.timeout_ms),
  }

  for done, other in linked {
    invariant set.recipe == submission.recipe
    invariant if have_right_tallies(state, recipe, linked) {
      set.tally.describes(
        recipe,
        [submission.contribution()]
          + contributions(state.parts, all_members(state.parts, linked[..done])),
      )
    }

    invariant is_earliest(
      set.deadline,
      now + Duration.from_ms(recipe.timeout_ms),
      state,
      linked[..done],
    )

    spec counted = [submission.contribution()]
      + contributions(state.parts, all_members(state.parts, linked[..done]))
    spec was = set
    next = open_set(state, other)
    set = merged(set, next)
    prove identical(
      all_members(state.parts, linked[..done + 1]),
      all_members(state.parts, linked[..done]) + counting.members(state.parts, other),
    )
    prove identical(
      [submission.contribution()]
        + contributions(state.parts, all_members(state.parts, linked[..done + 1])),
      counted + contents(state.parts, other),
    )
    prove if have_right_tallies(state, recipe, linked) {
      set.tally.describes(recipe, counted + contents(state.parts, other))
    } by {
      tally.merging_counts_every_part(
        recipe,
        was.tally,
        counted,
        next.tally,
        contents(state.parts, other),
      )
    }
  }

  set
}

// Removes some open sets, and moves all of their parts to the set `heir`.
fn dissolve(edit state: State, sets: [SetId], heir: SetId) {
  claim moves_parts(old state, state, sets, heir)
  claim every id: SetId {
    state.open_sets.row(id) == if sets.has(id) { none } else { (old state.open_sets).row(id) }
  }

  for done, id in sets {
    invariant moves_parts(old state, state, sets[..done], heir)
    invariant every other: SetId {
      state.open_sets.row(other)
        == if sets[..done].has(other) { none } else { (old state.open_sets).row(other) }
    }

    state.open_sets.remove(id)
    if id != heir { move_parts(edit state, id, heir) }
  }
}

fn report_latecomer(
  edit state: State,
  edit tx: Tx,
  submission: Submission,
  missed: List<MissedSet>,
) -> SetId {
  claim keeps_valid(old state, state)
  claim is_stored(state, submission, tx.now)
  claim state.parts.differs_only_at(old state.parts, submission.key())
  claim state.parts.row(submission.key()) is some(part) and part.is_late and part.set == result
  claim keeps_closed_sets(old state, state) and only_closes(old state, state, result)
  claim if is_valid(old state) {
    validity.is_only_reported(old state, state, submission.key(), result)
  }

  id = new_set_id(state, edit tx)
  save_part(edit state, submission, id, tx.now, is_late: true)
  close(edit state, id, submission.recipe, :late(missed), tx.now)
  proof if is_valid(old state) { validity.other_tallies_stay_right(old state, state, id) }
  id
}

fn new_set_id(state: State, edit tx: Tx) -> SetId {
  id = tx.new_id()
  if state.open_sets.has(id) or state.closed_sets.has(id) { panic("a new id isn't in use") }
  id
}

fn missed_set(state: State, id: SetId) -> MissedSet? {
  set = try state.closed_sets.get(id)
  MissedSet { set: id, queue: set.outcome.queue(), closed_at: set.closed_at }
}

fn placement(state: State, id: SetId) -> Placement {
  set = state.closed_sets.get(id) else return :held
  match set.outcome {
    :complete => :complete(id)
    :expired(_) => :expired(id)
    :late(_) => :late(id)
  }
}

fn expire_those_due(edit state: State, sets: [SetId], now: Moment) {
  claim keeps_valid(old state, state)
  claim keeps_closed_sets(old state, state)
  claim only_expires(old state, state, sets, now)
  claim if every id in sets { not validity.has_ended(old state, id, now) } {
    identical(state, old state)
  }

  claim if is_valid(old state) {
    closes_on_time(old state, state, now) and closes_as_counted(old state, state)
  }

  for done, id in sets {
    invariant keeps_valid(old state, state) and keeps_closed_sets(old state, state)
    invariant only_expires(old state, state, sets[..done], now)
    invariant if every other in sets { not validity.has_ended(old state, other, now) } {
      identical(state, old state)
    }

    invariant if is_valid(old state) {
      closes_on_time(old state, state, now) and closes_as_counted(old state, state)
    }

    expire_if_due(edit state, id, now)
  }
}

// Moves an open set to the expired queue, if its deadline has come.
pub fn expire_if_due(edit state: State, id: SetId, now: Moment) {
  claim keeps_valid(old state, state)
  claim keeps_closed_sets(old state, state)
  claim only_expires(old state, state, [id], now)
  claim if is_valid(old state) {
    closes_on_time(old state, state, now) and closes_as_counted(old state, state)
  }

  set = state.open_sets.get(id) else return
  if now < set.deadline { return }
  shortfall = set.tally.shortfall(declared_recipe(state, set.recipe))
  state.open_sets.remove(id)
  close(edit state, id, set.recipe, :expired(shortfall), now)
}

// Frees a closed set's keys and its parts' ids, if it has been remembered for long enough. A large
// set takes several calls, since this has to work when memory is short.
pub fn forget_if_due(edit state: State, id: SetId, now: Moment) {
  claim keeps_valid(old state, state)

  var set = state.closed_sets.get(id) else return
  forget_at = set.forget_at() else return
  if now < forget_at { return }

  for key in next_batch(state, id) { state.parts.remove(key) }
  proof if is_valid(old state) { validity.other_tallies_stay_right(old state, state, id) }
  if state.parts.count_by(it => it.set, id) == 0 { return state.closed_sets.remove(id) }

  set.remember_ms += 1  // A timer's step has to move its row's time.
  state.closed_sets.put(id, set)
}

fn next_batch(state: State, id: SetId) -> List<PartKey> {
  claim every key in result { state.parts.row(key)?.set == id }

  var batch = List<PartKey>(), key_count = 0
  for row in state.parts.all_with_key(it => it.set, id) {
    invariant every key in batch { state.parts.row(key)?.set == id }

    batch.push(row.key())
    key_count += row.value().keys.size
    if key_count >= keys_per_batch { break }
  }

  batch
}

fn close(edit state: State, id: SetId, recipe: Name, outcome: Outcome, now: Moment) {
  remember_ms = declared_recipe(state, recipe).remember_ms
  state.closed_sets.insert(id, ClosedSet {
    recipe,
    outcome,
    closed_at: now,
    delivery: Delivery(now),
    remember_ms,
  })
}

fn declared_recipe(state: State, name: Name) -> Recipe {
  state.recipes.get(name) else panic("a recipe is never removed")
}

// Returns each set that has one of the part's keys, once.
fn linked_sets(state: State, submission: Submission) -> List<SetId> {
  claim are_linked_sets(state, submission, result)
  claim if validity.related_parts_are_together(state) {
    has_each_linked_set(state, submission, result)
  }

  Set.of(submission.keys.filter_map(key => state.set_with_key(submission.recipe, key))).keys()
}

fn open_set(state: State, id: SetId) -> OpenSet {
  state.open_sets.get(id) else panic("a part's set is open if it isn't closed")
}

fn merged(a: OpenSet, b: OpenSet) -> OpenSet {
  OpenSet {
    recipe: a.recipe,
    tally: a.tally.plus(b.tally),
    part_count: a.part_count + b.part_count,
    weight: a.weight + b.weight,
    deadline: min(a.deadline, b.deadline),
  }
}

fn move_parts(edit state: State, from: SetId, to: SetId) {
  claim moves_parts(old state, state, [from], to)

  keys = state.parts_of(from)
  for done, key in keys {
    invariant every other: PartKey {
      identical(
        state.parts.row(other),
        if keys[..done].has(other) {
          in_set((old state.parts).row(other), to)
        } else {
          (old state.parts).row(other)
        },
      )
    }

    var moved = state.parts.get(key) else panic("an indexed part exists")
    moved.set = to
    state.parts.put(key, moved)
  }
}

fn save_part(edit state: State, submission: Submission, set: SetId, now: Moment, is_late: Bool) {
  part = Part {
    set,
    keys: submission.distinct_keys(),
    counts: submission.counts,
    body_hash: submission.body_hash(),
    received_at: now,
    is_late,
  }

  state.parts.insert(submission.key(), part)
  state.bodies.insert(submission.key(), Body { json: submission.body_text() })
}

// ## What the proofs of the store's rules need to know

spec fn keeps_closed_sets(before: State, after: State) -> Bool {
  every id: SetId {
    if before.closed_sets.row(id) is some(set) { after.closed_sets.row(id) == set }
  }
}

// Those of `sets` whose deadline has come have expired, and nothing else has changed.
spec fn only_expires(before: State, after: State, sets: [SetId], now: Moment) -> Bool {
  identical(after.parts, before.parts) and every id: SetId {
    if sets.has(id) and before.open_sets.row(id) is some(was) and now >= was.deadline {
      after.open_sets.row(id) is none
        and after.closed_sets.row(id) is some(set)
        and set.outcome is :expired(_)
    } else {
      after.open_sets.row(id) == before.open_sets.row(id)
        and after.closed_sets.row(id) == before.closed_sets.row(id)
    }
  }
}

// Each part that was added or moved is in a set that wasn't closed, and didn't come from one that
// was.
spec fn only_edits_open_sets(before: State, after: State) -> Bool {
  every key: PartKey {
    identical(after.parts.row(key), before.parts.row(key))
      or (after.parts.row(key) is some(now)
        and before.closed_sets.row(now.set) is none
        and if before.parts.row(key) is some(was) {
          before.closed_sets.row(was.set) is none
        } else {
          true
        })
  }
}

spec fn in_set(row: Part?, set: SetId) -> Part? {
  if row is some(part) { Part { ..part, set } } else { none }
}

// All the parts of the sets `from` are now in the set `to`, and no other part has changed.
spec fn moves_parts(before: State, after: State, from: [SetId], to: SetId) -> Bool {
  every key: PartKey {
    identical(
      after.parts.row(key),
      if before.parts.row(key) is some(part) and from.has(part.set) {
        in_set(part, to)
      } else {
        before.parts.row(key)
      },
    )
  }
}

spec fn is_stored(state: State, submission: Submission, now: Moment) -> Bool {
  state.parts.row(submission.key()) is some(part)
    and identical(part.keys, submission.distinct_keys())
    and identical(part.counts, submission.counts)
    and part.received_at == now
    and state.bodies.row(submission.key())?.json == submission.body_text()
}

spec fn is_placement_of(state: State, id: SetId, told: Placement) -> Bool {
  outcome = state.closed_sets.row(id)?.outcome
  match told {
    :held => outcome is none
    :complete(set) => set == id and outcome is some(:complete)
    :expired(set) => set == id and outcome is some(:expired(_))
    :late(set) => set == id and outcome is some(:late(_))
  }
}

// Whether a set has one of the part's keys.
spec fn is_linked(state: State, submission: Submission, id: SetId) -> Bool {
  any other: PartKey {
    state.parts.row(other)?.set == id
      and any key in submission.keys { state.has_link(other, submission.recipe, key) }
  }
}

spec fn are_linked_sets(state: State, submission: Submission, sets: [SetId]) -> Bool {
  sets.all_distinct(id => id) and every id in sets { is_linked(state, submission, id) }
}

spec fn has_each_linked_set(state: State, submission: Submission, sets: [SetId]) -> Bool {
  every other: PartKey {
    every key in submission.keys {
      if state.has_link(other, submission.recipe, key) and state.parts.row(other) is some(part) {
        sets.has(part.set)
      }
    }
  }
}

spec fn only_closes(before: State, after: State, id: SetId) -> Bool {
  identical(after.recipes, before.recipes)
    and after.closed_sets.differs_only_at(before.closed_sets, id)
}

spec fn have_right_tallies(state: State, recipe: Recipe, sets: [SetId]) -> Bool {
  every id in sets {
    state.open_sets.row(id) is some(set) and set.tally.describes(recipe, contents(state.parts, id))
  }
}

// Whether a deadline is the earliest of `own` and those of some open sets.
spec fn is_earliest(deadline: Moment, own: Moment, state: State, sets: [SetId]) -> Bool {
  deadline <= own
    and every id in sets {
      state.open_sets.row(id) is some(set) and deadline <= set.deadline
    }
    and (deadline == own or any id in sets { state.open_sets.row(id)?.deadline == deadline })
}

proof fn linked_sets_tell_if_late(
  state: State,
  submission: Submission,
  linked: [SetId],
  now: Moment,
) {
  require are_linked_sets(state, submission, linked)
  claim if has_each_linked_set(state, submission, linked) {
    validity.has_missed_a_set(state, submission.recipe, submission.distinct_keys(), now)
      == any id in linked { validity.has_ended(state, id, now) }
  }
}

// Reporting a latecomer doesn't disturb the sets that expired earlier in the same change.
proof fn reporting_keeps_expiries(
  before: State,
  expired: State,
  after: State,
  key: PartKey,
  id: SetId,
  now: Moment,
) {
  require expired.parts.row(key) is none, after.parts.row(key)?.set == id
  require validity.is_only_reported(expired, after, key, id), only_closes(expired, after, id)
  require closes_on_time(before, expired, now), closes_as_counted(before, expired)
  claim closes_on_time(before, after, now)
  claim closes_as_counted(before, after)

  prove every other: SetId {
    if before.closed_sets.row(other) is none { validity.has_right_outcome(before, after, other) }
  } by {
    if other != id
        and after.closed_sets.row(other) is some(set)
        and set.outcome is not :late(_)
        and after.recipes.row(set.recipe) is some(recipe) {
      prove validity.has_right_outcome(before, expired, other)
      counting.set_stays_as_it_was(recipe, expired.parts, after.parts, other)
    }
  }
}
