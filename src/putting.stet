// Stores a new part, in a set or as a latecomer. `add_part` is one change to the store, which is
// discarded if it fails.
part putting_proofs

import server/saved_state { Tx }
import ./assembly {
  Answer, answer_if_same, check_fits_a_version, check_quota, close_set, contribution_of,
  fits_a_version, is_placement_of, keeps_closed_sets, open_set, placement, version_in_use,
}
import ./counting { all_members, contents, contributions }
import ./expiring
import ./linking { are_linked_sets, is_linked, linked_sets }
import ./memory
import ./part { PartKey, Submission }
import ./recipe { Recipe, Version }
import ./refusal { Refusal }
import ./state { Body, MissedSet, OpenSet, Part, SetId, State }
import ./tally { Contribution, Tally, satisfies }
import ./validity {
  amends_no_part, closes_rightly, has_ended, is_valid, keeps_promises, keeps_valid,
}
import ./versions

// `quota` is the most weight that one recipe may store, so that one team's backlog can't stop the
// rest.
pub fn add_part(edit state: State, edit tx: Tx, submission: Submission, quota: Size) -> Answer
    fails Refusal {
  claim if succeeds { keeps_promises(old state, state, tx.now) }
  claim keeps_closed_sets(old state, state) and versions.only_retires(old state, state)
  claim amends_no_part(old state, state)

  // Unrelated sets aren't mixed up: a part only moves if its set has one of the new part's keys.
  claim only_moves_linked_parts(old state, state, submission)

  // Nor does the new part join a set that has none of its keys.
  claim if succeeds and not result.is_duplicate {
    state.parts.row(submission.key()) is some(stored)
      and is_linked_or_new(old state, submission, stored.set)
  }

  // A part that's accepted is stored as it was sent, and a retry stores nothing.
  claim if succeeds {
    result.is_duplicate == ((old state.parts).row(submission.key()) is not none)
  }

  claim if succeeds and result.is_duplicate { identical(state, old state) }
  claim if succeeds and not result.is_duplicate { is_stored(state, submission, tx.now) }

  // The producer is told where its part really is.
  claim if succeeds {
    state.parts.row(submission.key()) is some(stored)
      and is_placement_of(state, stored.set, result.placement)
  }

  // Its kind and its counts fit one and the same version.
  claim if succeeds and not result.is_duplicate { fits_a_version(old state, submission) }

  // A retry is recognized first, since the recipe may have changed since its set closed.
  if answer_to_retry(state, submission) is some(answer) { return answer }

  current = state.recipe(submission.recipe)
  check_fits_a_version(state, submission, current)
  check_quota(state, submission.recipe, submission.weight(), quota)

  set = place(edit state, edit tx, submission, current)
  Answer { placement: placement(state, set), is_duplicate: false }
}

// Returns none if the part's id is free. A part never replaces another that has its id.
pub fn answer_to_retry(state: State, submission: Submission) -> Answer? fails Refusal {
  stored = try state.parts.get(submission.key())
  answer_if_same(state, submission, stored)
    else fail Refusal(:conflict, "a different {submission.kind} already has that id")
}

// Stores a new part with the open sets that it links, or as a latecomer, and returns its set's id.
fn place(edit state: State, edit tx: Tx, submission: Submission, current: Recipe) -> SetId {
  proved require is_new_part(state, submission, current)
  claim if succeeds { keeps_promises(old state, state, tx.now) }
  claim if succeeds {
    is_stored(state, submission, tx.now) and state.parts.row(submission.key())?.set == result
  }

  claim keeps_closed_sets(old state, state) and versions.only_retires(old state, state)
  claim only_moves_linked_parts(old state, state, submission)
  claim if succeeds { is_linked_or_new(old state, submission, result) }
  claim amends_no_part(old state, state)

  // The timer may be behind, as after a restart, and that mustn't let a part in after the deadline.
  linked = linked_sets(state, submission)
  expiring.expire_those_due(edit state, linked, tx.now)
  missed = linked.filter_map(id => missed_set(state, id))
  prove missed.is_empty() == every id in linked { state.closed_sets.row(id) is none }
  prove missed.is_empty() == every id in linked { not has_ended(old state, id, tx.now) }
  proof linked_sets_tell_if_late(old state, submission, linked, tx.now)
  if missed.is_empty() {
    prove identical(state, old state)
    return join_sets(edit state, edit tx, submission, current, linked)
  }

  spec expired = state
  id = report_latecomer(edit state, edit tx, submission, current, missed)
  prove amends_no_part(old state, state) and versions.only_retires(old state, state)
  prove if is_valid(old state) {
    validity.is_only_reported(old state, state, submission.key(), id)
  }

  proof if is_valid(old state) {
    reporting_keeps_expiries(old state, expired, state, submission.key(), id, tx.now)
  }

  id
}

fn insert_part(
  edit state: State,
  submission: Submission,
  set: SetId,
  version: Version,
  now: Moment,
  is_late: Bool,
) {
  part = Part {
    set,
    keys: submission.distinct_keys(),
    counts: submission.counts,
    body_hash: submission.body_hash(),
    received_at: now,
    is_late,
    version,
  }

  state.parts.insert(submission.key(), part)
  state.bodies.insert(submission.key(), Body { json: submission.body_text() })
}

fn new_set_id(state: State, edit tx: Tx) -> SetId {
  id = tx.new_id()
  if state.open_sets.has(id) or state.closed_sets.has(id) { panic("a new id isn't in use") }
  id
}

// ## Latecomers

fn missed_set(state: State, id: SetId) -> MissedSet? {
  set = try state.closed_sets.get(id)
  MissedSet { set: id, queue: set.outcome.queue(), closed_at: set.closed_at }
}

fn report_latecomer(
  edit state: State,
  edit tx: Tx,
  submission: Submission,
  current: Recipe,
  missed: List<MissedSet>,
) -> SetId {
  claim keeps_valid(old state, state)
  claim is_stored(state, submission, tx.now)
  claim state.parts.row(submission.key())?.version == current.version
  claim state.parts.differs_only_at(old state.parts, submission.key())
  claim state.bodies.differs_only_at(old state.bodies, submission.key())
  claim only_adds(old state, state, submission.key(), result, is_late: true)
  claim keeps_closed_sets(old state, state) and only_closes(old state, state, result)
  claim is_unused(old state, result)
  claim if is_valid(old state) {
    validity.is_only_reported(old state, state, submission.key(), result)
  }

  id = new_set_id(state, edit tx)
  insert_part(edit state, submission, id, current.version, tx.now, is_late: true)
  close_set(edit state, id, submission.recipe, current, :late(missed), tx.now)
  proof if is_valid(old state) { validity.other_tallies_stay_right(old state, state, id) }
  id
}

// ## Joining sets

// Makes one set of the part and all the open sets that it links, and returns its id.
fn join_sets(
  edit state: State,
  edit tx: Tx,
  submission: Submission,
  current: Recipe,
  linked: [SetId],
) -> SetId {
  proved require is_new_part(state, submission, current)
  proved require are_linked_sets(state, submission, linked)
  proved require every id in linked { not has_ended(state, id, tx.now) }
  claim keeps_closed_sets(old state, state)
  claim if succeeds {
    state.parts.row(submission.key())?.version == current.version
  }

  claim only_edits_open_sets(old state, state) and amends_no_part(old state, state)
  claim only_moves_linked_parts(old state, state, submission)
  claim if succeeds {
    keeps_valid(old state, state) and closes_rightly(old state, state, tx.now)
  }

  claim if succeeds { is_stored(state, submission, tx.now) }
  claim if succeeds { is_linked_or_new(old state, submission, result) }
  claim if succeeds {
    only_adds(old state, state, submission.key(), result, is_late: false)
  }

  plan = linking.plan_merger(state, submission, linked)
  id = plan.heir else new_set_id(state, edit tx)
  sets = linked.map(other => open_set(state, other))
  (version, deadline) = terms_of_first(current, sets, tx.now)
  recipe = if version == current.version {
    current
  } else {
    version_in_use(state, submission.recipe, version)
  }

  set = OpenSet {
    recipe: submission.recipe,
    tally: joint_tally(state, submission, recipe, linked, sets),
    part_count: plan.part_count,
    weight: plan.weight,
    deadline,
    report_size: memory.report_size(recipe),
    version: recipe.version,
  }

  prove state.closed_sets.row(id) is none
  dissolve(edit state, linked, id)
  insert_part(edit state, submission, id, current.version, tx.now, is_late: false)
  proof if is_valid(old state) {
    merger_has_right_deadline(
      old state,
      state,
      submission,
      current,
      recipe,
      linked,
      sets,
      id,
      deadline,
      tx.now,
    )
    merger_has_right_tally(old state, state, submission, recipe, linked, id, set, tx.now)
  }

  prove tx.now < set.deadline
  if set.tally.is_complete(recipe) {
    close_set(edit state, id, set.recipe, recipe, :complete, tx.now)
  } else {
    state.open_sets.insert(id, set)
  }

  prove if is_valid(old state) { validity.each_part_has_one_set(state) }
  prove if is_valid(old state) { validity.related_parts_are_together(state) }
  prove if is_valid(old state) { validity.deadlines_are_right(state) }
  prove if is_valid(old state) { validity.tallies_are_right(state) } by {
    validity.other_tallies_stay_right(old state, state, id)
  }

  for was in sets {
    invariant keeps_valid(old state, state) and versions.only_retires(old state, state)

    versions.retire_if_unused(edit state, submission.recipe, was.version)
  }

  id
}

// Returns the version and the deadline that come from the first part of all, which may be the new
// one. An older version means an earlier part, even if the clock has been set back since.
fn terms_of_first(current: Recipe, sets: [OpenSet], now: Moment) -> (Version, Moment) {
  claim are_first(result.0, result.1, current, sets, now)

  var version = current.version, deadline = now + Duration.from_ms(current.timeout_ms)
  for set in sets {
    if set.version < version or (set.version == version and set.deadline < deadline) {
      version = set.version
      deadline = set.deadline
    }
  }

  (version, deadline)
}

// Counts a part and the open sets that it links, as judged by `recipe`. Their plan has to be made
// first, since its limit on size is what limits how many parts may have to be counted again.
fn joint_tally(
  state: State,
  submission: Submission,
  recipe: Recipe,
  linked: [SetId],
  sets: [OpenSet],
) -> Tally {
  proved require are_rows_of(state, linked, sets)
  claim counts_all(result, state, submission, recipe, linked)

  var total = Tally.of(recipe, [submission.contribution()])
  for done, id in linked {
    // So far, `total` counts the new part and the sets that are done.
    invariant counts_all(total, state, submission, recipe, linked[..done])

    next = tally_under(state, recipe, id, sets[done])
    proof one_more_set_is_counted(total, next, state, submission, recipe, linked[..done], id)
    total = total.plus(next)
  }

  total
}

// A stored tally only makes sense under its set's own version. A set only ever moves to an older
// one, so each part is counted again at most seven times.
fn tally_under(state: State, recipe: Recipe, id: SetId, set: OpenSet) -> Tally {
  claim if is_right_if_used(state, recipe, id, set) {
    result.describes(recipe, contents(state.parts, id))
  }

  if set.version == recipe.version { return set.tally }

  keys = state.parts_of(id)
  parts = keys.map(key => contribution_of(state, key))
  afresh = Tally.of(recipe, parts)
  proof counting.tally_fits_set(recipe, afresh, state.parts, keys, id)
  afresh
}

// Removes some open sets, and moves all of their parts to the set `heir`.
fn dissolve(edit state: State, sets: [SetId], heir: SetId) {
  claim moves_parts(old state, state, sets, heir) and removes_open_sets(old state, state, sets)

  for done, id in sets {
    invariant moves_parts(old state, state, sets[..done], heir)
    invariant removes_open_sets(old state, state, sets[..done])

    state.open_sets.remove(id)
    if id != heir { move_parts(edit state, id, heir) }
  }
}

fn move_parts(edit state: State, from: SetId, to: SetId) {
  claim moves_parts(old state, state, [from], to)

  keys = state.parts_of(from)
  for done, key in keys {
    invariant moves_keys(old state, state, keys[..done], to)

    var moved = state.parts.get(key) else panic("an indexed part exists")
    moved.set = to
    state.parts.put(key, moved)
  }
}
