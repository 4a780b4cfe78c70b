// The terms that putting's claims use, and the lemmas behind them. None of this runs.
part of putting

// ## Terms

// Each part that was added or moved is in a set that wasn't closed, and didn't come from one that
// was.
spec fn only_edits_open_sets(before: State, after: State) -> Bool {
  every key: PartKey {
    identical(after.parts.row(key), before.parts.row(key))
      or (after.parts.row(key) is some(now)
        and before.closed_sets.row(now.set) is none
        and if before.parts.row(key) is some(was) {
          before.closed_sets.row(was.set) is none
        } else {
          true
        })
  }
}

spec fn in_set(row: Part?, set: SetId) -> Part? {
  if row is some(part) { Part { ..part, set } } else { none }
}

// The parts with these keys are now in the set `to`, and no other part has changed.
spec fn moves_keys(before: State, after: State, keys: [PartKey], to: SetId) -> Bool {
  every key: PartKey {
    identical(
      after.parts.row(key),
      if keys.has(key) { in_set(before.parts.row(key), to) } else { before.parts.row(key) },
    )
  }
}

// All the parts of the sets `from` are now in the set `to`, and no other part has changed.
spec fn moves_parts(before: State, after: State, from: [SetId], to: SetId) -> Bool {
  every key: PartKey {
    identical(
      after.parts.row(key),
      if before.parts.row(key) is some(part) and from.has(part.set) {
        in_set(part, to)
      } else {
        before.parts.row(key)
      },
    )
  }
}

spec fn is_stored(state: State, submission: Submission, now: Moment) -> Bool {
  state.parts.row(submission.key()) is some(part)
    and identical(part.keys, submission.distinct_keys())
    and identical(part.counts, submission.counts)
    and part.received_at == now
    and state.bodies.row(submission.key())?.json == submission.body_text()
}

spec fn is_unused(state: State, id: SetId) -> Bool {
  state.open_sets.row(id) is none and state.closed_sets.row(id) is none
}

spec fn is_linked_or_new(state: State, submission: Submission, id: SetId) -> Bool {
  is_linked(state, submission, id) or is_unused(state, id)
}

spec fn only_moves_linked_parts(before: State, after: State, submission: Submission) -> Bool {
  every key: PartKey {
    if before.parts.row(key) is some(was) and not identical(after.parts.row(key), some(was)) {
      is_linked(before, submission, was.set)
    }
  }
}

spec fn is_new_part(state: State, submission: Submission, recipe: Recipe) -> Bool {
  state.parts.row(submission.key()) is none
    and identical(state.recipes.row(submission.recipe), some(recipe))
}

spec fn is_stored_version(state: State, submission: Submission, recipe: Recipe) -> Bool {
  identical(validity.stored_version(state, submission.recipe, recipe.version), some(recipe))
}

// One part is now in `set`, and no other has come or gone.
spec fn only_adds(before: State, after: State, added: PartKey, set: SetId, is_late: Bool) -> Bool {
  after.parts.row(added) is some(part)
    and (part.set, part.is_late) == (set, is_late)
    and every key: PartKey {
      key == added or (after.parts.row(key) is none) == (before.parts.row(key) is none)
    }
}

spec fn removes_open_sets(before: State, after: State, sets: [SetId]) -> Bool {
  every id: SetId {
    after.open_sets.row(id) == if sets.has(id) { none } else { before.open_sets.row(id) }
  }
}

spec fn only_closes(before: State, after: State, id: SetId) -> Bool {
  identical(after.recipes, before.recipes)
    and after.closed_sets.differs_only_at(before.closed_sets, id)
}

// Whether `sets` are the rows of these open sets.
spec fn are_rows_of(state: State, linked: [SetId], sets: [OpenSet]) -> Bool {
  sets.size == linked.size
    and every at in 0..linked.size { identical(state.open_sets.row(linked[at]), some(sets[at])) }
}

// The stored tallies of other versions' sets aren't used.
spec fn have_right_tallies(state: State, recipe: Recipe, sets: [SetId]) -> Bool {
  every id in sets {
    state.open_sets.row(id) is some(set) and is_right_if_used(state, recipe, id, set)
  }
}

spec fn is_right_if_used(state: State, recipe: Recipe, id: SetId, set: OpenSet) -> Bool {
  if set.version == recipe.version { set.tally.describes(recipe, contents(state.parts, id)) }
}

// Whether a tally counts a new part and all the parts of some open sets, given that theirs are
// right.
spec fn counts_all(
  total: Tally,
  state: State,
  submission: Submission,
  recipe: Recipe,
  sets: [SetId],
) -> Bool {
  if have_right_tallies(state, recipe, sets) {
    total.describes(recipe, merger(state, submission, sets))
  }
}

spec fn merger(state: State, submission: Submission, sets: [SetId]) -> [Contribution] {
  [submission.contribution()] + contributions(state.parts, all_members(state.parts, sets))
}

// The set `id` now has the new part and those of the linked sets, and no others.
spec fn is_merged(
  before: State,
  after: State,
  submission: Submission,
  linked: [SetId],
  id: SetId,
  now: Moment,
) -> Bool {
  is_stored(after, submission, now)
    and after.parts.row(submission.key())?.set == id
    and every key: PartKey {
      key == submission.key()
        or if before.parts.row(key) is some(part) and linked.has(part.set) {
          identical(after.parts.row(key), in_set(part, id))
        } else {
          after.parts.row(key)?.set != id
        }
    }
}

// Whether a version is the oldest of the current one and those of some open sets, and a deadline is
// the earliest of those that go with it.
spec fn are_first(
  version: Version,
  deadline: Moment,
  current: Recipe,
  sets: [OpenSet],
  now: Moment,
) -> Bool {
  own = now + Duration.from_ms(current.timeout_ms)
  (version < current.version or (version == current.version and deadline <= own))
    and every set in sets {
      version < set.version or (version == set.version and deadline <= set.deadline)
    }
    and ((version == current.version and deadline == own)
      or any set in sets { set.version == version and set.deadline == deadline })
}

// ## Lemmas

proof fn linked_sets_tell_if_late(
  state: State,
  submission: Submission,
  linked: [SetId],
  now: Moment,
) {
  require are_linked_sets(state, submission, linked)
  claim if is_valid(state) {
    validity.has_missed_a_set(state, submission.recipe, submission.distinct_keys(), now)
      == any id in linked { has_ended(state, id, now) }
  }
}

// Reporting a latecomer doesn't disturb the sets that expired earlier in the same change.
proof fn reporting_keeps_expiries(
  before: State,
  expired: State,
  after: State,
  key: PartKey,
  id: SetId,
  now: Moment,
) {
  require expired.parts.row(key) is none, after.parts.row(key)?.set == id
  require validity.is_only_reported(expired, after, key, id), only_closes(expired, after, id)
  require validity.closes_on_time(before, expired, now), validity.closes_as_counted(before, expired)
  claim validity.closes_on_time(before, after, now)
  claim validity.closes_as_counted(before, after)

  prove every other: SetId {
    if before.closed_sets.row(other) is none { validity.has_right_outcome(before, after, other) }
  } by {
    if other != id
        and after.closed_sets.row(other) is some(set)
        and set.outcome is not :late(_)
        and validity.stored_version(before, set.recipe, set.version) is some(recipe) {
      counting.set_stays_as_it_was(recipe, expired.parts, after.parts, other)
    }
  }
}

proof fn one_more_set_is_counted(
  total: Tally,
  next: Tally,
  state: State,
  submission: Submission,
  recipe: Recipe,
  sets: [SetId],
  id: SetId,
) {
  require counts_all(total, state, submission, recipe, sets)
  require if have_right_tallies(state, recipe, [id]) {
    next.describes(recipe, contents(state.parts, id))
  }

  claim if total.needs.size == next.needs.size and total.plus(next) returns sum {
    counts_all(sum, state, submission, recipe, sets + [id])
  }

  if have_right_tallies(state, recipe, sets + [id]) {
    prove identical(
      merger(state, submission, sets + [id]),
      merger(state, submission, sets) + contents(state.parts, id),
    )
    tally.merging_counts_every_part(
      recipe,
      total,
      merger(state, submission, sets),
      next,
      contents(state.parts, id),
    )
  }
}

proof fn merger_has_right_deadline(
  before: State,
  after: State,
  submission: Submission,
  current: Recipe,
  recipe: Recipe,
  linked: [SetId],
  sets: [OpenSet],
  id: SetId,
  deadline: Moment,
  now: Moment,
) {
  require validity.deadlines_are_right(before), is_new_part(before, submission, current)
  require validity.versions_are_in_order(before), are_rows_of(before, linked, sets)
  require every other in linked { before.open_sets.row(other)?.recipe == submission.recipe }
  require is_merged(before, after, submission, linked, id, now)
  require after.parts.row(submission.key())?.version == current.version
  require is_stored_version(before, submission, recipe)
  require are_first(recipe.version, deadline, current, sets, now)
  claim validity.began_under(after, id, recipe.version)
  claim validity.is_deadline_of(after, id, recipe, deadline)
}

proof fn merger_has_right_tally(
  before: State,
  after: State,
  submission: Submission,
  recipe: Recipe,
  linked: [SetId],
  id: SetId,
  set: OpenSet,
  now: Moment,
) {
  require validity.tallies_are_right(before), before.parts.row(submission.key()) is none
  require is_stored_version(before, submission, recipe)
  require every other in linked { before.open_sets.row(other)?.recipe == submission.recipe }
  require linked.all_distinct(other => other), is_merged(before, after, submission, linked, id, now)
  require counts_all(set.tally, before, submission, recipe, linked)
  claim set.tally.describes(recipe, contents(after.parts, id))
  claim set.tally.is_complete(recipe) == satisfies(contents(after.parts, id), recipe)

  counting.tally_fits_merger(
    recipe,
    set.tally,
    before.parts,
    after.parts,
    submission.key(),
    all_members(before.parts, linked),
    id,
  )
}
