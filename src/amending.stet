// Corrects a stored part. `amend_part` is one change to the store, which is discarded if it fails.
import ./assembly {
  Answer, answer_to_repeat, check_fits_a_version, check_quota, check_set_size, close_set,
  contribution_of, fits_a_version, is_placement_of, keeps_closed_sets, open_set, placement,
  version_in_use,
}
import ./counting { contents }
import ./part { PartKey, Submission }
import ./recipe { Recipe }
import ./refusal { Refusal }
import ./state { Body, OpenSet, Part, SetId, State }
import ./tally
import ./validity { has_ended, is_valid, keeps_promises }
import ./versions

// Replaces a stored part's body and counts, and releases its set if that satisfies it.
pub fn amend_part(edit state: State, amendment: Submission, quota: Size, now: Moment) -> Answer
    fails Refusal {
  claim if succeeds { keeps_promises(old state, state, now) }
  claim keeps_closed_sets(old state, state) and versions.only_retires(old state, state)
  claim if fails or result.is_duplicate { identical(state, old state) }

  // A duplicate is always confirmed, and nothing else is called one.
  claim (succeeds and result.is_duplicate) == has_content(old state, amendment)

  // Whenever a producer is told that its part is corrected, it is. So a repeat is a duplicate.
  claim if succeeds { has_content(state, amendment) }

  claim if succeeds and not result.is_duplicate {
    only_amends(old state, state, amendment) and fits_a_version(old state, amendment)
  }

  // No consumer can have had the mistaken part, since only closed sets are delivered.
  claim if succeeds and not result.is_duplicate {
    state.parts.row(amendment.key()) is some(row) and not has_ended(old state, row.set, now)
  }

  // No amendment buys an order more time, or other rules.
  claim keeps_terms(old state, state)

  // Nor does one cost it a count that it needs. No other change replaces a part's counts.
  claim keeps_needed_counts(old state, state)

  claim if succeeds {
    state.parts.row(amendment.key()) is some(row)
      and is_placement_of(state, row.set, result.placement)
  }

  // A repeat is recognized first, since the amendment itself may have closed the set.
  if answer_to_repeat(state, amendment) is some(answer) { return answer }

  check_fits_a_version(state, amendment, state.recipe(amendment.recipe))
  earlier =
    state.parts.get(amendment.key()) else fail Refusal(:conflict, "no {amendment.kind} has that id")
  if amendment.distinct_keys() != earlier.keys {
    fail Refusal(:conflict, "a part's keys can't be amended")
  }

  if earlier.is_late { fail Refusal(:conflict, "a latecomer can't be amended") }
  if state.closed_sets.has(earlier.set) { fail Refusal(:conflict, "the part's set has closed") }

  // The timer may be behind.
  set = open_set(state, earlier.set)
  if now >= set.deadline {
    fail Refusal(:conflict, "the part's set has reached its deadline")
  }

  check_keeps_counts(version_in_use(state, set.recipe, set.version), earlier, amendment)

  growth = amendment.weight() - stored_weight(state, amendment.key(), earlier)
  check_quota(state, amendment.recipe, growth, quota)
  check_set_size(set.part_count, set.weight + growth)

  replace_part(edit state, amendment, earlier, OpenSet { ..set, weight: set.weight + growth }, now)
  Answer { placement: placement(state, earlier.set), is_duplicate: false }
}

// An amendment may be written for another version than its set's, which is `recipe`.
fn check_keeps_counts(recipe: Recipe, earlier: Part, amendment: Submission) fails Refusal {
  claim succeeds == every need in recipe.needs {
    if tally.asks(recipe, need, amendment.kind) and earlier.counts.has(need.name) {
      amendment.counts.has(need.name)
    }
  }

  for need in recipe.needs {
    is_dropped = earlier.counts.has(need.name) and not amendment.counts.has(need.name)
    if is_dropped and tally.is_announcer(recipe, need, amendment.kind) {
      fail Refusal(:conflict, "the part's set needs its count for {need.name}")
    }
  }
}

fn stored_weight(state: State, key: PartKey, stored: Part) -> Size {
  body_size =
    state.bodies.read(key, body => body.json.size) else panic("an open set has its bodies")
  body_size + part.overhead(stored.keys, stored.counts)
}

// Stores a part's new content, and judges its set again.
fn replace_part(
  edit state: State,
  amendment: Submission,
  earlier: Part,
  set: OpenSet,
  now: Moment,
) {
  proved require identical(state.parts.row(amendment.key()), some(earlier))
  proved require state.open_sets.row(earlier.set) is some(was)
    and identical(set, OpenSet { ..was, weight: set.weight })
    and now < set.deadline
  claim keeps_promises(old state, state, now)
  claim keeps_closed_sets(old state, state) and versions.only_retires(old state, state)
  claim only_amends(old state, state, amendment) and keeps_terms(old state, state)

  (key, id) = (amendment.key(), earlier.set)
  recipe = version_in_use(state, set.recipe, set.version)
  total = set.tally.replaced(recipe, contribution_of(state, key), amendment.contribution())

  state.parts.put(key, Part {
    ..earlier,
    counts: amendment.counts,
    body_hash: amendment.body_hash(),
  })

  state.bodies.put(key, Body { json: amendment.body_text() })
  proof if is_valid(old state) {
    counting.tally_fits_amendment(recipe, set.tally, total, old state.parts, state.parts, key, id)
    tally.complete_means_satisfied(recipe, total, contents(state.parts, id))
  }

  if total.is_complete(recipe) {
    state.open_sets.remove(id)
    close_set(edit state, id, set.recipe, recipe, :complete, now)
  } else {
    state.open_sets.put(id, OpenSet { ..set, tally: total })
  }

  prove if is_valid(old state) { validity.each_part_has_one_set(state) }
  prove if is_valid(old state) { validity.related_parts_are_together(state) }
  prove if is_valid(old state) { validity.deadlines_are_right(state) }
  prove if is_valid(old state) { validity.tallies_are_right(state) } by {
    validity.other_tallies_stay_right(old state, state, id)
  }

  versions.retire_if_unused(edit state, set.recipe, set.version)
}

// ## What the claims mean

// The body is compared by its hash, which is all that's left of it after an acknowledgment.
spec fn has_content(state: State, submission: Submission) -> Bool {
  state.parts.row(submission.key()) is some(part)
    and part.keys == submission.distinct_keys()
    and part.counts == submission.counts
    and part.body_hash == submission.body_hash()
}

// One part has the amendment's counts and body, and nothing else about any part has changed.
spec fn only_amends(before: State, after: State, amendment: Submission) -> Bool {
  key = amendment.key()
  before.parts.row(key) is some(was)
    and identical(
      after.parts.row(key),
      some(Part { ..was, counts: amendment.counts, body_hash: amendment.body_hash() }),
    )
    and after.bodies.row(key)?.json == amendment.body_text()
    and after.parts.differs_only_at(before.parts, key)
    and after.bodies.differs_only_at(before.bodies, key)
}

// Each part of an open set still has every count that it had, and that the set's version asks of
// it.
spec fn keeps_needed_counts(before: State, after: State) -> Bool {
  every key: PartKey {
    if before.parts.row(key) is some(was)
        and before.open_sets.row(was.set) is some(set)
        and validity.stored_version(before, set.recipe, set.version) is some(recipe) {
      after.parts.row(key) is some(now) and every need in recipe.needs {
        if tally.asks(recipe, need, key.1) and was.counts.has(need.name) {
          now.counts.has(need.name)
        }
      }
    }
  }
}

// Each set that was open has its version still, and its deadline unless it has been released.
spec fn keeps_terms(before: State, after: State) -> Bool {
  every id: SetId {
    if before.open_sets.row(id) is some(was) {
      if after.open_sets.row(id) is some(set) {
        set.version == was.version and set.deadline == was.deadline
      } else {
        after.closed_sets.row(id) is some(bundle)
          and bundle.version == was.version
          and bundle.outcome is :complete
      }
    }
  }
}
