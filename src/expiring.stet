// Closes the open sets whose deadline has come. A timer does that, and so does a new part that
// finds the timer behind.
import ./assembly { close_set, keeps_closed_sets, version_in_use }
import ./state { SetId, State }
import ./validity { amends_no_part, closes_rightly, has_ended, keeps_valid }
import ./versions

// Moves an open set to the expired queue, if its deadline has come.
pub fn expire_if_due(edit state: State, id: SetId, now: Moment) {
  claim keeps_valid(old state, state) and amends_no_part(old state, state)
  claim keeps_closed_sets(old state, state)
  claim only_expires(old state, state, [id], now) and versions.only_retires(old state, state)
  claim closes_rightly(old state, state, now)

  set = state.open_sets.get(id) else return
  if now < set.deadline { return }
  recipe = version_in_use(state, set.recipe, set.version)
  state.open_sets.remove(id)
  close_set(edit state, id, set.recipe, recipe, :expired(set.tally.shortfall(recipe)), now)
  versions.retire_if_unused(edit state, set.recipe, set.version)
}

pub fn expire_those_due(edit state: State, sets: [SetId], now: Moment) {
  claim keeps_valid(old state, state)
  claim keeps_closed_sets(old state, state)
  claim only_expires(old state, state, sets, now) and versions.only_retires(old state, state)
  claim if every id in sets { not has_ended(old state, id, now) } { identical(state, old state) }

  claim closes_rightly(old state, state, now)

  for id in sets {
    invariant keeps_valid(old state, state) and keeps_closed_sets(old state, state)
    invariant if every other in sets { not has_ended(old state, other, now) } {
      identical(state, old state)
    }

    expire_if_due(edit state, id, now)
  }
}

// ## What the claims mean

// Those of `sets` whose deadline has come have expired, and nothing else has changed.
spec fn only_expires(before: State, after: State, sets: [SetId], now: Moment) -> Bool {
  identical(after.parts, before.parts) and every id: SetId {
    if sets.has(id) and before.open_sets.row(id) is some(was) and now >= was.deadline {
      after.open_sets.row(id) is none
        and after.closed_sets.row(id) is some(set)
        and set.outcome is :expired(_)
    } else {
      after.open_sets.row(id) == before.open_sets.row(id)
        and after.closed_sets.row(id) == before.closed_sets.row(id)
    }
  }
}
