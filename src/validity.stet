// What's true of the tables between any two changes. A new server starts out that way, and
// state.stet has every change prove that it keeps it so. None of this runs.
import ./counting { contents, has_same_parts }
import ./part { Identifier, PartKey }
import ./recipe { Name, Recipe, Version }
import ./state { Part, SetId, State }
import ./tally { satisfies }

pub spec fn is_valid(state: State) -> Bool {
  versions_are_in_order(state)
    and each_part_has_one_set(state)
    and related_parts_are_together(state)
    and deadlines_are_right(state)
    and tallies_are_right(state)
}

pub proof fn a_new_server_is_valid() { claim is_valid(State {}) }

pub spec fn keeps_valid(before: State, after: State) -> Bool {
  if is_valid(before) { is_valid(after) }
}

// Each set that a change closes gets the outcome that its parts call for.
pub spec fn closes_rightly(before: State, after: State, now: Moment) -> Bool {
  if is_valid(before) {
    closes_on_time(before, after, now) and closes_as_counted(before, after)
  }
}

// All that's asked of a change here.
pub spec fn keeps_promises(before: State, after: State, now: Moment) -> Bool {
  keeps_valid(before, after)
    and marks_new_parts(before, after)
    and closes_rightly(before, after, now)
    and if is_valid(before) { sets_latecomers_apart(before, after, now) }
}

// ## An order finishes under the rules that it began with

// An earlier version is stored under its own number, which is lower than the current one's.
pub spec fn versions_are_in_order(state: State) -> Bool {
  every key: (Name, Version) {
    if state.earlier_versions.row(key) is some(earlier) {
      earlier.version == key.1
        and state.recipes.row(key.0) is some(current)
        and key.1 < current.version
    }
  }
}

pub spec fn stored_version(state: State, name: Name, version: Version) -> Recipe? {
  current = try state.recipes.row(name)
  if current.version == version { current } else { state.earlier_versions.row((name, version)) }
}

// Each new part records the version that's current. Numbers only go up, so the lowest among a set's
// parts is the one that was current when the first of them arrived.
pub spec fn marks_new_parts(before: State, after: State) -> Bool {
  every key: PartKey {
    if before.parts.row(key) is none and after.parts.row(key) is some(part) {
      before.recipes.row(key.0)?.version == part.version
    }
  }
}

pub spec fn began_under(state: State, id: SetId, version: Version) -> Bool {
  every key: PartKey {
    if state.parts.row(key) is some(part) and part.set == id { version <= part.version }
  }
    and any key: PartKey {
      state.parts.row(key) is some(part) and part.set == id and version == part.version
    }
}

// Each set that's open afterward has the version that it had, and that says what it said.
pub spec fn leaves_open_sets_alone(before: State, after: State) -> Bool {
  identical(after.open_sets, before.open_sets) and every id: SetId {
    if after.open_sets.row(id) is some(set)
        and stored_version(before, set.recipe, set.version) is some(recipe) {
      identical(stored_version(after, set.recipe, set.version), some(recipe))
    }
  }
}

// ## No part is lost or doubled

// A part names one set, which is of its own recipe, and is either open or closed. It has its body
// until that set is acknowledged.
pub spec fn each_part_has_one_set(state: State) -> Bool {
  every id: SetId {
    state.open_sets.row(id) is none or state.closed_sets.row(id) is none
  }
    and every key: PartKey {
      if state.parts.row(key) is some(part) { is_in_its_set(state, key, part) }
    }
}

spec fn is_in_its_set(state: State, key: PartKey, part: Part) -> Bool {
  has_body = state.bodies.row(key) is not none
  if state.closed_sets.row(part.set) is some(set) {
    set.recipe == key.0
      and part.is_late == (set.outcome is :late(_))
      and (has_body or set.delivery.custody is :acknowledged(_, _))
  } else {
    state.open_sets.row(part.set)?.recipe == key.0 and not part.is_late and has_body
  }
}

// The store's rules can't see which request made a change, so each one but `amend` claims this.
pub spec fn amends_no_part(before: State, after: State) -> Bool {
  every key: PartKey {
    if before.parts.row(key) is some(was) and after.parts.row(key) is some(now) {
      identical(now, Part { ..was, set: now.set })
        and (after.bodies.row(key) is none or after.bodies.row(key) == before.bodies.row(key))
    }
  }
}

// ## Related parts stay together

// Latecomers aside, any two parts that share a key are in the same set. So are the ends of any
// chain of such parts.
pub spec fn related_parts_are_together(state: State) -> Bool {
  every a: PartKey {
    every b: PartKey {
      every key: Identifier {
        if state.has_link(a, a.0, key) and state.has_link(b, a.0, key) {
          state.parts.row(a)?.set == state.parts.row(b)?.set
        }
      }
    }
  }
}

// ## Latecomers are reported separately

// A new part is late exactly when one of its keys belongs to a set that has closed, or whose
// deadline has come. It's then alone in a new entry of the late queue, and no set is opened or
// grows.
pub spec fn sets_latecomers_apart(before: State, after: State, now: Moment) -> Bool {
  every key: PartKey {
    if before.parts.row(key) is none and after.parts.row(key) is some(part) {
      part.is_late == has_missed_a_set(before, key.0, part.keys, now)
        and if part.is_late { is_only_reported(before, after, key, part.set) }
    }
  }
}

pub spec fn has_missed_a_set(state: State, recipe: Name, keys: [Identifier], now: Moment) -> Bool {
  any other: PartKey {
    state.parts.row(other) is some(part)
      and any key in keys { state.has_link(other, recipe, key) }
      and has_ended(state, part.set, now)
  }
}

pub spec fn has_ended(state: State, id: SetId, now: Moment) -> Bool {
  state.closed_sets.row(id) is not none
    or (state.open_sets.row(id) is some(set) and now >= set.deadline)
}

pub spec fn is_only_reported(before: State, after: State, latecomer: PartKey, id: SetId) -> Bool {
  before.closed_sets.row(id) is none
    and after.closed_sets.row(id) is some(report)
    and report.outcome is :late(_)
    and after.parts.row(latecomer)?.version == report.version
    and every key: PartKey {
      key == latecomer
        or (identical(after.parts.row(key), before.parts.row(key))
          and after.parts.row(key)?.set != id)
    }
    and every other: SetId {
      after.open_sets.row(other) is none
        or after.open_sets.row(other) == before.open_sets.row(other)
    }
}

// ## No set expires before its deadline

// An open set has its first part's version, and its deadline is that version's timeout after that
// part arrived. The clock only says which came first among the parts of one version.
pub spec fn deadlines_are_right(state: State) -> Bool {
  every id: SetId {
    if state.open_sets.row(id) is some(set) {
      stored_version(state, set.recipe, set.version) is some(recipe)
        and began_under(state, id, set.version)
        and is_deadline_of(state, id, recipe, set.deadline)
    }
  }
}

pub spec fn is_deadline_of(state: State, id: SetId, recipe: Recipe, deadline: Moment) -> Bool {
  every key: PartKey {
    if state.parts.row(key) is some(part) and part.set == id and part.version == recipe.version {
      deadline <= time_limit(part, recipe)
    }
  }
    and any key: PartKey {
      state.parts.row(key) is some(part)
        and part.set == id
        and part.version == recipe.version
        and deadline == time_limit(part, recipe)
    }
}

pub spec fn time_limit(part: Part, recipe: Recipe) -> Moment {
  part.received_at + Duration.from_ms(recipe.timeout_ms)
}

// A set closes under its first part's version. It only expires once that part has waited for the
// whole timeout, and it's only released before then.
pub spec fn closes_on_time(before: State, after: State, now: Moment) -> Bool {
  every id: SetId {
    if before.closed_sets.row(id) is none
        and after.closed_sets.row(id) is some(set)
        and set.outcome is not :late(_) {
      stored_version(before, set.recipe, set.version) is some(recipe)
        and began_under(after, id, set.version)
        and (set.outcome is :expired(_)) == any key: PartKey {
          after.parts.row(key) is some(part)
            and part.set == id
            and part.version == set.version
            and now >= time_limit(part, recipe)
        }
    }
  }
}

// ## No bundle is incomplete, and an expired set says exactly what it lacked

// An open set's stored tally counts just the parts that are in it, and they don't yet satisfy its
// version. So no set is held back once it's complete.
pub spec fn tallies_are_right(state: State) -> Bool {
  every id: SetId { has_right_tally(state, id) }
}

pub spec fn has_right_tally(state: State, id: SetId) -> Bool {
  set = state.open_sets.row(id) else return true
  stored_version(state, set.recipe, set.version) is some(recipe)
    and set.tally.describes(recipe, contents(state.parts, id))
    and not satisfies(contents(state.parts, id), recipe)
}

// The parts of a new bundle satisfy its version, and an expired set's report is exact for its
// parts.
pub spec fn closes_as_counted(before: State, after: State) -> Bool {
  every id: SetId {
    if before.closed_sets.row(id) is none { has_right_outcome(before, after, id) }
  }
}

pub spec fn has_right_outcome(before: State, after: State, id: SetId) -> Bool {
  set = after.closed_sets.row(id) else return true
  if set.outcome is :late(_) { return true }
  recipe = stored_version(before, set.recipe, set.version) else return false
  parts = contents(after.parts, id)
  if set.outcome is :expired(report) {
    before.open_sets.row(id) is some(was)
      and was.tally.describes(recipe, parts)
      and not satisfies(parts, recipe)
      and report.is_exact(recipe, was.tally)
  } else {
    satisfies(parts, recipe)
  }
}

// A change only has to look after the tallies of the sets that it touches.
pub proof fn other_tallies_stay_right(before: State, after: State, edited: SetId) {
  require tallies_are_right(before), identical(after.recipes, before.recipes)
  require identical(after.earlier_versions, before.earlier_versions)
  require has_right_tally(after, edited)
  require every id: SetId {
    id == edited
      or after.open_sets.row(id) is none
      or (identical(after.open_sets.row(id), before.open_sets.row(id))
        and has_same_parts(before.parts, after.parts, id))
  }

  claim tallies_are_right(after)

  prove every id: SetId { has_right_tally(after, id) } by {
    if id != edited
        and after.open_sets.row(id) is some(set)
        and stored_version(before, set.recipe, set.version) is some(recipe) {
      counting.set_stays_as_it_was(recipe, before.parts, after.parts, id)
    }
  }
}
