// Keeps each recipe's versions for as long as they're in use, which is while they're current or
// have open sets. `declare` and `revise` are each one change to the store, which is discarded if
// it fails.
import ./recipe { Name, Recipe, Version }
import ./refusal { Refusal }
import ./state { State }
import ./validity { amends_no_part, is_valid, keeps_valid, leaves_open_sets_alone }

const max_versions_in_use = 8

// Gives a recipe this content, under the next number. Returns false if it already has it.
pub fn declare(edit state: State, name: Name, content: Recipe) -> Bool fails Refusal {
  claim keeps_valid(old state, state) and amends_no_part(old state, state)
  claim if is_valid(old state) { leaves_open_sets_alone(old state, state) }
  claim if succeeds {
    state.recipes.row(name) is some(declared)
      and (declared.needs, declared.timeout_ms, declared.remember_ms)
        == (content.needs, content.timeout_ms, content.remember_ms)
  }

  current = state.recipes.get(name) else {
    state.recipes.put(name, Recipe { ..content, version: 1 })
    return true
  }

  if current == (Recipe { ..content, version: current.version }) { return false }
  if state.open_count(name) > 0 {
    fail Refusal(:conflict, "{name} can't be changed while it has open sets")
  }

  revise(edit state, name, Recipe { ..content, version: current.version + 1 })
}

// Makes `next` the current version. Returns false if it already is.
pub fn revise(edit state: State, name: Name, next: Recipe) -> Bool fails Refusal {
  claim keeps_valid(old state, state) and amends_no_part(old state, state)
  claim if is_valid(old state) { leaves_open_sets_alone(old state, state) }
  claim if succeeds { state.recipes.row(name) == next }
  claim if succeeds and result { state.earlier_versions.count_under(name) < 8 }
  claim if succeeds and not result { identical(state, old state) }

  current = state.recipe(name)
  if next == current { return false }
  if next.version != current.version + 1 {
    fail Refusal(
      :conflict,
      "{name} is at version {current.version}, so a revision has to be version {current.version + 1}",
    )
  }

  if state.open_count_of(name, current.version) > 0 {
    state.earlier_versions.insert((name, current.version), current)
  }

  state.recipes.put(name, next)
  if state.earlier_versions.count_under(name) + 1 > max_versions_in_use {
    fail Refusal(:full, "{name} can have at most {max_versions_in_use} versions in use")
  }

  true
}

// Drops an earlier version once its last open set has closed, or has joined one of an older
// version.
pub fn retire_if_unused(edit state: State, name: Name, version: Version) {
  claim keeps_valid(old state, state) and only_retires(old state, state)

  if state.earlier_versions.has((name, version)) and state.open_count_of(name, version) == 0 {
    state.earlier_versions.remove((name, version))
  }
}

// Some earlier versions may have gone, and the rest are as they were.
pub spec fn only_retires(before: State, after: State) -> Bool {
  identical(after.recipes, before.recipes) and every key: (Name, Version) {
    after.earlier_versions.row(key) is none
      or identical(after.earlier_versions.row(key), before.earlier_versions.row(key))
  }
}
