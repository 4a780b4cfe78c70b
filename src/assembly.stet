// What putting, amending and expiring have in common.
import ./counting
import ./delivery { Delivery }
import ./part { PartKey, Submission }
import ./recipe { Name, Recipe, Version, max_set_parts }
import ./refusal { Refusal }
import ./state { ClosedSet, OpenSet, Outcome, Part, SetId, State }
import ./tally { Contribution }

// This keeps a merge within what one change may write.
const max_set_weight = 16 << 20

// ## Answering a producer

// Where a part is now. An open set's id isn't given out, since a merge may end it.
pub type Placement = held | complete(SetId) | expired(SetId) | late(SetId)

pub data Answer { placement: Placement, is_duplicate: Bool }

// Returns none unless a stored part already has the submission's keys, counts and body.
pub fn answer_to_repeat(state: State, submission: Submission) -> Answer? {
  answer_if_same(state, submission, try state.parts.get(submission.key()))
}

// `stored` is the part that has the submission's id.
pub fn answer_if_same(state: State, submission: Submission, stored: Part) -> Answer? {
  if not repeats(submission, stored) { return none }
  Answer { placement: placement(state, stored.set), is_duplicate: true }
}

fn repeats(submission: Submission, earlier: Part) -> Bool {
  submission.distinct_keys() == earlier.keys
    and submission.counts == earlier.counts
    and submission.body_hash() == earlier.body_hash
}

pub fn placement(state: State, id: SetId) -> Placement {
  set = state.closed_sets.get(id) else return :held
  match set.outcome {
    :complete => :complete(id)
    :expired(_) => :expired(id)
    :late(_) => :late(id)
  }
}

// ## What a part has to fit

pub fn check_fits_a_version(state: State, submission: Submission, current: Recipe) fails Refusal {
  part.check_fits(submission.contribution(), current) catch refusal {
    if not fits_earlier_version(state, submission) { fail refusal }
  }
}

fn fits_earlier_version(state: State, submission: Submission) -> Bool {
  claim if result { fits_a_version(state, submission) }

  for (_, version) in state.earlier_versions.all().under(submission.recipe).keys() {
    earlier =
      state.earlier_versions.get((submission.recipe, version)) else panic("a listed version exists")
    part.check_fits(submission.contribution(), earlier) catch _ { continue }
    return true
  }

  false
}

pub fn check_quota(state: State, recipe: Name, growth: Int, quota: Size) fails Refusal {
  if state.weight_of(recipe) + growth > quota {
    fail Refusal(:full, "{recipe} has used up its quota")
  }
}

pub fn check_set_size(part_count: Int, weight: Int) fails Refusal {
  if part_count > max_set_parts or weight > max_set_weight {
    fail Refusal(
      :too_large,
      "a set can have at most {max_set_parts} parts and weigh {max_set_weight} bytes",
    )
  }
}

// ## Sets

pub fn open_set(state: State, id: SetId) -> OpenSet {
  state.open_sets.get(id) else panic("a part's set is open if it isn't closed")
}

pub fn version_in_use(state: State, name: Name, version: Version) -> Recipe {
  recipe = state.version(name, version) else panic("a version with open sets is kept")
  if recipe.version != version { panic("a version is kept under its own number") }
  recipe
}

pub fn contribution_of(state: State, key: PartKey) -> Contribution {
  claim identical(result, counting.contribution(state.parts, key))

  stored = state.parts.get(key) else panic("an indexed part exists")
  Contribution { kind: key.1, counts: stored.counts }
}

pub fn close_set(
  edit state: State,
  id: SetId,
  name: Name,
  recipe: Recipe,
  outcome: Outcome,
  now: Moment,
) {
  state.closed_sets.insert(id, ClosedSet {
    recipe: name,
    outcome,
    closed_at: now,
    delivery: Delivery(now),
    remember_ms: recipe.remember_ms,
    version: recipe.version,
  })
}

// ## What the claims mean

pub spec fn keeps_closed_sets(before: State, after: State) -> Bool {
  every id: SetId {
    if before.closed_sets.row(id) is some(set) { after.closed_sets.row(id) == set }
  }
}

pub spec fn is_placement_of(state: State, id: SetId, told: Placement) -> Bool {
  outcome = state.closed_sets.row(id)?.outcome
  match told {
    :held => outcome is none
    :complete(set) => set == id and outcome is some(:complete)
    :expired(set) => set == id and outcome is some(:expired(_))
    :late(set) => set == id and outcome is some(:late(_))
  }
}

pub spec fn fits_a_version(state: State, submission: Submission) -> Bool {
  (state.recipes.row(submission.recipe) is some(current)
      and part.fits(submission.contribution(), current))
    or any version: Version {
      state.earlier_versions.row((submission.recipe, version)) is some(earlier)
        and part.fits(submission.contribution(), earlier)
    }
}
