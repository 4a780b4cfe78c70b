// Works out which sets a new part links, and what joining them comes to. It changes nothing:
// putting carries out the plan, and memory keeps room for it.
import ./assembly
import ./part { PartKey, Submission }
import ./refusal { Refusal }
import ./state { SetId, State }
import ./validity

// Returns each set that has one of the part's keys, once.
pub fn linked_sets(state: State, submission: Submission) -> List<SetId> {
  claim are_linked_sets(state, submission, result)

  Set.of(submission.keys.filter_map(key => state.set_with_key(submission.recipe, key))).keys()
}

data SetSize { part_count: Size, weight: Size }

// The one set that a new part makes with the open sets that it links.
pub data Merger {
  heir: SetId?,  // the set that the others' parts move to, or none if the part starts a set
  part_count: Size,
  weight: Size,
}

// Refuses a set that would be too large. `linked` are all open.
pub fn plan_merger(state: State, submission: Submission, linked: [SetId]) -> Merger fails Refusal {
  claim if succeeds {
    if result.heir is some(id) { linked.has(id) } else { linked.is_empty() }
  }

  sizes = linked.map(id => size_of(state, id))
  part_count = 1 + sizes.sum(size => size.part_count)
  weight = submission.weight() + sizes.sum(size => size.weight)
  assembly.check_set_size(part_count, weight)

  // The largest set keeps its id, so a part moves at most log2(max_set_parts) times.
  heir = sizes.find_max_by(size => size.part_count).map(at => linked[at])
  Merger { heir, part_count, weight }
}

// This doesn't copy the set's tally, since it's also called before there's known to be room.
fn size_of(state: State, id: SetId) -> SetSize {
  state.open_sets.read(id, set => SetSize { part_count: set.part_count, weight: set.weight })
    else panic("the set is open")
}

// Returns the sets whose parts would move if this part were put now. A set that's overdue counts as
// open until it has been expired.
pub fn sets_to_move(state: State, submission: Submission) -> List<SetId> {
  if submission.keys.size == 1 or state.parts.has(submission.key()) { return [] }

  linked = linked_sets(state, submission)
  is_late = linked.any(id => not state.open_sets.has(id))
  if is_late or linked.size < 2 { return [] }

  merger = plan_merger(state, submission, linked) catch _ { return [] }
  linked.filter(id => id != merger.heir)
}

// ## What the claims mean

// Whether a set has one of the part's keys.
pub spec fn is_linked(state: State, submission: Submission, id: SetId) -> Bool {
  any other: PartKey {
    state.parts.row(other)?.set == id
      and any key in submission.keys { state.has_link(other, submission.recipe, key) }
  }
}

// Whether these are the sets that have the part's keys, each listed once.
pub spec fn are_linked_sets(state: State, submission: Submission, sets: [SetId]) -> Bool {
  sets.all_distinct(id => id)
    and every id in sets { is_linked(state, submission, id) }
    and if validity.related_parts_are_together(state) {
      has_each_linked_set(state, submission, sets)
    }
}

spec fn has_each_linked_set(state: State, submission: Submission, sets: [SetId]) -> Bool {
  every other: PartKey {
    every key in submission.keys {
      if state.has_link(other, submission.recipe, key) and state.parts.row(other) is some(part) {
        sets.has(part.set)
      }
    }
  }
}
