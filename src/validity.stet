// What's true of the tables between any two changes. A new server starts out that way, and
// state.stet has every change prove that it keeps it so. None of this runs.
import ./part { Identifier, PartKey }
import ./state { Part, SetId, State }

pub spec fn is_valid(state: State) -> Bool {
  each_part_has_one_set(state) and related_parts_are_together(state)
}

pub proof fn a_new_server_is_valid() { claim is_valid(State {}) }

pub spec fn keeps_valid(before: State, after: State) -> Bool {
  if is_valid(before) { is_valid(after) }
}

// ## No part is lost or doubled

// A part names one set, which is of its own recipe, and is either open or closed. It has its body
// until that set is acknowledged.
pub spec fn each_part_has_one_set(state: State) -> Bool {
  every id: SetId {
    state.open_sets.row(id) is none or state.closed_sets.row(id) is none
  }
    and every key: PartKey {
      if state.parts.row(key) is some(part) { is_in_its_set(state, key, part) }
    }
}

spec fn is_in_its_set(state: State, key: PartKey, part: Part) -> Bool {
  has_body = state.bodies.row(key) is not none
  if state.closed_sets.row(part.set) is some(set) {
    set.recipe == key.0
      and part.is_late == (set.outcome is :late(_))
      and (has_body or set.delivery.custody is :acknowledged(_, _))
  } else {
    state.open_sets.row(part.set)?.recipe == key.0 and not part.is_late and has_body
  }
}

// ## Related parts stay together

// Latecomers aside, any two parts that share a key are in the same set. So are the ends of any
// chain of such parts.
pub spec fn related_parts_are_together(state: State) -> Bool {
  every a: PartKey {
    every b: PartKey {
      every key: Identifier {
        if state.has_link(a, a.0, key) and state.has_link(b, a.0, key) {
          state.parts.row(a)?.set == state.parts.row(b)?.set
        }
      }
    }
  }
}
