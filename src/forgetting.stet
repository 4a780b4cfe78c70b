// Removes what's left of a set, once it has been acknowledged and then remembered for long enough.
import ./part { PartKey }
import ./state { SetId, State }
import ./validity { amends_no_part, is_valid, keeps_valid }

const keys_per_batch = 500

// Frees a closed set's keys and its parts' ids, if it has been remembered for long enough. A large
// set takes several calls, since this has to work when memory is short.
pub fn forget_if_due(edit state: State, id: SetId, now: Moment) {
  claim keeps_valid(old state, state) and amends_no_part(old state, state)

  var set = state.closed_sets.get(id) else return
  forget_at = set.forget_at() else return
  if now < forget_at { return }

  for key in next_batch(state, id) { state.parts.remove(key) }
  proof if is_valid(old state) { validity.other_tallies_stay_right(old state, state, id) }
  if state.parts.count_by(it => it.set, id) == 0 { return state.closed_sets.remove(id) }

  set.remember_ms += 1  // A timer's step has to move its row's time.
  state.closed_sets.put(id, set)
}

fn next_batch(state: State, id: SetId) -> List<PartKey> {
  claim every key in result { state.parts.row(key)?.set == id }

  var batch = List<PartKey>(), key_count = 0
  for row in state.parts.all_with_key(it => it.set, id) {
    invariant every key in batch { state.parts.row(key)?.set == id }

    batch.push(row.key())
    key_count += row.value().keys.size
    if key_count >= keys_per_batch { break }
  }

  batch
}
