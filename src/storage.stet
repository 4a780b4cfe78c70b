// Makes a request's change to the store, and says what its client is told if that fails.
import error
import server/rules
import server/saved_state
import ./refusal { Refusal }
import ./state { State, database }

pub type Change<T> = saved_state.Edit<State, T, Refusal>

// The store fails with this status when the memory or the disk is full.
const insufficient_storage = 507

// Returns once the change is on disk. It's discarded if `change` fails.
pub fn save<T: Copy + Owned>(change: Change<T>) -> T {
  database.change(rules.no_caller(), change) catch error.Error(failure) {
    fail refusal_for(failure)
  }
}

pub fn refusal_for(failure: error.Error) -> Refusal {
  if failure.status == insufficient_storage and failure.had_no_effect() { return refusal.no_room() }

  Log.line("can't save a change: {failure}")
  refusal.unknown_outcome()
}
