// The changes that happen by themselves, when their time comes.
import tasks
import server/jobs
import ./expiring
import ./forgetting
import ./state { database }

pub fn run() { _ = tasks.all(expire_sets, forget_sets) }

fn expire_sets() {
  jobs.when_due(
    database,
    state => state.open_sets.times(it => it.expires),
    (state, tx, id) => {
      tx.allow_when_full()  // A set's room can't be freed until it has expired.
      expiring.expire_if_due(edit state, id, tx.now)
    },
  )
}

fn forget_sets() {
  jobs.when_due(
    database,
    state => state.closed_sets.times(it => it.forgotten),
    (state, tx, id) => {
      tx.allow_when_full()
      forgetting.forget_if_due(edit state, id, tx.now)
    },
  )
}
