// Lets a consumer wait for a set. Waiting takes nothing, so a consumer that leaves meanwhile costs
// no set an attempt.
import server/listener
import ./queues { Take }
import ./state { State, database }

// A shutdown doesn't wake a waiting connection, so it has to look this often.
const max_sleep = 1s

// Each connection has one. The listener only tells one wait that the client has stopped sending,
// and the requests behind that one mustn't wait either.
pub type Waiter { has_stopped_sending: Bool = false }

pub fn Waiter.new() -> Waiter { Waiter {} }

// Returns true once the queue has a set that's ready, though another consumer may get to it first.
// Returns false at the deadline, at a shutdown, or if the client has stopped sending.
pub fn Waiter.until_ready(
  edit self,
  edit connection: listener.Connection,
  request: Take,
  deadline: MonotonicTime,
) -> Bool {
  while not @has_stopped_sending {
    time_left = deadline - Clock.monotonic()
    if time_left <= 0s or listener.is_draining() { return false }

    // The replies to earlier requests mustn't wait for this one.
    connection.flush()

    var sleep = min(time_left, max_sleep)
    ready_at = next_ready_at(database.state(), request)
    if ready_at is some(time) {
      now = Clock.now()
      if time <= now { return true }
      sleep = min(sleep, time - now)
    }

    news = database.watch(state => next_ready_at(state, request) != ready_at)
    @has_stopped_sending = connection.wait_for(news.key, sleep, () => news.is_due()) is :peer_closed
  }

  false
}

// A new set counts as having always been ready.
fn next_ready_at(state: State, request: Take) -> Moment? {
  if queues.front(state, request.recipe, request.queue, is_new: true) is not none {
    return Moment.epoch()
  }

  (_, set) = try queues.front(state, request.recipe, request.queue, is_new: false)
  set.delivery.ready_at()
}
