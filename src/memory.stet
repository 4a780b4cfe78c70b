// Keeps back the memory that it takes to finish with what has been accepted. A set goes on growing
// after its last part: it gets a report if it expires, and a receipt when it's taken. The store
// refuses even those changes once it's full, and then nothing could ever be acknowledged and freed.
// Room is also kept for every connection, for one long line and for the changes being made.
import runtime
import serving
import tasks
import server/listener
import server/slots
import ./delivery { Receipt }
import ./linking
import ./part { Submission }
import ./protocol { max_line_size }
import ./recipe { Name, Recipe, max_set_parts }
import ./refusal { Refusal }
import ./state { Part, Queue, database }

// ## Figures that depend on the toolchain
//
// These follow from how the runtime and the store lay out, copy and save values, and were measured
// and rounded up. After upgrading Stet, run slow/memory_figures.py on the program from
// `stet build`, and raise any figure that a measurement has passed. Then run
// `stet test --thorough --scripts`, whose scripts check that the figures are enough together.
const room_per_weight = 2  // since a row may take twice its data
const room_per_set = 256  // to close it, and to store and index its receipt
const room_per_need = 128  // for its line of a report
const room_per_name = 64  // in a report or a part's counts, besides its text
const room_per_key = 24  // for its pointer, size and capacity, besides its text
const room_per_acked_part = 3_072  // while the change that drops its body is being made
const room_per_moved_part = 4_096  // besides its keys and counts, until the change is saved
const copies_of_moved_key = 3  // one in the new row, and two on the way to the journal
const room_per_change = 64 << 10  // until it's saved
const room_per_copied_report = 512 << 10  // while a change to its set's delivery is being made
const room_per_line_byte = 5  // to read and parse a request, and to hash its body
pub const room_per_connection = 22 << 10  // while it waits for a set, a turn or its client
const room_per_connection_buffer = 5 << 10  // on top of that, which the store doesn't count

// From 78%, the store refuses even a take or an acknowledgment. If an upgrade lowers that, the
// consumers in test/memory.py are refused, and this has to come down until they aren't.
const max_lasting_percent = 77

// ## Figures that were chosen

// What changes share when there's nothing to spare.
const room_for_changes = 2 << 20

// Operators are promised this many, and README.md gives the limit. The spare ones let a few other
// clients connect when a crowd of that size already has.
const connections_per_64_mib = 400
const spare_connections = 16

// ## What things take

// The most that an expired set's report can take, which is about what its recipe takes.
pub fn report_size(recipe: Recipe) -> Size {
  recipe.needs.sum(need => room_per_need + name_size(need.name) + need.kinds.sum(name_size))
}

fn name_size(name: Name) -> Size { room_per_name + name.size }

// The most that a part can add, if it starts a set.
pub fn room_for(submission: Submission) -> Size {
  report = database.state().recipes.read(submission.recipe, report_size) else 0
  room_per_weight * submission.weight() + report + room_per_set + room_per_acked_part
}

// What it takes to join the sets that a new part links, or none if it would move no parts. Those
// that move are rewritten, and their old rows stay until that's saved.
pub fn room_to_link(submission: Submission) -> Size? {
  state = database.state()
  sets = linking.sets_to_move(state, submission)
  if sets.is_empty() { return none }
  sets.sum(
    id => state.parts.all_with_key(it => it.set, id).map(row => row.read(room_to_move)).sum()
  )
}

fn room_to_move(part: Part) -> Size {
  keys = part.keys.sum(key => room_per_key + key.size)
  counts = part.counts.keys().sum(name_size)
  room_per_moved_part + copies_of_moved_key * (keys + counts)
}

pub fn room_for_line(size: Size) -> Size { size * room_per_line_byte }

// What it takes to change who holds a set from this queue.
pub fn room_to_lease(queue: Queue) -> Size {
  room_per_change + if queue is :bundles { 0 } else { room_per_copied_report }
}

// What it takes to acknowledge the set that has this receipt, or to change its lease.
pub fn room_to_settle(receipt: Receipt) -> Size {
  state = database.state()
  var sets = state.closed_sets.all_with_key(it => it.receipt, receipt)
  row = sets.next() else return room_per_change
  part_count = state.parts.count_by(it => it.set, row.key())
  room_to_lease(row.read(set => set.outcome.queue())) + part_count * room_per_acked_part
}

// ## What fits

// Returns none if there's no limit on memory. Room is kept for all of them even while they're away,
// since a full server needs its consumers.
pub fn max_connections() -> Int? { runtime.read(:memory_limit).map(connections_within) }

fn connections_within(limit: Int) -> Int {
  mebibytes = limit.ceil_div(1 << 20)
  mebibytes * connections_per_64_mib / 64 + spare_connections
}

// Whether `bytes` more would still leave all the room that's kept back, and room for a change that
// takes `working` while it's being made.
fn fits(bytes: Int, working: Size = 0) -> Bool {
  limit = runtime.read(:memory_limit) else return true
  state = database.state()
  unacknowledged_sets = state.open_sets.size() + state.closed_sets.all_by(it => it.ready).count()
  largest_ack = min(state.bodies.size(), max_set_parts) * room_per_acked_part
  largest_change = max(max(largest_ack, working), room_for_changes)
  growth = bytes
    + state.size_of_reports_to_come()
    + unacknowledged_sets * room_per_set
    + connections_within(limit) * room_per_connection

  lasting_memory() + growth + largest_change <= limit / 100 * max_lasting_percent
    and room_for_one_task(limit, growth) >= largest_change + room_for_line(max_line_size)
}

// Data that was saved by an earlier build, or under a higher limit, may leave no room for the
// longest line.
pub fn longest_line_that_fits() -> Int {
  limit = runtime.read(:memory_limit) else return max_line_size
  min(room_for_one_task(limit, 0) / room_per_line_byte, max_line_size)
}

fn lasting_memory() -> Int { runtime.read(:memory_long_lived) else 0 }

// The runtime stops a task that takes more than this, once `bytes` more are lasting.
fn room_for_one_task(limit: Int, bytes: Int) -> Int {
  code = runtime.read(:code_memory) else 0
  buffers = connections_within(limit) * room_per_connection_buffer
  serving.may_hold(lasting_memory() + bytes + code + buffers, limit)
}

// ## Letting data in

// A request can't measure the memory that it will take, so its room is held for it until it's done.
// Otherwise requests that come together would all be given the same room.
shared port Holds = HeldRoom { total, hold, release }
default Holds = HeldRoom {}

type HeldRoom { sizes: Map<Int, Size> = Map(), bytes: Int = 0, last_id: Int = 0 }
pub unique type Hold { id: Int } cleanup Holds.release(id)

fn HeldRoom.total(self) -> Int { @bytes }

fn HeldRoom.hold(edit self, bytes: Size) -> Hold {
  @last_id += 1
  @sizes[@last_id] = bytes
  @bytes += bytes
  Hold { id: @last_id }
}

// A cleanup that's interrupted runs again, so this has to be safe to repeat.
fn HeldRoom.release(edit self, id: Int) { @bytes -= @sizes.swap_remove(id) else return }

// Runs `save` in its turn, and tells it whether there's room to add `bytes`, and to use `working`
// more until it returns.
pub fn with_room<T: Copy + Owned, E: Copy>(
  bytes: Size,
  working: Size,
  save: concurrent fn(Bool) -> T fails E,
) -> T {
  in_turn(room_per_change + bytes + working, () => {
    has_room = fits(Holds.total() + bytes, working)
    _hold = Holds.hold(if has_room { bytes } else { 0 })
    save(has_room)
  })
}

// ## Letting requests work

// Requests may borrow half of the room that data doesn't use yet. The rest stays free, so that a
// busy server isn't taken for a full one.
pub fn borrow(bytes: Size) -> Hold? {
  if fits(2 * (Holds.total() + bytes)) { Holds.hold(bytes) } else { none }
}

// Runs a change that takes `bytes` while it's being made. If they can't be borrowed, it waits for
// its turn at the room that's kept back. No change waits for a client, so no client holds it up.
pub fn in_turn<T: Copy + Owned, E: Copy>(
  bytes: Size,
  change: concurrent fn() -> T fails E | Refusal,
) -> T {
  loan = borrow(bytes)
  if loan is not none { return contained(change) }
  slots.run_when_free_by_size("changes", bytes, room_for_changes, forever, () => contained(change))
    else fail listener.EndReason.aborted
}

// Runs `work` apart from its connection, so that the client is still answered if memory runs out.
pub fn contained<T: Copy + Owned, E: Copy>(work: concurrent fn() -> T fails E | Refusal) -> T {
  tasks.isolated(work) catch tasks.StopReport(report) {
    if report.reason is not :memory { fail listener.EndReason.stopped(report.reason) }
    fail if report.had_side_effect { refusal.unknown_outcome() } else { refusal.no_room() }
  }
}
