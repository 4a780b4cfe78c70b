// Keeps back the memory that it takes to finish with what has been accepted. A set goes on growing
// after its last part: it gets a report if it expires, and a receipt when it's taken. The store
// refuses even those changes once it's full, and then nothing could ever be acknowledged and freed.
import semaphore
import server/config
import ./part { Submission }
import ./recipe { Name, Recipe, max_set_parts }
import ./state { State, database }

// These bytes were measured and rounded up, and test/memory.py checks that they're enough.
const room_per_set = 256           // to close it, and to store and index its receipt
const room_per_need = 128          // for its line of a report
const room_per_name = 64           // in a report, besides its text
const room_per_acked_part = 3_072  // while the change that drops its body is being made

// ## What things take

// The most that an expired set's report can take, which is about what its recipe takes.
pub fn report_size(recipe: Recipe) -> Size {
  recipe.needs.sum(need => room_per_need + name_size(need.name) + need.kinds.sum(name_size))
}

fn name_size(name: Name) -> Size { room_per_name + name.size }

// The most that a part can add, if it starts a set. A row may take twice its data.
pub fn room_for(submission: Submission) -> Size {
  report = database.state().recipes.read(submission.recipe, report_size) else 0
  2 * submission.weight() + report + room_per_set + room_per_acked_part
}

fn kept_back(state: State) -> Int {
  unacknowledged_sets = state.open_sets.size() + state.closed_sets.all_by(it => it.ready).count()
  largest_possible_set = min(state.bodies.size(), max_set_parts)

  state.size_of_reports_to_come()
    + unacknowledged_sets * room_per_set
    + largest_possible_set * room_per_acked_part
}

// ## Letting data in

// A change can't measure the memory itself, so its room is held for it until it has been saved.
// Otherwise requests that come together would all be given the same room.
shared port Holds = HeldRoom { total, hold, release }
default Holds = HeldRoom {}

type HeldRoom { sizes: Map<Int, Size> = Map(), bytes: Int = 0, last_id: Int = 0 }
unique type Hold { id: Int } cleanup Holds.release(id)

fn HeldRoom.total(self) -> Int { @bytes }

fn HeldRoom.hold(edit self, bytes: Size) -> Hold {
  @last_id += 1
  @sizes[@last_id] = bytes
  @bytes += bytes
  Hold { id: @last_id }
}

// A cleanup that's interrupted runs again, so this has to be safe to repeat.
fn HeldRoom.release(edit self, id: Int) { @bytes -= @sizes.swap_remove(id) else return }

// Runs `save`, and tells it whether there's room to add `bytes`.
pub fn with_room<T, E>(bytes: Size, save: fn(Bool) -> T fails E) -> T {
  has_room = config.has_memory_for_growth(kept_back(database.state()) + Holds.total() + bytes)
  _hold = Holds.hold(if has_room { bytes } else { 0 })
  save(has_room)
}

// ## Letting reports out

// A consumer's task has two copies of an expired set's report until its lease is saved, and no room
// is kept back for those. So when there's little left, only a few such sets are taken at a time.
const room_for_many_reports = 16 << 20
const max_reports_when_short = 4

pub shared port ReportTurns = semaphore.Semaphore

pub fn report_turns() -> semaphore.Semaphore { semaphore.Semaphore.new(max_reports_when_short) }

pub fn with_room_for_report<T, E>(lease: fn() -> T fails E) -> T {
  if config.has_memory_for_growth(room_for_many_reports) { return lease() }
  semaphore.with_permit(ReportTurns, () => lease())
}
