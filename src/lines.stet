// Reads the next request. A connection's own room only covers a short line, and a crowd of
// producers with long ones mustn't take the room that consumers need. So a long line:
// 1. borrows room as it arrives, or else waits for its turn at the room that's kept back for one
// 2. is skipped, and refused as `full`, if even that room isn't there
// 3. is checked apart from its connection, which survives if memory runs out
// 4. is refused as `full` if it does run out, unless it only repeats a stored part.
import json
import server/listener
import server/slots
import ./assembly { Answer }
import ./memory
import ./protocol { Request, max_line_size }
import ./refusal { Refusal, no_room }
import ./state { database }

const max_short_size = 4 << 10

// Growing by this much takes a line from the short size to the longest in four loans.
const growth_per_loan = 4

pub type Incoming =
  | request(Request)
  | repeat(Answer)  // There was no memory to check the line, but a stored part says the same.

// Passes the next request to `handle`, and keeps room for its line until that returns.
pub fn with_next<T: Owned, E>(
  edit connection: listener.Connection,
  handle: fn(Incoming) -> T fails E,
) -> T {
  short_line = connection.read_line(max_short_size) catch :too_long {
    return with_long_line(edit connection, line => handle(parse_long_line(line)))
  }

  handle(:request(protocol.parse(short_line)))
}

// ## Reading a long line

// A line's size isn't known until it ends, so this borrows more as more of it arrives.
fn with_long_line<T: Owned, E>(
  edit connection: listener.Connection,
  handle: fn([u8]) -> T fails E,
) -> T {
  connection.flush()  // The replies to earlier requests mustn't wait for this one's turn.
  var size: Size = max_short_size, loans = List<memory.Hold>()
  while size < max_line_size {
    next_size = min(size * growth_per_loan, max_line_size)
    loans.push(memory.borrow(memory.room_for_line(next_size - size)) else break)
    size = next_size
    line = connection.read_line(size) catch :too_long { continue }
    return handle(line)
  }

  // Lines take their turns apart from changes, since a producer may be slow to send one.
  slots.run_when_free("lines", () => 1, forever, f: () => handle(read_if_it_fits(edit connection)))
    else fail listener.EndReason.aborted
}

fn read_if_it_fits(edit connection: listener.Connection) -> List<u8> {
  longest = max(memory.longest_line_that_fits(), max_short_size)
  connection.read_line(longest) catch :too_long {
    if longest == max_line_size { fail listener.EndReason.too_long }
    connection.skip_line()
    fail no_room()
  }
}

// ## Checking a long line

// A line of many small values takes over ten times its size to check, which is more than it has
// room for.
fn parse_long_line(line: [u8]) -> Incoming {
  request = memory.contained(() => protocol.parse(line)) catch Refusal { code: :full, .. } {
    return :repeat(memory.contained(() => recognize_repeat(line)))
  }

  :request(request)
}

// This takes little memory, since it checks only the syntax of the body. One that's the same as a
// stored one has had its other checks already.
fn recognize_repeat(line: [u8]) -> Answer {
  request = json.decode<Request>(line) catch _ { fail no_room() }
  :put(submission) | :amend(submission) = request else fail no_room()
  assembly.answer_to_repeat(database.state(), submission) else fail no_room()
}
