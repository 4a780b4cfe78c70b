// Reads a request's line. A connection's own room only covers a short one, and a crowd of producers
// with long ones mustn't take the room that consumers need.
import server/listener
import ./memory
import ./protocol { max_line_size }
import ./refusal

pub const max_short_size = 4 << 10

// Passes the next line to `handle`, and keeps room for it until that returns.
pub fn with_next<T: Owned, E>(
  edit connection: listener.Connection,
  handle: fn([u8]) -> T fails E,
) -> T {
  line = connection.read_line(max_short_size) catch :too_long {
    return with_long_line(edit connection, handle)
  }

  handle(line)
}

// A line's size isn't known until it ends, so this borrows more as more of it arrives.
fn with_long_line<T: Owned, E>(
  edit connection: listener.Connection,
  handle: fn([u8]) -> T fails E,
) -> T {
  connection.flush()  // The replies to earlier requests mustn't wait for this one's turn.
  var size: Size = max_short_size, loans = List<memory.Hold>()
  while size < max_line_size {
    more = min(3 * size, max_line_size - size)
    loans.push(memory.borrow(memory.room_for_line(more)) else break)
    size += more
    line = connection.read_line(size) catch :too_long { continue }
    return handle(line)
  }

  memory.in_turn_for_line(() => handle(read_if_it_fits(edit connection)))
}

fn read_if_it_fits(edit connection: listener.Connection) -> List<u8> {
  longest = max(memory.longest_line_that_fits(), max_short_size)
  connection.read_line(longest) catch :too_long {
    if longest == max_line_size { fail listener.EndReason.too_long }
    connection.skip_line()
    fail refusal.no_room()
  }
}
