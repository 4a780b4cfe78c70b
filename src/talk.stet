// Handles one connection. A request is answered only once its change is on disk.
import error
import net
import server/config
import server/listener
import ./consumers
import ./lines
import ./memory
import ./protocol { NotJson }
import ./refusal { Refusal }
import ./requests
import ./sending { Sender }
import ./sign_in
import ./storage
import ./waiting { Waiter }

pub fn options() -> listener.Options {
  listener.Options {
    max_connections: memory.max_connections(),
    idle_timeout: 10m,
    request_read_timeout: 30s,
    shutdown_timeout: 4s,
    files_per_connection: 0,
    memory_per_connection: memory.room_per_connection,
  }
}

pub fn handle_connection(
  edit connection: listener.Connection,
  tokens: config.Tokens?,
  quota: Size,
) {
  if tokens is some(accepted) {
    sign_in.check_first_line(edit connection, accepted) catch Refusal(refusal) {
      return connection.send("{protocol.refused(refusal)}\n")
    }

    connection.send("{protocol.ok}\n")
  }

  connection.evict_when_full = :never  // Only a client that hasn't signed in can lose its place.

  var waiter = Waiter(), sender = Sender()
  loop {
    connection.mark_idle()  // A shutdown doesn't wait for a connection that is between requests.
    respond(edit connection, edit waiter, edit sender, quota) catch e {
      refused: Refusal = match e {
        // The client's later lines mustn't run as requests.
        NotJson(_) => return connection.send(refusal_line(:bad_request, "the line isn't JSON"))
        Refusal(refusal) => refusal
        error.Error(failure) => storage.refusal_for(failure)
        listener.EndReason(reason) => fail reason
      }

      sender.send(edit connection, protocol.refused(refused))
    }
  }
}

// Reads a request, carries it out and sends its reply. If it's refused, this fails and sends
// nothing.
fn respond(
  edit connection: listener.Connection,
  edit waiter: Waiter,
  edit sender: Sender,
  quota: Size,
) {
  match lines.with_next(edit connection, incoming => requests.handle(incoming, quota)) {
    :reply(reply) => sender.send(edit connection, reply)
    :begin_take(wanted) => match consumers.take_or_wait(edit connection, edit waiter, wanted) {
      some(parcel) => sender.send_delivery(edit connection, parcel, wanted.queue)
      none => sender.send(edit connection, protocol.no_delivery)
    }
  }
}

fn refusal_line(code: refusal.Code, message: Str) -> Text {
  "{protocol.refused(Refusal(code, message))}\n"
}

// The listener calls this whenever a connection ends, unless handle_connection returned normally.
pub fn send_goodbye(socket: net.Conn, reason: listener.EndReason) {
  line = match reason {
    :full => refusal_line(:full, "the server has no room for this connection")
    :too_long => refusal_line(:too_large, "the line is too long")
    :draining | :idle | :stopped(_) | :closed | :aborted => return
  }

  _ = Net.write(socket, line)
}
