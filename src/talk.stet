// Handles one connection. A request is answered only once its change is on disk.
import error
import net
import server/config
import server/listener
import ./admission
import ./consumers
import ./lines
import ./memory
import ./protocol { NotJson }
import ./queues { Take }
import ./refusal { Refusal }
import ./sending
import ./sign_in
import ./state { database }
import ./storage
import ./waiting { Waiter }

const max_held_back_bytes = 4 << 10

pub fn options() -> listener.Options {
  listener.Options {
    max_connections: memory.max_connections(),
    idle_timeout: 10m,
    request_read_timeout: 30s,
    shutdown_timeout: 4s,
    files_per_connection: 0,
    memory_per_connection: memory.room_per_connection,
  }
}

pub fn handle_connection(
  edit connection: listener.Connection,
  tokens: config.Tokens?,
  quota: Size,
) {
  if tokens is some(accepted) {
    sign_in.check_first_line(edit connection, accepted) catch Refusal(refusal) {
      return connection.send("{protocol.refused(refusal)}\n")
    }

    connection.send("{protocol.ok}\n")
  }

  connection.evict_when_full = :never  // Only a client that hasn't signed in can lose its place.

  var waiter = Waiter(), held_back = 0
  loop {
    connection.mark_idle()  // A shutdown doesn't wait for a connection that is between requests.
    reply = respond(edit connection, edit waiter, quota) catch e {
      match e {
        // The client's later lines mustn't run as requests.
        NotJson(_) => return connection.send(refusal_line(:bad_request, "the line isn't JSON"))
        Refusal(refusal) => protocol.refused(refusal)
        error.Error(failure) => protocol.refused(storage.refusal_for(failure))
        listener.EndReason(reason) => fail reason
      }
    }

    connection.send("{reply}\n")

    // The listener would hold back 64 KB of replies to a client that sends without waiting.
    held_back += reply.size
    if held_back > max_held_back_bytes {
      connection.flush()
      held_back = 0
    }
  }
}

// Reads a request, and returns its reply, or what's left of that to send.
fn respond(edit connection: listener.Connection, edit waiter: Waiter, quota: Size) -> Text {
  match lines.with_next(edit connection, incoming => carry_out(incoming, quota)) {
    :done(reply) => reply
    :to_take(wanted) => {
      parcel = consumers.take_or_wait(edit connection, edit waiter, wanted)
        else return protocol.no_delivery
      sending.stream_delivery(edit connection, parcel, wanted.queue)
    }
  }
}

// A take may last for hours, so it only begins once its line's room has been given back.
type Progress = done(Text) | to_take(Take)

fn carry_out(incoming: lines.Incoming, quota: Size) -> Progress {
  request = match incoming {
    :request(request) => request
    :repeat(answer) => return :done(protocol.placed(answer))
  }

  reply: Text = match request {
    :declare(declaration) => {
      admission.declare(declaration)
      protocol.ok
    }
    :revise(revision) => {
      admission.revise(revision)
      protocol.ok
    }
    :put(submission) => protocol.placed(admission.put(submission, quota))
    :amend(amendment) => protocol.placed(admission.amend(amendment, quota))
    :take_next(wanted) => return :to_take(wanted)
    :ack(ack) => {
      consumers.settle(
        ack.receipt,
        (state, tx) => queues.acknowledge(edit state, edit tx, ack.receipt),
      )
      protocol.ok
    }
    :nack(nack) => {
      consumers.settle(nack.receipt, (state, tx) => queues.give_back(edit state, edit tx, nack))
      protocol.ok
    }
    :extend(extension) => {
      consumers.settle(
        extension.receipt,
        (state, tx) => queues.extend(edit state, edit tx, extension),
      )
      protocol.ok
    }
    :stats(stats) => protocol.counted(queues.backlog(database.state(), stats.recipe))
  }

  :done(reply)
}

fn refusal_line(code: refusal.Code, message: Str) -> Text {
  "{protocol.refused(Refusal(code, message))}\n"
}

// The listener calls this whenever a connection ends, unless handle_connection returned normally.
pub fn send_goodbye(socket: net.Conn, reason: listener.EndReason) {
  line = match reason {
    :full => refusal_line(:full, "the server has no room for this connection")
    :too_long => refusal_line(:too_large, "the line is too long")
    :draining | :idle | :stopped(_) | :closed | :aborted => return
  }

  _ = Net.write(socket, line)
}
