// Handles one connection. A request is answered only once its change is on disk.
import error
import net
import server/config
import server/listener
import ./amending
import ./assembly
import ./consumers
import ./lines
import ./memory
import ./part { Submission }
import ./protocol { NotJson }
import ./putting
import ./queues { Take }
import ./recipe { Recipe }
import ./refusal { Refusal, no_room }
import ./sending
import ./sign_in
import ./state { State, database }
import ./storage
import ./versions
import ./waiting { Waiter }

const max_held_back_bytes = 4 << 10

pub fn options() -> listener.Options {
  listener.Options {
    max_connections: memory.max_connections(),
    idle_timeout: 10m,
    request_read_timeout: 30s,
    shutdown_timeout: 4s,
    files_per_connection: 0,
    memory_per_connection: memory.room_per_connection,
  }
}

pub fn handle_connection(
  edit connection: listener.Connection,
  tokens: config.Tokens?,
  quota: Size,
) {
  if tokens is some(accepted) {
    sign_in.check_first_line(edit connection, accepted) catch Refusal(refusal) {
      return connection.send("{protocol.refused(refusal)}\n")
    }

    connection.send("{protocol.ok}\n")
  }

  connection.evict_when_full = :never  // Only a client that hasn't signed in can lose its place.

  var waiter = Waiter(), held_back = 0
  loop {
    connection.mark_idle()  // A shutdown doesn't wait for a connection that is between requests.
    reply = respond(edit connection, edit waiter, quota) catch e {
      match e {
        // The client's later lines mustn't run as requests.
        NotJson(_) => return connection.send(refusal_line(:bad_request, "the line isn't JSON"))
        Refusal(refusal) => protocol.refused(refusal)
        error.Error(failure) => protocol.refused(storage.refusal_for(failure))
        listener.EndReason(reason) => fail reason
      }
    }

    connection.send("{reply}\n")

    // The listener would hold back 64 KB of replies to a client that sends without waiting.
    held_back += reply.size
    if held_back > max_held_back_bytes {
      connection.flush()
      held_back = 0
    }
  }
}

// Reads a request, and returns its reply, or what's left of that to send.
fn respond(edit connection: listener.Connection, edit waiter: Waiter, quota: Size) -> Text {
  match lines.with_next(edit connection, incoming => carry_out(incoming, quota)) {
    :done(reply) => reply
    :to_take(wanted) => {
      parcel = consumers.take_or_wait(edit connection, edit waiter, wanted)
        else return protocol.no_delivery
      sending.stream_delivery(edit connection, parcel, wanted.queue)
    }
  }
}

// A take may last for hours, so it only begins once its line's room has been given back.
type Progress = done(Text) | to_take(Take)

fn carry_out(incoming: lines.Incoming, quota: Size) -> Progress {
  request = match incoming {
    :request(request) => request
    :repeat(answer) => return :done(protocol.placed(answer))
  }

  reply: Text = match request {
    :declare(declaration) => {
      recipe = declaration.to_recipe()
      save_recipe(recipe, state => versions.declare(edit state, declaration.recipe, recipe))
      protocol.ok
    }
    :revise(revision) => {
      declaration = revision.declaration.value
      recipe = Recipe { ..declaration.to_recipe(), version: revision.version }
      save_recipe(recipe, state => versions.revise(edit state, declaration.recipe, recipe))
      protocol.ok
    }
    :put(submission) => protocol.placed(save_part(submission, quota))
    :amend(amendment) => protocol.placed(save_amendment(amendment, quota))
    :take_next(wanted) => return :to_take(wanted)
    :ack(ack) => {
      consumers.settle(
        ack.receipt,
        (state, tx) => queues.acknowledge(edit state, edit tx, ack.receipt),
      )
      protocol.ok
    }
    :nack(nack) => {
      consumers.settle(nack.receipt, (state, tx) => queues.give_back(edit state, edit tx, nack))
      protocol.ok
    }
    :extend(extension) => {
      consumers.settle(
        extension.receipt,
        (state, tx) => queues.extend(edit state, edit tx, extension),
      )
      protocol.ok
    }
    :stats(stats) => protocol.counted(queues.backlog(database.state(), stats.recipe))
  }

  :done(reply)
}

// `save` returns false for a repeat, which needs no room.
fn save_recipe(recipe: Recipe, save: fn(edit State) -> Bool fails Refusal) {
  memory.with_room(memory.report_size(recipe), 0, has_room => storage.save((state, _) => {
    is_new = save(edit state)
    if is_new and not has_room { fail no_room() }
  }))
}

fn save_part(submission: Submission, quota: Size) -> assembly.Answer {
  (bytes, working) = (memory.room_for(submission), memory.room_to_link(submission) else 0)
  memory.with_room(bytes, working, has_room => storage.save((state, tx) => {
    // To join sets and then undo that would take the very memory that's missing.
    if not has_room and working > 0 and not state.parts.has(submission.key()) {
      assembly.check_fits_a_version(state, submission, state.recipe(submission.recipe))
      fail no_room()
    }

    answer = putting.add_part(edit state, edit tx, submission, quota)
    if not has_room and not answer.is_duplicate { fail no_room() }
    answer
  }))
}

// An amendment links no sets, but needs room for all of its part, since the old content stays until
// it's saved. It's judged before its room is, since `full` tells a producer to send it again.
fn save_amendment(amendment: Submission, quota: Size) -> assembly.Answer {
  memory.with_room(memory.room_for(amendment), 0, has_room => storage.save((state, tx) => {
    answer = amending.amend_part(edit state, amendment, quota, tx.now)
    if not has_room and not answer.is_duplicate { fail no_room() }
    answer
  }))
}

fn refusal_line(code: refusal.Code, message: Str) -> Text {
  "{protocol.refused(Refusal(code, message))}\n"
}

// The listener calls this whenever a connection ends, unless handle_connection returned normally.
pub fn send_goodbye(socket: net.Conn, reason: listener.EndReason) {
  line = match reason {
    :full => refusal_line(:full, "the server has no room for this connection")
    :too_long => refusal_line(:too_large, "the line is too long")
    :draining | :idle | :stopped(_) | :closed | :aborted => return
  }

  _ = Net.write(socket, line)
}
