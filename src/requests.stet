// Hands each request to the code that carries it out.
import ./admission
import ./consumers
import ./lines { Incoming }
import ./protocol { Request }
import ./queues { Take }
import ./state { database }

// A take may last for hours, so it only begins once its line's room has been given back.
pub type NextStep = reply(Text) | begin_take(Take)

pub fn handle(incoming: Incoming, quota: Size) -> NextStep {
  match incoming {
    :request(request) => carry_out(request, quota)
    :repeat(answer) => :reply(protocol.placed(answer))
  }
}

fn carry_out(request: Request, quota: Size) -> NextStep {
  match request {
    :put(submission) => return :reply(protocol.placed(admission.put(submission, quota)))
    :amend(amendment) => return :reply(protocol.placed(admission.amend(amendment, quota)))
    :stats(stats) => return :reply(protocol.counted(queues.backlog(database.state(), stats.recipe)))
    :take_next(wanted) => return :begin_take(wanted)

    // The rest have nothing to tell but that they succeeded.
    :declare(declaration) => admission.declare(declaration)
    :revise(revision) => admission.revise(revision)
    :ack(ack) => consumers.acknowledge(ack.receipt)
    :nack(nack) => consumers.give_back(nack)
    :extend(extension) => consumers.extend(extension)
  }

  :reply(protocol.ok)
}
