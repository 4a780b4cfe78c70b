// Consumers that wait, against the real main.
import tasks
import server/scenarios { checkpoint, close, move_clock, send_sigterm, wait }
import ./client {
  Rules, declaration, declare, delivered, header, nothing, ok, order, part, part_names, put,
  put_order, receive, send, take_from, take_request, with_member, with_server,
}
import ./state { Queue }

with scenarios

fn waiting_request(queue: Str) -> Text { with_member(take_request(queue), `"wait_ms":100000`) }

test "a waiting consumer gets a bundle as soon as it's complete" {
  with_server(() => {
    expect put(header("1", ["k"], 0)) == "held"
    expect send("a", waiting_request("bundles"), 5s) == ""
    expect put(part("payment", "1", ["k"])) == "complete"
    expect part_names(receive("a", 10ms)) == "header/1 payment/1"
  })
}

test "a waiting consumer gets a set when it expires" {
  with_server(() => {
    expect put(header("1", ["k"], 0)) == "held"
    expect send("a", waiting_request("expired"), 59s) == ""
    expect part_names(receive("a", 1s)) == "header/1"
  })
}

test "a waiting consumer gets a bundle when another's lease runs out" {
  with_server(() => {
    put_order("1")
    _ = take_from("bundles")
    expect send("a", waiting_request("bundles"), 29_500ms) == ""
    expect delivered(receive("a", 500ms), "attempt") == "2"
  })
}

test "a wait ends with nothing, and doesn't hold up earlier replies" {
  with_server(() => {
    expect send("a", "{declaration(order)}\n{waiting_request("bundles")}", 1s) == ok
    expect receive("a", 99s) == ""
    expect receive("a", 2s) == nothing
  })
}

test "a consumer that leaves while it waits takes nothing" {
  with_server(() => {
    expect send("a", waiting_request("bundles"), 1s) == ""
    close("a")
    put_order("1")
    expect delivered(take_from("bundles"), "attempt") == "1"
  })
}

test "one bundle goes to one of several waiting consumers, and the others go on waiting" {
  with_server(() => {
    for i in 0..3 { expect send("c{i}", waiting_request("bundles"), 10ms) == "" }

    replies = simulate(only: [], () => {
      put_order("1")
      tasks.map_index(3, i => part_names(receive("c{i}", 2s)))
    })

    expect replies.sorted() == ["", "", "header/1 payment/1"]
  })
}

test "a shutdown answers a waiting consumer" {
  with_server(() => {
    expect send("a", waiting_request("bundles"), 1s) == ""
    since = checkpoint()
    send_sigterm()
    expect receive("a", 1s) == nothing
    expect since.exit_codes() == [0]
  })
}

test "a consumer that leaves with two requests waiting takes nothing" {
  with_server(() => {
    request = waiting_request("bundles")
    expect send("a", "{request}\n{request}", 1s) == ""
    close("a")
    wait(2s)
    put_order("1")
    expect delivered(take_from("bundles"), "attempt") == "1"
  })
}

type Seconds = Int where 0 <= it <= 8
data Ask { queue: Queue, wait: Seconds }

test "whatever a consumer had asked for when it left, later sets go to those that stayed" (
  asks: [Ask; 4],
  stay: Seconds,
) {
  with_server(() => {
    requests =
      asks.map(ask => with_member(take_request(ask.queue.name), `"wait_ms":` + "{ask.wait * 1000}"))
    declare(Rules { ..order, timeout_ms: 1_000 })
    _ = send("a", requests.join("\n"), 10ms)
    wait(Duration.from_seconds(stay))
    close("a")

    put_order("1")
    expect put(part("line", "1", ["1"])) == "late"
    expect put(part("line", "2", ["2"])) == "held"
    wait(2s)
    for queue in Queue.all { expect delivered(take_from(queue.name), "attempt") == "1" }
  })
}

test "a waiting consumer gets a bundle that's completed just after the clock is set back" {
  with_server(() => {
    expect put(header("1", ["k"], 0)) == "held"
    expect send("a", waiting_request("bundles"), 1s) == ""
    move_clock(-50s)  // The store's time stands still until the clock has caught up.
    expect put(part("payment", "1", ["k"])) == "complete"
    expect part_names(receive("a", 10ms)) == "header/1 payment/1"
  })
}
