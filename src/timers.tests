// What happens as time passes, against the real main.
import server/scenarios { close, kill, move_clock, start, stored_rows, wait }
import ./client {
  Rules, ack, declare, delivered, header, nothing, ok, order, part, part_names, put, put_order,
  take_from, with_server,
}

with scenarios

test "an incomplete set expires at its deadline, with a list of what's missing" {
  with_server(() => {
    expect put(header("1", ["k"], 3)) == "held"
    wait(59s)
    expect put(part("line", "1", ["k"])) == "held"
    expect take_from("expired") == nothing

    wait(2s)
    expect take_from("bundles") == nothing
    expired = take_from("expired")
    expect part_names(expired) == "header/1 line/1"
    expect delivered(expired, "missing")
      == `[{"need":"line","kinds":["line"],"have":1,"needed":3},`
        + `{"need":"funding","kinds":["payment","approval"],"have":0,"needed":1}]`
    expect delivered(expired, "surplus") == "[]"
    expect ack(expired) == ok
  })
}

test "a set with more lines than were announced isn't released" {
  with_server(() => {
    for id in ["1", "2"] { expect put(part("line", id, ["k"])) == "held" }
    expect put(header("1", ["k"], 1)) == "held"
    expect put(part("payment", "1", ["k"])) == "held"
    wait(61s)
    expired = take_from("expired")
    expect delivered(expired, "missing") == "[]"
    expect delivered(expired, "surplus") == `[{"need":"line","kinds":["line"],"have":2,"needed":1}]`
  })
}

test "merged sets expire together, at the earlier deadline" {
  with_server(() => {
    expect put(part("payment", "1", ["old"])) == "held"
    wait(40s)
    for id in ["1", "2"] { expect put(part("line", id, ["new"])) == "held" }
    expect put(part("line", "3", ["new", "old"])) == "held"
    wait(21s)
    expect part_names(take_from("expired")) == "line/1 line/2 line/3 payment/1"
    wait(20s)
    expect take_from("expired") == nothing
  })
}

test "a part can't complete a set after its deadline, even if the timer is behind" {
  with_server(() => {
    expect put(header("1", ["k"], 0)) == "held"
    move_clock(61s)
    expect put(part("payment", "1", ["k"])) == "late"
    expect part_names(take_from("expired")) == "header/1"
  })
}

test "a set whose deadline passes while the server is down expires when it starts" {
  with_server(() => {
    expect put(header("1", ["k"], 0)) == "held"
    kill()
    wait(2m)
    start([])
    wait(1s)
    expect part_names(take_from("expired")) == "header/1"
  })
}

test "a set is remembered for a day after its acknowledgment, and then nothing is left of it" {
  with_server(() => {
    put_order("1")
    close("producer")  // The server would close it for being idle.
    wait(48h, jumps: 2)
    expect ack(take_from("bundles")) == ok
    expect stored_rows("bodies").is_empty()

    wait(1439m, jumps: 2)
    expect put(header("1", ["1"], 0)) == "complete"
    wait(2m)
    for table in ["parts", "open_sets", "closed_sets"] { expect stored_rows(table).is_empty() }
    put_order("1")
  })
}

test "a set that's forgotten in batches is still whole just before its time, and then all goes" {
  with_server(() => {
    // Each line has enough keys to be a batch by itself.
    lines = ["1", "2", "3"].map(id => {
      keys = List.filled_by(500, index => if index == 0 { Text("k") } else { "{id}.{index}" })
      part("line", id, keys.map(key => key[..]))
    })

    declare(Rules { ..order, remember_ms: 10_000 })
    for line in lines { expect put(line) == "held" }
    expect put(header("1", ["k"], 3)) == "held"
    expect put(part("payment", "1", ["k"])) == "complete"
    expect ack(take_from("bundles")) == ok

    wait(9s)
    for line in lines { expect put(line) == "complete" }
    wait(5s)
    for table in ["parts", "closed_sets"] { expect stored_rows(table).is_empty() }
    expect put(lines[2]) == "held"
  })
}

test "a bundle that nobody has had is delivered even if the clock is set back" {
  with_server(() => {
    put_order("1")
    move_clock(-1h)
    expect part_names(take_from("bundles")) == "header/1 payment/1"
  })
}
