// These run many times, each with a different fault inside `simulate`: a crash, a power loss, a
// full disk or a failed sync, at each write in turn.
import tasks
import server/scenarios { close, move_clock, power_loss, start, wait }
import ./client {
  Rules, ack, amendment, declare, delivered, field, header, header_need, line_need, nothing, ok,
  order, part, part_names, put, put_order, revision, send, take_from, take_request, versions_in_use,
  with_body, with_member, with_server,
}

with scenarios

// After a disk fault, the simulation waits a minute, so a set needs longer than that.
const lasting_order = Rules { ..order, timeout_ms: 3_600_000 }

test "whatever fails during a merge, producers that retry get one whole bundle" {
  with_server(() => {
    declare(lasting_order)
    expect put(part("line", "1", ["a"])) == "held"
    requests = [part("payment", "1", ["b"]), header("1", ["a", "b"], 1)]
    first_replies = simulate(() => tasks.map_index(2, i => send("first-{i}", requests[i])))

    for i, request in requests {
      retry = send("retry", request)
      expect retry.starts_with(`{"ok":true`)

      // A part that was confirmed has been kept.
      if first_replies[i].starts_with(`{"ok":true`) { expect retry.contains(`"duplicate":true`) }
    }

    power_loss()
    start([])
    wait(2h, jumps: 2)
    expect part_names(take_from("bundles")) == "header/1 line/1 payment/1"
    for queue in ["bundles", "expired", "late"] { expect take_from(queue) == nothing }
  })
}

test "whatever fails, a bundle comes back the same until it's acknowledged, and never afterward" {
  with_server(() => {
    put_order("1")
    first = send("consumer", with_member(take_request("bundles"), `"lease_ms":3600000`))
    reply = simulate(() => ack(first))

    power_loss()
    start([])
    expect send("other", take_request("bundles")) == nothing  // The lease is still running.
    move_clock(1h)
    second = send("other", take_request("bundles"))
    if reply == ok { expect second == nothing }
    if second != nothing {
      expect delivered(second, "parts") == delivered(first, "parts")
    }
  })
}

test "whatever fails at the deadline, the last part is in a bundle or is late, and not both" {
  with_server(() => {
    last = part("payment", "1", ["k"])
    expect put(header("1", ["k"], 0)) == "held"
    wait(59_800ms)
    simulate(() => {
      _ = send("first", last)
      wait(1s)
    })

    status = field(send("retry", last), "status")
    contents = ["bundles", "expired", "late"].map(queue => part_names(take_from(queue)))
    expect (status, contents) == ("complete", ["header/1 payment/1", nothing, nothing])
      or (status, contents) == ("late", [nothing, "header/1", "payment/1"])
  })
}

test "whatever fails during a revision and a merge across it, the old order keeps its version" {
  with_server(() => {
    vouchers = `{"name":"funding","kinds":["payment","voucher"],"or_more":true}`
    no_approvals = Rules { ..lasting_order, needs: [header_need, line_need, vouchers] }
    declare(lasting_order)
    expect put(part("line", "1", ["a"])) == "held"

    // Either may be saved first, so the approval's set may begin under either version.
    requests = [revision(no_approvals, 3), part("approval", "1", ["b"])]
    link = header("1", ["a", "b"], 1)
    first_replies = simulate(() => {
      replies = tasks.map_index(2, i => send("first-{i}", requests[i]))
      if replies[1].contains("held") { _ = send("first-link", link) }
      replies
    })

    // A revision that was confirmed has been kept.
    power_loss()
    start([])
    close("admin")
    if first_replies[0] == ok { expect versions_in_use().contains(`"version":3`) }
    for request in requests[..] + [link] { expect send("retry", request).starts_with(`{"ok":true`) }

    bundle = take_from("bundles")
    expect part_names(bundle) == "approval/1 header/1 line/1"
      and delivered(bundle, "version") == "2"
    expect versions_in_use() == `[{"version":3,"open":0}]`
  })
}

test "whatever fails during an amendment, the part is all old or all new, and new if confirmed" {
  with_server(() => {
    declare(lasting_order)
    expect put(with_body(header("1", ["k"], 1), `"wrong"`)) == "held"
    expect put(part("payment", "1", ["k"])) == "held"

    // One of these may be told that it's a duplicate, which confirms the amendment too.
    request = amendment(with_body(header("1", ["k"], 0), `"right"`))
    replies = simulate(() => tasks.map_index(2, i => send("first-{i}", request)))

    power_loss()
    start([])
    wait(2h, jumps: 2)
    (bundle, expired) = (take_from("bundles"), take_from("expired"))
    if bundle == nothing {
      expect not replies.any(reply => reply.starts_with(`{"ok":true`))
      expect part_names(expired) == "header/1 payment/1"
      expect expired.contains(`{"line":1}`) and expired.contains("wrong")
    } else {
      expect expired == nothing and part_names(bundle) == "header/1 payment/1"
      expect bundle.contains(`{"line":0}`) and bundle.contains("right")
    }
  })
}
