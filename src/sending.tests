// Large deliveries, against the real main.
import json
import server/scenarios { wait, write_bytes }
import ./client {
  ack, header, header_and_lines, nothing, ok, part_names, put, send, stat, take_request,
  with_member, with_server,
}

with scenarios

fn put_large_order() {
  expect put(header("1", ["k"], 4)) == "held"
  for id in 1..=4 {
    body = json.quote("{id}".repeat(200_000))
    expect put(with_member(client.part("line", "{id}", ["k"]), `"body":` + body)) == "held"
  }

  expect put(client.part("payment", "1", ["k"])) == "complete"
}

test "a slow consumer gets all of a bundle, unless another acknowledges it first" {
  with_server(() => {
    // This consumer reads nothing more for now, so the server stalls partway through its reply.
    request = with_member(take_request("bundles"), `"wait_ms":60000`)
    expect write_bytes("slow", "{request}\n", 1s).bytes() == ""
    put_large_order()
    wait(31s)

    second = client.take_from("bundles")
    expect part_names(second) == "header/1 line/1 line/2 line/3 line/4 payment/1"
    for id in 1..=4 { expect second.contains(json.quote("{id}".repeat(200_000))) }

    is_acknowledged = each(false, true)
    if is_acknowledged { expect ack(second) == ok }
    reply = write_bytes("slow", "", 5s)
    first = reply.bytes().utf8_lossy()
    if is_acknowledged {
      expect reply.is_closed() and not first.contains("\n")
    } else {
      expect client.delivered(first, "parts") == client.delivered(second, "parts")
    }
  })
}

// slow/stalled_consumer.py does this on a real clock.
test "a consumer that reads nothing is reset after a minute, and keeps its lease" {
  set_time_limit(120s)
  (silence, is_reset) = each((55s, false), (65s, true))
  with_server(header_and_lines, () => {
    request = with_member(take_request("bundles"), `"lease_ms":600000,"wait_ms":600000`)
    expect send("stalled", request, 1s) == ""

    body = json.quote("x".repeat(1_000_000))
    for id in 0..16 {
      expect put(client.with_body(client.part("line", "{id}", ["k"]), body)) == "held"
    }

    expect put(header("h", ["k"], 16)) == "complete"
    wait(silence)

    reply = write_bytes("stalled", "", 5s)
    expect reply.is_closed() == is_reset and reply.bytes().ends_with("\n") != is_reset
    expect client.take_from("bundles") == nothing and stat("bundles") == "1"
  })
}

fn member_names(reply: Str) -> Text {
  document = json.parse(reply) catch _ { return reply }
  :object(members) = document.at("delivery").value() else return reply
  members.map(member => Text(member.name)).join(" ")
}

test "each queue's deliveries have their own members, and no others" {
  with_server(() => {
    client.put_order("1")
    expect put(client.part("line", "1", ["1"])) == "late"
    expect put(header("2", ["2"], 0)) == "held"
    wait(61s)

    common = "set receipt attempt closed_at"
    expect member_names(client.take_from("bundles")) == "{common} version parts"
    expect member_names(client.take_from("expired")) == "{common} version missing surplus parts"
    expect member_names(client.take_from("late")) == "{common} late_for parts"
  })
}

test "keys and a body come out whole, wherever the pieces end" {
  with_server(() => {
    keys = List.filled_by(each(15, 16, 17, 400), index => "{index}".pad_start(100, '0'))
    body = json.quote("a€😀".repeat(3_000))
    line = client.with_body(client.part("line", "1", keys.map(key => key[..])), body)
    expect put(line) == "held"
    wait(61s)

    parts = client.delivered(client.take_from("expired"), "parts")
    expect parts.starts_with(
      `[{"kind":"line","id":"1","keys":` + json.encode(keys) + `,"counts":{},`
    )
    expect parts.ends_with(`,"body":` + body + "}]")
  })
}
