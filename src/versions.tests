// Changing a recipe, against the real main.
import server/scenarios { move_clock, start, wait }
import ./client {
  ack, delivered, header, ok, order_recipe, part, part_names, put, put_order, send, take_from,
  versions_in_use, with_server,
}
import ./main

with scenarios

test "a change by declare takes the next number, and a closed set keeps its own" {
  with_server(() => {
    put_order("1")
    for _ in 0..2 {
      expect send("admin", order_recipe.replace("60000", "5000")) == ok
    }

    expect put(header("2", ["2"], 0)) == "held"
    expect versions_in_use() == `[{"version":2,"open":1}]`

    wait(6s)
    expect put(part("line", "1", ["1"])) == "late"
    expect delivered(take_from("bundles"), "version") == "1"
    expect delivered(take_from("expired"), "version") == "2"
    late = take_from("late")
    expect part_names(late) == "line/1" and not late.contains("version")
  })
}

// The last build without versions saved this, with an order recipe whose sets have ten minutes. It
// has a bundle, and an open set with only a header, whose key is "a" and which announces no lines.
const old_journal: [u8] = embed "../test/before_versions.journal"
const old_journal_saved_at = 1_799_230_942_000

test "data that was saved before there were versions is all version 1" {
  files: List<(Str, [u8])> = [("data/state.1", old_journal)]
  scenarios.run(
    main.main,
    autostart: false,
    settings: ["--listen", "127.0.0.1:8090"],
    files: files,
    () => {
      move_clock(Moment.from_ms(old_journal_saved_at) - Clock.now())
      start([])
      expect versions_in_use() == `[{"version":1,"open":1}]`
      first = take_from("bundles")
      expect delivered(first, "version") == "1" and ack(first) == ok

      expect put(part("approval", "2", ["a"])) == "complete"
      second = take_from("bundles")
      expect delivered(second, "version") == "1" and part_names(second) == "approval/2 header/2"
    },
  )
}
