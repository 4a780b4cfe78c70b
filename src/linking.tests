// Memory keeps room for the parts that are expected to move, so those have to be the ones that do.
import json
import random
import server/saved_state { Tx }
import ./client { Rules }
import ./putting
import ./recipe { Declaration }

// A set is released by its sixth line, so later ones are late.
fn with_recipe() -> State {
  rules = Rules { timeout_ms: 1, needs: [`{"name":"line","count":6}`] }
  var tables = State {}
  tables.recipes.put("order", json.decode<Declaration>(client.declaration(rules)).to_recipe())
  tables
}

fn line(id: Int, keys: [Text]) -> Submission {
  json.decode<Submission>(client.part("line", "{id}", keys))
}

// Puts a part, and returns the sets that lost parts.
fn sets_moved_by(edit tables: State, edit tx: Tx, submission: Submission) -> Set<SetId> {
  before = copy tables
  _ = putting.add_part(edit tables, edit tx, submission, 1 << 30) catch _ { return Set() }
  Set.of(before.parts.all().keys().filter_map(key => {
    was = before.parts.get(key)?.set
    if tables.parts.get(key)?.set == was { none } else { was }
  }))
}

test "the sets that are expected to move are those that do" {
  var counts = Set<Int>()
  for seed in 0..30 {
    var rng = random.new(seed), tables = with_recipe(), tx = saved_state.fake_tx("", Moment.epoch())
    for _ in 0..25 {
      submission = line(rng.below(40), List.filled_by(1 + rng.below(3), _ => "{rng.below(30)}"))
      expected = sets_to_move(tables, submission)
      expect sets_moved_by(edit tables, edit tx, submission) == Set.of(expected)
      counts.add(expected.size)
    }
  }

  // Otherwise the two could agree just because nothing is ever linked.
  expect counts == Set.of([0, 1, 2])
}

test "the largest set stays, and none moves if together they would be too large" {
  var tables = with_recipe(), tx = saved_state.fake_tx("", Moment.epoch())
  for id, key in ["small", "large", "large"] {
    _ = sets_moved_by(edit tables, edit tx, line(id, [key]))
  }

  small = tables.set_with_key("order", "small") else panic("no such set")
  link = line(3, ["small", "large"])
  expect sets_to_move(tables, link) == [small]

  expect tables.open_sets.update(small, set => { set.weight = 16 << 20 })
  expect sets_to_move(tables, link) == []
}
