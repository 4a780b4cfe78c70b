fn declare(needs: Str) -> Recipe {
  json.decode_strict<Declaration>(`{"recipe":"r","timeout_ms":5,"needs":[` + needs + "]}")
    .to_recipe()
}

fn complaint(needs: Str) -> Text {
  _ = declare(needs) catch Refusal(refusal) { return refusal.message }
  "accepted"
}

test "a need takes one part of its own name, unless it says otherwise" {
  recipe = declare(`{"name":"a"},{"name":"b","kinds":["x","y"],"count_from":"a","or_more":true}`)
  expect recipe.needs == [
    Need { name: "a", kinds: ["a"], quantity: :fixed(1), or_more: false },
    Need { name: "b", kinds: ["x", "y"], quantity: :announced_by("a"), or_more: true },
  ]
}

test "an ambiguous recipe is refused" {
  expect complaint(`{"name":"a"},{"name":"a","kinds":["b"]}`) == "two needs are named a"
  expect complaint(`{"name":"a"},{"name":"b","kinds":["a"]}`) == "the kind a is listed twice"
  expect complaint(`{"name":"a","kinds":["x","x"]}`) == "the kind x is listed twice"
  expect complaint(`{"name":"a"},{"name":"b","count":1,"count_from":"a"}`)
    == "b has both count and count_from"
}

test "a recipe that no set could satisfy is refused" {
  expect complaint("") == "a recipe has 1 to 64 needs"
  expect complaint(`{"name":"a","kinds":[]}`) == "a must have 1 to 16 kinds"
  expect complaint(`{"name":"a","count":0}`) == "the count of a must be at least 1"
  expect complaint(`{"name":"a","count":10000}`) == "accepted"
  expect complaint(`{"name":"a","count":10000},{"name":"b"}`)
    == "a set can have at most 10000 parts"
}

test "a count can only come from an earlier need" {
  needs = each(`{"name":"a","count_from":"a"}`, `{"name":"a","count_from":"b"},{"name":"b"}`)
  expect complaint(needs) == "the count_from of a must name an earlier need"
}
