fn need(name: Name, quantity: recipe.Quantity) -> Need {
  Need { name, kinds: [name], quantity, or_more: false }
}

fn order() -> Recipe {
  funding = Need {
    name: "funding",
    kinds: ["payment", "approval"],
    quantity: :fixed(1),
    or_more: true,
  }

  Recipe {
    needs: [need("header", :fixed(1)), need("line", :announced_by("header")), funding],
    timeout_ms: 1,
  }
}

// A manifest says how many pallets there are, and each pallet how many boxes it has.
fn shipment() -> Recipe {
  Recipe {
    needs: [
      need("manifest", :fixed(1)),
      need("pallet", :announced_by("manifest")),
      need("box", :announced_by("pallet")),
    ],
    timeout_ms: 1,
  }
}

fn plain(kind: Name) -> Contribution { Contribution { kind, counts: Map() } }

fn announcing(kind: Name, need_name: Name, count: Count) -> Contribution {
  Contribution { kind, counts: Map.of_pairs([(need_name, count)]) }
}

fn header(lines: Count) -> Contribution { announcing("header", "line", lines) }

// Adds the parts one at a time, as the server does.
fn tally_of(recipe: Recipe, parts: [Contribution]) -> Tally {
  var tally = Tally.of(recipe, [])
  for part in parts { tally = tally.plus(Tally.of(recipe, [part])) }
  tally
}

fn completes(recipe: Recipe, parts: [Contribution]) -> Bool {
  tally_of(recipe, parts).is_complete(recipe)
}

test "an order needs its header, every line, and a payment or an approval" {
  line = plain("line")
  funding = plain(each("payment", "approval"))
  expect completes(order(), [line, funding, line, header(2)])
  expect not completes(order(), [line, funding, header(2)])
  expect not completes(order(), [line, line, header(2)])
  expect not completes(order(), [funding])
}

test "a header may announce no lines" { expect completes(order(), [header(0), plain("payment")]) }

test "extra parts are only allowed by or_more" {
  expect completes(order(), [header(0), plain("payment"), plain("approval")])
  expect not completes(order(), [header(0), plain("payment"), plain("line")])
  expect not completes(order(), [header(0), header(0), plain("payment")])
}

test "counts from several parts add up" {
  manifest = announcing("manifest", "pallet", 2)
  pallet = announcing("pallet", "box", 1)
  expect not completes(shipment(), [manifest, pallet, plain("box")])
  expect not completes(shipment(), [manifest, pallet, pallet, plain("box")])
  expect completes(shipment(), [manifest, pallet, pallet, plain("box"), plain("box")])
}
