fn need(name: Name, quantity: recipe.Quantity) -> Need {
  Need { name, kinds: [name], quantity, or_more: false }
}

fn order() -> Recipe {
  funding = Need {
    name: "funding",
    kinds: ["payment", "approval"],
    quantity: :fixed(1),
    or_more: true,
  }

  Recipe {
    needs: [need("header", :fixed(1)), need("line", :announced_by("header")), funding],
    timeout_ms: 1,
    remember_ms: 1,
  }
}

// A manifest says how many pallets there are, and each pallet how many boxes it has.
fn shipment() -> Recipe {
  Recipe {
    needs: [
      need("manifest", :fixed(1)),
      need("pallet", :announced_by("manifest")),
      need("box", :announced_by("pallet")),
    ],
    timeout_ms: 1,
    remember_ms: 1,
  }
}

fn plain(kind: Name) -> Contribution { Contribution { kind, counts: Map() } }

fn announcing(kind: Name, need_name: Name, count: Count) -> Contribution {
  Contribution { kind, counts: Map.of_pairs([(need_name, count)]) }
}

fn header(lines: Count) -> Contribution { announcing("header", "line", lines) }

// Adds the parts one at a time, as the server does.
fn tally_of(recipe: Recipe, parts: [Contribution]) -> Tally {
  var tally = Tally.of(recipe, [])
  for part in parts { tally = tally.plus(Tally.of(recipe, [part])) }
  tally
}

fn completes(recipe: Recipe, parts: [Contribution]) -> Bool {
  tally_of(recipe, parts).is_complete(recipe)
}

test "an order needs its header, every line, and a payment or an approval" {
  line = plain("line")
  funding = plain(each("payment", "approval"))
  expect completes(order(), [line, funding, line, header(2)])
  expect not completes(order(), [line, funding, header(2)])
  expect not completes(order(), [line, line, header(2)])
  expect not completes(order(), [funding])
}

test "a header may announce no lines" { expect completes(order(), [header(0), plain("payment")]) }

test "extra parts are only allowed by or_more" {
  expect completes(order(), [header(0), plain("payment"), plain("approval")])
  expect not completes(order(), [header(0), plain("payment"), plain("line")])
  expect not completes(order(), [header(0), header(0), plain("payment")])
}

test "counts from several parts add up" {
  manifest = announcing("manifest", "pallet", 2)
  pallet = announcing("pallet", "box", 1)
  expect not completes(shipment(), [manifest, pallet, plain("box")])
  expect not completes(shipment(), [manifest, pallet, pallet, plain("box")])
  expect completes(shipment(), [manifest, pallet, pallet, plain("box"), plain("box")])
}

// Words a shortfall as in "missing line 1/2, surplus header 2/1".
fn lacks(recipe: Recipe, parts: [Contribution]) -> Text {
  shortfall = tally_of(recipe, parts).shortfall(recipe)
  missing = shortfall.missing.map(mismatch => "missing {describe(mismatch)}")
  surplus = shortfall.surplus.map(mismatch => "surplus {describe(mismatch)}")
  (missing + surplus).join(", ")
}

fn describe(mismatch: Mismatch) -> Text {
  needed = if mismatch.needed is some(count) { "{count}" } else { "?" }
  "{mismatch.need} {mismatch.have}/{needed}"
}

test "a shortfall lists each need that has too few parts or too many" {
  line = plain("line")
  expect lacks(order(), [header(3), line]) == "missing line 1/3, missing funding 0/1"
  expect lacks(order(), [header(1), line, line]) == "missing funding 0/1, surplus line 2/1"
  expect lacks(order(), [header(0), header(0), plain("payment"), plain("payment")])
    == "surplus header 2/1"
}

test "a count is unknown until all of its announcers have arrived" {
  expect lacks(order(), [plain("line"), plain("payment")]) == "missing header 0/1, missing line 1/?"
  expect lacks(shipment(), [announcing("pallet", "box", 1), plain("box")])
    == "missing manifest 0/1, missing pallet 1/?, missing box 1/?"
  expect lacks(shipment(), [announcing("manifest", "pallet", 2), announcing("pallet", "box", 1)])
    == "missing pallet 1/2, missing box 0/?"
}

// ## Parts that were written for another version

test "a kind that the recipe doesn't list fills no need, and isn't surplus" {
  expect completes(order(), [header(0), plain("payment"), plain("parcel")])
  expect lacks(order(), [header(0), plain("funding")]) == "missing funding 0/1"
}

test "a count is ignored unless the recipe asks it of that part" {
  stray = announcing(each("payment", "parcel"), each("line", "funding", "box"), 3)
  expect completes(order(), [header(1), plain("line"), plain("approval"), stray])
}

test "a count that wasn't given is unknown, and not 0, even with or_more" {
  var recipe = order()
  recipe.needs[1].or_more = each(false, true)
  lines = each(0, 1)
  parts = List.filled(lines, plain("line")) + [plain("header"), plain("payment")]
  expect not completes(recipe, parts)
  expect lacks(recipe, parts) == "missing line {lines}/?"
}

test "one announcer's count doesn't make up for another's, and what depends on it is unknown too" {
  pallet = announcing("pallet", "box", 1)
  expect lacks(shipment(), [
    announcing("manifest", "pallet", 2),
    pallet,
    plain("pallet"),
    plain("box"),
  ]) == "missing box 1/?"
  expect lacks(shipment(), [plain("manifest"), pallet, plain("box")])
    == "missing pallet 1/?, missing box 1/?"
}

// ## Taking a part out

test "a part that's taken out leaves no trace, whether it gave its count or not" {
  others = [announcing("manifest", "pallet", 3), announcing("pallet", "box", 2), plain("pallet")]
  gone = each(announcing("pallet", "box", 5), plain("pallet"), plain("box"), header(1))
  expect tally_of(shipment(), [gone] + others[..]).minus(Tally.of(shipment(), [gone]))
    == Tally.of(shipment(), others)
}
