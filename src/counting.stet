// Connects the stored parts with the lists that the proofs about a tally speak of. None of this
// runs.
import server/store
import ./part { PartKey }
import ./recipe { Recipe }
import ./state { Part, PartIndexes, SetId }
import ./tally { Contribution, Tally, order_is_ignored, replacing_counts_once, satisfies }

pub type Parts = store.Table<PartKey, Part, store.InMemory, PartIndexes>

// What each part of a set adds to it.
pub spec fn contents(parts: Parts, id: SetId) -> [Contribution] {
  contributions(parts, members(parts, id))
}

// Each of a set's parts, once.
pub spec fn members(parts: Parts, id: SetId) -> [PartKey] {
  opaque

  claim every key: PartKey { result.has(key) == (parts.row(key)?.set == id) }
  claim result.all_distinct(key => key)

  parts.contents().filter((_, part) => part.set == id).keys()
}

pub spec fn contributions(parts: Parts, keys: [PartKey]) -> [Contribution] {
  keys.map(key => contribution(parts, key))
}

pub spec fn contribution(parts: Parts, key: PartKey) -> Contribution {
  Contribution { kind: key.1, counts: parts.row(key)?.counts else Map() }
}

pub proof fn same_keys_are_a_permutation(a: [PartKey], b: [PartKey]) {
  require a.all_distinct(key => key), b.all_distinct(key => key)
  require every key: PartKey { a.has(key) == b.has(key) }
  claim is_permutation(a, b)
}

// A tally of the parts with these keys is a tally of the set that has just those parts.
pub proof fn tally_fits_set(
  recipe: Recipe,
  tally: Tally,
  parts: Parts,
  keys: [PartKey],
  id: SetId,
) {
  require keys.all_distinct(key => key)
  require every key: PartKey { keys.has(key) == (parts.row(key)?.set == id) }
  require tally.describes(recipe, contributions(parts, keys))
  claim tally.describes(recipe, contents(parts, id))

  same_keys_are_a_permutation(keys, members(parts, id))
}

pub spec fn has_same_parts(before: Parts, after: Parts, id: SetId) -> Bool {
  every key: PartKey {
    identical(after.row(key), before.row(key))
      or (before.row(key)?.set != id and after.row(key)?.set != id)
  }
}

// What's true of a set's parts stays true when only other sets' parts change.
pub proof fn set_stays_as_it_was(recipe: Recipe, before: Parts, after: Parts, id: SetId) {
  require has_same_parts(before, after, id)
  claim is_permutation(contents(before, id), contents(after, id))
  claim satisfies(contents(before, id), recipe) == satisfies(contents(after, id), recipe)
  claim every tally: Tally {
    tally.describes(recipe, contents(before, id)) == tally.describes(recipe, contents(after, id))
  }

  same_keys_are_a_permutation(members(before, id), members(after, id))
  map_same(members(before, id), key => contribution(before, key), key => contribution(after, key))
  permutation_map(members(before, id), members(after, id), key => contribution(after, key))
  order_is_ignored(recipe, contents(before, id), contents(after, id))
}

// A part that joins some sets has a tally that counts it and all of theirs.
pub proof fn tally_fits_merger(
  recipe: Recipe,
  tally: Tally,
  before: Parts,
  after: Parts,
  joiner: PartKey,
  keys: [PartKey],
  id: SetId,
) {
  require keys.all_distinct(key => key), not keys.has(joiner)
  require every key: PartKey {
    (key == joiner or keys.has(key)) == (after.row(key)?.set == id)
  }

  require every key in keys {
    identical(contribution(after, key), contribution(before, key))
  }

  require tally.describes(recipe, [contribution(after, joiner)] + contributions(before, keys))
  claim tally.describes(recipe, contents(after, id))

  tally_fits_set(recipe, tally, after, [joiner] + keys, id)
}

// When one part changes, its set's tally only has to count the new content in place of the old.
pub proof fn tally_fits_amendment(
  recipe: Recipe,
  earlier: Tally,
  tally: Tally,
  before: Parts,
  after: Parts,
  amended: PartKey,
  id: SetId,
) {
  require before.row(amended)?.set == id, after.row(amended)?.set == id
  require after.differs_only_at(before, amended)
  require earlier.describes(recipe, contents(before, id))
  require tally.replaces(
    earlier,
    recipe,
    contribution(before, amended),
    contribution(after, amended),
  )
  claim tally.describes(recipe, contents(after, id))

  (was, next) = (contribution(before, amended), contribution(after, amended))
  others = other_members(before, id, amended)
  same_keys_are_a_permutation(members(before, id), [amended] + others)
  permutation_map(members(before, id), [amended] + others, key => contribution(before, key))
  order_is_ignored(recipe, contents(before, id), contributions(before, [amended] + others))
  replacing_counts_once(recipe, earlier, tally, was, next, contributions(before, others))
  tally_fits_merger(recipe, tally, before, after, amended, others, id)
}

spec fn other_members(parts: Parts, id: SetId, member: PartKey) -> [PartKey] {
  opaque

  claim every key: PartKey {
    result.has(key) == (key != member and parts.row(key)?.set == id)
  }

  claim result.all_distinct(key => key)

  members(parts, id).filter(key => key != member)
}

// The parts of some sets, one set after another.
pub spec fn all_members(parts: Parts, sets: [SetId]) -> [PartKey] {
  claim every key: PartKey {
    result.has(key) == (parts.row(key) is some(part) and sets.has(part.set))
  }

  claim if sets.all_distinct(id => id) { result.all_distinct(key => key) }

  last = sets.last() else return []
  all_members(parts, sets[..sets.size - 1]) + members(parts, last)
}
