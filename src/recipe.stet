// A recipe says which parts make a complete set.
import format
import json { Json }
import ./refusal { Refusal }

pub const max_set_parts = 10_000
const max_needs = 64
const max_kinds = 16
const day_ms = 24 * 3_600_000
const max_ms = 366 * day_ms

const name_bytes = ascii_set_where(c => c is 'a'..='z' | 'A'..='Z' | '0'..='9' | '_' | '-' | '.')

// The name of a recipe, a need or a kind of part.
pub type Name = Text
  where 1 <= it.size <= 64 and it.bytes.all(byte => name_bytes.has(byte)),
    "must be 1 to 64 letters, digits, dots, dashes or underscores"

pub type Count = Int where 0 <= it <= max_set_parts
pub type Milliseconds = Int where 0 <= it <= max_ms
pub type PositiveMilliseconds = Int where 1 <= it <= max_ms

// How many parts a need takes. With `announced_by`, each part of that other need gives a count, and
// the counts add up.
pub type Quantity = fixed(Count) | announced_by(Name)

// One line of a recipe. A part of any of `kinds` counts toward it.
pub data Need { name: Name, kinds: List<Name>, quantity: Quantity, or_more: Bool }

// A recipe's versions are numbered from 1. So is all that was saved before there were versions.
pub type Version = Int

// One version of a recipe.
pub data Recipe {
  needs: List<Need>,
  timeout_ms: PositiveMilliseconds,  // from a set's first part to its deadline
  remember_ms: Milliseconds,  // from a set's acknowledgment until its keys and ids are free again
  version: Version = 1,
}

// ## Declaring

// A need as a client writes it.
pub data DeclaredNeed is Json {
  name: Name,
  kinds: List<Name>?,
  count: Count?,
  count_from: Name?,
  or_more: Bool = false,
}

pub data Declaration is Json {
  recipe: Name,
  needs: List<DeclaredNeed>,
  timeout_ms: PositiveMilliseconds,
  remember_ms: Milliseconds = day_ms,
}

pub data Revision is Json { declaration: format.Flat<Declaration>, version: Version }

// A need has a name and kinds of its own, and can only take its count from an earlier need.
spec fn Need.may_follow(self, earlier: [Need]) -> Bool {
  every other in earlier {
    other.name != @name and every kind in @kinds { not other.kinds.has(kind) }
  } and if @quantity is :announced_by(name) { earlier.any(other => other.name == name) }
}

// Whether a need asks for what its team declared.
spec fn Need.is_as_declared(self, declared: DeclaredNeed) -> Bool {
  @name == declared.name
    and @kinds == (declared.kinds else [declared.name])
    and @or_more == declared.or_more
    and match @quantity {
      :fixed(count) => declared.count_from is none and count == (declared.count else 1)
      :announced_by(name) => declared.count_from == name and declared.count is none
    }
}

// Refuses a recipe that's ambiguous, or that no set could satisfy.
pub fn Declaration.to_recipe(self) -> Recipe fails Refusal {
  claim if succeeds {
    every index, need in result.needs { need.may_follow(result.needs[..index]) }
  }

  claim if succeeds {
    (result.timeout_ms, result.remember_ms) == (@timeout_ms, @remember_ms)
      and result.needs.size == @needs.size
      and every index, need in result.needs { need.is_as_declared(@needs[index]) }
  }

  if not 1 <= @needs.size <= max_needs {
    fail Refusal(:bad_request, "a recipe has 1 to {max_needs} needs")
  }

  var needs = List<Need>()
  for declared in @needs { needs.push(declared.to_need(needs)) }

  fixed_parts = needs.sum(need => if need.quantity is :fixed(count) { count } else { 0 })
  if fixed_parts > max_set_parts {
    fail Refusal(:bad_request, "a set can have at most {max_set_parts} parts")
  }

  Recipe { needs, timeout_ms: @timeout_ms, remember_ms: @remember_ms }
}

fn DeclaredNeed.to_need(self, earlier: [Need]) -> Need fails Refusal {
  claim if succeeds { result.is_as_declared(self) and result.may_follow(earlier) }

  if earlier.any(need => need.name == @name) {
    fail Refusal(:bad_request, "two needs are named {@name}")
  }

  kinds: List<Name> = @kinds else [@name]
  if not 1 <= kinds.size <= max_kinds {
    fail Refusal(:bad_request, "{@name} must have 1 to {max_kinds} kinds")
  }

  for index, kind in kinds {
    if kinds[..index].has(kind) or earlier.any(need => need.kinds.has(kind)) {
      fail Refusal(:bad_request, "the kind {kind} is listed twice")
    }
  }

  Need { name: @name, kinds, quantity: @quantity(earlier), or_more: @or_more }
}

fn DeclaredNeed.quantity(self, earlier: [Need]) -> Quantity fails Refusal {
  match (@count, @count_from) {
    (none, none) => :fixed(1)
    (some(0), none) => fail Refusal(:bad_request, "the count of {@name} must be at least 1")
    (some(count), none) => :fixed(count)
    (some(_), some(_)) => fail Refusal(:bad_request, "{@name} has both count and count_from")
    (none, some(announcer)) => {
      // Looking only backward rules out needs that wait for each other's counts.
      if not earlier.any(need => need.name == announcer) {
        fail Refusal(:bad_request, "the count_from of {@name} must name an earlier need")
      }

      :announced_by(announcer)
    }
  }
}
