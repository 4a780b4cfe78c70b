// A part as its producer sends it, and the check that it fits its recipe.
import json { Json }
import sha256
import ./recipe { Count, Name, Need, Recipe }
import ./refusal { Refusal }
import ./tally { Contribution }

const max_keys = 1_000
const item_weight = 256  // for the part itself, and for each of its keys and counts

// A part's id, or a key that links parts, as it's stored. Earlier builds accepted the control
// characters from U+007F to U+009F, so this has to go on letting those in.
pub type Identifier = Text where is_storable(it)

fn is_storable(text: Str) -> Bool {
  1 <= text.size <= 128 and text.bytes.all(byte => byte >= ' ')
}

// An id or a key as a producer may send it.
pub type SentIdentifier = Text
  where is_storable(it) and not it.has_controls(),
    "must be 1 to 128 bytes, with no control characters"

pub type Keys = List<SentIdentifier> where 1 <= it.size <= max_keys, "must have 1 to 1000 keys"

// A part is known by its recipe, kind and id, so that two services can't take each other's ids.
pub type PartKey = (Name, Name, Identifier)

pub data Submission is Json {
  recipe: Name,
  kind: Name,
  id: SentIdentifier,
  keys: Keys,
  counts: Map<Name, Count> = Map(),
  body: json.RawJson?,
}

pub fn Submission.key(self) -> PartKey { (@recipe, @kind, @id) }

pub fn Submission.contribution(self) -> Contribution {
  Contribution { kind: @kind, counts: @counts }
}

pub fn Submission.distinct_keys(self) -> List<Identifier> {
  claim every key: Identifier { result.has(key) == @keys.any(own => own == key) }

  Set.of(@keys).map(key => Identifier(key)).sorted()
}

// The body as it was written, less any white space between its tokens.
pub fn Submission.body_text(self) -> Text { @body?.json() else "null" }

pub fn Submission.body_hash(self) -> [u8; 32] { sha256.sha256(@body_text()) }

// A part's *weight* is what it counts for in the size limits: its body's bytes, and this overhead.
pub fn overhead(keys: [Identifier], counts: Map<Name, Count>) -> Size {
  item_weight * (1 + keys.size + counts.size)
}

pub fn Submission.weight(self) -> Size { @body_text().size + overhead(@distinct_keys(), @counts) }

// Refuses a part that the recipe has no place for, or that doesn't give exactly the counts that
// are its to announce. A count that was left out would otherwise be taken for 0.
pub fn check_fits(part: Contribution, recipe: Recipe) fails Refusal {
  claim succeeds == fits(part, recipe)

  own_need = recipe.needs.first_where(need => need.kinds.has(part.kind))
    else fail Refusal(:bad_request, "the recipe has no kind named {part.kind}")

  for need in recipe.needs {
    if need.quantity == :announced_by(own_need.name) and not part.counts.has(need.name) {
      fail Refusal(:bad_request, "a part of kind {part.kind} must give a count for {need.name}")
    }
  }

  for name, _ in part.counts {
    if not recipe.needs.any(
      need => need.name == name and need.quantity == :announced_by(own_need.name)
    ) {
      fail Refusal(:bad_request, "a part of kind {part.kind} can't give a count for {name}")
    }
  }
}

pub spec fn fits(part: Contribution, recipe: Recipe) -> Bool {
  recipe.needs.first_where(need => need.kinds.has(part.kind)) is some(own)
    and every need in recipe.needs {
      if is_announced_by(need, own) { part.counts.has(need.name) }
    }
    and every name, _ in part.counts {
      any need in recipe.needs { need.name == name and is_announced_by(need, own) }
    }
}

spec fn is_announced_by(need: Need, announcer: Need) -> Bool {
  need.quantity is :announced_by(name) and name == announcer.name
}
