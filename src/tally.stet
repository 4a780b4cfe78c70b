// Decides whether a set of parts satisfies its recipe. A set keeps a running tally, so that adding
// or amending a part, or merging two sets, doesn't have to read their other parts. A part may have
// been written for another version of the recipe, so it can have any kind and any counts.
import json { Json }
import ./recipe { Count, Name, Need, Recipe }

// What a part adds to its set: itself, and the counts that it announces for other needs.
pub data Contribution { kind: Name, counts: Map<Name, Count> }

pub data Progress {
  arrived: Size,      // the need's own parts
  announced: Size,    // the sum of the counts that its announcers gave
  omitted: Size = 0,  // the announcers that gave it no count
}

// The progress of each need, in the recipe's order.
pub data Tally { needs: List<Progress> }

// ## What it means to satisfy a recipe

spec fn arrived(need: Need, parts: [Contribution]) -> Int {
  parts.count(part => need.kinds.has(part.kind))
}

// Whether a recipe asks the parts of this kind to give a count for a need.
pub spec fn asks(recipe: Recipe, need: Need, kind: Name) -> Bool {
  need.quantity is :announced_by(name)
    and recipe.needs.any(announcer => announcer.name == name and announcer.kinds.has(kind))
}

spec fn announced(recipe: Recipe, need: Need, parts: [Contribution]) -> Int {
  parts.sum(part => if asks(recipe, need, part.kind) {
    part.counts.get(need.name) else 0
  } else {
    0
  })
}

spec fn omitted(recipe: Recipe, need: Need, parts: [Contribution]) -> Int {
  parts.count(part => asks(recipe, need, part.kind) and not part.counts.has(need.name))
}

spec fn is_filled(recipe: Recipe, need: Need, parts: [Contribution]) -> Bool {
  wanted = if need.quantity is :fixed(count) { count } else { announced(recipe, need, parts) }
  omitted(recipe, need, parts) == 0
    and (arrived(need, parts) == wanted or (need.or_more and arrived(need, parts) > wanted))
}

pub spec fn satisfies(parts: [Contribution], recipe: Recipe) -> Bool {
  every need in recipe.needs { is_filled(recipe, need, parts) }
}

pub spec fn Tally.describes(self, recipe: Recipe, parts: [Contribution]) -> Bool {
  @needs.size == recipe.needs.size and every index in 0..@needs.size {
    @needs[index].arrived == arrived(recipe.needs[index], parts)
      and @needs[index].announced == announced(recipe, recipe.needs[index], parts)
      and @needs[index].omitted == omitted(recipe, recipe.needs[index], parts)
  }
}

// ## Counting

pub fn Tally.of(recipe: Recipe, parts: [Contribution]) -> Tally {
  claim result.describes(recipe, parts)

  Tally { needs: recipe.needs.map(need => Progress.of(recipe, need, parts)) }
}

fn Progress.of(recipe: Recipe, need: Need, parts: [Contribution]) -> Progress {
  claim result.arrived == arrived(need, parts)
  claim result.announced == announced(recipe, need, parts)
  claim result.omitted == omitted(recipe, need, parts)

  var progress = Progress { arrived: 0, announced: 0 }
  for part in parts {
    if need.kinds.has(part.kind) { progress.arrived += 1 }
    if not is_announcer(recipe, need, part.kind) { continue }
    match part.counts.get(need.name) {
      some(count) => progress.announced += count
      none => progress.omitted += 1
    }
  }

  progress
}

pub fn is_announcer(recipe: Recipe, need: Need, kind: Name) -> Bool {
  :announced_by(name) = need.quantity else return false
  recipe.needs.any(announcer => announcer.name == name and announcer.kinds.has(kind))
}

pub fn Tally.plus(self, other: Tally) -> Tally {
  require @needs.size == other.needs.size

  Tally {
    needs: List.filled_by(@needs.size, index => Progress {
      arrived: @needs[index].arrived + other.needs[index].arrived,
      announced: @needs[index].announced + other.needs[index].announced,
      omitted: @needs[index].omitted + other.needs[index].omitted,
    }),
  }
}

// Takes out some parts, which have to be among those that were counted.
fn Tally.minus(self, other: Tally) -> Tally {
  require @needs.size == other.needs.size

  Tally {
    needs: List.filled_by(@needs.size, index => Progress {
      arrived: @needs[index].arrived - other.needs[index].arrived,
      announced: @needs[index].announced - other.needs[index].announced,
      omitted: @needs[index].omitted - other.needs[index].omitted,
    }),
  }
}

// Counts `next` in place of `was`.
pub fn Tally.replaced(self, recipe: Recipe, was: Contribution, next: Contribution) -> Tally {
  claim result.replaces(self, recipe, was, next)

  @minus(Tally.of(recipe, [was])).plus(Tally.of(recipe, [next]))
}

// Whether this differs from `earlier` by just what `next` differs from `was`.
pub spec fn Tally.replaces(
  self,
  earlier: Tally,
  recipe: Recipe,
  was: Contribution,
  next: Contribution,
) -> Bool {
  @needs.size == recipe.needs.size
    and earlier.needs.size == recipe.needs.size
    and every index, need in recipe.needs {
      (now, then) = (@needs[index], earlier.needs[index])
      now.arrived - then.arrived == arrived(need, [next]) - arrived(need, [was])
        and now.announced - then.announced
          == announced(recipe, need, [next]) - announced(recipe, need, [was])
        and now.omitted - then.omitted
          == omitted(recipe, need, [next]) - omitted(recipe, need, [was])
    }
}

// An amended part counts once, with its latest counts alone.
pub proof fn replacing_counts_once(
  recipe: Recipe,
  earlier: Tally,
  amended: Tally,
  was: Contribution,
  next: Contribution,
  others: [Contribution],
) {
  require earlier.describes(recipe, [was] + others), amended.replaces(earlier, recipe, was, next)
  claim amended.describes(recipe, [next] + others)
}

// Adding tallies counts the parts of both sets, each once.
pub proof fn merging_counts_every_part(
  recipe: Recipe,
  a: Tally,
  a_parts: [Contribution],
  b: Tally,
  b_parts: [Contribution],
) {
  require a.describes(recipe, a_parts), b.describes(recipe, b_parts)
  claim if a.plus(b) returns merged { merged.describes(recipe, a_parts + b_parts) }
}

// The order that the parts came in makes no difference.
pub proof fn order_is_ignored(recipe: Recipe, a: [Contribution], b: [Contribution]) {
  require is_permutation(a, b)
  claim satisfies(a, recipe) == satisfies(b, recipe)
  claim every tally: Tally { tally.describes(recipe, a) == tally.describes(recipe, b) }
}

// ## Completion

fn Progress.wanted(self, need: Need) -> Size {
  match need.quantity {
    :fixed(count) => count
    :announced_by(_) => @announced
  }
}

fn Progress.is_short(self, need: Need) -> Bool { @arrived < @wanted(need) }

fn Progress.is_over(self, need: Need) -> Bool { @arrived > @wanted(need) and not need.or_more }

pub fn Tally.is_complete(self, recipe: Recipe) -> Bool {
  require @needs.size == recipe.needs.size

  for index, need in recipe.needs {
    progress = @needs[index]
    if progress.omitted > 0 or progress.is_short(need) or progress.is_over(need) { return false }
  }

  true
}

// A set is complete exactly when its parts satisfy the recipe.
pub proof fn complete_means_satisfied(recipe: Recipe, tally: Tally, parts: [Contribution]) {
  require tally.describes(recipe, parts)
  claim tally.is_complete(recipe) == satisfies(parts, recipe)
}

// Each part that's asked how many lines there are has said so, and if any one says five, a complete
// set never has fewer.
pub proof fn no_announced_part_is_absent(recipe: Recipe, tally: Tally, parts: [Contribution]) {
  require tally.describes(recipe, parts), tally.is_complete(recipe)
  claim every need in recipe.needs {
    every part in parts {
      if asks(recipe, need, part.kind) {
        part.counts.get(need.name) is some(count)
          and parts.count(other => need.kinds.has(other.kind)) >= count
      }
    }
  }
}

// ## What an expired set lacks

// A need that has too few parts or too many. `needed` is none if the count isn't known, because
// some of the parts that announce it haven't arrived, or came without it.
pub data Mismatch is Json { need: Name, kinds: List<Name>, have: Size, needed: Size? }

pub data Shortfall is Json { missing: List<Mismatch> = [], surplus: List<Mismatch> = [] }

spec fn has_too_few(need: Need, progress: Progress) -> Bool {
  progress.arrived < if need.quantity is :fixed(count) { count } else { progress.announced }
}

spec fn count_for(need: Need, progress: Progress) -> Size {
  if need.quantity is :fixed(count) { count } else { progress.announced }
}

// Whether all the parts that announce a need's count have arrived and given it, and so have all
// that announce theirs.
spec fn Tally.knows_count(self, recipe: Recipe, index: Int) -> Bool {
  decreases index

  if not (0 <= index < min(@needs.size, recipe.needs.size)) { return false }
  if @needs[index].omitted > 0 { return false }
  :announced_by(announcer) = recipe.needs[index].quantity else return true
  every earlier in 0..index {
    if recipe.needs[earlier].name == announcer {
      @knows_count(recipe, earlier) and not has_too_few(recipe.needs[earlier], @needs[earlier])
    }
  }
}

// The lines of a report on the first `end` needs: those that are missing, and those in surplus.
spec fn Tally.report(self, recipe: Recipe, end: Int) -> ([Mismatch], [Mismatch]) {
  if not (0 < end <= min(@needs.size, recipe.needs.size)) { return ([], []) }
  (missing, surplus) = @report(recipe, end - 1)
  need = recipe.needs[end - 1]
  progress = @needs[end - 1]
  line = Mismatch {
    need: need.name,
    kinds: need.kinds,
    have: progress.arrived,
    needed: count_for(need, progress),
  }

  if not @knows_count(recipe, end - 1) {
    (missing + [Mismatch { ..line, needed: none }], surplus)
  } else if has_too_few(need, progress) {
    (missing + [line], surplus)
  } else if progress.arrived > count_for(need, progress) and not need.or_more {
    (missing, surplus + [line])
  } else {
    (missing, surplus)
  }
}

pub spec fn Shortfall.is_exact(self, recipe: Recipe, tally: Tally) -> Bool {
  (missing, surplus) = tally.report(recipe, recipe.needs.size)
  @missing == missing and @surplus == surplus
}

pub fn Tally.shortfall(self, recipe: Recipe) -> Shortfall {
  require @needs.size == recipe.needs.size

  claim result.is_exact(recipe, self)

  // An expired set always has a reason, and a complete one never does.
  claim (result.missing.is_empty() and result.surplus.is_empty()) == @is_complete(recipe)

  // Each need that's short of parts is listed as missing, with how many it has.
  claim every index in 0..@needs.size {
    if has_too_few(recipe.needs[index], @needs[index]) {
      any listed in result.missing {
        listed.need == recipe.needs[index].name and listed.have == @needs[index].arrived
      }
    }
  }

  // Nobody is sent looking for a part that came: a need that's said to lack a known number of parts
  // has fewer, and one that's said to have too many has more.
  claim every listed in result.missing {
    if listed.needed is some(count) { listed.have < count }
  }

  claim every listed in result.surplus { listed.needed is some(count) and listed.have > count }

  var shortfall = Shortfall {}
  for index, need in recipe.needs {
    // The report is exact for the needs so far.
    invariant shortfall.missing == @report(recipe, index).0
    invariant shortfall.surplus == @report(recipe, index).1
    invariant every name: Name {
      shortfall.missing.any(mismatch => mismatch.need == name) == any earlier in 0..index {
        recipe.needs[earlier].name == name
          and (not @knows_count(recipe, earlier)
            or has_too_few(recipe.needs[earlier], @needs[earlier]))
      }
    }

    progress = @needs[index]

    // An announcer comes before the needs that it announces, so it has been listed by now.
    is_known = progress.omitted == 0
      and not (need.quantity is :announced_by(announcer)
        and shortfall.missing.any(mismatch => mismatch.need == announcer))
    needed: Size? = if is_known { progress.wanted(need) } else { none }
    mismatch = Mismatch { need: need.name, kinds: need.kinds, have: progress.arrived, needed }
    if progress.is_short(need) or not is_known {
      shortfall.missing.push(mismatch)
    } else if progress.is_over(need) {
      shortfall.surplus.push(mismatch)
    }
  }

  shortfall
}
