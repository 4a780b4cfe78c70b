// The rules that every change to the store has to follow. A change that breaks one isn't saved.
// They look only at the rows, and share no code with the changes or the tally, so that one mistake
// can't be in both.
import sha256
import ./delivery { Delivery }
import ./part { Identifier, PartKey }
import ./recipe { Name, Recipe, Version }
import ./state { ClosedSet, Part, SetId, State }

// The other rules judge a set by its version of the recipe, which mustn't shift under it.
pub fn recipes_hold_still(before: State, after: State) -> Bool {
  go_forward = after.recipes.all_changes(
    before.recipes,
    (name, old_recipe, new_recipe) => match (old_recipe, new_recipe) {
      (none, some(now)) => now.version == 1
      (some(was), some(now)) => now.version == was.version + 1
        and (before.open_count_of(name, was.version) == 0
          or after.earlier_versions.get((name, was.version)) == was)
      (_, none) => false
    },
  )

  stay_as_they_were = after.earlier_versions.all_changes(
    before.earlier_versions,
    (key, _, new_recipe) => {
      kept = new_recipe else return true
      kept.version == key.1 and before.recipes.get(key.0) == kept
    },
  )

  go_forward and stay_as_they_were
}

// A part may fit any version that's stored, so one mustn't outlast its open sets either.
pub fn versions_are_in_use(before: State, after: State) -> Bool {
  edits_are_right = after.earlier_versions.all_changes(before.earlier_versions, (key, _, kept) => {
    (kept is not none) == (after.open_count_of(key.0, key.1) > 0)
  })

  none_is_left_over = after.earlier_versions.size() == 0
    or after.open_sets.all_old_rows(before.open_sets, set => {
      not after.earlier_versions.has((set.recipe, set.version))
        or after.open_count_of(set.recipe, set.version) > 0
    })

  edits_are_right and none_is_left_over
}

pub fn parts_have_one_set(before: State, after: State) -> Bool {
  after.parts.all_new_values(before.parts, part => part.set, id => is_sound(after, id))
    and after.open_sets.all_changes(before.open_sets, (id, _, _) => is_sound(after, id))
    and after.closed_sets.all_changes(before.closed_sets, (id, _, _) => is_sound(after, id))
}

// A set that has parts is either open or closed, and one that has none doesn't exist.
fn is_sound(state: State, id: SetId) -> Bool {
  is_open = state.open_sets.has(id)
  is_closed = state.closed_sets.has(id)
  if state.parts.count_by(it => it.set, id) > 0 {
    is_open != is_closed
  } else {
    not is_open and not is_closed
  }
}

pub fn parts_are_kept(before: State, after: State, time: Moment) -> Bool {
  rows_are_kept = after.parts.all_changes(
    before.parts,
    (key, old_part, new_part) => match (old_part, new_part) {
      (none, _) => after.bodies.has(key)
      (some(was), some(now)) => now == Part { ..was, set: now.set }
        or (now == Part { ..was, counts: now.counts, body_hash: now.body_hash }
          and is_fair_amendment(before, after, key, time))
      (some(was), none) => is_acknowledged(before, was.set)
    },
  )

  bodies_are_kept = after.bodies.all_changes(before.bodies, (key, old_body, new_body) => {
    old_body is none
      or (new_body is none
        and after.parts.get(key) is some(part)
        and is_acknowledged(after, part.set))
      or is_fair_amendment(before, after, key, time)
  })

  rows_are_kept and bodies_are_kept
}

// The part's set was open and wasn't overdue, and a retry will be compared with the new body.
fn is_fair_amendment(before: State, after: State, key: PartKey, now: Moment) -> Bool {
  after.parts.get(key) is some(part)
    and before.open_sets.get(part.set) is some(set)
    and now < set.deadline
    and after.bodies.get(key) is some(body)
    and part.body_hash == sha256.sha256(body.json)
}

fn is_acknowledged(state: State, id: SetId) -> Bool {
  state.closed_sets.get(id) is some(set) and set.delivery.is_acknowledged()
}

pub fn linked_parts_are_together(before: State, after: State) -> Bool {
  // A merge empties each set that it takes parts from, so only a new part can be left apart.
  after.parts.all_changes(before.parts, (key, old_part, new_part) => match (old_part, new_part) {
    (none, some(part)) => part.is_late or part.keys.all(link => {
      before.parts
        .all_with_key(it => it.link, (key.0, link))
        .limit(1)
        .keys()
        .all(other => { after.parts.get(other)?.set == part.set })
    })
    (some(was), some(now)) => now.set == was.set or after.parts.count_by(it => it.set, was.set) == 0
    (_, none) => true
  })
}

pub fn closed_sets_keep_their_parts(before: State, after: State) -> Bool {
  after.parts.all_changes(before.parts, (_, old_part, new_part) => match (old_part, new_part) {
    (none, some(now)) => not before.closed_sets.has(now.set)
    (some(was), some(now)) =>
      not before.closed_sets.has(was.set) and not before.closed_sets.has(now.set)
    (_, none) => true  // `parts_are_kept` allows this only after the acknowledgment.
  })
}

pub fn outcomes_are_final(before: State, after: State) -> Bool {
  after.closed_sets.all_changes(
    before.closed_sets,
    (_, old_set, new_set) => match (old_set, new_set) {
      (none, _) => true
      (some(was), some(now)) => (now.recipe, now.version, now.outcome, now.closed_at)
          == (was.recipe, was.version, was.outcome, was.closed_at)
        and (now.delivery == was.delivery or not was.delivery.is_acknowledged())
      (some(was), none) => was.delivery.is_acknowledged()
    },
  )
}

// A rule can't see which receipt a request gave. The claims in queues.stet cover that.
pub fn leases_are_honored(before: State, after: State, now: Moment) -> Bool {
  after.closed_sets.all_changes(
    before.closed_sets,
    (_, old_set, new_set) => match (old_set, new_set) {
      (none, some(set)) => set.delivery.custody == :queued(now) and set.delivery.attempts == 0
      (some(was), some(set)) =>
        set.delivery == was.delivery or is_fair_step(was.delivery, set.delivery, now)
      (_, none) => true  // `outcomes_are_final` allows this only after the acknowledgment.
    },
  )
}

fn is_fair_step(was: Delivery, next: Delivery, now: Moment) -> Bool {
  is_same_attempt = next.attempts == was.attempts
  is_next_attempt = next.attempts - was.attempts == 1
  match (was.custody, next.custody) {
    (:queued(ready_at), :leased(_, _)) => is_next_attempt and (was.attempts == 0 or now >= ready_at)
    (:leased(holder, until), :leased(receipt, _)) =>
      (is_same_attempt and receipt == holder) or (is_next_attempt and now >= until)
    (:leased(_, _), :queued(_)) => is_same_attempt
    (:leased(holder, _), :acknowledged(receipt, at)) =>
      is_same_attempt and receipt == holder and at == now
    (:queued(_), :queued(_) | :acknowledged(_, _)) | (:acknowledged(_, _), _) => false
  }
}

// It's by these rows that a retry or a latecomer is recognized.
pub fn sets_are_remembered(before: State, after: State, now: Moment) -> Bool {
  parts_stay = after.parts.all_changes(
    before.parts,
    (_, old_part, new_part) => match (old_part, new_part) {
      (some(was), none) => before.closed_sets.get(was.set) is some(set) and may_forget(set, now)
      else => true
    },
  )

  sets_stay = after.closed_sets.all_changes(
    before.closed_sets,
    (_, old_set, new_set) => match (old_set, new_set) {
      (none, some(set)) => before.version(set.recipe, set.version) is some(recipe)
        and set.remember_ms == recipe.remember_ms
      // Forgetting a large set puts off each of its later batches.
      (some(was), some(set)) => set.remember_ms == was.remember_ms
        or (set.remember_ms > was.remember_ms and may_forget(was, now))
      (some(was), none) => may_forget(was, now)
      (none, none) => true
    },
  )

  parts_stay and sets_stay
}

fn may_forget(set: ClosedSet, now: Moment) -> Bool {
  set.delivery.custody is :acknowledged(_, at) and now >= at + Duration.from_ms(set.remember_ms)
}

// Only a latecomer's keys are looked up here. Any other part has to be in the set that has its
// keys, which the rules above only allow while that set is open.
pub fn latecomers_are_apart(before: State, after: State, now: Moment) -> Bool {
  after.parts.all_changes(before.parts, (key, old_part, new_part) => {
    (none, some(part)) = (old_part, new_part) else return true
    is_reported = after.closed_sets.read(part.set, set => set.outcome is :late(_)) == true
    if part.is_late {
      is_reported
        and after.parts.count_by(it => it.set, part.set) == 1
        and part.keys.any(link => has_closed(before, key.0, link, now))
    } else {
      not is_reported and after.open_sets.read(part.set, set => now >= set.deadline) != true
    }
  })
}

// Whether a key belongs to a set that has closed, or whose deadline has come.
fn has_closed(state: State, recipe: Name, key: Identifier, now: Moment) -> Bool {
  var linked = state.parts.all_with_key(it => it.link, (recipe, key))
  row = linked.next() else return false
  deadline = state.open_sets.read(row.read(part => part.set), set => set.deadline) else return true
  now >= deadline
}

// A set's version and deadline are worked out afresh, from when its parts arrived.
pub fn sets_follow_their_first_part(before: State, after: State, now: Moment) -> Bool {
  after.closed_sets.all_changes(before.closed_sets, (id, old_set, new_set) => {
    if old_set is none and new_set is some(set) and set.outcome is not :late(_) {
      (version, began) = first_arrival(after, id) else return false
      recipe = before.version(set.recipe, version) else return false
      is_overdue = now >= began + Duration.from_ms(recipe.timeout_ms)
      set.version == version and (set.outcome is :expired(_)) == is_overdue
    } else {
      true
    }
  })
}

// A part that arrived under a later version wasn't the first, whatever the clock said.
fn first_arrival(state: State, id: SetId) -> (Version, Moment)? {
  state.parts
    .all_with_key(it => it.set, id)
    .map(row => row.read(part => (part.version, part.received_at)))
    .min()
}

pub fn bundles_are_complete(before: State, after: State) -> Bool {
  after.closed_sets.all_changes(before.closed_sets, (id, old_set, new_set) => {
    if old_set is none and new_set is some(set) and set.outcome is :complete {
      before.version(set.recipe, set.version) is some(recipe)
        and satisfies_recipe(after, id, recipe)
    } else {
      true
    }
  })
}

data GivenCounts { parts: Int = 0, sum: Int = 0 }

// Counts the set's parts afresh, from their rows.
fn satisfies_recipe(state: State, id: SetId, recipe: Recipe) -> Bool {
  // The counts are kept by the kind that gave them and the need that they're for.
  var arrived = Map<Name, Int>(), counts = Map<(Name, Name), GivenCounts>()
  for row in state.parts.all_with_key(it => it.set, id) {
    kind = row.key().1
    arrived.increment(kind)
    for need, count in row.value().counts {
      edit given = counts.get_or_insert((kind, need), GivenCounts {})
      given.parts += 1
      given.sum += count
    }
  }

  recipe.needs.all(need => {
    have = need.kinds.sum(kind => arrived.get(kind) else 0)
    var needed = 0
    match need.quantity {
      :fixed(count) => needed = count
      :announced_by(name) => {
        announcer = recipe.needs.first_where(other => other.name == name) else return false
        for kind in announcer.kinds {
          given = counts.get((kind, need.name)) else GivenCounts {}
          if given.parts != (arrived.get(kind) else 0) { return false }
          needed += given.sum
        }
      }
    }

    have == needed or (need.or_more and have > needed)
  })
}
