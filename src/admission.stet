// Saves the changes that add data, if memory has room for them.
import ./amending
import ./assembly { Answer }
import ./memory
import ./part { Submission }
import ./putting
import ./recipe { Declaration, Recipe, Revision }
import ./refusal { no_room }
import ./storage { Change }
import ./versions

pub fn declare(declaration: Declaration) {
  recipe = declaration.to_recipe()
  admit_recipe(recipe, (state, _) => versions.declare(edit state, declaration.recipe, recipe))
}

pub fn revise(revision: Revision) {
  declaration = revision.declaration.value
  recipe = Recipe { ..declaration.to_recipe(), version: revision.version }
  admit_recipe(recipe, (state, _) => versions.revise(edit state, declaration.recipe, recipe))
}

pub fn put(submission: Submission, quota: Size) -> Answer {
  match memory.room_to_link(submission) {
    none => admit_part(
      submission,
      (state, tx) => putting.add_part(edit state, edit tx, submission, quota),
    )
    some(working) => admit_linking_part(submission, quota, working)
  }
}

// An amendment links no sets, but needs room for all of its part, since the old content stays until
// it's saved.
pub fn amend(amendment: Submission, quota: Size) -> Answer {
  admit_part(amendment, (state, tx) => amending.amend_part(edit state, amendment, quota, tx.now))
}

fn admit_recipe(recipe: Recipe, change: Change<Bool>) {
  _ = admit(memory.report_size(recipe), change, is_repeat: is_new => not is_new)
}

fn admit_part(submission: Submission, change: Change<Answer>) -> Answer {
  admit(memory.room_for(submission), change, is_repeat: answer => answer.is_duplicate)
}

// Saves a change that adds `bytes`. Without room for them it's refused, unless it's a repeat, which
// adds nothing. Even then the change is made and undone, so that a request that's at fault is told
// so, since `full` tells a client to send it again.
fn admit<T: Copy + Owned>(bytes: Size, change: Change<T>, is_repeat: pure fn(T) -> Bool) -> T {
  memory.with_room(bytes, 0, has_room => storage.save((state, tx) => {
    outcome = change(edit state, edit tx)
    if not has_room and not is_repeat(outcome) { fail no_room() }
    outcome
  }))
}

// To join sets and then undo that would take the very memory that's missing. So without room, this
// only makes the checks that come before any set is looked at.
fn admit_linking_part(submission: Submission, quota: Size, working: Size) -> Answer {
  memory.with_room(memory.room_for(submission), working, has_room => storage.save((state, tx) => {
    if has_room {
      return putting.add_part(edit state, edit tx, submission, quota)
    }

    // Another copy may have been stored while this one waited for its turn.
    if putting.answer_to_retry(state, submission) is some(answer) { return answer }
    assembly.check_fits_a_version(state, submission, state.recipe(submission.recipe))
    fail no_room()
  }))
}
