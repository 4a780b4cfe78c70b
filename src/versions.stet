// Changes recipes. Each public function that edits is one change to the store, which is discarded
// if it fails.
import ./recipe { Name, Recipe }
import ./refusal { Refusal }
import ./state { State }
import ./validity { keeps_valid }

// Gives a recipe this content, under the next number. Returns false if it already has it.
pub fn declare(edit state: State, name: Name, content: Recipe) -> Bool fails Refusal {
  claim keeps_valid(old state, state)
  claim if succeeds {
    state.recipes.row(name) is some(current) and has_content(current, content)
  }

  current = state.recipes.get(name)
  if current is some(declared) and has_content(declared, content) { return false }
  if state.open_count(name) > 0 {
    fail Refusal(:conflict, "{name} can't be changed while it has open sets")
  }

  state.recipes.put(name, Recipe { ..content, version: (current?.version else 0) + 1 })
  true
}

fn has_content(recipe: Recipe, content: Recipe) -> Bool {
  recipe == Recipe { ..content, version: recipe.version }
}
