// The stored tables.
import server/saved_state
import server/store
import ./recipe { Name, Recipe }

const max_recipes = 10_000

pub type State { pub recipes: store.Table<Name, Recipe> = store.Table(max_rows: max_recipes) }

pub State is store.Tables

pub const database = saved_state.Database<State>.new()

pub State is saved_state.Stored {
  fn rules(_before: State, _after: State, edit _tx: saved_state.Tx) {}
}
