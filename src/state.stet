// Keeps the router in the store.
import server/rules
import server/saved_state
import server/store
import ./refusal { Refusal }
import ./router { Router }

// A tree is checked, replaced and restored as a whole, so it's one value and not a table of rows.
pub type State { router: Router = Router() }

pub State is store.Tables

pub State is saved_state.Stored {
  // Router's own methods keep the rules.
  fn rules(_before: State, _after: State, edit _tx: saved_state.Tx) {}
}

pub const database = saved_state.Database<State>.new()

// Returns the router as it is on disk.
pub fn current() -> Router { database.state().router }

// Runs `apply` after all earlier changes, and waits until its edits are on disk.
pub fn change<T: Copy + Owned>(apply: pure fn(edit Router) -> T fails Refusal uses nothing) -> T {
  database.change(rules.no_caller(), (state, _) => apply(edit state.router))
}
