// Keeps the router in the store.
import server/rules
import server/saved_state
import server/store
import ./refusal { Refusal }
import ./router { Revision, Router }
import ./uptime { Instant, Run }

// A tree is checked, replaced and restored as a whole, so it's one value and not a table of rows.
pub type State { router: Router = Router() }

pub State is store.Tables

pub State is saved_state.Stored {
  // Router's own methods keep the rules.
  fn rules(_before: State, _after: State, edit _tx: saved_state.Tx) {}
}

pub const database = saved_state.Database<State>.new()

// The router as it is on disk at one moment.
pub data Snapshot { router: Router, now: Instant }

pub fn Snapshot.running(self) -> Revision { @router.running(@now) }

pub fn current(run: Run) -> Snapshot {
  Snapshot { router: database.state().router, now: run.now() }
}

// Runs `apply` after all earlier changes, and waits until its edits are on disk. It's given the
// time at which its turn came.
pub fn change<T: Copy + Owned>(
  run: Run,
  apply: pure fn(edit Router, Instant) -> T fails Refusal uses nothing,
) -> T {
  database.change(rules.no_caller(), (state, _) => apply(edit state.router, run.now()))
}
