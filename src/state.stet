// What the store saves, and the rules that every save keeps. src/saving.stet makes the saves.
import server/saved_state
import server/store
import ./needs { Needs }
import ./router { Attempt, Router }

// A tree is checked, replaced and restored as a whole, so it's one value and not a table of rows.
pub type State {
  pub readonly router: Router = Router(),
  // The latest trial, unless it was confirmed. It's saved apart from the router, and as the trial
  // begins, since a full disk's reserve has room for its end to write just one large tree.
  kept: Attempt? = none,
}

pub State is store.Tables

pub State is saved_state.Stored {
  // Router's own methods keep these rules. This proves that no change gets around them, as it
  // would by putting another Router in its place.
  fn rules(before: State, after: State, edit _tx: saved_state.Tx) {
    proved require after.router.follows(before.router)
    proved require if before.router.has_valid_trees() { after.router.has_valid_trees() }
    proved require after.keeps_attempt_of(before)
  }
}

// Data from an earlier release can have a trial in the router alone.
pub fn State.attempt(self) -> Attempt? { @router.attempt() else @kept }

// Whether the latest trial is kept exactly, with what it stood in for, unless it has just been
// confirmed or another has begun.
spec fn State.keeps_attempt_of(self, earlier: State) -> Bool {
  if @router.has_begun_trial_since(earlier.router) {
    identical(@attempt(), @router.attempt())
  } else if earlier.router.attempt() is some(attempt)
      and identical(@router.confirmed, attempt.revision) {
    @attempt() is none
  } else {
    identical(@attempt(), earlier.attempt())
  }
}

// This is the only way to change the router, so `kept` can't fall out of step with it.
pub fn State.edit_router<T: Owned, E>(edit self, f: fn(edit Router) -> T fails E) -> T {
  earlier = @router.attempt()
  answer = f(edit @router)
  if (@router.attempt() else earlier) is some(latest) {
    @kept = if latest.revision.number == @router.confirmed.number { none } else { latest }
  }

  answer
}

// Returns how much of the disk this state needs.
pub fn State.needs(self) -> Needs {
  confirmed = needs.bytes_for(@router.confirmed.tree)
  attempt = @router.attempt() else return Needs.settled(confirmed, @kept_bytes())
  Needs.on_trial(confirmed, needs.bytes_for(attempt.revision.tree))
}

pub fn State.kept_bytes(self) -> Int {
  attempt = @attempt() else return 0
  needs.bytes_for(attempt.revision.tree) + needs.bytes_for(attempt.start.tree)
}

pub const database = saved_state.Database<State>.new()
