// Finds room on the disk for each save, and keeps some in the reserve for what has to follow it.
//
// The store can't be left to do that. It sets space aside for a full disk only if 21 MB is free.
// And it rewrites its journal only every few megabytes, by when a small disk has no room left for
// the copy.
import tasks
import ./needs { Needs }
import ./reserve { Reserve }
import ./router_change { Change }
import ./snapshots { Snapshot }
import ./state { database }

// Returns false if the disk has too little room for a change, even without its old revisions.
pub fn make_for(change: Change, before: Snapshot) -> Bool {
  saved = database.state().needs()
  next = change.needs(database.state()) else {
    prepare_to_end(saved)
    return true
  }

  // This change will be refused anyway. The reserve is the trial's, and a rewrite of the journal
  // would hold up `extend`.
  if before.router.pending(before.now) is not none { return false }
  if prepare_to_save(next, saved) { return true }

  _ = Reserve.hold(0)
  tasks.isolated(() => database.erase_removed_data()) catch e {
    Log.line("can't drop old revisions to make room: {e}")
  }

  prepare_to_save(next, saved)
}

// Frees the room to save a state in place of `saved`. Returns false if the disk has too little.
fn prepare_to_save(next: Needs, saved: Needs) -> Bool {
  rewrite = max(next.whole, saved.whole)  // The save may fail, so this has to suit either state.
  has(next.to_replace(saved)) and leave_free(next.whole, at_most: next.ending + rewrite)
}

// Frees the room that was kept for a trial's end, and goes on holding a rewrite's.
fn prepare_to_end(saved: Needs) { _ = leave_free(saved.ending, at_most: saved.whole) }

// Has the reserve hold what the saved state needs, as far as there's room.
pub fn refill() {
  saved = database.state().needs()

  // The store also rewrites its journal unasked, and if it finds no room, it holds up the server
  // every minute to try again. So a rewrite's room is only held if as much again is left.
  rewrite = if has(saved.ending + 2 * saved.whole) { saved.whole } else { 0 }
  _ = leave_free(0, at_most: saved.ending + rewrite)
}

fn has(bytes: Int) -> Bool {
  Reserve.available() is some(available) and available >= bytes
}

// Leaves `bytes` free, and holds up to `at_most` of the rest, which the store might otherwise fill
// with padding. Returns false if the disk refuses.
fn leave_free(bytes: Int, at_most: Int) -> Bool {
  available = Reserve.available() else return false
  Reserve.hold(min(max(available - bytes, 0), at_most))
}
