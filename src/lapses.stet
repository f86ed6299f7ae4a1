// The background task that saves the end of each trial whose time is up.
import tasks
import ./saving
import ./snapshots
import ./uptime { Run }

// Records the end of a trial whose time is up, if there is one. Returns false if that couldn't be
// saved, and the trial is over all the same.
fn settle(run: Run) -> Bool {
  if not snapshots.current(run).has_lapsed_trial() { return true }
  saving.save_lapse(run) catch _ {
    Log.line("a trial's time is up, but that can't be saved")
    return false
  }

  true
}

// Settles each trial that lapses, until it's canceled.
pub fn keep_settled(run: Run) {
  loop {
    pause = if settle(run) { 1s } else { 1m }
    if tasks.sleep(pause) is not :woke { return }
  }
}
