// The three requests that act on a running trial, from any session.
import ./confirmations { Confirmations }
import ./deadlines { Deadlines }
import ./refusal { Refusal }
import ./saving
import ./snapshots { Snapshot }
import ./uptime { Run, Seconds }

// Gives a trial more time, and returns how many microseconds it has left. This never waits, so
// nobody can find the trial lapsed between the check and the move.
pub fn extend(run: Run, number: Int, seconds: Seconds) -> Int {
  Snapshot { router, now, .. } = snapshots.at_once(run)
  deadline = router.deadline_for_extend(number, seconds, now)
  Deadlines.set(deadline)
  deadline.countdown.micros_left(now)
}

// Keeps a trial. If its deadline passes meanwhile, `snapshots.current` waits for this.
pub fn confirm(run: Run, number: Int) {
  _ticket = Confirmations.begin()

  // One that has no chance mustn't wait for the disk, and make everyone else wait too.
  Snapshot { router, now, .. } = snapshots.at_once(run)
  if router.pending(now)?.revision.number != number { fail Refusal.no_trial }
  _ = saving.save(run, :confirm(number))
}

// Ends a trial early, as if its time were up. That needs no save, since a restart ends it too.
pub fn revert(run: Run, number: Int) {
  // But a restart would bring back a confirmation that's on the disk, so wait for any that's on its
  // way there. If one may have arrived, only a later save can undo it.
  if not confirmations.wait_for_all() { fail Refusal.not_saved }
  Snapshot { router, in_doubt, now, .. } = snapshots.at_once(run)
  if in_doubt == number {
    _ = saving.save(run, :revert(number))
  } else {
    Deadlines.set(router.deadline_for_revert(number, now))
  }
}
