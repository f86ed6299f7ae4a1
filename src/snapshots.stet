// What a request sees of the router. Taking a snapshot doesn't touch the disk.
import ./confirmations { Confirmations }
import ./deadlines { Deadlines }
import ./doubts { Doubts }
import ./router { Attempt, Deadline, Revision, Router }
import ./state { database }
import ./uptime { Instant, Run }

// The router as it is on disk at one moment, with its trial's latest deadline.
pub data Snapshot {
  router: Router,
  deadline: Deadline?,  // which a save has to give to the store's router too
  attempt: Attempt?,
  in_doubt: Int?,
  now: Instant,
}

pub fn Snapshot.running(self) -> Revision { @router.running(@now) }

// Returns the latest trial if it has ended unconfirmed, even if its end hasn't been saved.
pub fn Snapshot.reverted(self) -> Attempt? {
  if @router.pending(@now) is none { @attempt } else { none }
}

pub fn Snapshot.has_lapsed_trial(self) -> Bool { @router.has_lapsed_trial(@now) }

// This never waits, so a trial that it shows as lapsed may yet be confirmed.
pub fn at_once(run: Run) -> Snapshot {
  (state, deadline) = (database.state(), Deadlines.latest())
  router = state.router.with_deadline(deadline)

  // The store may yet finish a save whose task was stopped, and that leaves no doubt.
  in_doubt = if Doubts.revision() == router.confirmed.number { none } else { Doubts.revision() }
  Snapshot { router, deadline, attempt: state.attempt(), in_doubt, now: run.now() }
}

pub fn current(run: Run) -> Snapshot {
  // A confirmation that came just in time may still be on its way to the disk. This waits for it,
  // so that nobody sees a trial reverted and then back again, and waits for nothing else. If
  // the task is canceled, the snapshot can't be trusted.
  loop {
    latest = at_once(run)
    if not latest.has_lapsed_trial() or Confirmations.is_empty() { return latest }
    if not confirmations.wait_for_all() { return latest }
  }
}
