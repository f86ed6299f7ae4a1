// Saves changes to the router, one at a time.
import error
import semaphore
import tasks
import server/rules
import server/saved_state
import ./doubts { Doubts }
import ./refusal { Refusal }
import ./room
import ./router { Router }
import ./router_change { Change }
import ./snapshots { Snapshot }
import ./state { database }
import ./uptime { Instant, Run }

// The router as a change left it, and the number of the revision that was then running.
pub data Saved { router: Router, number: Int }

// Makes a change after all earlier ones, and waits until it's on disk. It goes by the time at which
// its turn came.
pub fn save(run: Run, change: Change) -> Saved {
  claim if succeeds { saved_state.Database.change returned _ }

  in_turn(() => save_in_turn(run, change))
}

// Saves the end of a trial whose time is up.
pub fn save_lapse(run: Run) {
  in_turn(() => {
    // An earlier change may have recorded it, and a save of nothing mustn't end a doubt.
    if snapshots.at_once(run).has_lapsed_trial() { _ = save_in_turn(run, :lapse) }
  })
}

// ## Turns

// Saves go one at a time, so that each knows beforehand what it will change, and with what room.
pub shared port Turns = semaphore.Semaphore

fn in_turn<T: Owned>(f: fn() -> T fails Refusal) -> T {
  semaphore.with_permit(Turns, () => {
    _refill = Refill {}
    f()
  }) catch tasks.CancelReason(_) {
    fail Refusal.not_saved
  }
}

// However a turn ends, the reserve is left to suit what's saved.
unique type Refill {} cleanup room.refill()

// ## One save

// A trial's deadline passed while a change was on its way to the store. The trial may have been
// extended meanwhile, which a change can't see, so it has to start again from a new snapshot.
type Overtaken {}

fn save_in_turn(run: Run, change: Change) -> Saved {
  loop {
    return try_to_save(change, snapshots.at_once(run)) catch Overtaken(_) { continue }
  }
}

fn try_to_save(change: Change, before: Snapshot) -> Saved {
  saved = write_or_refuse(change, before) catch Refusal.unsure {
    if change.revision_confirmed(before.router) is some(number) { Doubts.set(number) }
    fail Refusal.unsure
  }

  Doubts.set(none)
  saved
}

fn write_or_refuse(change: Change, before: Snapshot) -> Saved {
  if room.make_for(change, before) {
    return transact(before, (router, now) => {
      number = change.apply(edit router, now)
      Saved { router, number }
    })
  }

  // Any other refusal comes before a lack of room, so the change is tried just to find one.
  transact(before, (router, now) => {
    _ = change.apply(edit router, now)
    fail Refusal.not_saved
  })
}

// ## The store

type Edit = pure fn(edit Router, Instant) -> Saved fails Refusal uses nothing

// Runs `f` on the router as one change to the store, which saves nothing if `f` fails.
fn transact(before: Snapshot, f: Edit) -> Saved {
  transact_isolated(before, f) catch error.Error(failure) {
    Log.line("can't save a change: {failure}")
    fail if failure.had_no_effect() { Refusal.not_saved } else { Refusal.unsure }
  }
}

// If memory runs out, that stops just the isolated work, and not the session with its edits.
fn transact_isolated(before: Snapshot, f: Edit) -> Saved {
  tasks.isolated(() => database.change(rules.no_caller(), (state, tx) => {
    now = before.now.run.now()
    state.edit_router(router => {
      catch_up(edit router, edit tx, before, now)
      f(edit router, now)
    })
  })) catch tasks.StopReport(report) {
    Log.line("can't save a change: {report}")
    fail if report.had_side_effect { Refusal.unsure } else { Refusal.not_saved }
  }
}

// Gives the saved router's trial its latest deadline, and drops the trial if that has passed.
fn catch_up(edit router: Router, edit tx: saved_state.Tx, before: Snapshot, now: Instant) {
  router.move_deadline(before.deadline)
  if router.has_lapsed_trial(now) and not router.has_lapsed_trial(before.now) { fail Overtaken {} }
  if router.drop_lapsed_trial(now) is some(number) {
    back = router.confirmed.number
    tx.log_after_commit("revision {number} wasn't confirmed, so revision {back} is running again")
  }

  // During a trial, the only change is its end, which may use the space that the store sets aside.
  if router.pending(now) is not none { tx.allow_when_full() }
}
