// Saves changes to the router, one at a time.
import error
import semaphore
import tasks
import server/rules
import server/saved_state
import ./deadlines { Deadlines }
import ./doubts { Doubts }
import ./refusal { Refusal }
import ./room
import ./router { Router }
import ./router_change { Change }
import ./snapshots { Snapshot }
import ./state { database }
import ./uptime { Instant, Run }

// The router as a change left it, and the number of the revision that was then running.
pub data Saved { router: Router, number: Int }

// Makes a change after all earlier ones, and waits until it's on disk. It goes by the time at which
// its turn came.
pub fn save(run: Run, change: Change) -> Saved {
  claim if succeeds { saved_state.Database.change returned _ }

  in_turn(() => save_in_turn(run, change))
}

// Saves the end of a trial whose time is up.
pub fn save_lapse(run: Run) {
  in_turn(() => {
    // An earlier change may have recorded it, and a save of nothing mustn't end a doubt.
    if snapshots.at_once(run).has_lapsed_trial() { _ = save_in_turn(run, :lapse) }
  })
}

// ## Turns

// Saves go one at a time, so that each knows beforehand what it will change, and with what room.
pub shared port Turns = semaphore.Semaphore

fn in_turn<T: Owned>(f: fn() -> T fails Refusal) -> T {
  semaphore.with_permit(Turns, () => {
    _refill = Refill {}
    f()
  }) catch tasks.CancelReason(_) {
    fail Refusal.not_saved
  }
}

// However a turn ends, the reserve is left to suit what's saved.
unique type Refill {} cleanup room.refill()

// A trial's deadline passed while a change was on its way to the store.
type Overtaken {}

fn save_in_turn(run: Run, change: Change) -> Saved {
  loop {
    (deadline, before) = (Deadlines.latest(), snapshots.at_once(run))
    has_room = room.make_for(change, before)

    // If memory runs out, that stops just the isolated work, and not the session with its edits.
    answer = tasks.isolated(() => database.change(rules.no_caller(), (state, tx) => {
      state.edit_router(router => {
        now = run.now()
        router.move_deadline(deadline)

        // The trial may have been extended since, which a change can't see. So it has to ask again.
        if router.has_lapsed_trial(now) and not router.has_lapsed_trial(before.now) {
          fail Overtaken {}
        }

        drop_lapsed_trial(edit router, edit tx, now)

        // During a trial, the only change is its end, which may use the space that the store sets
        // aside.
        if router.pending(now) is not none { tx.allow_when_full() }
        number = change.apply(edit router, now)
        if not has_room { fail Refusal.not_saved }  // Any other refusal comes first.
        Saved { router, number }
      })
    })) catch e {
      match e {
        Overtaken(_) => continue
        Refusal(reason) => fail reason
        error.Error(failure) => {
          Log.line("can't save a change: {failure}")
          fail_to_save(change, before, failure.had_no_effect())
        }
        tasks.StopReport(report) => {
          Log.line("can't save a change: {report}")
          fail_to_save(change, before, not report.had_side_effect)
        }
      }
    }

    Doubts.set(none)
    return answer
  }
}

fn fail_to_save(change: Change, before: Snapshot, had_no_effect: Bool) -> never {
  if had_no_effect { fail Refusal.not_saved }
  if change.revision_confirmed(before.router) is some(number) { Doubts.set(number) }
  fail Refusal.unsure
}

fn drop_lapsed_trial(edit router: Router, edit tx: saved_state.Tx, now: Instant) {
  number = router.drop_lapsed_trial(now) else return
  restored = router.confirmed.number
  tx.log_after_commit("revision {number} wasn't confirmed, so revision {restored} is running again")
}
