// Saves changes to the router, one at a time.
import error
import semaphore
import tasks
import server/rules
import server/saved_state
import ./deadlines { Deadlines }
import ./doubts { Doubts }
import ./needs { Needs }
import ./refusal { Refusal }
import ./reserve { Reserve }
import ./room
import ./router { Router }
import ./snapshots { Snapshot }
import ./state { database }
import ./uptime { Instant, Run }

// What a change is for.
pub type Aim = commit(tree_bytes: Int) | trial(tree_bytes: Int) | confirm(Int) | drop_trial

pub type Change<T: Any> = pure fn(edit Router, Instant) -> T fails Refusal uses nothing

// Runs `apply` after all earlier changes, and waits until its edits are on disk. It's given the
// time at which its turn came.
pub fn change<T: Copy + Owned>(run: Run, aim: Aim, apply: Change<T>) -> T {
  claim if succeeds { saved_state.Database.change returned _ }

  in_turn(() => save(run, aim, apply))
}

// Saves go one at a time, so that each knows beforehand what it will change, and with what room.
pub shared port Turns = semaphore.Semaphore

pub fn in_turn<T: Owned>(f: fn() -> T fails Refusal) -> T {
  semaphore.with_permit(Turns, () => {
    _refill = Refill {}
    f()
  }) catch tasks.CancelReason(_) {
    fail Refusal.not_saved
  }
}

// However a turn ends, the reserve is left to suit what's saved.
unique type Refill {} cleanup room.keep(database.state().needs())

// Returns false if the disk has too little room for a change, even without its old revisions.
fn make_room(aim: Aim, before: Snapshot) -> Bool {
  saved = database.state().needs()
  next = match aim {
    :commit(tree_bytes) => Needs.settled(tree_bytes, database.state().kept_bytes())
    :trial(tree_bytes) => Needs.on_trial(needs.bytes_for(before.router.confirmed.tree), tree_bytes)
    :confirm(_) | :drop_trial => {
      room.prepare_to_end(saved)
      return true
    }
  }

  // This change will be refused anyway. The reserve is the trial's, and a rewrite of the journal
  // would hold up `extend`.
  if before.router.pending(before.now) is not none { return false }
  if room.prepare_to_save(next, saved) { return true }

  _ = Reserve.hold(0)
  tasks.isolated(() => database.erase_removed_data()) catch e {
    Log.line("can't drop old revisions to make room: {e}")
  }

  room.prepare_to_save(next, saved)
}

// A trial's deadline passed while a change was on its way to the store.
type Overtaken {}

pub fn save<T: Copy + Owned>(run: Run, aim: Aim, apply: Change<T>) -> T {
  loop {
    (deadline, before) = (Deadlines.latest(), snapshots.at_once(run))
    has_room = make_room(aim, before)

    // If memory runs out, that stops just the isolated work, and not the session with its edits.
    answer = tasks.isolated(() => database.change(rules.no_caller(), (state, tx) => {
      state.edit_router(router => {
        now = run.now()
        router.move_deadline(deadline)

        // The trial may have been extended since, which a change can't see. So it has to ask again.
        if router.has_lapsed_trial(now) and not router.has_lapsed_trial(before.now) {
          fail Overtaken {}
        }

        drop_lapsed_trial(edit router, edit tx, now)

        // During a trial, the only change is its end, which may use the space that the store sets
        // aside.
        if router.pending(now) is not none { tx.allow_when_full() }
        answer = apply(edit router, now)
        if not has_room { fail Refusal.not_saved }  // Any other refusal comes first.
        answer
      })
    })) catch e {
      match e {
        Overtaken(_) => continue
        Refusal(reason) => fail reason
        error.Error(failure) => {
          Log.line("can't save a change: {failure}")
          fail_to_save(aim, before, failure.had_no_effect())
        }
        tasks.StopReport(report) => {
          Log.line("can't save a change: {report}")
          fail_to_save(aim, before, not report.had_side_effect)
        }
      }
    }

    Doubts.set(none)
    return answer
  }
}

fn fail_to_save(aim: Aim, before: Snapshot, had_no_effect: Bool) -> never {
  if had_no_effect { fail Refusal.not_saved }
  match aim {
    :commit(_) => Doubts.set(before.router.next_number())
    :confirm(number) => Doubts.set(number)
    :trial(_) | :drop_trial => {}  // Saved or not, these leave the same revision confirmed.
  }

  fail Refusal.unsure
}

fn drop_lapsed_trial(edit router: Router, edit tx: saved_state.Tx, now: Instant) {
  number = router.drop_lapsed_trial(now) else return
  restored = router.confirmed.number
  tx.log_after_commit("revision {number} wasn't confirmed, so revision {restored} is running again")
}
