// Keeps the router in the store.
import error
import semaphore
import tasks
import server/rules
import server/saved_state
import server/store
import ./confirmations { Confirmations }
import ./deadlines { Deadlines }
import ./doubts { Doubts }
import ./needs { Needs }
import ./refusal { Refusal }
import ./reserve { Reserve }
import ./room
import ./router { Attempt, Revision, Router }
import ./uptime { Instant, Run, Seconds }

// A tree is checked, replaced and restored as a whole, so it's one value and not a table of rows.
pub type State {
  router: Router = Router(),
  // The latest trial, unless it was confirmed. It's saved apart from the router, and as the trial
  // begins, since a full disk's reserve has room for its end to write just one large tree.
  kept: Attempt? = none,
}

pub State is store.Tables

pub State is saved_state.Stored {
  // Router's own methods keep these rules. This proves that no change gets around them, as it
  // would by putting another Router in its place.
  fn rules(before: State, after: State, edit _tx: saved_state.Tx) {
    proved require after.router.follows(before.router)
    proved require if before.router.has_valid_trees() { after.router.has_valid_trees() }
    proved require after.keeps_attempt_of(before)
  }
}

// Data from an earlier release can have a trial in the router alone.
fn State.attempt(self) -> Attempt? { @router.attempt() else @kept }

// Whether the latest trial is kept exactly, with what it stood in for, unless it has just been
// confirmed or another has begun.
spec fn State.keeps_attempt_of(self, earlier: State) -> Bool {
  if @router.has_begun_trial_since(earlier.router) {
    identical(@attempt(), @router.attempt())
  } else if earlier.router.attempt() is some(attempt)
      and identical(@router.confirmed, attempt.revision) {
    @attempt() is none
  } else {
    identical(@attempt(), earlier.attempt())
  }
}

// This is the only way to change the router, so `kept` can't fall out of step with it.
pub fn State.edit_router<T: Owned, E>(edit self, f: fn(edit Router) -> T fails E) -> T {
  earlier = @router.attempt()
  answer = f(edit @router)
  if (@router.attempt() else earlier) is some(latest) {
    @kept = if latest.revision.number == @router.confirmed.number { none } else { latest }
  }

  answer
}

// Returns how much of the disk this state needs.
fn State.needs(self) -> Needs {
  confirmed = needs.bytes_for(@router.confirmed.tree)
  attempt = @router.attempt() else return Needs.settled(confirmed, @kept_bytes())
  Needs.on_trial(confirmed, needs.bytes_for(attempt.revision.tree))
}

fn State.kept_bytes(self) -> Int {
  attempt = @attempt() else return 0
  needs.bytes_for(attempt.revision.tree) + needs.bytes_for(attempt.start.tree)
}

pub const database = saved_state.Database<State>.new()

// The router as it is on disk at one moment, with its trial's latest deadline.
pub data Snapshot { router: Router, attempt: Attempt?, in_doubt: Int?, now: Instant }

pub fn Snapshot.running(self) -> Revision { @router.running(@now) }

// Returns the latest trial if it has ended unconfirmed, even if its end hasn't been saved.
pub fn Snapshot.reverted(self) -> Attempt? {
  if @router.pending(@now) is none { @attempt } else { none }
}

fn Snapshot.has_lapsed_trial(self) -> Bool { @router.has_lapsed_trial(@now) }

fn snapshot(run: Run) -> Snapshot {
  state = database.state()
  router = state.router.with_deadline(Deadlines.latest())

  // The store may yet finish a save whose task was stopped, and that leaves no doubt.
  in_doubt = if Doubts.revision() == router.confirmed.number { none } else { Doubts.revision() }
  Snapshot { router, attempt: state.attempt(), in_doubt, now: run.now() }
}

pub fn current(run: Run) -> Snapshot {
  // A confirmation that came just in time may still be on its way to the disk. This waits for it,
  // so that nobody sees a trial reverted and then back again, and waits for nothing else. If
  // the task is canceled, the snapshot can't be trusted.
  loop {
    latest = snapshot(run)
    if not latest.has_lapsed_trial() or Confirmations.is_empty() { return latest }
    if not confirmations.wait_for_all() { return latest }
  }
}

// Records the end of a trial whose time is up, if there is one. Returns false if that couldn't be
// saved, and the trial is over all the same.
fn settle(run: Run) -> Bool {
  if not current(run).has_lapsed_trial() { return true }
  in_turn(() => {
    // An earlier change may have recorded it, and a save of nothing mustn't end a doubt.
    if snapshot(run).has_lapsed_trial() {
      save(run, :drop_trial, (_, _) => {})
    }
  }) catch _ {
    Log.line("a trial's time is up, but that can't be saved")
    return false
  }

  true
}

fn drop_lapsed_trial(edit router: Router, edit tx: saved_state.Tx, now: Instant) {
  number = router.drop_lapsed_trial(now) else return
  restored = router.confirmed.number
  tx.log_after_commit("revision {number} wasn't confirmed, so revision {restored} is running again")
}

// Settles each trial that lapses, until it's canceled.
pub fn keep_settled(run: Run) {
  loop {
    pause = if settle(run) { 1s } else { 1m }
    if tasks.sleep(pause) is not :woke { return }
  }
}

// What a change is for.
pub type Aim = commit(tree_bytes: Int) | trial(tree_bytes: Int) | confirm(Int) | drop_trial

pub type Change<T: Any> = pure fn(edit Router, Instant) -> T fails Refusal uses nothing

// Runs `apply` after all earlier changes, and waits until its edits are on disk. It's given the
// time at which its turn came.
pub fn change<T: Copy + Owned>(run: Run, aim: Aim, apply: Change<T>) -> T {
  claim if succeeds { saved_state.Database.change returned _ }

  in_turn(() => save(run, aim, apply))
}

// Saves go one at a time, so that each knows beforehand what it will change, and with what room.
pub shared port Turns = semaphore.Semaphore

fn in_turn<T: Owned>(f: fn() -> T fails Refusal) -> T {
  semaphore.with_permit(Turns, () => {
    _refill = Refill {}
    f()
  }) catch tasks.CancelReason(_) {
    fail Refusal.not_saved
  }
}

// However a turn ends, the reserve is left to suit what's saved.
unique type Refill {} cleanup room.keep(database.state().needs())

// Returns false if the disk has too little room for a change, even without its old revisions.
fn make_room(aim: Aim, before: Snapshot) -> Bool {
  saved = database.state().needs()
  next = match aim {
    :commit(tree_bytes) => Needs.settled(tree_bytes, database.state().kept_bytes())
    :trial(tree_bytes) => Needs.on_trial(needs.bytes_for(before.router.confirmed.tree), tree_bytes)
    :confirm(_) | :drop_trial => {
      room.prepare_to_end(saved)
      return true
    }
  }

  // This change will be refused anyway. The reserve is the trial's, and a rewrite of the journal
  // would hold up `extend`.
  if before.router.pending(before.now) is not none { return false }
  if room.prepare_to_save(next, saved) { return true }

  _ = Reserve.hold(0)
  tasks.isolated(() => database.erase_removed_data()) catch e {
    Log.line("can't drop old revisions to make room: {e}")
  }

  room.prepare_to_save(next, saved)
}

// A trial's deadline passed while a change was on its way to the store.
type Overtaken {}

fn save<T: Copy + Owned>(run: Run, aim: Aim, apply: Change<T>) -> T {
  loop {
    (deadline, before) = (Deadlines.latest(), snapshot(run))
    has_room = make_room(aim, before)

    // If memory runs out, that stops just the isolated work, and not the session with its edits.
    answer = tasks.isolated(() => database.change(rules.no_caller(), (state, tx) => {
      state.edit_router(router => {
        now = run.now()
        router.move_deadline(deadline)

        // The trial may have been extended since, which a change can't see. So it has to ask again.
        if router.has_lapsed_trial(now) and not router.has_lapsed_trial(before.now) {
          fail Overtaken {}
        }

        drop_lapsed_trial(edit router, edit tx, now)

        // During a trial, the only change is its end, which may use the space that the store sets
        // aside.
        if router.pending(now) is not none { tx.allow_when_full() }
        answer = apply(edit router, now)
        if not has_room { fail Refusal.not_saved }  // Any other refusal comes first.
        answer
      })
    })) catch e {
      match e {
        Overtaken(_) => continue
        Refusal(reason) => fail reason
        error.Error(failure) => {
          Log.line("can't save a change: {failure}")
          fail_to_save(aim, before, failure.had_no_effect())
        }
        tasks.StopReport(report) => {
          Log.line("can't save a change: {report}")
          fail_to_save(aim, before, not report.had_side_effect)
        }
      }
    }

    Doubts.set(none)
    return answer
  }
}

fn fail_to_save(aim: Aim, before: Snapshot, had_no_effect: Bool) -> never {
  if had_no_effect { fail Refusal.not_saved }
  match aim {
    :commit(_) => Doubts.set(before.router.next_number())
    :confirm(number) => Doubts.set(number)
    :trial(_) | :drop_trial => {}  // Saved or not, these leave the same revision confirmed.
  }

  fail Refusal.unsure
}

// Gives a trial more time, and returns how many microseconds it has left. This never waits, so
// nobody can find the trial lapsed between the check and the move.
pub fn extend(run: Run, number: Int, seconds: Seconds) -> Int {
  Snapshot { router, now, .. } = snapshot(run)
  deadline = router.deadline_for_extend(number, seconds, now)
  Deadlines.set(deadline)
  deadline.countdown.micros_left(now)
}

// Keeps a trial. If its deadline passes meanwhile, `current` waits for this.
pub fn confirm(run: Run, number: Int) {
  _ticket = Confirmations.begin()

  // One that has no chance mustn't wait for the disk, and make everyone else wait too.
  Snapshot { router: latest, now: asked_at, .. } = snapshot(run)
  if latest.pending(asked_at)?.revision.number != number { fail Refusal.no_trial }
  change(run, :confirm(number), (router, now) => router.confirm(number, now))
}

// Ends a trial early, as if its time were up. That needs no save, since a restart ends it too.
pub fn revert(run: Run, number: Int) {
  // But a restart would bring back a confirmation that's on the disk, so wait for any that's on its
  // way there. If one may have arrived, only a later save can undo it.
  if not confirmations.wait_for_all() { fail Refusal.not_saved }
  Snapshot { router, in_doubt, now, .. } = snapshot(run)
  if in_doubt == number {
    return change(run, :drop_trial, (saved, turn) => saved.drop_running_trial(number, turn))
  }

  Deadlines.set(router.deadline_for_revert(number, now))
}
