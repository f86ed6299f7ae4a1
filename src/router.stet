// The running tree, and the rules for changing it. Other modules can't write its fields.
//
// A trial never overwrites the confirmed tree, but only stands in for it until its countdown is
// over. So going back takes no session, no timer and no write to the disk, and can't fail.
import bytes { Bytes }
import ./changes
import ./ipv4 { Ip }
import ./merge { Side }
import ./reach
import ./refusal { Refusal }
import ./routing
import ./tree { Tree }
import ./uptime { Countdown, Instant, Seconds }
import ./validation
import ./validity { is_valid }

// A tree that has been accepted, for good or on trial. No two have the same number.
pub data Revision { number: Int, tree: Frozen<Tree> }

pub data Trial {
  revision: Revision,
  countdown: Countdown,
  seat: Int = 0,  // of the session that began it
}

// A trial that hasn't been confirmed, and the revision that it stood in for.
pub data Attempt { revision: Revision, start: Revision }

// A session's private tree. Only this module can say which revisions it may replace.
pub type Candidate {
  pub tree: Tree,
  base: Revision,        // what it was copied from or updated to, or what its trial stood in for
  tried: Trial? = none,  // its latest trial
}

pub spec fn Candidate.is_edit_of(self, earlier: Candidate) -> Bool {
  identical(@base, earlier.base) and identical(@tried, earlier.tried)
}

pub fn Revision.to_candidate(self) -> Candidate { Candidate { tree: @tree.value, base: self } }

pub fn Attempt.to_candidate(self) -> Candidate {
  // It's an edited copy of its start, so that's the only revision that it can replace.
  claim identical(result, Candidate { ..@start.to_candidate(), tree: @revision.tree.value })

  Candidate { tree: @revision.tree.value, base: @start }
}

pub type Router {
  pub readonly confirmed: Revision,
  trial: Trial? = none,
  last_number: Int = 0,
  // The latest confirmed trial's number for each seat. A session may not ask how its trial ended
  // until many others have come and gone.
  confirmed_trials: Map<Int, Int> = Map(),
}
  // The router never runs a tree with a broken reference or overlapping subnets.
  // allow(slow-guard): only its own saved data is read, and that has at most 1,024 interfaces
  claim validation.is_sound(@confirmed.tree)
  claim if @trial is some(trial) { validation.is_sound(trial.revision.tree) }

  // Nor does it come to hold one with any other problem. A plain claim would be checked at each
  // save, which doubles the time of the largest commit.
  claim every method {
    if old @has_valid_trees() { @has_valid_trees() }
  }

  // Whatever happens to a trial short of a confirmation, the tree to go back to is untouched.
  claim every method except [commit, confirm] { identical(@confirmed, old @confirmed) }

  // Only a confirmation makes a trial count as confirmed.
  claim every method except [confirm] { identical(@confirmed_trials, old @confirmed_trials) }
  claim every _, number in @confirmed_trials { number <= @confirmed.number }

  // A revision number is never used twice.
  claim @confirmed.number <= @last_number
  claim if @trial is some(trial) { @confirmed.number < trial.revision.number <= @last_number }
  claim every method { @follows(old self) }

pub Router is Bytes

pub spec fn Router.has_valid_trees(self) -> Bool {
  is_valid(@confirmed.tree) and if @trial is some(trial) { is_valid(trial.revision.tree) }
}

pub fn Router.new() -> Router {
  claim result.has_valid_trees()

  Router { confirmed: Revision { number: 0, tree: Frozen.of(Tree {}) } }
}

// Returns the trial that's waiting to be confirmed.
pub fn Router.pending(self, now: Instant) -> Trial? {
  if @trial is some(trial) and not trial.countdown.is_over(now) { trial } else { none }
}

pub fn Router.running(self, now: Instant) -> Revision { @pending(now)?.revision else @confirmed }

// Returns the trial whose end hasn't been recorded, even if its time is up.
pub fn Router.attempt(self) -> Attempt? {
  Attempt { revision: (try @trial).revision, start: @confirmed }
}

// The latest trial's tree, as a candidate that can be accepted whichever way the trial ends.
spec fn Router.trial_candidate(self) -> Candidate? {
  trial = try @trial
  Candidate { tree: trial.revision.tree.value, base: @confirmed, tried: trial }
}

// Makes a candidate an edit of that one. It keeps its own tree, so this needs no memory.
pub fn Router.mark_tried(self, edit candidate: Candidate) {
  claim if @trial_candidate() is some(tried) {
    identical(candidate, Candidate { ..tried, tree: old candidate.tree })
      and identical(@start_of(candidate), @confirmed)
  }

  trial = @trial else return
  candidate.base = @confirmed
  candidate.tried = trial
}

// Returns the revision that a candidate's changes are measured from.
pub fn Router.start_of(self, candidate: Candidate) -> Revision {
  trial = candidate.tried else return candidate.base
  is_confirmed = @confirmed_trials.get(trial.seat) == trial.revision.number
  if is_confirmed { trial.revision } else { candidate.base }
}

// ## Updating a candidate

// Returns a candidate that starts from the running tree, with the changes that this one has.
pub fn Router.updated(self, candidate: Candidate, winner: Side?, now: Instant) -> Candidate {
  spec start = @start_of(candidate).tree.value
  spec running = @running(now)
  claim if succeeds {
    changes.keeps_both(start, candidate.tree, running.tree, winner, result.tree)
  }

  claim (fails Refusal.trial_pending) == (@pending(now) is not none)
  claim (fails Refusal.conflict)
    == (@pending(now) is none
      and winner is none
      and changes.has_conflict(start, candidate.tree, running.tree))

  // It's an edited copy like any other, so it can only replace the revision that it was updated to.
  claim if succeeds {
    identical(result, Candidate { ..running.to_candidate(), tree: result.tree })
  }

  if @pending(now) is not none { fail Refusal.trial_pending }
  tree = merge.merge(@start_of(candidate).tree, candidate.tree, @confirmed.tree, winner)
  Candidate { tree, base: @confirmed }
}

pub fn Router.conflicts(self, candidate: Candidate) -> List<Text> {
  merge.conflicts(@start_of(candidate).tree, candidate.tree, @confirmed.tree)
}

// ## Accepting a candidate

// Returns the new revision's number.
pub fn Router.commit(edit self, candidate: Candidate, operator: Ip?, now: Instant) -> Int {
  claim if succeeds { result == @confirmed.number and result > old @last_number }
  claim if succeeds {
    every later: Instant { identical(@running(later).tree.value, candidate.tree) }
  }

  claim if fails { identical(self, old self) }

  spec was = old @running(now).tree.value

  // **Lockouts.** A commit is accepted exactly when a trial would be, and either the operator goes
  // on being reached the same way and isn't left without a pool, or nobody was reached at all.
  claim if succeeds { old @accepts(candidate, now) and operator is not none }
  claim if old @has_valid_trees() and old @accepts(candidate, now) and operator is some(ip) {
    succeeds
      == if routing.reaches(was, ip) {
        reach.stays_reached(was, candidate.tree, ip) and reach.stays_served(was, candidate.tree, ip)
      } else {
        not routing.reaches_anyone(was)
      }
  }

  // An operator who could be reached before a commit still can be.
  claim if succeeds and operator is some(ip) and routing.reaches(was, ip) {
    routing.reaches(@confirmed.tree, ip)
  }

  // Once the router reaches anyone, it takes a commit only from an operator whom it reaches.
  claim if succeeds and old @has_valid_trees() and routing.reaches_anyone(was) {
    operator is some(ip) and routing.reaches(was, ip) and routing.reaches(@confirmed.tree, ip)
  }

  // No commit deletes, disables or renumbers the operator's own network, or takes a port from it,
  // even if a default route is left.
  claim if succeeds and old @has_valid_trees() and operator is some(ip) {
    reach.leaves_network_alone(was, @confirmed.tree, ip)
  }

  // An operator who could lease an address before a commit still can.
  claim if succeeds and old @has_valid_trees() and operator is some(ip) {
    if reach.can_lease(was, ip) { reach.can_lease(@confirmed.tree, ip) }
  }

  @check_acceptable(candidate, now)
  address = operator else fail Refusal.no_operator
  if routing.reaches_only_others(@confirmed.tree, address) { fail Refusal.not_reached }
  if not routing.keeps_route(@confirmed.tree, candidate.tree, address) { fail Refusal.needs_trial }
  if not routing.keeps_a_pool(@confirmed.tree, candidate.tree, address) { fail Refusal.needs_trial }
  proof reach.default_route_is_no_excuse(was, candidate.tree, address)
  proof reach.leases_go_on(was, candidate.tree, address)

  @confirmed = @new_revision(candidate.tree)
  @trial = none
  @confirmed.number
}

// Returns the new revision's number.
pub fn Router.start_trial(
  edit self,
  candidate: Candidate,
  seconds: Seconds,
  seat: Int,
  now: Instant,
) -> Int {
  claim succeeds == old @accepts(candidate, now)
  claim if succeeds { result == @running(now).number and result > old @last_number }
  claim if fails { identical(self, old self) }

  claim if succeeds {
    @attempt() is some(attempt)
      and identical(attempt.revision, @running(now))
      and identical(attempt.start, old @running(now))
  }

  // **Trials.** The candidate runs for just that long. After that, or after a restart, what's
  // running is exactly what was before.
  claim if succeeds {
    every later: Instant {
      if later.run == now.run and later.micros < now.micros + seconds * 1_000_000 {
        identical(@running(later).tree.value, candidate.tree)
      } else {
        identical(@running(later), old @running(now))
      }
    }
  }

  @check_acceptable(candidate, now)
  revision = @new_revision(candidate.tree)
  @trial = Trial { revision, countdown: Countdown { start: now, seconds }, seat }
  revision.number
}

spec fn Router.accepts(self, candidate: Candidate, now: Instant) -> Bool {
  @pending(now) is none
    and (candidate.base.number == @confirmed.number
      or candidate.tried?.revision.number == @confirmed.number)
    and is_valid(candidate.tree)
}

fn Router.check_acceptable(self, candidate: Candidate, now: Instant) {
  // Otherwise the end of the trial would have to undo this change too.
  if @pending(now) is not none { fail Refusal.trial_pending }

  // A session can go on from its own trial, whichever way that ended.
  number = @confirmed.number
  if candidate.base.number != number and candidate.tried?.revision.number != number {
    fail Refusal.stale
  }

  validation.check(candidate.tree)
}

pub fn Router.next_number(self) -> Int { @last_number + 1 }

fn Router.new_revision(edit self, tree: Tree) -> Revision {
  @last_number = @next_number()
  Revision { number: @last_number, tree: Frozen.of(tree) }
}

// ## Moving a trial's deadline
// `extend` moves it later, and `revert` moves it into the past. Neither changes what's saved. The
// server remembers the latest Deadline, and lays it over the saved router.

// The countdown that a trial has been given in place of its own. Only this module can make one.
pub type Deadline { number: Int, pub readonly countdown: Countdown }

// A deadline means nothing once its trial has gone.
pub fn Router.move_deadline(edit self, latest: Deadline?) {
  // It's still the same trial, and no tree, revision number or candidate's start changes.
  claim identical(self, Router { ..old self, trial: @trial })
  claim identical(@attempt(), old @attempt()) and @trial?.seat == old @trial?.seat

  // No other trial gets any more time, or less.
  claim if latest?.number != old @trial?.revision.number { identical(self, old self) }

  deadline = latest else return
  if edit @trial is some(trial) and trial.revision.number == deadline.number {
    trial.countdown = deadline.countdown
  }
}

pub fn Router.with_deadline(self, latest: Deadline?) -> Router {
  var router = copy self
  router.move_deadline(latest)
  router
}

// Returns what leaves the trial with `seconds` from now, or with what it has if that's longer.
pub fn Router.deadline_for_extend(self, number: Int, seconds: Seconds, now: Instant) -> Deadline {
  claim succeeds == @is_on_trial(number, now)

  own = @on_trial(number, now).countdown
  asked = Countdown { start: now, seconds }
  Deadline {
    number,
    countdown: if own.micros_left(now) < asked.micros_left(now) { asked } else { own },
  }
}

// Each deadline takes the place of the one before, over the router as it was saved.
pub proof fn extension_adds_just_the_time_asked(
  saved: Router,
  earlier: Deadline?,
  number: Int,
  seconds: Seconds,
  now: Instant,
  later: Instant,
) {
  spec before = saved.with_deadline(earlier)

  // The trial runs for that long from now, or for as long as it would have. After that, or after a
  // restart, the previous tree is back.
  claim if before.deadline_for_extend(number, seconds, now) returns moved {
    identical(
      saved.with_deadline(moved).running(later),
      if later.run == now.run and later.micros < now.micros + seconds * 1_000_000 {
        before.running(now)
      } else {
        before.running(later)
      },
    )
  }

  // So there's no moment at which it would have been running, and now isn't.
  claim if before.deadline_for_extend(number, seconds, now) returns moved
      and before.is_on_trial(number, later) {
    saved.with_deadline(moved).is_on_trial(number, later)
  }
}

// Returns what leaves the trial with no time at all, so that it ends like one that has lapsed. This
// is how `revert` usually works, since it needs no disk. `drop_running_trial` is the other way.
pub fn Router.deadline_for_revert(self, number: Int, now: Instant) -> Deadline {
  claim succeeds == @is_on_trial(number, now)

  _ = @on_trial(number, now)
  Deadline { number, countdown: Countdown.spent(now.run) }
}

// The previous tree is back at once and for good, however long the trial had been given.
pub proof fn revert_ends_the_trial(
  saved: Router,
  earlier: Deadline?,
  number: Int,
  now: Instant,
  later: Instant,
) {
  claim if saved.with_deadline(earlier).deadline_for_revert(number, now) returns moved {
    saved.with_deadline(moved).pending(later) is none
      and identical(saved.with_deadline(moved).running(later), saved.confirmed)
  }
}

// ## Ending a trial
// A request names its trial, so that one that comes late can't end somebody else's.

spec fn Router.is_on_trial(self, number: Int, now: Instant) -> Bool {
  @trial is some(trial) and trial.revision.number == number and not trial.countdown.is_over(now)
}

pub fn Router.confirm(edit self, number: Int, now: Instant) {
  claim succeeds == old @is_on_trial(number, now)
  claim if succeeds {
    every later: Instant { identical(@running(later), old @running(now)) }
  }

  // The trial becomes the start of the candidate that it came from, and no other seat's start
  // moves.
  claim if succeeds and (old self).trial_candidate() is some(tried) {
    identical(@start_of(tried), @confirmed)
  }

  claim every other: Candidate {
    if other.tried?.seat != old @trial?.seat {
      identical(@start_of(other), (old self).start_of(other))
    }
  }

  claim if fails { identical(self, old self) }

  trial = @on_trial(number, now)
  @confirmed = trial.revision
  @confirmed_trials[trial.seat] = number
  @trial = none
}

// Ends a trial by a change that has to be saved. `revert` only does this if the trial's
// confirmation is in doubt, since a restart would load that in spite of `deadline_for_revert`.
pub fn Router.drop_running_trial(edit self, number: Int, now: Instant) {
  claim succeeds == old @is_on_trial(number, now)
  claim if succeeds {
    every later: Instant { identical(@running(later), old @confirmed) }
  }

  claim if fails { identical(self, old self) }

  _ = @on_trial(number, now)
  @trial = none
}

fn Router.on_trial(self, number: Int, now: Instant) -> Trial {
  trial = @pending(now) else fail Refusal.no_trial
  if trial.revision.number != number { fail Refusal.no_trial }
  trial
}

// Whether a trial's time is up, and its tree is still stored.
pub fn Router.has_lapsed_trial(self, now: Instant) -> Bool {
  @trial is not none and @pending(now) is none
}

// Drops such a trial, and returns its number. This doesn't change what's running.
pub fn Router.drop_lapsed_trial(edit self, now: Instant) -> Int? {
  claim identical(@running(now), old @running(now))
  claim @trial is none or identical(self, old self)

  if not @has_lapsed_trial(now) { return none }
  @trial.take()?.revision.number
}

// ## One router at two times

spec fn Router.holds(self, revision: Revision) -> Bool {
  identical(@confirmed, revision) or (@trial is some(trial) and identical(trial.revision, revision))
}

// Whether the numbers have only gone up since `earlier`, and each revision is one that it held or
// has a number that it hadn't given out.
pub spec fn Router.follows(self, earlier: Router) -> Bool {
  @last_number >= earlier.last_number
    and @confirmed.number >= earlier.confirmed.number
    and (@confirmed.number > earlier.last_number or earlier.holds(@confirmed))
    and if @trial is some(trial) {
      trial.revision.number > earlier.last_number or earlier.holds(trial.revision)
    }
}

pub spec fn Router.has_begun_trial_since(self, earlier: Router) -> Bool {
  @trial is some(trial) and trial.revision.number > earlier.last_number
}

// So the lemmas below hold however many changes come in between.
pub proof fn follows_is_transitive(first: Router, second: Router, third: Router) {
  require second.follows(first), third.follows(second)
  claim third.follows(first)
}

// A confirm or a revert that comes late can't act on a tree that its sender never saw.
pub proof fn number_names_one_tree(earlier: Router, then: Instant, later: Router, now: Instant) {
  require later.follows(earlier), later.is_on_trial(earlier.running(then).number, now)
  claim identical(later.running(now), earlier.running(then))
}

// An edited copy can only replace the very revision that it was copied from.
pub proof fn copy_undoes_nothing(
  earlier: Router,
  then: Instant,
  edited: Tree,
  later: Router,
  now: Instant,
) {
  require later.follows(earlier)

  spec copied = earlier.running(then)
  claim later.accepts(Candidate { ..copied.to_candidate(), tree: edited }, now)
    == (identical(later.running(now), copied) and later.pending(now) is none and is_valid(edited))
}

// One that has been tried can only replace its trial, or what that stood in for.
pub proof fn tried_copy_undoes_nothing(earlier: Router, edited: Tree, later: Router, now: Instant) {
  require later.follows(earlier)
  claim if earlier.trial_candidate() is some(tried) {
    later.accepts(Candidate { ..tried, tree: edited }, now)
      == (earlier.holds(later.running(now)) and later.pending(now) is none and is_valid(edited))
  }
}
