// What one connection remembers, and what each of its requests does.
import tasks
import server/saved_state
import ./changes
import ./confirmations { Confirmations }
import ./deadlines { Deadlines }
import ./differences
import ./doubts { Doubts }
import ./edits
import ./ipv4 { Ip }
import ./merge { Side }
import ./plan
import ./protocol { Request, ok, ok_revision, refused }
import ./refusal { Refusal }
import ./reserve { Reserve }
import ./router { Candidate, Revision, Router }
import ./router_change { Offer }
import ./routing
import ./saving { Turns }
import ./snapshots { Snapshot }
import ./tree { Tree }
import ./trials
import ./uptime { Run, Seconds }
import ./validation

pub type Session {
  run: Run,
  seat: Int,
  operator: Ip? = none,
  candidate: Candidate? = none,  // Until its first edit, a session follows the running tree.
}

pub fn Session.new(run: Run, seat: Int) -> Session { Session { run, seat } }

// Returns the reply.
pub fn Session.respond(edit self, request: Request) -> Text
    uses saved_state.Store, Confirmations, Deadlines, Doubts, Reserve, Turns, Clock, Log, Random,
      tasks {
  // **Privacy.** Edits don't reach the store until they're handed in.
  claim before saving.save(_, _) { is_saved(request) or request is :revert(_) }

  // Any other request only reads what's been saved, so it needs nothing of the disk.
  claim never uses saved_state.Store except [saved_state.Database.state, saving.save]

  // The router is asked just what the client asked for, with the address that it declared.
  claim before Router.commit(_, _, operator, _) { request is :commit and operator == old @operator }
  claim before Router.commit(_, candidate, _, _) { old @may_hand_in(candidate) }
  claim before Router.start_trial(_, candidate, seconds, seat, _) {
    request == :trial(seconds) and seat == old @seat and old @may_hand_in(candidate)
  }

  claim before Router.deadline_for_extend(_, number, seconds, _) {
    request == :extend(number, seconds)
  }

  claim before Router.confirm(_, number, _) { request == :confirm(number) }
  claim before Router.deadline_for_revert(_, number, _) { request == :revert(number) }
  claim before Router.drop_running_trial(_, number, _) { request == :revert(number) }
  claim before Router.updated(_, candidate, winner, _) {
    request == :update(winner) and old @may_hand_in(candidate)
  }

  claim @operator == if request is :declare_operator(ip) { some(ip) } else { old @operator }

  // Only an edit or a recovery stops a session from following the running tree.
  claim if old @candidate is none and request is not :change(_) | :recover(_) { @candidate is none }

  // A commit or a trial that's refused costs the session none of its edits.
  claim if request is :commit | :trial(_) {
    saving.save returned _ or identical(@candidate, old @candidate)
  }

  // Only `extend` and `revert` move a deadline, and they leave the session as it was.
  claim before Deadlines.set(_) { request is :extend(_, _) | :revert(_) }
  claim if request is :extend(_, _) | :revert(_) { identical(self, old self) }

  // Nothing freshens a stale candidate, short of dropping it, an update or an accepted trial.
  claim if old @candidate is some(own) and @candidate is some(kept) {
    kept.is_edit_of(own)
      or request is :update(_)
      or (request is :trial(_) and saving.save returned _)
  }

  snapshot = snapshots.current(@run)
  @carry_out(request, snapshot) catch e {
    match e {
      :invalid => invalid_reply(@tree_or(snapshot.running()))
      :conflict => refused(:conflict, snapshot.router.conflicts(@candidate_or(snapshot.running())))
      else => refused(e)
    }
  }
}

spec fn is_saved(request: Request) -> Bool { request is :commit | :trial(_) | :confirm(_) }

// A session with no candidate hands in a fresh copy of the running tree.
spec fn Session.may_hand_in(self, candidate: Candidate) -> Bool {
  if @candidate is some(own) { identical(candidate, own) }
}

fn Session.carry_out(edit self, request: Request, snapshot: Snapshot) -> Text {
  claim if succeeds and is_saved(request) { saving.save returned _ }
  claim if succeeds and request is :revert(_) { saving.save returned _ or Deadlines.set called }

  running = snapshot.running()
  match request {
    :declare_operator(address) => {
      @operator = address
      return ok([routing.way_to(running.tree, address)?.line() else "not reached by any route"])
    }
    :change(change) => @change(change, running)
    :show_candidate => return ok(@tree_or(running).lines())
    :show_running => return ok(running.tree.lines())
    :status => return ok(status_lines(snapshot))
    :validate => validation.check(@tree_or(running))
    :diff => return ok(differences.between(running.tree, @tree_or(running)))
    :plan => return ok(step_lines(snapshot, @tree_or(running)))
    :plan_revert => return ok(step_lines(snapshot, snapshot.router.confirmed.tree))
    :discard | :quit => @candidate = none
    :update(winner) => return ok(@update(winner, snapshot))
    :recover(number) => return ok(@recover(number, snapshot))
    :commit => return ok_revision(@commit(running))
    :trial(seconds) => return ok_revision(@start_trial(seconds, running))
    :extend(number, seconds) =>
      return ok([trial_line(number, trials.extend(@run, number, seconds))])
    :confirm(number) => @confirm(number, running)
    :revert(number) => trials.revert(@run, number)
  }

  ok()
}

fn Session.candidate_or(self, running: Revision) -> Candidate {
  @candidate else running.to_candidate()
}

// This makes no copy, which memory may be too short for.
fn Session.tree_or(self, running: Revision) -> read Tree {
  if @candidate is some(own) { own.tree } else { running.tree.value }
}

fn Session.change(edit self, change: edits.Edit, running: Revision) {
  if edit @candidate is some(candidate) { return edits.apply(edit candidate.tree, change) }
  var candidate = running.to_candidate()
  edits.apply(edit candidate.tree, change)
  @candidate = candidate
}

// Returns how the new candidate differs from the running tree.
fn Session.update(edit self, winner: Side?, snapshot: Snapshot) -> List<Text> {
  claim if fails { identical(self, old self) }
  claim if old @candidate is none { @candidate is none }

  spec own = old @candidate_or(snapshot.running())
  spec start = snapshot.router.start_of(own).tree.value
  spec theirs = snapshot.running().tree.value
  claim if succeeds {
    changes.keeps_both(start, own.tree, theirs, winner, @candidate_or(snapshot.running()).tree)
  }

  running = snapshot.running()
  updated = snapshot.router.updated(@candidate_or(running), winner, snapshot.now)
  lines = differences.between(running.tree, updated.tree)
  @candidate = if updated.tree == running.tree.value { none } else { updated }
  lines
}

// Returns how the trial differs from what it stood in for.
fn Session.recover(edit self, number: Int, snapshot: Snapshot) -> List<Text> {
  claim succeeds == (snapshot.reverted()?.revision.number == number and old @candidate is none)
  claim if succeeds and snapshot.reverted() is some(attempt) {
    @candidate is some(own) and identical(own, attempt.to_candidate())
  }

  claim if fails { identical(self, old self) }

  kept = snapshot.reverted() else fail Refusal.not_kept
  if kept.revision.number != number { fail Refusal.not_kept }
  if @candidate is not none { fail Refusal.has_edits }
  @candidate = kept.to_candidate()
  differences.between(kept.start.tree, kept.revision.tree)
}

fn Session.commit(edit self, running: Revision) -> Int {
  saved = saving.save(@run, :commit(Offer { own: @candidate, running }, @operator))
  @candidate = none
  saved.number
}

// The session keeps any candidate, so that if the trial is reverted, it can mend it and try again.
fn Session.start_trial(edit self, seconds: Seconds, running: Revision) -> Int {
  saved = saving.save(@run, :trial(Offer { own: @candidate, running }, seconds, @seat))
  if edit @candidate is some(candidate) { saved.router.mark_tried(edit candidate) }
  saved.number
}

fn Session.confirm(edit self, number: Int, running: Revision) {
  trials.confirm(@run, number)
  if @candidate is some(candidate) and candidate.tree == running.tree.value { @candidate = none }
}

// Leaves out the problems if there's no memory to list them, so that the session can go on.
fn invalid_reply(tree: Tree) -> Text {
  tasks.isolated(() => refused(:invalid, validation.problems(tree))) catch _ { refused(:invalid) }
}

// Returns the steps from the running tree to `to`.
fn step_lines(snapshot: Snapshot, to: Tree) -> List<Text> {
  validation.check(to)
  plan.between(snapshot.running().tree, to).map(step => step.line())
}

fn status_lines(snapshot: Snapshot) -> List<Text> {
  Snapshot { router, in_doubt, now, .. } = snapshot
  var lines: List<Text> = ["confirmed revision {router.confirmed.number}"]
  if router.pending(now) is some(trial) {
    lines.push(trial_line(trial.revision.number, trial.countdown.micros_left(now)))
  }

  if snapshot.reverted() is some(kept) and in_doubt != kept.revision.number {
    lines.push("reverted revision {kept.revision.number}")
  }

  if in_doubt is some(number) { lines.push("unsure revision {number}") }
  lines
}

fn trial_line(number: Int, micros_left: Int) -> Text {
  "trial revision {number} reverts in {micros_left.ceil_div(1_000_000)} s"
}
