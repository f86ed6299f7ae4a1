import ./samples { home }
import ./uptime { Run }

fn at(micros: Size, run: Int = 1) -> Instant { Instant { run: Run { id: run }, micros } }

const operator: Ip = 0x0808_0808  // 8.8.8.8, which needs none of the pools
const minute = 60_000_000
const seat = 1

// Only the number of a candidate's base decides whether it's accepted.
fn candidate_on(number: Int, tree: Tree) -> Candidate {
  Candidate { tree, base: Revision { number, tree: Frozen.of(Tree {}) } }
}

fn without_pool(base: Int) -> Candidate { candidate_on(base, home(["delete pool guests"])) }

// Revision 1 is the home router, and revision 2 is on trial for the first minute.
fn on_trial() -> Router {
  var router = Router()
  expect router.commit(candidate_on(0, home()), operator, at(0)) == 1
  expect router.start_trial(without_pool(1), 60, seat, at(0)) == 2
  router
}

test "a trial runs until its deadline, or until a restart" {
  expect on_trial().running(at(minute - 1)).tree.value == without_pool(1).tree

  restored = on_trial().running(each(at(minute), at(1 << 53), at(1, run: 2)))
  expect restored.number == 1 and restored.tree.value == home()
}

test "a trial that's confirmed at the last moment stays" {
  var router = on_trial()
  router.confirm(2, at(minute - 1))
  expect router.running(each(at(minute), at(0, run: 2))).number == 2
}

test "a trial can't be ended or extended late, or under another number" {
  var router = on_trial()
  (number, now) = each((2, at(minute)), (2, at(0, run: 2)), (1, at(0)), (3, at(0)))
  expect router.confirm(number, now) fails :no_trial
  expect router.drop_running_trial(number, now) fails :no_trial
  expect router.deadline_for_revert(number, now) fails :no_trial
  expect router.deadline_for_extend(number, 600, now) fails :no_trial
}

test "an extended trial runs until the later of its two deadlines, or until a restart" {
  var router = on_trial()
  (seconds, asked_at, deadline) = each(
    (600, 0, 10 * minute),
    (60, minute - 1, 2 * minute - 1),
    (1, 0, minute),
    (30, minute / 2, minute),
    (30, minute / 2 + 1, minute + 1),
  )
  router.move_deadline(router.deadline_for_extend(2, seconds, at(asked_at)))
  expect router.running(at(deadline - 1)) == on_trial().running(at(0))
  expect router.running(each(at(deadline), at(asked_at, run: 2))) == on_trial().confirmed
}

test "one trial's extension gives the next no more time" {
  var router = on_trial()
  deadline = router.deadline_for_extend(2, 600, at(0))
  router.drop_running_trial(2, at(0))
  expect router.start_trial(without_pool(1), 60, seat, at(0)) == 3
  router.move_deadline(deadline)
  expect router.running(at(minute)).number == 1
}

test "nothing else is accepted during a trial, and its number isn't used again" {
  var router = on_trial()
  candidate = without_pool(each(1, 2))
  expect router.commit(candidate, operator, at(1)) fails :trial_pending
  expect router.start_trial(candidate, 60, seat, at(1)) fails :trial_pending

  router.drop_running_trial(2, at(1))
  expect router.commit(without_pool(1), operator, at(2)) == 3
}

test "a copy of a trial's tree can't bring it back after it has lapsed" {
  var router = on_trial()
  copied = router.running(at(1)).to_candidate()
  expect router.commit(copied, operator, at(minute)) fails :stale
}

test "a tree with problems can't even be tried" {
  var router = Router()
  broken = candidate_on(0, home(["delete bridge lan"]))
  expect router.start_trial(broken, 60, seat, at(0)) fails :invalid
}

test "a candidate's start is its trial only if that was confirmed, whatever has happened since" {
  var router = on_trial()
  var tried = without_pool(1)
  router.mark_tried(edit tried)
  expect router.start_of(tried).number == 1

  is_confirmed = each(false, true)
  if is_confirmed { router.confirm(2, at(1)) } else { router.drop_running_trial(2, at(1)) }
  for _ in 0..20 {
    number = router.start_trial(router.confirmed.to_candidate(), 60, seat + 1, at(2))
    if number % 3 == 0 {
      router.drop_running_trial(number, at(2))
    } else {
      router.confirm(number, at(2))
    }

    expect router.start_of(tried).number == if is_confirmed { 2 } else { 1 }
  }

  expect router.confirmed_trials.size <= 2
}
