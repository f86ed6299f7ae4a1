import codec
import ./samples { edited, home }
import ./uptime { Run }

fn at(micros: Size, run: Int = 1) -> Instant { Instant { run: Run { id: run }, micros } }

const operator: Ip = 0x0808_0808  // 8.8.8.8, which needs none of the pools
const minute = 60_000_000
const seat = 1

// Only the number of a candidate's base decides whether it's accepted.
fn candidate_on(number: Int, tree: Tree) -> Candidate {
  Candidate { tree, base: Revision { number, tree: Frozen.of(Tree {}) } }
}

fn without_pool(base: Int) -> Candidate { candidate_on(base, home(["delete pool guests"])) }

// Revision 1 is the home router, and revision 2 is on trial for the first minute.
fn on_trial() -> Router {
  var router = Router()
  expect router.commit(candidate_on(0, home()), operator, at(0)) == 1
  expect router.start_trial(without_pool(1), 60, seat, at(0)) == 2
  router
}

test "a trial runs until its deadline, or until a restart" {
  expect on_trial().running(at(minute - 1)).tree.value == without_pool(1).tree

  restored = on_trial().running(each(at(minute), at(1 << 53), at(1, run: 2)))
  expect restored.number == 1 and restored.tree.value == home()
}

test "a trial that's confirmed at the last moment stays" {
  var router = on_trial()
  router.confirm(2, at(minute - 1))
  expect router.running(each(at(minute), at(0, run: 2))).number == 2
}

test "a trial can't be ended late, or under another number" {
  var router = on_trial()
  (number, now) = each((2, at(minute)), (2, at(0, run: 2)), (1, at(0)), (3, at(0)))
  expect router.confirm(number, now) fails :no_trial
  expect router.revert(number, now) fails :no_trial
}

test "nothing else is accepted during a trial, and its number isn't used again" {
  var router = on_trial()
  candidate = without_pool(each(1, 2))
  expect router.commit(candidate, operator, at(1)) fails :trial_pending
  expect router.start_trial(candidate, 60, seat, at(1)) fails :trial_pending

  router.revert(2, at(1))
  expect router.commit(without_pool(1), operator, at(2)) == 3
}

test "a copy of a trial's tree can't bring it back after it has lapsed" {
  var router = on_trial()
  copied = router.running(at(1)).to_candidate()
  expect router.commit(copied, operator, at(minute)) fails :stale
}

test "a tree with problems can't even be tried" {
  var router = Router()
  broken = candidate_on(0, home(["delete bridge lan"]))
  expect router.start_trial(broken, 60, seat, at(0)) fails :invalid
}

test "a trial that isn't confirmed is kept through commits, until the next one is accepted" {
  var router = on_trial()
  expect router.reverted(at(minute - 1)) is none

  now = each(at(minute), at(1, run: 2))
  match each(0..3) {
    0 => router.revert(2, at(1))
    1 => expect router.drop_lapsed_trial(now) == 2
    else => {}  // Its end couldn't be saved.
  }

  for number in 3..=5 {
    kept = router.reverted(now) else panic("it's kept")
    expect kept.revision.number == 2 and kept.revision.tree.value == home(["delete pool guests"])
    expect kept.start.number == 1 and kept.start.tree.value == home()

    var candidate = router.running(now).to_candidate()
    candidate.tree = home(["set bridge b{number}"])
    expect router.commit(candidate, operator, now) == number
  }

  expect router.start_trial(router.running(now).to_candidate(), 60, seat, now) == 6
  expect router.reverted(now) is none
  router.revert(6, now)
  expect router.reverted(now)?.revision.number == 6 and router.reverted(now)?.start.number == 5
}

test "a candidate's start is its trial only if that was confirmed, whatever has happened since" {
  var router = on_trial()
  tried = router.trial_candidate() else panic("it's on trial")
  expect router.start_of(tried).number == 1

  is_confirmed = each(false, true)
  if is_confirmed { router.confirm(2, at(1)) } else { router.revert(2, at(1)) }
  for _ in 0..20 {
    number = router.start_trial(router.confirmed.to_candidate(), 60, seat + 1, at(2))
    if number % 3 == 0 { router.revert(number, at(2)) } else { router.confirm(number, at(2)) }
    expect router.start_of(tried).number == if is_confirmed { 2 } else { 1 }
  }

  expect router.confirmed_trials.size <= 2
}

// Revision 1 has a bridge, and revision 2 is on trial with an interface in its place.
const saved_before_recover = "837f10a444ae5702825f0d8eb982f4615cab820764959d81d85d0100183c825e5976"
  + "6b838c15767ba4936060624377616e843905503b1493a8ece0c0dad501e002825e59766b838c15767ba49360606243"
  + "6c616e843905503b1493a8ece0c0a8ec01e001"

test "a router that was saved before trials were kept still loads, and its trial is kept" {
  saved = codec.from_hex(saved_before_recover) else panic("it's hex")
  router = bytes.try_decode<Router>(saved) else panic("it loads")
  expect router.running(at(0, run: 2)).tree.value == edited(Tree {}, ["set bridge lan"])
  expect router.reverted(at(0, run: 2))?.revision.tree.value
    == edited(Tree {}, ["set interface wan"])
}
