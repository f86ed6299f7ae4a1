// Saving on a disk that has little room, or none.
import io
import server/scenarios {
  close, kill, power_loss, send_sigterm, set_disk_fault, start, wait, write_bytes,
}
import /src/main { with_server }
import ./helpers/client { listing, outcome, run, send, status_after }
import ./helpers/disk {
  leave_in_doubt, mb, mend_disk, set_free, use_up_disk, wait_for_first_rewrite, with_free,
}
import ./helpers/restarts { restart }
import ./helpers/routers {
  commit_tree_of, commit_unrouted_home, declare, is_routed_home, is_without_pool, largest,
  try_without_pool, with_routed_home, with_unrouted_home,
}

with scenarios

test "on a disk with no room left, a trial can be confirmed or reverted, but no other begins" {
  with_routed_home(() => {
    try_without_pool("ann")
    use_up_disk()
    verb = each("confirm", "revert")
    run("ann", ["{verb} 2"])

    run("bob", [declare, "set bridge dmz"])
    expect outcome("bob", each("commit", "trial 60")) == "not_saved"

    restart(:lose_power)
    expect if verb == "confirm" { is_without_pool() } else { is_routed_home() }
  })
}

test "on a disk with no room left, any other refusal comes before not_saved" {
  with_unrouted_home(() => {
    run("bob", [declare, "set interface eth2"])
    run("ann", ["commit"])
    use_up_disk()
    for request in ["commit", "trial 60"] { expect outcome("bob", request) == "stale" }
    expect outcome("cy", "commit") == "no_operator"

    run("ann", ["set bridge lan disabled"])
    expect outcome("ann", "commit") == "needs_trial"
    expect outcome("ann", "trial 60") == "not_saved"
    run("ann", ["delete bridge lan"])
    for request in ["commit", "trial 60"] { expect outcome("ann", request) == "invalid" }
  })
}

test "on a disk with no room left, the largest trial can be confirmed, or reverted and recovered" {
  set_time_limit(120s)
  with_server(() => {
    commit_tree_of(largest)
    change = "interface interface-00007 disabled"
    run("ann", ["set {change}", "trial 60"])
    use_up_disk()
    for seconds in 61..=80 { run("ann", ["extend 2 {seconds}"]) }  // These mustn't use the reserve.
    verb = each("confirm", "revert")
    run("ann", ["{verb} 2"])

    restart(:lose_power)
    if verb == "confirm" {
      expect listing("bob", "status") == ["confirmed revision 2"]
      return
    }

    expect listing("bob", "recover 2") == ["+ {change}"]
    expect listing("bob", "update") == ["+ {change}"]
  })
}

test "the largest trial can be ended on a small disk that something else has filled" {
  set_time_limit(120s)
  with_free(16 * mb, () => {
    commit_tree_of(largest)
    run("ann", ["set interface interface-00009 disabled"])
    expect send("ann", "trial 600") == "OK revision 2"
    use_up_disk()
    verb = each("confirm", "revert")
    run("ann", ["{verb} 2"])

    restart(:kill)
    expect listing("bob", "status") == status_after(verb)
  })
}

test "whatever was free at startup, a trial is refused or else can be ended on a full disk" {
  set_time_limit(120s)
  with_free(mb, () => {
    commit_tree_of(each(1, 50))
    free = each(0, 2_000, 60_000, 100_000, 200_000, 300_000, mb, 16 * mb, 24 * mb)
    send_sigterm()
    set_free(free)
    start([])

    // The trial's tree may be much smaller than the one that it stands in for.
    if each(false, true) {
      routes = listing("bob", "show").filter(line => line.starts_with("route"))
      script = routes.map(line => "delete route {line.words().list()[1]}\n").join("")
      expect write_bytes("bob", script, 1s).bytes() == "OK\n".repeat(routes.size).bytes
    }

    answer = outcome("bob", "trial 600")
    if free < mb and answer == "not_saved" {
      expect listing("bob", "status") == ["confirmed revision 1"]
      return
    }

    expect answer == "OK"
    use_up_disk()
    expect outcome("cy", "trial 600") == "trial_pending"
    verb = each("confirm", "revert")
    run("bob", ["{verb} 2"])

    use_up_disk()
    restart(:lose_power)
    expect listing("dee", "status") == status_after(verb)
  })
}

test "a trial can be ended on a full disk after a confirmation that failed" {
  with_free(mb, () => {
    commit_tree_of(50)
    run("ann", ["trial 600"])
    use_up_disk()
    scenarios.main_host().edit_disk(disk => { disk.failing_syncs = 1 })
    expect outcome("ann", "confirm 2") == "unsure"

    use_up_disk()
    verb = each("confirm", "revert")
    run("ann", ["{verb} 2"])
    expect listing("bob", "status") == status_after(verb)
  })
}

test "4 MB is enough for the largest tree, however many trials came before" {
  set_time_limit(120s)
  with_free(4 * mb, () => {
    commit_tree_of(largest)
    wait_for_first_rewrite()
    for number in 2..=31 { run("ann", ["trial 600", "confirm {number}"]) }

    restart(:kill)
    expect listing("bob", "status") == ["confirmed revision 31"]
  })
}

test "1 MB is enough for the home tree, though the trials come with no pause" {
  set_time_limit(120s)
  with_free(mb, () => {
    commit_unrouted_home()
    for batch in 0..20 {
      numbers = List.filled_by(100, i => 2 + 100 * batch + i)
      script = numbers.map(number => "trial 600\nconfirm {number}\n").join("")
      replies = numbers.map(number => "OK revision {number}\nOK\n").join("")
      expect write_bytes("ann", script, 10s).bytes().utf8_lossy() == replies
    }
  })
}

// Each of these leaves outdated data behind.
type Round = commit | confirm | revert | lapse | lose_power | break_disk

type Rounds = List<Round> where 1 <= it.size <= 4
type Interfaces = Int where 20 <= it <= 50
type Kilobytes = Int where 100 <= it <= 500

// Plays a round whose changes all have to be accepted.
fn play(round: Round) {
  if round is :commit { return run("ann", ["operator 10.0.0.5", "commit"]) }
  reply = send("ann", "trial 2")
  expect reply.starts_with("OK revision ")
  number = reply.trim_prefix("OK revision ")
  match round {
    :commit | :confirm | :revert => run("ann", ["{round.name} {number}"])
    :lapse => wait(3s)
    :lose_power | :break_disk => {
      if round is :break_disk { leave_in_doubt("ann", "confirm {number}") }
      restart(:lose_power, reconnect: ["ann"])
    }
  }
}

test "a disk that had room for one trial has room for any number of changes of that size" (
  interfaces: Interfaces,
  free: Kilobytes,
  rounds: Rounds,
) {
  set_time_limit(120s)
  with_free(1_000 * free, () => {
    commit_tree_of(interfaces)
    if outcome("ann", "trial 60") != "OK" {
      expect free < 300
      return
    }

    run("ann", ["revert 2"])
    for turn in 0..12 { play(rounds[turn % rounds.size]) }
  })
}

test "if something else fills the disk, old revisions still make way for a change" {
  with_free(2 * mb, () => {
    commit_tree_of(50)
    for _ in 0..10 { play(:confirm) }
    match each(0..3) {
      0 => use_up_disk()
      1 => {
        run("ann", ["trial 60"])
        use_up_disk()
        run("ann", ["confirm 12"])
      }
      else => {
        run("ann", ["trial 60"])
        leave_in_doubt("ann", "confirm 12")
        kill()
        mend_disk()
        use_up_disk()
        start([])
        close("ann")
      }
    }

    for round in [Round.commit, :confirm, :revert] { play(round) }
  })
}

test "a disk that's full of old revisions, with no reserve, loads and needs room for one rewrite" {
  set_time_limit(120s)
  with_free(16 * mb, () => {
    commit_tree_of(largest)
    run("ann", ["trial 600", "confirm 2", "trial 600", "confirm 3", "trial 600"])
    send_sigterm()
    io.remove("data/reserve")  // An earlier release kept none.
    use_up_disk()
    start([])
    expect listing("bob", "status") == ["confirmed revision 3", "reverted revision 4"]
    expect outcome("bob", "trial 60") == "not_saved"

    set_free(1_300_000)
    expect send("bob", "trial 60") == "OK revision 5"
  })
}

test "a disk that's full when the power comes back needs room for one rewrite, and no restart" {
  set_time_limit(120s)
  with_free(16 * mb, () => {
    commit_tree_of(largest)
    run("ann", ["trial 600", "confirm 2", "trial 600", "confirm 3"])
    power_loss()
    io.remove("data/reserve")
    use_up_disk()
    start([])
    expect outcome("bob", "trial 60") == "not_saved"

    set_free(1_300_000)
    expect send("bob", "trial 60") == "OK revision 4"
  })
}

test "making room never holds up an extension" {
  with_free(1_000 * each(250, 300, 350, 400, 450), () => {
    commit_tree_of(50)
    rounds = each(0..3)
    for _ in 0..rounds { play(:confirm) }
    run("ann", ["trial 600"])
    wait_for_first_rewrite()

    set_disk_fault(:slow(5m), optional: true)
    for _ in 0..5 {
      for request in ["commit", "trial 60"] { expect outcome("bob", request) == "trial_pending" }
      expect outcome("cy", "extend {2 + rounds} 600") == "OK"
      wait(30s)
    }
  })
}
