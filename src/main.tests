// These tests run the real main on a simulated network, disk and clock.
import io
import tasks
import server/scenarios {
  checkpoint, close, kill, power_loss, remove_file, send_sigterm, set_disk_fault, start, wait,
  write_bytes, write_file,
}
import ./samples
import ./scenes/helpers/bridges { add_bridge }
import ./scenes/helpers/client {
  listing, outcome, run, send, send_and_leave, status_after, time_left,
}
import ./scenes/helpers/disk {
  Trouble, break_disk, cause, leave_in_doubt, mb, mend_disk, set_free, use_up_disk,
  wait_for_first_rewrite, with_free,
}
import ./scenes/helpers/restarts { Stop, restart, restart_as_foretold, stop_server }
import ./scenes/helpers/routers {
  commit_tree_of, commit_unrouted_home, declare, declare_remote, is_routed_home, is_without_pool,
  largest, try_without_pool, try_without_uplink, unrouted_home, with_routed_home,
  with_unrouted_home,
}

with scenarios

// Runs `scenario` on a new router. Without `autostart`, it has to call `start` itself.
pub fn with_server(autostart: Bool = true, scenario: fn()) {
  scenarios.run(main, autostart, settings: ["--port", "8090"], scenario)
}

// ## Failures
// Each of these runs many times, with a crash, a power loss, a full disk or a failed sync at each
// write in turn.

test "whatever fails, a commit happens whole or not at all, and an acknowledged one is kept" {
  with_routed_home(() => {
    run("ann", [declare_remote, "delete pool guests"])
    committed = simulate(() => outcome("ann", "commit"))
    match committed {
      "OK" => expect is_without_pool()
      "not_saved" => expect is_routed_home()
      else => {
        expect committed is "unsure" | "no reply"
        expect is_without_pool() or is_routed_home()
      }
    }
  })
}

test "whatever fails, an unconfirmed trial is gone by its deadline" {
  with_routed_home(() => {
    run("ann", ["delete pool guests"])
    simulate(() => {
      _ = send("ann", "trial 2")
      wait(3s)
    })

    expect is_routed_home()
  })
}

test "whatever fails, an extended trial is gone by its new deadline" {
  with_routed_home(() => {
    run("ann", ["delete pool guests", "trial 2"])
    simulate(() => {
      _ = send("ann", "extend 2 4")
      wait(5s)
    })

    expect is_routed_home()
  })
}

test "whatever fails, an acknowledged confirmation is kept, and a refused one isn't" {
  with_routed_home(() => {
    try_without_pool("ann")
    confirmed = simulate(() => outcome("ann", "confirm 2"))
    wait(1m)
    match confirmed {
      "OK" => expect is_without_pool()
      "not_saved" | "no_trial" => expect is_routed_home()
      else => expect is_without_pool() or is_routed_home()
    }
  })
}

test "whatever fails, an acknowledged revert holds, and the trial is gone by its deadline" {
  with_routed_home(() => {
    try_without_pool("ann")
    reverted = simulate(() => {
      answer = outcome("ann", "revert 2")
      wait(1s)  // The server saves it in this time.
      answer
    })

    expect reverted is "OK" | "no_trial" | "no reply"
    if reverted is "OK" | "no_trial" {
      expect is_routed_home()
      expect outcome("bob", "confirm 2") == "no_trial"
    }

    wait(1m)
    expect is_routed_home()
    expect send("cy", "trial 60") == "OK revision 3"
  })
}

test "whatever fails, a trial that was acknowledged can be recovered after it ends" {
  set_time_limit(120s)
  with_routed_home(() => {
    try_without_pool("ann")
    is_reverted = each(false, true)
    simulate(() => {
      if is_reverted { _ = send("ann", "revert 2") } else { wait(1m) }
      _ = add_bridge("bob", "dmz", none)
    })

    restart(:lose_power)
    expect listing("cy", "recover 2")
      == ["- pool guests on lan from 192.168.1.100 to 192.168.1.199"]
    expect listing("cy", "show") == samples.home(["delete pool guests"]).lines()
  })
}

test "on a disk with no room left, a trial can be confirmed or reverted, but no other begins" {
  with_routed_home(() => {
    try_without_pool("ann")
    use_up_disk()
    verb = each("confirm", "revert")
    run("ann", ["{verb} 2"])

    run("bob", [declare, "set bridge dmz"])
    expect outcome("bob", each("commit", "trial 60")) == "not_saved"

    restart(:lose_power)
    expect if verb == "confirm" { is_without_pool() } else { is_routed_home() }
  })
}

test "on a disk with no room left, the largest trial can be confirmed, or reverted and recovered" {
  set_time_limit(120s)
  with_server(() => {
    commit_tree_of(largest)
    change = "interface interface-00007 disabled"
    run("ann", ["set {change}", "trial 60"])
    use_up_disk()
    for seconds in 61..=80 { run("ann", ["extend 2 {seconds}"]) }  // These mustn't use the reserve.
    verb = each("confirm", "revert")
    run("ann", ["{verb} 2"])

    restart(:lose_power)
    if verb == "confirm" {
      expect listing("bob", "status") == ["confirmed revision 2"]
      return
    }

    expect listing("bob", "recover 2") == ["+ {change}"]
    expect listing("bob", "update") == ["+ {change}"]
  })
}

test "a trial that lapsed on a full disk doesn't come back when there's room" {
  with_routed_home(() => {
    try_without_pool("ann")
    set_disk_fault(:full)
    wait(1m)
    expect outcome("ann", each("confirm 2", "revert 2")) == "no_trial"

    set_disk_fault(:ok)
    wait(10s)
    expect is_routed_home()
    expect outcome("ann", "confirm 2") == "no_trial"
    expect send("ann", "trial 60") == "OK revision 3"
  })
}

test "after a deadline, a request that saves nothing never touches the disk or waits for it" {
  with_routed_home(() => {
    wait_for_first_rewrite()
    try_without_pool("ann")
    set_disk_fault(each(:slow(5m), :full, :error))
    send_and_leave("early", each(none, "revert 2", "confirm 1"))
    wait(62s)
    send_and_leave("late", each(none, "confirm 2", "revert 2", "trial 60"))

    since = checkpoint()
    expect is_routed_home()
    expect listing("ann", "status") == ["confirmed revision 1", "reverted revision 2"]
    run("ann", [declare, "set bridge dmz", "show", "validate", "diff", "plan", "plan revert"])
    run("ann", ["update", "discard", "recover 2", "quit"])
    expect not since.was_logged("can't be saved")
  })
}

// ## A small disk

test "the largest trial can be ended on a small disk that something else has filled" {
  set_time_limit(120s)
  with_free(16 * mb, () => {
    commit_tree_of(largest)
    run("ann", ["set interface interface-00009 disabled"])
    expect send("ann", "trial 600") == "OK revision 2"
    use_up_disk()
    verb = each("confirm", "revert")
    run("ann", ["{verb} 2"])

    restart(:kill)
    expect listing("bob", "status") == status_after(verb)
  })
}

test "whatever was free at startup, a trial is refused or else can be ended on a full disk" {
  set_time_limit(120s)
  with_free(mb, () => {
    commit_tree_of(each(1, 50))
    free = each(0, 2_000, 60_000, 100_000, 200_000, 300_000, mb, 16 * mb, 24 * mb)
    send_sigterm()
    set_free(free)
    start([])

    // The trial's tree may be much smaller than the one that it stands in for.
    if each(false, true) {
      routes = listing("bob", "show").filter(line => line.starts_with("route"))
      script = routes.map(line => "delete route {line.words().list()[1]}\n").join("")
      expect write_bytes("bob", script, 1s).bytes() == "OK\n".repeat(routes.size).bytes
    }

    answer = outcome("bob", "trial 600")
    if free < mb and answer == "not_saved" {
      expect listing("bob", "status") == ["confirmed revision 1"]
      return
    }

    expect answer == "OK"
    use_up_disk()
    expect outcome("cy", "trial 600") == "trial_pending"
    verb = each("confirm", "revert")
    run("bob", ["{verb} 2"])

    use_up_disk()
    restart(:lose_power)
    expect listing("dee", "status") == status_after(verb)
  })
}

test "a trial can be ended on a full disk after a confirmation that failed" {
  with_free(mb, () => {
    commit_tree_of(50)
    run("ann", ["trial 600"])
    use_up_disk()
    scenarios.main_host().edit_disk(disk => { disk.failing_syncs = 1 })
    expect outcome("ann", "confirm 2") == "unsure"

    use_up_disk()
    verb = each("confirm", "revert")
    run("ann", ["{verb} 2"])
    expect listing("bob", "status") == status_after(verb)
  })
}

test "4 MB is enough for the largest tree, however many trials came before" {
  set_time_limit(120s)
  with_free(4 * mb, () => {
    commit_tree_of(largest)
    wait_for_first_rewrite()
    for number in 2..=31 { run("ann", ["trial 600", "confirm {number}"]) }

    restart(:kill)
    expect listing("bob", "status") == ["confirmed revision 31"]
  })
}

test "1 MB is enough for the home tree, though the trials come with no pause" {
  set_time_limit(120s)
  with_free(mb, () => {
    commit_unrouted_home()
    for batch in 0..20 {
      numbers = List.filled_by(100, i => 2 + 100 * batch + i)
      script = numbers.map(number => "trial 600\nconfirm {number}\n").join("")
      replies = numbers.map(number => "OK revision {number}\nOK\n").join("")
      expect write_bytes("ann", script, 10s).bytes().utf8_lossy() == replies
    }
  })
}

// Each of these leaves outdated data behind.
type Round = commit | confirm | revert | lapse | lose_power | break_disk

type Rounds = List<Round> where 1 <= it.size <= 4
type Interfaces = Int where 20 <= it <= 50
type Kilobytes = Int where 100 <= it <= 500

// Plays a round whose changes all have to be accepted.
fn play(round: Round) {
  if round is :commit { return run("ann", ["operator 10.0.0.5", "commit"]) }
  reply = send("ann", "trial 2")
  expect reply.starts_with("OK revision ")
  number = reply.trim_prefix("OK revision ")
  match round {
    :commit | :confirm | :revert => run("ann", ["{round.name} {number}"])
    :lapse => wait(3s)
    :lose_power | :break_disk => {
      if round is :break_disk { leave_in_doubt("ann", "confirm {number}") }
      restart(:lose_power, reconnect: ["ann"])
    }
  }
}

test "a disk that had room for one trial has room for any number of changes of that size" (
  interfaces: Interfaces,
  free: Kilobytes,
  rounds: Rounds,
) {
  set_time_limit(120s)
  with_free(1_000 * free, () => {
    commit_tree_of(interfaces)
    if outcome("ann", "trial 60") != "OK" {
      expect free < 300
      return
    }

    run("ann", ["revert 2"])
    for turn in 0..12 { play(rounds[turn % rounds.size]) }
  })
}

test "if something else fills the disk, old revisions still make way for a change" {
  with_free(2 * mb, () => {
    commit_tree_of(50)
    for _ in 0..10 { play(:confirm) }
    match each(0..3) {
      0 => use_up_disk()
      1 => {
        run("ann", ["trial 60"])
        use_up_disk()
        run("ann", ["confirm 12"])
      }
      else => {
        run("ann", ["trial 60"])
        leave_in_doubt("ann", "confirm 12")
        kill()
        mend_disk()
        use_up_disk()
        start([])
        close("ann")
      }
    }

    for round in [Round.commit, :confirm, :revert] { play(round) }
  })
}

test "a disk that's full of old revisions, with no reserve, loads and needs room for one rewrite" {
  set_time_limit(120s)
  with_free(16 * mb, () => {
    commit_tree_of(largest)
    run("ann", ["trial 600", "confirm 2", "trial 600", "confirm 3", "trial 600"])
    send_sigterm()
    io.remove("data/reserve")  // An earlier release kept none.
    use_up_disk()
    start([])
    expect listing("bob", "status") == ["confirmed revision 3", "reverted revision 4"]
    expect outcome("bob", "trial 60") == "not_saved"

    set_free(1_300_000)
    expect send("bob", "trial 60") == "OK revision 5"
  })
}

test "a disk that's full when the power comes back needs room for one rewrite, and no restart" {
  set_time_limit(120s)
  with_free(16 * mb, () => {
    commit_tree_of(largest)
    run("ann", ["trial 600", "confirm 2", "trial 600", "confirm 3"])
    power_loss()
    io.remove("data/reserve")
    use_up_disk()
    start([])
    expect outcome("bob", "trial 60") == "not_saved"

    set_free(1_300_000)
    expect send("bob", "trial 60") == "OK revision 4"
  })
}

test "making room never holds up an extension" {
  with_free(1_000 * each(250, 300, 350, 400, 450), () => {
    commit_tree_of(50)
    rounds = each(0..3)
    for _ in 0..rounds { play(:confirm) }
    run("ann", ["trial 600"])
    wait_for_first_rewrite()

    set_disk_fault(:slow(5m), optional: true)
    for _ in 0..5 {
      for request in ["commit", "trial 60"] { expect outcome("bob", request) == "trial_pending" }
      expect outcome("cy", "extend {2 + rounds} 600") == "OK"
      wait(30s)
    }
  })
}

// ## An upgrade

// The data folder that each release left at a SIGTERM, less the journal's padding. It had committed
// the unrouted home tree, confirmed trial 2, and added eth2 in trial 3.
const released_folders = embed "../test/releases/"

fn released_file(release: Str, name: Str) -> List<u8> {
  found = released_folders.first_where(file => file.0 == "{release}/{name}")
  copy (found else panic("each release has those files")).1
}

// Runs `scenario` with the server stopped, on the data that a release left.
fn with_data_of(release: Str, scenario: fn()) {
  with_server(autostart: false, () => {
    for name in ["state.0", "state.1", "state.end", "state.repeats"] {
      write_file("data/{name}", released_file(release, name))
    }

    scenario()
  })
}

test "the server starts on a disk that release 7755d53 filled, and takes changes once there's room" {
  with_data_of("7755d53", () => {
    if each(false, true) { remove_file("data/state.end") }  // as after a SIGKILL
    use_up_disk()
    start([])
    expect listing("ann", "show running") == unrouted_home
    expect listing("ann", "status") == ["confirmed revision 2", "reverted revision 3"]

    set_free(1_300_000)
    expect send("ann", "trial 600") == "OK revision 4"
  })
}

const releases: List<Text> = ["7755d53", "e35bae2"]

// A journal ends with a seal, unless a crash or a full disk kept that out. This returns one
// without, in which trial 3's line comes that many more times.
fn unsealed_journal(release: Str, repeats: Int = 0) -> List<u8> {
  journal = released_file(release, "state.1")
  [.., trial, seal] = journal.split('\n').filter(line => not line.is_empty()) else {
    panic("it has those lines")
  }

  line = concat(["\n", trial, "\n"])
  concat([journal[..journal.size - seal.size - 2], List.filled(repeats, line).join([])])
}

type Ending = shut_down | killed | unsealed | unsealed_and_long | torn

// Makes the journal end that way, and returns what `status` lists for it.
fn leave_journal(release: Str, ending: Ending) -> List<Text> {
  unsealed = unsealed_journal(release)
  match ending {
    :shut_down | :killed => {}
    :unsealed => write_file("data/state.1", unsealed)
    :unsealed_and_long => write_file("data/state.1", unsealed_journal(release, 2_500))  // 1.6 MB
    :torn => write_file("data/state.1", unsealed[..unsealed.size - 100])
  }

  if ending is not :shut_down { remove_file("data/state.end") }
  if ending is :torn { return ["confirmed revision 2"] }
  ["confirmed revision 2", "reverted revision 3"]
}

fn expect_released_data(session: Str, status: [Text]) {
  expect listing(session, "status") == status
  expect listing(session, "show running") == unrouted_home
  if status.has("reverted revision 3") {
    expect listing(session, "recover 3") == ["+ interface eth2"]
  }
}

test "whatever a release left, it loads with any room or none, and 1.3 MB is enough for a change" {
  set_time_limit(120s)
  release = each(releases)
  with_data_of(release, () => {
    status = leave_journal(release, each(Ending.all))
    set_free(each(0, 100, 1_000, 5_000))
    start([])
    expect_released_data("ann", status)

    // It still does after a run that changed nothing, even one that had room at its end.
    if each(none, Stop.lose_power, Stop.shut_down) is some(stop) {
      set_free(mb)
      stop_server(stop)
      use_up_disk()
      start([])
      expect_released_data("bob", status)
    }

    set_free(1_300_000)
    expect_change_saved(if status.has("reverted revision 3") { 4 } else { 3 })
  })
}

test "whatever a release left, it loads on a disk that refuses every write" {
  release = each(releases)
  with_data_of(release, () => {
    status = leave_journal(release, each(Ending.all))
    set_disk_fault(:full)
    start([])
    expect_released_data("ann", status)
    expect outcome("ann", "trial 60") == "not_saved"
  })
}

test "whatever fails as the server starts on a full disk, nothing that a release saved is lost" {
  set_time_limit(120s)
  with_data_of("7755d53", () => {
    status = leave_journal("7755d53", each(Ending.killed, Ending.unsealed))
    use_up_disk()
    simulate(() => start([]))
    restart(:lose_power)
    expect_released_data("ann", status)
    set_free(1_300_000)
    expect_change_saved(4)
  })
}

test "a new router doesn't start on a disk with no room for a store" {
  with_server(autostart: false, () => {
    use_up_disk()
    since = checkpoint()
    start([])
    expect since.exit_codes() == [1]
  })
}

// Has Cy try and confirm a change, which has to get that number and survive a power failure.
fn expect_change_saved(number: Int) {
  run("cy", ["set interface eth3"])
  expect send("cy", "trial 600") == "OK revision {number}"
  run("cy", ["confirm {number}"])
  restart(:lose_power)
  expect listing("dee", "status") == ["confirmed revision {number}"]
  expect listing("dee", "show running").has("interface eth3")
}

// The store can't seal a journal that ends just short of a sector's end.
test "1.3 MB is enough for a change after an upgrade, wherever the journal ends" {
  set_time_limit(120s)
  with_data_of("7755d53", () => {
    write_file(
      "data/state.1",
      unsealed_journal("7755d53", repeats: each(List.filled_by(40, i => i) + [2_500])),
    )
    remove_file("data/state.end")
    use_up_disk()
    start([])
    set_free(1_300_000)
    expect_change_saved(4)
  })
}

test "a trial that a kill ended can be recovered, though something else had filled the disk" {
  with_free(1 << 20, () => {
    commit_unrouted_home()
    run("ann", ["set interface eth2", "trial 600"])
    if each(false, true) { use_up_disk() }
    restart(:kill)
    expect listing("bob", "status") == ["confirmed revision 1", "reverted revision 2"]
    expect listing("bob", "recover 2") == ["+ interface eth2"]
  })
}

test "with a block free or none, a change after an upgrade is saved just if a rewrite makes room" {
  set_time_limit(120s)
  release = each(releases)
  with_data_of(release, () => {
    ending = each(Ending.killed, Ending.unsealed_and_long)
    status = leave_journal(release, ending)
    free = each(0, 4_096)
    set_free(free)
    start([])
    wait(each(0s, 130s))  // The store rewrites its journal in this time, if it can.

    run("ann", [declare, "set interface eth3"])
    can_save = free > 0 and ending is :unsealed_and_long
    expect send("ann", "commit")
      .starts_with(if can_save { "OK revision 4" } else { "ERR not_saved" })

    restart(each(Stop.lose_power, Stop.shut_down))
    if not can_save { return expect_released_data("bob", status) }
    expect listing("bob", "status") == ["confirmed revision 4", "reverted revision 3"]
  })
}

test "wherever the disk breaks as room appears, nothing that a release saved is lost" {
  set_time_limit(120s)
  with_data_of("7755d53", () => {
    status = leave_journal("7755d53", each(Ending.killed, Ending.unsealed))
    use_up_disk()
    start([])
    set_free(mb)
    for session in ["ann", "bob"] { run(session, [declare]) }
    break_disk(after: each(0..30))
    answer = outcome("ann", "commit")

    use_up_disk()
    restart(each(Stop.kill, Stop.lose_power), reconnect: ["bob"])
    expect_commit_as_answered(answer, status)
  })
}

fn expect_commit_as_answered(answer: Str, earlier: [Text]) {
  is_saved = listing("bob", "status")[0] == "confirmed revision 4"
  if answer is "OK" | "not_saved" { expect is_saved == (answer == "OK") }
  expect_released_data("bob", if is_saved { ["confirmed revision 4", earlier[1]] } else { earlier })
}

test "whatever fails as several people commit after an upgrade, nothing that was saved is lost" {
  set_time_limit(120s)
  with_data_of("7755d53", () => {
    status = leave_journal("7755d53", :unsealed)
    use_up_disk()
    start([])
    set_free(mb)
    for session in ["ann", "cy"] { run(session, [declare, "set interface wan"]) }
    answers = simulate(() => tasks.map(["ann", "cy"], session => outcome(session, "commit")))

    restart(:lose_power)
    expect answers.count(answer => answer == "OK") <= 1
    is_unsure = answers.any(answer => answer is "unsure" | "no reply")
    answer = if answers.has("OK") { "OK" } else if is_unsure { "unsure" } else { "not_saved" }
    expect_commit_as_answered(answer, status)
  })
}

// ## A save that's in doubt

test "a trial whose confirmation is in doubt ends on time, but isn't called reverted" {
  with_unrouted_home(() => {
    run("bob", [declare])
    home = listing("bob", "show running")
    run("ann", ["set bridge lan disabled", "trial 3"])
    leave_in_doubt("ann", "confirm 2")
    expect listing("bob", "status") == ["confirmed revision 1", time_left(3), "unsure revision 2"]
    expect outcome("bob", "revert 2") == "not_saved"

    wait(4s)
    expect listing("bob", "status") == ["confirmed revision 1", "unsure revision 2"]
    expect listing("bob", "show running") == home

    restart(:kill, reconnect: ["bob"])
    expect listing("bob", "status") == ["confirmed revision 2"]
  })
}

test "a commit is in doubt until a later one is saved" {
  with_unrouted_home(() => {
    run("bob", [declare])
    run("ann", ["set interface eth2"])
    leave_in_doubt("ann", "commit")
    expect outcome("ann", "commit") == "not_saved"
    expect listing("bob", "status") == ["confirmed revision 1", "unsure revision 2"]

    mend_disk()
    expect outcome("cy", "commit") == "no_operator"
    expect listing("bob", "status") == ["confirmed revision 1", "unsure revision 2"]
    expect send("ann", "commit") == "OK revision 2"
    expect listing("bob", "status") == ["confirmed revision 2"]
    restart(each(Stop.all), reconnect: ["bob"])
    expect listing("bob", "status") == ["confirmed revision 2"]
  })
}

test "a doubt about a confirmation ends once the trial's end is saved, either way" {
  with_unrouted_home(() => {
    try_without_uplink("ann", 60)
    leave_in_doubt("ann", "confirm 2")
    mend_disk()
    ending = each(none, "confirm", "revert")
    if ending is some(verb) { run("ann", ["{verb} 2"]) } else { wait(62s) }
    expect listing("bob", "status") == status_after(ending else "revert")
    expect not restart_as_foretold(:lose_power)
  })
}

test "a doubt ends if the store finishes a save whose task was stopped" {
  with_unrouted_home(() => {
    try_without_uplink("ann", 60)
    answer =
      simulate(replay: "task_panic(Disk.sync_yielding, 1)", () => outcome("ann", "confirm 2"))
    wait(2s)
    expect answer == "unsure" and listing("bob", "status") == ["confirmed revision 2"]
  })
}

test "wherever the disk breaks, status gives what a restart would load, or says that it's unsure" {
  set_time_limit(120s)
  with_unrouted_home(() => {
    run("bob", [declare])
    request = each("commit", "trial 2", "confirm 2", "revert 2")
    run("ann", ["set interface eth2"])
    if request is "confirm 2" | "revert 2" { run("ann", ["trial 2"]) }
    break_disk(after: each(0..6))
    var answers: List<Text> = [outcome("ann", request)]
    wait(3s)

    // The disk may work again for a while, and break during another save.
    if each(none, 0, 3, 6, 7, 20) is some(after) {
      break_disk(after)
      answers.push(outcome("bob", "commit"))
    }

    was_unsure = restart_as_foretold(each(Stop.kill, Stop.lose_power))
    if was_unsure { expect answers.has("unsure") and answers.last() != "OK" }
  })
}

test "whatever fails as several people save at once, status foretells a restart or is unsure" {
  with_unrouted_home(() => {
    run("bob", [declare])
    run("ann", ["trial 2"])
    simulate(() => {
      _ = tasks.all(() => send("ann", "confirm 2"), () => send("bob", "commit"))
    })

    wait(3s)
    _ = restart_as_foretold(:lose_power)
  })
}

// ## Reverting on a poor disk

test "a trial can be reverted though every sync fails" {
  with_unrouted_home(() => {
    run("bob", [declare])
    home = listing("bob", "show running")
    run("ann", ["set bridge lan disabled", "trial 86400"])
    set_disk_fault(:error)
    run("ann", ["revert 2"])
    expect listing("bob", "status") == ["confirmed revision 1", "reverted revision 2"]
    expect listing("bob", "show running") == home
    for request in ["confirm 2", "extend 2 60", "revert 2"] {
      expect outcome("ann", request) == "no_trial"
    }

    expect listing("bob", "recover 2") == ["+ bridge lan disabled"]

    wait(2s)
    kill()
    set_disk_fault(:ok)
    start([])
    expect listing("cy", "status") == ["confirmed revision 1", "reverted revision 2"]
  })
}

test "whatever is wrong with the disk, a revert takes effect at once, and for good" {
  with_routed_home(() => {
    wait_for_first_rewrite()
    try_without_pool("ann")
    if each(false, true) { run("bob", ["extend 2 86400"]) }
    cause(each(Trouble.all))
    expect outcome("bob", "revert 1") == "no_trial"
    expect write_bytes("bob", "revert 2\n", 100ms).bytes() == "OK\n"
    for pause in [0s, 2s] {
      wait(pause)
      expect is_routed_home()
      expect listing("cy", "status") == status_after("revert")
      for request in ["confirm 2", "extend 2 600"] { expect outcome("ann", request) == "no_trial" }
    }

    set_disk_fault(:ok)
    expect not restart_as_foretold(:lose_power)
    expect listing("dee", "recover 2")
      == ["- pool guests on lan from 192.168.1.100 to 192.168.1.199"]
  })
}

test "a revert waits for a confirmation that's being saved, and goes by how that ends" {
  with_routed_home(() => {
    wait_for_first_rewrite()
    try_without_pool("ann")
    set_disk_fault(:slow(2s))
    send_and_leave("ann", "confirm 2")
    expect write_bytes("bob", "revert 2\n", 100ms).bytes() == ""
    set_disk_fault(:ok)
    is_broken = each(false, true)
    if is_broken { break_disk() }

    reply = write_bytes("bob", "", 2s).bytes()
    expect reply.starts_with(if is_broken { "ERR not_saved" } else { "ERR no_trial" })
    expect is_without_pool()
  })
}

test "whatever fails as a revert races a confirmation, one that's acknowledged holds" {
  with_unrouted_home(() => {
    run("bob", [declare])
    run("ann", ["trial 60"])
    (confirmed, reverted) = simulate(() => {
      tasks.all(() => outcome("ann", "confirm 2"), () => outcome("bob", "revert 2"))
    })

    expect reverted is "OK" | "no_trial" | "no reply" or confirmed is "unsure" | "no reply"
    restart(:lose_power)
    if confirmed == "OK" { expect listing("cy", "status") == status_after("confirm") }
    if reverted == "OK" { expect listing("cy", "status") == status_after("revert") }
  })
}
