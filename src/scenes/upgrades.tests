// Starting on the data that an earlier release left.
import tasks
import server/scenarios { checkpoint, remove_file, set_disk_fault, start, wait, write_file }
import /src/main { with_server }
import ./helpers/client { listing, outcome, run, send }
import ./helpers/disk { break_disk, mb, set_free, use_up_disk, with_free }
import ./helpers/restarts { Stop, restart, stop_server }
import ./helpers/routers { commit_unrouted_home, declare, unrouted_home }

with scenarios

// The data folder that each release left at a SIGTERM, less the journal's padding. It had committed
// the unrouted home tree, confirmed trial 2, and added eth2 in trial 3.
const released_folders = embed "../../test/releases/"

fn released_file(release: Str, name: Str) -> List<u8> {
  found = released_folders.first_where(file => file.0 == "{release}/{name}")
  copy (found else panic("each release has those files")).1
}

// Runs `scenario` with the server stopped, on the data that a release left.
fn with_data_of(release: Str, scenario: fn()) {
  with_server(autostart: false, () => {
    for name in ["state.0", "state.1", "state.end", "state.repeats"] {
      write_file("data/{name}", released_file(release, name))
    }

    scenario()
  })
}

test "the server starts on a disk that release 7755d53 filled, and takes changes once there's room" {
  with_data_of("7755d53", () => {
    if each(false, true) { remove_file("data/state.end") }  // as after a SIGKILL
    use_up_disk()
    start([])
    expect listing("ann", "show running") == unrouted_home
    expect listing("ann", "status") == ["confirmed revision 2", "reverted revision 3"]

    set_free(1_300_000)
    expect send("ann", "trial 600") == "OK revision 4"
  })
}

test "a trial that's recovered after an upgrade can be tried, and reverted on a full disk" {
  with_data_of("7755d53", () => {
    use_up_disk()
    start([])
    for request in ["recover 3", "update"] {
      expect listing("ann", request) == ["+ interface eth2"]
    }

    expect outcome("ann", "trial 600") == "not_saved"
    set_free(1_300_000)
    expect send("ann", "trial 600") == "OK revision 4"

    use_up_disk()
    run("ann", ["revert 4"])
    restart(:kill)
    expect listing("bob", "status") == ["confirmed revision 2", "reverted revision 4"]
    expect listing("bob", "recover 4") == ["+ interface eth2"]
  })
}

const releases: List<Text> = ["7755d53", "e35bae2"]

// A journal ends with a seal, unless a crash or a full disk kept that out. This returns one
// without, in which trial 3's line comes that many more times.
fn unsealed_journal(release: Str, repeats: Int = 0) -> List<u8> {
  journal = released_file(release, "state.1")
  [.., trial, seal] = journal.split('\n').filter(line => not line.is_empty()) else {
    panic("it has those lines")
  }

  line = concat(["\n", trial, "\n"])
  concat([journal[..journal.size - seal.size - 2], List.filled(repeats, line).join([])])
}

type Ending = shut_down | killed | unsealed | unsealed_and_long | torn

// Makes the journal end that way, and returns what `status` lists for it.
fn leave_journal(release: Str, ending: Ending) -> List<Text> {
  unsealed = unsealed_journal(release)
  match ending {
    :shut_down | :killed => {}
    :unsealed => write_file("data/state.1", unsealed)
    :unsealed_and_long => write_file("data/state.1", unsealed_journal(release, 2_500))  // 1.6 MB
    :torn => write_file("data/state.1", unsealed[..unsealed.size - 100])
  }

  if ending is not :shut_down { remove_file("data/state.end") }
  if ending is :torn { return ["confirmed revision 2"] }
  ["confirmed revision 2", "reverted revision 3"]
}

fn expect_released_data(session: Str, status: [Text]) {
  expect listing(session, "status") == status
  expect listing(session, "show running") == unrouted_home
  if status.has("reverted revision 3") {
    expect listing(session, "recover 3") == ["+ interface eth2"]
  }
}

test "whatever a release left, it loads with any room or none, and 1.3 MB is enough for a change" {
  set_time_limit(120s)
  release = each(releases)
  with_data_of(release, () => {
    status = leave_journal(release, each(Ending.all))
    set_free(each(0, 100, 1_000, 5_000))
    start([])
    expect_released_data("ann", status)

    // It still does after a run that changed nothing, even one that had room at its end.
    if each(none, Stop.lose_power, Stop.shut_down) is some(stop) {
      set_free(mb)
      stop_server(stop)
      use_up_disk()
      start([])
      expect_released_data("bob", status)
    }

    set_free(1_300_000)
    expect_change_saved(if status.has("reverted revision 3") { 4 } else { 3 })
  })
}

test "whatever a release left, it loads on a disk that refuses every write" {
  release = each(releases)
  with_data_of(release, () => {
    status = leave_journal(release, each(Ending.all))
    set_disk_fault(:full)
    start([])
    expect_released_data("ann", status)
    expect outcome("ann", "trial 60") == "not_saved"
  })
}

test "whatever fails as the server starts on a full disk, nothing that a release saved is lost" {
  set_time_limit(120s)
  with_data_of("7755d53", () => {
    status = leave_journal("7755d53", each(Ending.killed, Ending.unsealed))
    use_up_disk()
    simulate(() => start([]))
    restart(:lose_power)
    expect_released_data("ann", status)
    set_free(1_300_000)
    expect_change_saved(4)
  })
}

test "a new router doesn't start on a disk with no room for a store" {
  with_server(autostart: false, () => {
    use_up_disk()
    since = checkpoint()
    start([])
    expect since.exit_codes() == [1]
  })
}

// Has Cy try and confirm a change, which has to get that number and survive a power failure.
fn expect_change_saved(number: Int) {
  run("cy", ["set interface eth3"])
  expect send("cy", "trial 600") == "OK revision {number}"
  run("cy", ["confirm {number}"])
  restart(:lose_power)
  expect listing("dee", "status") == ["confirmed revision {number}"]
  expect listing("dee", "show running").has("interface eth3")
}

// The store can't seal a journal that ends just short of a sector's end.
test "1.3 MB is enough for a change after an upgrade, wherever the journal ends" {
  set_time_limit(120s)
  with_data_of("7755d53", () => {
    write_file(
      "data/state.1",
      unsealed_journal("7755d53", repeats: each(List.filled_by(40, i => i) + [2_500])),
    )
    remove_file("data/state.end")
    use_up_disk()
    start([])
    set_free(1_300_000)
    expect_change_saved(4)
  })
}

test "a trial that a kill ended can be recovered, though something else had filled the disk" {
  with_free(1 << 20, () => {
    commit_unrouted_home()
    run("ann", ["set interface eth2", "trial 600"])
    if each(false, true) { use_up_disk() }
    restart(:kill)
    expect listing("bob", "status") == ["confirmed revision 1", "reverted revision 2"]
    expect listing("bob", "recover 2") == ["+ interface eth2"]
  })
}

test "with a block free or none, a change after an upgrade is saved just if a rewrite makes room" {
  set_time_limit(120s)
  release = each(releases)
  with_data_of(release, () => {
    ending = each(Ending.killed, Ending.unsealed_and_long)
    status = leave_journal(release, ending)
    free = each(0, 4_096)
    set_free(free)
    start([])
    wait(each(0s, 130s))  // The store rewrites its journal in this time, if it can.

    run("ann", [declare, "set interface eth3"])
    can_save = free > 0 and ending is :unsealed_and_long
    expect send("ann", "commit")
      .starts_with(if can_save { "OK revision 4" } else { "ERR not_saved" })

    restart(each(Stop.lose_power, Stop.shut_down))
    if not can_save { return expect_released_data("bob", status) }
    expect listing("bob", "status") == ["confirmed revision 4", "reverted revision 3"]
  })
}

test "wherever the disk breaks as room appears, nothing that a release saved is lost" {
  set_time_limit(120s)
  with_data_of("7755d53", () => {
    status = leave_journal("7755d53", each(Ending.killed, Ending.unsealed))
    use_up_disk()
    start([])
    set_free(mb)
    for session in ["ann", "bob"] { run(session, [declare]) }
    break_disk(after: each(0..30))
    answer = outcome("ann", "commit")

    use_up_disk()
    restart(each(Stop.kill, Stop.lose_power), reconnect: ["bob"])
    expect_commit_as_answered(answer, status)
  })
}

fn expect_commit_as_answered(answer: Str, earlier: [Text]) {
  is_saved = listing("bob", "status")[0] == "confirmed revision 4"
  if answer is "OK" | "not_saved" { expect is_saved == (answer == "OK") }
  expect_released_data("bob", if is_saved { ["confirmed revision 4", earlier[1]] } else { earlier })
}

test "whatever fails as several people commit after an upgrade, nothing that was saved is lost" {
  set_time_limit(120s)
  with_data_of("7755d53", () => {
    status = leave_journal("7755d53", :unsealed)
    use_up_disk()
    start([])
    set_free(mb)
    for session in ["ann", "cy"] { run(session, [declare, "set interface wan"]) }
    answers = simulate(() => tasks.map(["ann", "cy"], session => outcome(session, "commit")))

    restart(:lose_power)
    expect answers.count(answer => answer == "OK") <= 1
    is_unsure = answers.any(answer => answer is "unsure" | "no reply")
    answer = if answers.has("OK") { "OK" } else if is_unsure { "unsure" } else { "not_saved" }
    expect_commit_as_answered(answer, status)
  })
}
