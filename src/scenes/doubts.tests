// What the server says when a save may or may not have reached the disk.
import tasks
import server/scenarios { wait }
import ./helpers/client { listing, outcome, run, send, status_after, time_left }
import ./helpers/disk { break_disk, leave_in_doubt, mend_disk }
import ./helpers/restarts { Stop, restart, restart_as_foretold }
import ./helpers/routers { declare, try_without_uplink, with_unrouted_home }

with scenarios

test "a trial whose confirmation is in doubt ends on time, but isn't called reverted" {
  with_unrouted_home(() => {
    run("bob", [declare])
    home = listing("bob", "show running")
    run("ann", ["set bridge lan disabled", "trial 3"])
    leave_in_doubt("ann", "confirm 2")
    expect listing("bob", "status") == ["confirmed revision 1", time_left(3), "unsure revision 2"]
    expect outcome("bob", "revert 2") == "not_saved"

    wait(4s)
    expect listing("bob", "status") == ["confirmed revision 1", "unsure revision 2"]
    expect listing("bob", "show running") == home

    restart(:kill, reconnect: ["bob"])
    expect listing("bob", "status") == ["confirmed revision 2"]
  })
}

test "a commit is in doubt until a later one is saved" {
  with_unrouted_home(() => {
    run("bob", [declare])
    run("ann", ["set interface eth2"])
    leave_in_doubt("ann", "commit")
    expect outcome("ann", "commit") == "not_saved"
    expect listing("bob", "status") == ["confirmed revision 1", "unsure revision 2"]

    mend_disk()
    expect outcome("cy", "commit") == "no_operator"
    expect listing("bob", "status") == ["confirmed revision 1", "unsure revision 2"]
    expect send("ann", "commit") == "OK revision 2"
    expect listing("bob", "status") == ["confirmed revision 2"]
    restart(each(Stop.all), reconnect: ["bob"])
    expect listing("bob", "status") == ["confirmed revision 2"]
  })
}

test "a doubt about a confirmation ends once the trial's end is saved, either way" {
  with_unrouted_home(() => {
    try_without_uplink("ann", 60)
    leave_in_doubt("ann", "confirm 2")
    mend_disk()
    ending = each(none, "confirm", "revert")
    if ending is some(verb) { run("ann", ["{verb} 2"]) } else { wait(62s) }
    expect listing("bob", "status") == status_after(ending else "revert")
    expect not restart_as_foretold(:lose_power)
  })
}

test "a doubt ends if the store finishes a save whose task was stopped" {
  with_unrouted_home(() => {
    try_without_uplink("ann", 60)
    answer =
      simulate(replay: "task_panic(Disk.sync_yielding, 1)", () => outcome("ann", "confirm 2"))
    wait(2s)
    expect answer == "unsure" and listing("bob", "status") == ["confirmed revision 2"]
  })
}

test "wherever the disk breaks, status gives what a restart would load, or says that it's unsure" {
  set_time_limit(120s)
  with_unrouted_home(() => {
    run("bob", [declare])
    request = each("commit", "trial 2", "confirm 2", "revert 2")
    run("ann", ["set interface eth2"])
    if request is "confirm 2" | "revert 2" { run("ann", ["trial 2"]) }
    break_disk(after: each(0..6))
    var answers: List<Text> = [outcome("ann", request)]
    wait(3s)

    // The disk may work again for a while, and break during another save.
    if each(none, 0, 3, 6, 7, 20) is some(after) {
      break_disk(after)
      answers.push(outcome("bob", "commit"))
    }

    was_unsure = restart_as_foretold(each(Stop.kill, Stop.lose_power))
    if was_unsure { expect answers.has("unsure") and answers.last() != "OK" }
  })
}

test "whatever fails as several people save at once, status foretells a restart or is unsure" {
  with_unrouted_home(() => {
    run("bob", [declare])
    run("ann", ["trial 2"])
    simulate(() => {
      _ = tasks.all(() => send("ann", "confirm 2"), () => send("bob", "commit"))
    })

    wait(3s)
    _ = restart_as_foretold(:lose_power)
  })
}
