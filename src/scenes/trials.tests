// Beginning a trial, and how it ends: by a confirmation, a revert, its deadline or a restart.
import tasks
import server/scenarios {
  checkpoint, close, move_clock, send_sigterm, set_disk_fault, start, wait, write_bytes,
}
import /src/main { with_server }
import /src/samples
import ./helpers/client { listing, outcome, run, send, send_and_leave }
import ./helpers/disk { wait_for_first_rewrite }
import ./helpers/restarts { Stop, restart, stop_server }
import ./helpers/routers {
  declare, declare_remote, is_routed_home, is_without_pool, try_without_pool, with_routed_home,
}

with scenarios

test "an unconfirmed trial is undone after its session has vanished" {
  with_routed_home(() => {
    try_without_pool("ann")
    close("ann")
    wait(58s)
    expect listing("bob", "status") == ["confirmed revision 1", "trial revision 2 reverts in 2 s"]
    expect not is_routed_home()
    expect listing("bob", "plan revert")
      == ["add pool guests on lan from 192.168.1.100 to 192.168.1.199"]

    wait(2s)
    expect is_routed_home()
    expect listing("bob", "status") == ["confirmed revision 1", "reverted revision 2"]
    expect outcome("bob", "confirm 2") == "no_trial"
  })
}

test "during a trial, a session compares with the trial's tree, and is reached through it" {
  with_routed_home(() => {
    run("ann", ["set bridge lan disabled", "trial 60", "delete route 0.0.0.0/0"])
    expect listing("ann", "diff") == ["- route 0.0.0.0/0 on wan via 203.0.113.1"]
    expect listing("ann", declare) == ["reached on wan via 203.0.113.1 by route 0.0.0.0/0"]

    wait(1m)
    expect listing("ann", "diff")
      == ["+ bridge lan disabled", "- route 0.0.0.0/0 on wan via 203.0.113.1"]
    expect listing("ann", declare) == ["reached on lan directly"]
  })
}

test "the log says when a trial has lapsed, though nobody asks" {
  with_routed_home(() => {
    try_without_pool("ann")
    since = checkpoint()
    wait(59s)
    expect not since.was_logged("revision 2 wasn't confirmed")
    wait(2s)
    expect since.was_logged("revision 2 wasn't confirmed, so revision 1 is running again")
  })
}

test "the log reports a lapse just once, even if a commit comes right after the deadline" {
  with_routed_home(() => {
    try_without_pool("ann")
    run("bob", [declare])
    since = checkpoint()
    wait(59_850ms)
    run("bob", ["commit"])
    wait(2s)
    expect since.log_lines().filter(line => line.contains("wasn't confirmed"))
      == ["revision 2 wasn't confirmed, so revision 1 is running again"]
  })
}

test "any session can confirm a trial, and then it stays" {
  with_routed_home(() => {
    try_without_pool("ann")
    run("bob", ["confirm 2"])
    wait(2m)
    restart(:lose_power)
    expect listing("cy", "show running") == samples.home(["delete pool guests"]).lines()
  })
}

test "a restart ends a trial at once" {
  with_routed_home(() => {
    try_without_pool("ann")
    restart(each(Stop.all))
    expect is_routed_home()
    expect outcome("bob", "confirm 2") == "no_trial"
    expect send("bob", "trial 60") == "OK revision 3"
  })
}

test "a trial ends on time though the disk is full, or the date is changed" {
  with_routed_home(() => {
    try_without_pool("ann")
    set_disk_fault(:full)
    expect outcome("ann", "confirm 2") == "not_saved"
    move_clock(each(-24h, 24h))
    expect not is_routed_home()
    wait(1m)
    expect is_routed_home()
  })
}

test "a trial ends on time though the disk has stopped answering" {
  with_routed_home(() => {
    wait_for_first_rewrite()
    try_without_pool("ann")
    set_disk_fault(:slow(5m))
    wait(62s)
    expect is_routed_home()
  })
}

test "a session can go on from its own trial, however that ended" {
  with_routed_home(() => {
    try_without_pool("ann")
    run("bob", ["{each("confirm", "revert")} 2"])
    run("ann", ["set bridge dmz", "trial 60", "revert 3", declare_remote, "commit"])
    expect listing("bob", "show") == samples.home(["delete pool guests", "set bridge dmz"]).lines()
  })
}

test "a session that tries the running tree without editing it goes on following" {
  with_routed_home(() => {
    run("ann", ["trial 60", "revert 2"])
    run("bob", [declare, "set bridge spare", "commit"])
    expect listing("ann", "diff") == []
    run("ann", [declare, "set bridge dmz", "commit"])
  })
}

test "confirming keeps the edits made since, and otherwise goes back to following" {
  with_routed_home(() => {
    try_without_pool("ann")
    run("ann", ["set bridge dmz", "confirm 2"])
    expect listing("ann", "diff") == ["+ bridge dmz"]

    run("ann", ["trial 60", "confirm 3"])
    run("bob", [declare, "set bridge spare", "commit"])
    expect listing("ann", "diff") == []
  })
}

test "a confirmation that's still being saved at the deadline never looks reverted" {
  with_routed_home(() => {
    try_without_pool("ann")
    wait(59s)
    set_disk_fault(:slow(2s))
    (confirmed, looked_reverted) = tasks.all(
      () => outcome("ann", "confirm 2"),
      () => {
        wait(1500ms)
        is_routed_home()
      },
    )
    expect confirmed == "OK" and not looked_reverted
  })
}

test "a slow confirmation never looks reverted, if its session has gone or a second is refused" {
  with_routed_home(() => {
    wait_for_first_rewrite()
    try_without_pool("ann")
    wait(57s)
    set_disk_fault(:slow(8s))
    send_and_leave("ann", "confirm 2")
    close("ann")
    expect outcome("bob", "confirm 1") == "no_trial"
    wait(3s)
    expect is_without_pool()
  })
}

test "a trial can't be recovered while its confirmation is still being saved" {
  with_routed_home(() => {
    wait_for_first_rewrite()
    try_without_pool("ann")
    wait(57s)
    set_disk_fault(:slow(8s))
    send_and_leave("ann", "confirm 2")
    wait(3s)
    expect outcome("bob", "recover 2") == "not_kept"
  })
}

test "a shutdown that overtakes a confirmation doesn't make it look reverted" {
  with_routed_home(() => {
    wait_for_first_rewrite()
    try_without_pool("ann")
    wait(58s)
    set_disk_fault(:slow(10s))
    send_and_leave("ann", "confirm 2")
    wait(2s)
    send_and_leave("bob", "status")
    send_sigterm()
    expect write_bytes("bob", "", 1s).bytes() == ""

    set_disk_fault(:ok)
    start([])
    expect is_without_pool()
  })
}

test "however the server stops during a confirmation, what it told others holds after a restart" {
  with_routed_home(() => {
    wait_for_first_rewrite()
    try_without_pool("ann")
    requests = "{each("status", "show running", "show", "revert 2")}\nstatus\n"
    sync_time = each(5s, 20s)
    wait(58s)
    set_disk_fault(:slow(sync_time))
    send_and_leave("ann", "confirm 2")
    wait(2s)
    expect write_bytes("bob", requests, 100ms).bytes() == ""

    stop = each(Stop.all)
    stop_server(stop)
    told = write_bytes("bob", "", 1s).bytes()
    set_disk_fault(:ok)
    start([])

    had_time = stop is :shut_down and sync_time == 5s
    expect told == if had_time { write_bytes("cy", requests, 1s).bytes() } else { [] }
  })
}

test "whatever fails as a confirmation meets the deadline, nobody sees the trial come back" {
  with_routed_home(() => {
    wait_for_first_rewrite()
    try_without_pool("ann")
    wait(59s)
    set_disk_fault(:slow(2s))
    since = checkpoint()
    (seen, seen_again, has_restarted) = simulate(() => {
      send_and_leave("ann", "confirm 2")
      first = send("bob", "status")
      wait(3s)
      (first, send("bob", "status"), since.output().contains("listening"))
    })

    // One that's in doubt may come back, but only by a restart.
    if seen == "  confirmed revision 1\n  unsure revision 2\nOK" and not has_restarted {
      expect not seen_again.contains("confirmed revision 2")
    }

    set_disk_fault(:ok)
    wait(10s)
    expect seen != "  confirmed revision 1\n  reverted revision 2\nOK" or is_routed_home()
  })
}

test "when a confirm, a revert and the deadline race, the router does what it replied" {
  with_routed_home(() => {
    try_without_pool("ann")
    is_at_deadline = each(false, true)
    wait(if is_at_deadline { 59_899ms } else { 50s })  // The trial's reply took 100 ms.
    outcomes = simulate(only: [], () => {
      tasks.map(["confirm", "revert"], verb => outcome(verb, "{verb} 2"))
    })

    both_were_late = is_at_deadline and outcomes == ["no_trial", "no_trial"]
    expect outcomes.sorted() == ["OK", "no_trial"] or both_were_late

    wait(1m)
    expect is_routed_home() == (outcomes[0] != "OK")
  })
}

test "a countdown has to be from a second to a day" {
  with_server(() => {
    for seconds in ["0", "-5", "86401"] {
      expect outcome("ann", "trial {seconds}") == "bad_seconds"
    }

    expect outcome("ann", "trial soon") == "syntax"
    run("ann", ["trial 1"])
    wait(1s)
    run("ann", ["trial 86400"])
  })
}
