// Giving a trial more time.
import sim
import tasks
import server/scenarios { checkpoint, close, set_disk_fault, wait }
import ./helpers/client { listing, outcome, run, send, send_and_leave, time_left }
import ./helpers/disk { wait_for_first_rewrite }
import ./helpers/restarts { Stop, restart }
import ./helpers/routers {
  declare, is_routed_home, is_without_pool, try_without_pool, try_without_uplink, with_routed_home,
  with_unrouted_home,
}

with scenarios

test "an extension counts from now, and every session sees it" {
  with_unrouted_home(() => {
    try_without_uplink("ann", 60)
    expect send("ann", "extend 2 600") == "  trial revision 2 reverts in 600 s\nOK"
    expect listing("bob", "status") == ["confirmed revision 1", time_left(600)]
    expect listing("ann", "extend 2 600") == [time_left(600)]
    expect listing("ann", "extend 2 86400") == [time_left(86_400)]
  })
}

test "any session can extend a trial, and confirm it after its first deadline" {
  with_unrouted_home(() => {
    try_without_uplink("ann", 3)
    close("ann")
    run("bob", ["extend 2 60"])
    wait(4s)
    expect listing("bob", "show running").has("interface wan disabled")
    run("bob", ["confirm 2"])
    expect listing("bob", "status") == ["confirmed revision 2"]
  })
}

test "an extension never shortens a trial, whether it began with longer or was extended" {
  is_extended = each(false, true)
  with_unrouted_home(() => {
    try_without_uplink("ann", if is_extended { 1 } else { 600 })
    if is_extended { run("bob", ["extend 2 600"]) }
    expect listing("ann", "extend 2 1") == [time_left(600)]
    wait(2s)
    expect listing("ann", "status") == ["confirmed revision 1", time_left(598)]
  })
}

test "an extension has to name the trial, and be from a second to a day" {
  with_unrouted_home(() => {
    expect outcome("ann", "extend 1 60") == "no_trial"
    expect send("ann", "trial 60") == "OK revision 2"
    huge = "9".repeat(20)
    (refusal, requests) = each(
      ("no_trial", ["3 600", "1 600", "-2 600", "{huge} 600"]),
      ("bad_seconds", ["2 0", "2 86401", "3 0", "2 -5"]),
      ("bad_seconds", ["2 {huge}", "2 -{huge}", "{huge} 0", "3 {huge}"]),
      ("syntax", ["", "600", "2 ten", "2 600 now"]),
      ("syntax", ["two 0", "2 1.5", "2 {huge}s", "{huge} ten"]),
    )
    for words in requests {
      expect (words, outcome("ann", "extend {words}")) == (words, refusal)
    }

    expect listing("ann", "status") == ["confirmed revision 1", time_left(60)]

    run("ann", ["confirm 2"])
    expect outcome("ann", "extend 2 600") == "no_trial"
  })
}

test "extending changes no tree or candidate, and uses no revision number" {
  with_unrouted_home(() => {
    run("ann", ["set interface eth2", "trial 60", "set interface eth3", "extend 2 600"])
    running = listing("bob", "show running")
    expect running.has("interface eth2") and not running.has("interface eth3")
    expect listing("ann", "diff") == ["+ interface eth3"]
    run("bob", ["confirm 2"])
    expect send("ann", "commit") == "OK revision 3"
  })
}

test "an extended trial can be reverted and recovered, before its first deadline or after" {
  with_unrouted_home(() => {
    try_without_uplink("ann", 60)
    run("ann", ["extend 2 600"])
    if each(false, true) { wait(2m) }
    run("ann", ["revert 2"])
    expect outcome("ann", "extend 2 600") == "no_trial"
    expect listing("bob", "status") == ["confirmed revision 1", "reverted revision 2"]
    expect listing("bob", "recover 2") == ["+ interface wan disabled"]
  })
}

test "an extended trial keeps other changes out until its new deadline, and lapses then" {
  with_unrouted_home(() => {
    try_without_uplink("ann", 3)
    since = checkpoint()
    run("bob", ["extend 2 10"])
    wait(9s)
    for request in ["commit", "trial 60", "update"] {
      expect outcome("ann", request) == "trial_pending"
    }

    expect outcome("bob", "recover 2") == "not_kept"
    expect not since.was_logged("wasn't confirmed")

    wait(500ms)
    expect outcome("bob", each("extend 2 600", "confirm 2")) == "no_trial"
    expect not listing("bob", "show running").has("interface wan disabled")
    wait(1s)
    expect since.was_logged("revision 2 wasn't confirmed, so revision 1 is running again")
  })
}

test "a trial can be extended again and again, for more than a day in all" {
  with_unrouted_home(() => {
    try_without_uplink("ann", 60)
    for day in 0..3 {
      expect listing("visitor{day}", "extend 2 86400") == [time_left(86_400)]
      wait(23h, jumps: 10)
    }

    run("cy", ["confirm 2"])
  })
}

test "a restart ends an extended trial at once, and it can be recovered" {
  with_unrouted_home(() => {
    try_without_uplink("ann", 60)
    run("bob", ["extend 2 600"])
    restart(each(Stop.all), reconnect: ["bob"])
    expect outcome("bob", "extend 2 600") == "no_trial"
    expect listing("bob", "status") == ["confirmed revision 1", "reverted revision 2"]
    expect listing("bob", "recover 2") == ["+ interface wan disabled"]
  })
}

test "a trial is extended at once, and ends on time, though the disk is full or has hung" {
  with_routed_home(() => {
    wait_for_first_rewrite()
    try_without_pool("ann")
    set_disk_fault(each(:slow(5m), :full))
    send_and_leave("early", each(none, "trial 60"))
    wait(58s)
    expect listing("bob", "extend 2 30") == [time_left(30)]
    wait(29s)
    expect listing("cy", "status") == ["confirmed revision 1", time_left(1)]
    wait(2s)
    expect is_routed_home()
  })
}

test "a confirmation that's still being saved at the new deadline never looks reverted" {
  with_routed_home(() => {
    wait_for_first_rewrite()
    try_without_pool("ann")
    run("bob", ["extend 2 90"])
    wait(87s)
    set_disk_fault(:slow(8s))
    send_and_leave("ann", "confirm 2")
    wait(3s)
    expect is_without_pool()
  })
}

test "of the sessions that extend at once, the longest wins" {
  with_unrouted_home(() => {
    try_without_uplink("ann", 60)
    asked = [300, 900, 5]
    replies = simulate(only: [], () => {
      sim.set_max_delay(1ms)
      tasks.map(asked, seconds => listing("s{seconds}", "extend 2 {seconds}"))
    })

    expect replies[0] == [time_left(300)] or replies[0] == [time_left(900)]
    expect replies[1] == [time_left(900)]
    expect [60, 300, 900].any(seconds => replies[2] == [time_left(seconds)])
    expect listing("reader", "status") == ["confirmed revision 1", time_left(900)]
  })
}

test "when an extension, a commit and the deadline race, the router does what it replied" {
  with_routed_home(() => {
    run("bob", [declare, "set bridge dmz"])
    try_without_pool("ann")
    wait(59_900ms - each(5ms, 10ms, 20ms, 30ms))  // The trial's reply took 100 ms.
    (committed, extended) = simulate(only: [], () => {
      sim.set_max_delay(10ms)
      tasks.all(() => outcome("bob", "commit"), () => outcome("ann", "extend 2 600"))
    })

    if extended == "OK" {
      expect committed == "trial_pending" and is_without_pool()
    } else {
      expect extended == "no_trial" and committed is "OK" | "trial_pending"
      expect not is_without_pool()
    }
  })
}
