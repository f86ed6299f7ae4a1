// Going back to the previous tree, by a lapse or a revert, while the disk is in trouble.
import tasks
import server/scenarios { checkpoint, kill, set_disk_fault, start, wait, write_bytes }
import ./helpers/client { listing, outcome, run, send, send_and_leave, status_after }
import ./helpers/disk { Trouble, break_disk, cause, wait_for_first_rewrite }
import ./helpers/restarts { restart, restart_as_foretold }
import ./helpers/routers {
  declare, is_routed_home, is_without_pool, try_without_pool, with_routed_home, with_unrouted_home,
}

with scenarios

test "a trial that lapsed on a full disk doesn't come back when there's room" {
  with_routed_home(() => {
    try_without_pool("ann")
    set_disk_fault(:full)
    wait(1m)
    expect outcome("ann", each("confirm 2", "revert 2")) == "no_trial"

    set_disk_fault(:ok)
    wait(10s)
    expect is_routed_home()
    expect outcome("ann", "confirm 2") == "no_trial"
    expect send("ann", "trial 60") == "OK revision 3"
  })
}

test "after a deadline, a request that saves nothing never touches the disk or waits for it" {
  with_routed_home(() => {
    wait_for_first_rewrite()
    try_without_pool("ann")
    set_disk_fault(each(:slow(5m), :full, :error))
    send_and_leave("early", each(none, "revert 2", "confirm 1"))
    wait(62s)
    send_and_leave("late", each(none, "confirm 2", "revert 2", "trial 60"))

    since = checkpoint()
    expect is_routed_home()
    expect listing("ann", "status") == ["confirmed revision 1", "reverted revision 2"]
    run("ann", [declare, "set bridge dmz", "show", "validate", "diff", "plan", "plan revert"])
    run("ann", ["update", "discard", "recover 2", "quit"])
    expect not since.was_logged("can't be saved")
  })
}

test "a trial can be reverted though every sync fails" {
  with_unrouted_home(() => {
    run("bob", [declare])
    home = listing("bob", "show running")
    run("ann", ["set bridge lan disabled", "trial 86400"])
    set_disk_fault(:error)
    run("ann", ["revert 2"])
    expect listing("bob", "status") == ["confirmed revision 1", "reverted revision 2"]
    expect listing("bob", "show running") == home
    for request in ["confirm 2", "extend 2 60", "revert 2"] {
      expect outcome("ann", request) == "no_trial"
    }

    expect listing("bob", "recover 2") == ["+ bridge lan disabled"]

    wait(2s)
    kill()
    set_disk_fault(:ok)
    start([])
    expect listing("cy", "status") == ["confirmed revision 1", "reverted revision 2"]
  })
}

test "whatever is wrong with the disk, a revert takes effect at once, and for good" {
  with_routed_home(() => {
    wait_for_first_rewrite()
    try_without_pool("ann")
    if each(false, true) { run("bob", ["extend 2 86400"]) }
    cause(each(Trouble.all))
    expect outcome("bob", "revert 1") == "no_trial"
    expect write_bytes("bob", "revert 2\n", 100ms).bytes() == "OK\n"
    for pause in [0s, 2s] {
      wait(pause)
      expect is_routed_home()
      expect listing("cy", "status") == status_after("revert")
      for request in ["confirm 2", "extend 2 600"] { expect outcome("ann", request) == "no_trial" }
    }

    set_disk_fault(:ok)
    expect not restart_as_foretold(:lose_power)
    expect listing("dee", "recover 2")
      == ["- pool guests on lan from 192.168.1.100 to 192.168.1.199"]
  })
}

test "a revert waits for a confirmation that's being saved, and goes by how that ends" {
  with_routed_home(() => {
    wait_for_first_rewrite()
    try_without_pool("ann")
    set_disk_fault(:slow(2s))
    send_and_leave("ann", "confirm 2")
    expect write_bytes("bob", "revert 2\n", 100ms).bytes() == ""
    set_disk_fault(:ok)
    is_broken = each(false, true)
    if is_broken { break_disk() }

    reply = write_bytes("bob", "", 2s).bytes()
    expect reply.starts_with(if is_broken { "ERR not_saved" } else { "ERR no_trial" })
    expect is_without_pool()
  })
}

test "whatever fails as a revert races a confirmation, one that's acknowledged holds" {
  with_unrouted_home(() => {
    run("bob", [declare])
    run("ann", ["trial 60"])
    (confirmed, reverted) = simulate(() => {
      tasks.all(() => outcome("ann", "confirm 2"), () => outcome("bob", "revert 2"))
    })

    expect reverted is "OK" | "no_trial" | "no reply" or confirmed is "unsure" | "no reply"
    restart(:lose_power)
    if confirmed == "OK" { expect listing("cy", "status") == status_after("confirm") }
    if reverted == "OK" { expect listing("cy", "status") == status_after("revert") }
  })
}
