// Getting back the tree of a trial that was reverted.
import tasks
import server/scenarios { close, wait }
import /src/samples
import ./helpers/client { listing, outcome, run, send }
import ./helpers/restarts { Stop, restart }
import ./helpers/routers { declare, try_without_pool, with_routed_home, with_unrouted_home }

with scenarios

test "a trial that cut its owner off can be recovered, without the edits made since it began" {
  with_unrouted_home(() => {
    run("bob", [declare])
    run("ann", [
      "set bridge lan address 10.0.0.1/24",
      "set pool home on lan from 10.0.0.100 to 10.0.0.199",
      "trial 1",
      "set interface eth2",
    ])
    close("ann")
    wait(2s)
    expect listing("bob", "status") == ["confirmed revision 1", "reverted revision 2"]
    expect outcome("bob", "recover 1") == "not_kept"
    expect listing("bob", "recover 2") == [
      "- bridge lan address 192.168.1.1/24",
      "+ bridge lan address 10.0.0.1/24",
      "- pool home on lan from 192.168.1.100 to 192.168.1.199",
      "+ pool home on lan from 10.0.0.100 to 10.0.0.199",
    ]
    expect outcome("bob", "recover 2") == "has_edits"
    expect outcome("bob", "commit") == "needs_trial"
    expect send("bob", "trial 60") == "OK revision 3"

    run("bob", ["confirm 3"])
    expect listing("bob", "status") == ["confirmed revision 3"]
    expect outcome("bob", "recover 2") == "not_kept"
    expect not listing("bob", "show running").has("interface eth2")
  })
}

test "a trial that a restart ended is kept through commits and restarts, and can be updated" {
  with_unrouted_home(() => {
    stop = each(Stop.all)
    run("ann", ["set interface wan disabled", "trial 600"])
    restart(stop, reconnect: ["ann"])
    run("ann", [declare, "set interface eth2"])
    expect send("ann", "commit") == "OK revision 3"
    restart(stop, reconnect: ["ann"])

    run("ann", [declare])
    expect listing("ann", "status") == ["confirmed revision 3", "reverted revision 2"]
    expect listing("ann", "recover 2") == ["+ interface wan disabled"]
    expect outcome("ann", "commit") == "stale"
    expect listing("ann", "update") == ["+ interface wan disabled"]
    expect send("ann", "commit") == "OK revision 4"
    expect listing("bob", "show running").has("interface eth2")

    expect listing("ann", "recover 2") == ["+ interface wan disabled"]
    expect send("ann", "update") == "OK"
  })
}

test "a trial is kept through any number of commits, and only until the next trial" {
  with_routed_home(() => {
    try_without_pool("ann")
    match each(0..3) {
      0 => run("ann", ["revert 2"])
      1 => wait(62s)
      else => wait(59_900ms)  // The commit is the first to find that its time is up.
    }

    for number in 3..=5 {
      run("bob", [declare, "set bridge b{number}", "commit"])
      expect listing("cy", "recover 2")
        == ["- pool guests on lan from 192.168.1.100 to 192.168.1.199"]
      expect listing("cy", "show") == samples.home(["delete pool guests"]).lines()
      run("cy", ["discard"])
    }

    run("bob", ["set bridge dmz", "trial 60"])
    expect outcome("cy", "recover 2") == "not_kept"
    run("bob", ["revert 6"])
    expect outcome("cy", "recover 2") == "not_kept"
    expect listing("cy", "recover 6") == ["+ bridge dmz"]
  })
}

test "any number of sessions can recover a trial, and nobody else sees it" {
  with_routed_home(() => {
    try_without_pool("ann")
    expect outcome("bob", "recover 2") == "not_kept"
    run("ann", ["revert 2"])

    names = ["bob", "cy"]
    expect simulate(only: [], () => tasks.map(names, name => outcome(name, "recover 2")))
      == ["OK", "OK"]
    run("bob", ["set bridge dmz"])
    expect listing("cy", "show") == samples.home(["delete pool guests"]).lines()
    expect listing("reader", "show") == samples.home().lines()
    expect listing("reader", "status") == ["confirmed revision 1", "reverted revision 2"]
  })
}

test "a refused recovery leaves my edits, and a refused trial leaves the one that's kept" {
  with_routed_home(() => {
    expect outcome("bob", "recover {each(0, 1)}") == "not_kept"
    try_without_pool("ann")
    run("bob", ["revert 2", "delete bridge lan"])
    before = listing("bob", "show")
    for number in [-1, 0, 1, 3] { expect outcome("bob", "recover {number}") == "not_kept" }
    for request in ["recover", "recover two"] { expect outcome("bob", request) == "syntax" }
    expect outcome("bob", "recover 2") == "has_edits"
    expect listing("bob", "show") == before

    expect outcome("bob", "trial 60") == "invalid"
    run("bob", ["discard", "recover 2"])
  })
}
