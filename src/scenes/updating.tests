// Bringing the running tree's changes into a candidate.
import tasks
import server/scenarios { close, wait }
import /src/main { with_server }
import ./helpers/client { listing, outcome, run, send }
import ./helpers/routers { declare, with_unrouted_home }

with scenarios

const narrow_pool = "pool home on lan from 192.168.1.100 to 192.168.1.150"
const default_route = "route 0.0.0.0/0 on wan via 203.0.113.1"

test "an update keeps my edits when someone else has committed first" {
  with_unrouted_home(() => {
    run("bob", [declare])
    run("ann", ["set {default_route}"])
    run("bob", ["set {narrow_pool}"])
    expect send("bob", "commit") == "OK revision 2"
    expect send("ann", "commit")
      == "ERR stale the running tree has changed since your candidate's start, so use update"

    before = listing("bob", "show running")
    expect listing("ann", "update") == ["+ {default_route}"]
    expect listing("bob", "show") == before
    expect send("ann", "commit") == "OK revision 3"
    expect listing("bob", "show running").last_items(2) == [narrow_pool, default_route]
  })
}

test "an update combines the settings of an interface or a bridge that both sides hold" {
  with_unrouted_home(() => {
    run("bob", [declare])
    run("ann", ["set interface wan disabled", "set bridge guest"])
    addresses = ["interface wan address 203.0.113.6/24", "bridge guest address 10.9.0.1/24"]
    run("bob", ["set {addresses[0]}", "set {addresses[1]}", "commit"])
    expect listing("ann", "update") == ["+ interface wan disabled"]
    for line in addresses { expect listing("ann", "show").has(line) }
  })
}

test "an update lists its conflicts and changes nothing, until I choose a side" {
  with_unrouted_home(() => {
    run("bob", [declare])
    run("ann", ["set {narrow_pool}", "delete interface wan", "set interface eth2"])
    run("bob", ["set pool home on lan from 192.168.1.100 to 192.168.1.120"])
    run("bob", ["set interface wan disabled", "set interface eth3", "commit"])
    conflicts: List<Text> = [
      "- interface wan",
      "- interface wan address 203.0.113.2/24",
      "- interface wan disabled",
      "- pool home on lan from 192.168.1.100 to 192.168.1.120",
      "+ {narrow_pool}",
    ]

    before = listing("ann", "show")
    expect send("ann", "update").lines().map(line => Text(line))
      == conflicts.map(line => "  {line}")
        + ["ERR conflict these were changed on both sides, so use update mine or update theirs"]
    expect outcome("ann", "update ours") == "syntax"
    expect outcome("ann", "commit") == "stale"
    expect listing("ann", "show") == before

    (side, kept) = each(("theirs", List<Text>()), ("mine", conflicts))
    expect listing("ann", "update {side}") == ["+ interface eth2"] + kept
    expect listing("ann", "show").has("interface eth3")
  })
}

test "what an update gives me can be invalid, or need a trial" {
  with_unrouted_home(() => {
    run("bob", [declare])
    run("ann", ["set pool spare on lan from 192.168.1.20 to 192.168.1.29"])
    expect send("ann", "commit") == "OK revision 2"
    run("ann", ["delete pool home", "set {default_route}"])
    run("bob", ["delete pool spare", "delete interface wan"])
    expect send("bob", "commit") == "OK revision 3"

    expect listing("ann", "update")
      == ["- pool home on lan from 192.168.1.100 to 192.168.1.199", "+ {default_route}"]
    expect outcome("ann", "commit") == "invalid"
    run("ann", ["delete route 0.0.0.0/0"])
    expect outcome("ann", "commit") == "needs_trial"
  })
}

test "an update waits for a trial to end, and leaves out one that was reverted" {
  with_unrouted_home(() => {
    run("bob", [declare, "set interface wan disabled"])
    expect send("bob", "trial 60") == "OK revision 2"
    run("ann", ["set interface eth2"])
    for session in ["ann", "bob", "cy"] {
      expect outcome(session, "update") == "trial_pending"
      expect outcome(session, "update mine") == "trial_pending"
    }

    if each(false, true) { run("bob", ["revert 2"]) } else { wait(1m) }
    expect outcome("ann", "commit") == "stale"
    expect listing("ann", "update") == ["+ interface eth2"]
    expect send("ann", "commit") == "OK revision 3"
    expect not listing("bob", "show running").has("interface wan disabled")
  })
}

test "my own trial is my start only if it was confirmed, however many have come since" {
  with_unrouted_home(() => {
    run("bob", [declare])
    run("ann", ["set interface eth2", "trial 60", "set interface eth3"])
    is_confirmed = each(false, true)
    if is_confirmed {
      run("bob", ["confirm 2", "delete interface eth2"])
    } else {
      run("bob", ["revert 2"])
    }

    run("bob", ["commit"])

    // Each of these is a new session, which takes the seat that the last one left.
    for number in 4..each(4, 7) {
      run("visitor", ["trial 60", "{if number == 5 { "revert" } else { "confirm" }} {number}"])
      close("visitor")
    }

    expect listing("ann", "update")
      == if is_confirmed { ["+ interface eth3"] } else { ["+ interface eth2", "+ interface eth3"] }
  })
}

test "a session follows the running tree after an update that leaves no differences" {
  with_unrouted_home(() => {
    run("bob", [declare])
    if each(false, true) { run("ann", ["set interface eth2"]) }
    run("bob", ["set interface eth2", "commit"])
    expect send("ann", "update") == "OK"
    run("bob", ["set interface eth3", "commit"])
    expect listing("ann", "diff") == []
    run("ann", ["commit"])
  })
}

test "sessions that update and commit at once all get their edits in" {
  with_server(() => {
    names = ["a", "b", "c"]
    for name in names { run(name, [declare, "set interface {name}"]) }
    _ = simulate(only: [], () => tasks.map(names, name => {
      while outcome(name, "commit") == "stale" {
        expect listing(name, "update") == ["+ interface {name}"]
      }
    }))

    expect listing("reader", "show running") == ["interface a", "interface b", "interface c"]
  })
}
