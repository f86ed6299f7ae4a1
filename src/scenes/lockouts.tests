// Which changes are accepted only as a trial.
import server/scenarios { wait }
import /src/main { with_server }
import ./helpers/client { listing, outcome, run, send }
import ./helpers/routers { declare, is_routed_home, with_routed_home, with_unrouted_home }

with scenarios

test "a change that removes the route to the operator is accepted only as a trial" {
  with_routed_home(() => {
    expect listing("ann", declare) == ["reached on lan directly"]
    run("ann", ["set bridge lan address 10.0.0.1/24"])
    run("ann", ["set pool guests on lan from 10.0.0.100 to 10.0.0.199"])
    expect outcome("ann", "commit") == "needs_trial"
    expect is_routed_home()

    expect send("ann", "trial 60") == "OK revision 2"
    run("ann-at-her-new-address", ["confirm 2"])
    expect listing("ann", "show running").has("bridge lan address 10.0.0.1/24")
  })
}

test "a reverted trial doesn't clear the way for a plain commit" {
  with_routed_home(() => {
    run("ann", [declare, "set bridge lan disabled", "trial 1"])
    expect outcome("ann", "commit") == "trial_pending"
    wait(1s)
    expect outcome("ann", "commit") == "needs_trial"
    expect is_routed_home()
  })
}

test "each session has to declare its own address before it can commit" {
  with_routed_home(() => {
    run("ann", ["delete route 0.0.0.0/0"])
    expect outcome("ann", "operator 127.0.0.1") == "reserved"
    expect outcome("ann", "commit") == "no_operator"

    run("ann", ["operator 8.8.8.8"])
    run("bob", [declare])
    expect outcome("ann", "commit") == "needs_trial"

    run("bob", ["delete route 0.0.0.0/0", "commit"])
    expect listing("bob", "operator 8.8.8.8") == ["not reached by any route"]
  })
}

test "an address that's refused leaves the earlier one declared" {
  with_unrouted_home(() => {
    expect outcome("ann", "operator 127.0.0.1") == "reserved"
    expect send("ann", "commit") == "OK revision 2"
  })
}

test "with a mistyped address, a change is accepted only as a trial" {
  with_unrouted_home(() => {
    expect send("ann", "operator 192.168.11.120") == "  not reached by any route\nOK"
    run("ann", ["delete bridge lan"])
    expect outcome("ann", "commit") == "invalid"

    run("ann", ["delete interface eth1", "delete pool home"])
    expect send("ann", "commit")
      == "ERR not_reached the running tree doesn't reach your address, "
        + "so declare another, or use a trial"
    expect listing("ann", "status") == ["confirmed revision 1"]
    expect listing("ann", "diff").map(line => Text(line.first_bytes(1)))
      == ["-", "-", "-", "-", "-"]
    expect send("ann", "trial 60") == "OK revision 2"
  })
}

test "an unreached address gets no commit, even one that's empty or would reach it" {
  with_unrouted_home(() => {
    run("ann", ["operator 10.0.0.50"])
    expect outcome("ann", "commit") == "not_reached"
    run("ann", ["set interface eth2 address 10.0.0.1/24"])
    expect outcome("ann", "commit") == "not_reached"

    run("ann", ["operator 192.168.1.120"])
    expect send("ann", "commit") == "OK revision 2"
  })
}

test "an address has to be reached at the commit, and not just when it was declared" {
  with_unrouted_home(() => {
    expect listing("bob", "operator 203.0.113.9") == ["reached on wan directly"]
    run("ann", ["set interface wan disabled"])
    expect send("ann", "commit") == "OK revision 2"

    run("bob", ["set interface eth2"])
    expect outcome("bob", "commit") == "not_reached"
  })
}

test "a trial's way to an address counts only once it's confirmed, and other refusals come first" {
  with_unrouted_home(() => {
    run("bob", ["operator 10.0.0.50", "set interface eth2 address 10.0.0.1/24"])
    run("cy", ["operator 10.9.9.9", "set interface eth3"])
    run("bob", ["trial 60"])
    expect outcome("cy", "commit") == "trial_pending"
    wait(1m)
    expect outcome("bob", "commit") == "not_reached"

    run("bob", ["trial 60", "confirm 3", "commit"])
    expect outcome("cy", "commit") == "stale"
  })
}

test "a router takes a commit from any address only while it reaches nobody" {
  with_server(() => {
    run("ann", ["operator 192.168.1.120"])
    run("ann", ["set interface wan address 203.0.113.2/24", "set interface wan disabled"])
    expect send("ann", "commit") == "OK revision 1"
    run("ann", ["delete interface wan disabled"])
    expect send("ann", "commit") == "OK revision 2"

    run("ann", ["set bridge lan address 192.168.1.1/24"])
    expect outcome("ann", "commit") == "not_reached"
  })
}

test "deleting the last pool on the operator's network is accepted only as a trial" {
  with_unrouted_home(() => {
    run("ann", ["delete pool home"])
    expect outcome("ann", "commit") == "needs_trial"
    run("ann", ["operator 192.168.1.5"])  // It's in no pool.
    expect outcome("ann", "commit") == "needs_trial"
    expect listing("ann", "diff") == ["- pool home on lan from 192.168.1.100 to 192.168.1.199"]

    expect send("ann", "trial 60") == "OK revision 2"
    run("ann", ["confirm 2", "set interface eth2"])
    expect send("ann", "commit") == "OK revision 3"
  })
}

test "pools can be replaced by a plain commit, so long as one is left" {
  with_unrouted_home(() => {
    run("ann", ["delete pool home", "set pool small on lan from 192.168.1.20 to 192.168.1.29"])
    expect send("ann", "commit") == "OK revision 2"
    run("ann", ["delete pool small"])
    expect outcome("ann", "commit") == "needs_trial"
  })
}

test "moving the last pool away needs a trial only for an operator on the network that loses it" {
  with_unrouted_home(() => {
    run("ann", ["set pool home on wan from 203.0.113.100 to 203.0.113.199"])
    expect outcome("ann", "commit") == "needs_trial"
    run("ann", ["operator 203.0.113.9"])
    expect send("ann", "commit") == "OK revision 2"
  })
}

test "no pool is protected for an address that's reached through a gateway" {
  with_unrouted_home(() => {
    run("ann", ["set route 10.0.0.0/8 on lan via 192.168.1.2"])
    expect send("ann", "commit") == "OK revision 2"
    run("ann", ["operator 10.1.1.1", "delete pool home"])
    expect send("ann", "commit") == "OK revision 3"
  })
}

test "two subnets change places only by a trial, and each plan removes before it adds" {
  with_unrouted_home(() => {
    run("ann", [
      "set bridge lan address 203.0.113.2/24",
      "set interface wan address 192.168.1.1/24",
      "set pool home on wan from 192.168.1.100 to 192.168.1.199",
    ])
    expect outcome("ann", "commit") == "needs_trial"
    expect listing("ann", "plan") == [
      "remove pool home on lan from 192.168.1.100 to 192.168.1.199",
      "remove address 192.168.1.1/24 on lan",
      "remove address 203.0.113.2/24 on wan",
      "add address 203.0.113.2/24 on lan",
      "add address 192.168.1.1/24 on wan",
      "add pool home on wan from 192.168.1.100 to 192.168.1.199",
    ]

    expect send("ann", "trial 600") == "OK revision 2"
    expect send("ann", "plan") == "OK"
    expect listing("ann", "plan revert") == [
      "remove pool home on wan from 192.168.1.100 to 192.168.1.199",
      "remove address 203.0.113.2/24 on lan",
      "remove address 192.168.1.1/24 on wan",
      "add address 192.168.1.1/24 on lan",
      "add address 203.0.113.2/24 on wan",
      "add pool home on lan from 192.168.1.100 to 192.168.1.199",
    ]

    run("ann", ["revert 2"])
    expect send("ann", "plan revert") == "OK"
  })
}
