// The routers that a scene can start from, and the trials that go with each.
import server/scenarios { write_bytes }
import /src/main { with_server }
import /src/samples { home_commands }
import ./client { listing, run, send }

with scenarios

// A session has to say this before it can commit. The address is on either home's LAN.
pub const declare = "operator 192.168.1.50"

// ## The routed home
// This is `samples.home`. Its bridge lan has the ports eth1 and eth2 and the pool guests. It has a
// default route on wan, so some route matches every address.

// Runs `scenario` with the routed home as revision 1. Only the installer has connected.
pub fn with_routed_home(scenario: fn()) {
  with_server(() => {
    for command in home_commands { run("installer", [command]) }
    run("installer", [declare, "commit"])
    scenario()
  })
}

// This one is beyond the routed home's default route, so its owner needs none of the pools.
pub const declare_remote = "operator 8.8.8.8"

pub fn is_routed_home() -> Bool { listing("reader", "show running") == samples.home().lines() }

// Puts revision 2, which has no pool, on trial for a minute.
pub fn try_without_pool(session: Str) {
  run(session, ["delete pool guests"])
  expect send(session, "trial 60") == "OK revision 2"
}

pub fn is_without_pool() -> Bool {
  listing("reader", "show running") == samples.home(["delete pool guests"]).lines()
}

// ## The unrouted home
// This is the tickets' "home tree", and the one in test/releases/. Its bridge lan has the port eth1
// and the pool home. It has no route, so it reaches only the addresses on lan and wan.

pub const unrouted_home: List<Text> = [
  "interface eth1",
  "interface eth1 bridge lan",
  "bridge lan",
  "bridge lan address 192.168.1.1/24",
  "interface wan",
  "interface wan address 203.0.113.2/24",
  "pool home on lan from 192.168.1.100 to 192.168.1.199",
]

pub fn commit_unrouted_home() {
  run("ann", [
    "operator 192.168.1.120",
    "set bridge lan address 192.168.1.1/24",
    "set interface eth1 bridge lan",
    "set interface wan address 203.0.113.2/24",
    "set pool home on lan from 192.168.1.100 to 192.168.1.199",
  ])
  expect send("ann", "commit") == "OK revision 1"
}

// Runs `scenario` with the unrouted home as revision 1, and Ann still connected from its LAN.
pub fn with_unrouted_home(scenario: fn()) {
  with_server(() => {
    commit_unrouted_home()
    scenario()
  })
}

// Puts revision 2, in which wan is disabled, on trial.
pub fn try_without_uplink(session: Str, seconds: Int) {
  run(session, ["set interface wan disabled"])
  expect send(session, "trial {seconds}") == "OK revision 2"
}

// ## A large router

// The most interfaces that a tree may have.
pub const largest = 1_024

// Has Ann commit that many interfaces as revision 1, each with a pool and four routes.
pub fn commit_tree_of(interfaces: Int) {
  var script = ""
  for i in 0..interfaces {
    (name, network) = ("interface-{i.zero_pad(5)}", "10.{i / 256}.{i % 256}")
    script.add("set interface {name} address {network}.1/24\n")
    script.add("set pool {name} on {name} from {network}.100 to {network}.199\n")
    for j in 0..4 {
      script.add("set route 100.{4 * j + i / 256}.{i % 256}.0/24 on {name} via {network}.254\n")
    }
  }

  expect write_bytes("ann", script, 20s).bytes() == "OK\n".repeat(6 * interfaces).bytes
  run("ann", ["operator 10.0.0.5"])
  expect send("ann", "commit") == "OK revision 1"
}
