// Trees for the other tests.
import ./edits
import ./protocol
import ./tree { Interface, Kind, Name, Tree }
import ./validation

// A home router: two ports in a bridge, and an uplink.
pub const home_commands: List<Text> = [
  "set bridge lan address 192.168.1.1/24",
  "set interface eth1 bridge lan",
  "set interface eth2 bridge lan",
  "set interface wan address 203.0.113.2/30",
  "set pool guests on lan from 192.168.1.100 to 192.168.1.199",
  "set route 0.0.0.0/0 on wan via 203.0.113.1",
]

// Runs `set` and `delete` commands on a tree.
pub fn edited(take tree: Tree, commands: [Text]) -> Tree {
  for command in commands {
    :change(change) = protocol.parse(command) else panic("that isn't an edit")
    edits.apply(edit tree, change)
  }

  tree
}

// Returns the home router after these commands.
pub fn home(commands: [Text] = []) -> Tree { edited(edited(Tree {}, home_commands), commands) }

// ## Generated trees
// Random trees are seldom valid, and two of them have little in common. So these are built from a
// small stock of parts, by tweaks that are dropped if they'd make the tree invalid.

pub type Slot = a | b | c | d

pub table Destination | subnet: Str {
  anywhere            | "0.0.0.0/0"
  local               | "10.0.0.0/8"
  far                 | "8.0.0.0/8"
  office              | "8.8.0.0/16"
}

pub type Tweak =
  | bare(Slot, Kind)
  | addressed(Slot, Kind, subnet: Slot, is_second_host: Bool)
  | port(Slot, bridge: Slot)
  | toggle(Slot)
  | delete(Slot)
  | pool(name: Slot, on: Slot)
  | route(Destination, on: Slot, is_second_gateway: Bool)
  | delete_route(Destination)

// Interface a has the default route, and bridge b has the ports c and d.
const base_commands: List<Text> = [
  "set interface a address 10.0.0.1/24",
  "set bridge b address 10.1.0.1/24",
  "set interface c bridge b",
  "set interface d bridge b",
  "set pool a on b from 10.1.0.10 to 10.1.0.19",
  "set route 0.0.0.0/0 on a via 10.0.0.253",
]

// Returns a valid tree.
pub fn tweaked(tweaks: [Tweak]) -> Tree {
  var tree = edited(Tree {}, base_commands)
  for tweak in tweaks {
    changed = without_orphans(edited(tree, commands_for(tweak, tree)) catch _ { continue })
    if validation.problems(changed).is_empty() { tree = changed }
  }

  tree
}

fn commands_for(tweak: Tweak, tree: Tree) -> List<Text> {
  match tweak {
    :bare(slot, kind) => deletion(tree, slot) + ["set {kind.name} {slot.name}"]
    :addressed(slot, kind, subnet, is_second_host) => {
      address = "10.{Int(subnet)}.0.{if is_second_host { 2 } else { 1 }}/24"
      deletion(tree, slot) + ["set {kind.name} {slot.name} address {address}"]
    }
    :port(slot, bridge) => deletion(tree, slot) + ["set interface {slot.name} bridge {bridge.name}"]
    :toggle(slot) => {
      interface = interface_in(tree, slot) else return []
      verb = if interface.is_enabled { "set" } else { "delete" }
      ["{verb} {interface.kind.name} {slot.name} disabled"]
    }
    :delete(slot) => deletion(tree, slot)
    :pool(name, on) => {
      tens = "{network(tree, on)}.{Int(name) + 1}"
      ["set pool {name.name} on {on.name} from {tens}0 to {tens}9"]
    }
    :route(destination, on, is_second_gateway) => {
      gateway = "{network(tree, on)}.{if is_second_gateway { 254 } else { 253 }}"
      ["set route {destination.subnet} on {on.name} via {gateway}"]
    }
    :delete_route(destination) => ["delete route {destination.subnet}"]
  }
}

fn interface_in(tree: Tree, slot: Slot) -> Interface? {
  tree.interfaces.get(try Name.of(slot.name))
}

fn deletion(tree: Tree, slot: Slot) -> List<Text> {
  interface = interface_in(tree, slot) else return []
  ["delete {interface.kind.name} {slot.name}"]
}

// Returns the first three numbers of an interface's address, or "" if it has none.
fn network(tree: Tree, slot: Slot) -> Text {
  address = interface_in(tree, slot)?.address else return ""
  "{address}".cut_last('.').0
}

// Drops the pools, routes and ports that a tweak has left with nothing to stand on.
fn without_orphans(take tree: Tree) -> Tree {
  interfaces = copy tree.interfaces
  tree.pools.retain((_, pool) => is_on(interfaces, pool.interface, pool.first))
  tree.routes.retain((_, route) => is_on(interfaces, route.interface, route.gateway))
  for name, port in interfaces {
    if port.bridge is some(bridge) and interfaces.get(bridge)?.kind != :bridge {
      tree.interfaces[name].bridge = none
    }
  }

  tree
}

fn is_on(interfaces: Map<Name, Interface>, name: Name, ip: u32) -> Bool {
  interfaces.get(name)?.address is some(subnet) and subnet.contains(ip)
}
