// Finds what would keep a tree from running.
import ./ipv4 { Cidr, is_reserved }
import ./refusal { Refusal }
import ./tree { Interface, Name, Pool, Route, Tree }
import ./validity

// Every interface that an entry names is there, and every port is in a real bridge.
pub spec fn references_resolve(tree: Tree) -> Bool {
  (every _, port in tree.interfaces { bridge_exists(tree, port) })
    and (every _, pool in tree.pools { tree.interfaces.has(pool.interface) })
    and (every _, route in tree.routes { tree.interfaces.has(route.interface) })
}

spec fn bridge_exists(tree: Tree, port: Interface) -> Bool {
  name = port.bridge else return true
  tree.interfaces.get(name) is some(bridge) and bridge.kind is :bridge
}

spec fn has_own_subnet(tree: Tree, name: Name, interface: Interface) -> Bool {
  every other_name, other in tree.interfaces {
    if other_name != name and interface.address is some(a) and other.address is some(b) {
      not b.overlaps(a)
    }
  }
}

// No reference is broken, and no two subnets overlap. This part of being valid is quick enough to
// check whenever a router is saved or loaded.
pub spec fn is_sound(tree: Tree) -> Bool {
  references_resolve(tree)
    and every name, interface in tree.interfaces { has_own_subnet(tree, name, interface) }
}

pub fn check(tree: Tree) {
  claim if succeeds { is_sound(tree) }
  claim succeeds == validity.is_valid(tree)

  if not problems(tree).is_empty() { fail Refusal.invalid }
}

// Returns a line for each entry that has a fault, about the first one that it has.
pub fn problems(tree: Tree) -> List<Text> {
  claim if result.is_empty() { is_sound(tree) }
  claim result.is_empty() == validity.is_valid(tree)

  interface_problems(tree) + pool_problems(tree) + route_problems(tree)
}

fn interface_problems(tree: Tree) -> List<Text> {
  claim result.is_empty() == validity.has_valid_interfaces(tree)

  var found = List<Text>()
  names = tree.interfaces.keys().sorted()
  for at, name in names {
    invariant found.is_empty() == every done in names[..at] {
      validity.has_valid_bridge(tree, tree.interfaces[done])
        and validity.has_valid_address(tree, done, tree.interfaces[done])
    }

    interface = tree.interfaces[name]
    fault = port_fault(tree, interface) else address_fault(tree, name, interface) else continue
    found.push("{interface.title(name)}: {fault}")
  }

  found
}

fn pool_problems(tree: Tree) -> List<Text> {
  claim result.is_empty() == validity.has_valid_pools(tree)

  tree.pools.keys().sorted().filter_map(name => {
    "pool {name}: {try pool_fault(tree, name, tree.pools[name])}"
  })
}

fn route_problems(tree: Tree) -> List<Text> {
  claim result.is_empty() == validity.has_valid_routes(tree)

  tree.routes.keys().sorted().filter_map(destination => {
    "route {destination}: {try route_fault(tree, destination, tree.routes[destination])}"
  })
}

fn port_fault(tree: Tree, port: Interface) -> Text? {
  claim (result is none) == validity.has_valid_bridge(tree, port)

  name = try port.bridge
  if port.kind is :bridge { return "a bridge can't be a port of a bridge" }
  bridge = tree.interfaces.get(name) else return "there's no bridge {name}"
  if bridge.kind is not :bridge { return "{name} isn't a bridge" }
  if port.address is not none { return "a bridge's port can't have an address" }
  none
}

// A disabled interface is checked too, so that enabling it is always safe.
fn address_fault(tree: Tree, name: Name, interface: Interface) -> Text? {
  claim (result is none) == validity.has_valid_address(tree, name, interface)

  address = try interface.address
  if is_reserved(u32(address.first())) or is_reserved(u32(address.last())) {
    return "{address} reaches into a reserved range"
  }

  if not address.has_host(address.ip) { return "{address} is a network or broadcast address" }
  for other_name, other in tree.interfaces {
    if other_name != name and other.address is some(subnet) and subnet.overlaps(address) {
      return "{address} overlaps {subnet} on {other_name}"
    }
  }

  none
}

fn pool_fault(tree: Tree, name: Name, pool: Pool) -> Text? {
  claim (result is none) == validity.is_valid_pool(tree, name, pool)

  interface =
    tree.interfaces.get(pool.interface) else return "there's no interface {pool.interface}"
  subnet = interface.address else return "{pool.interface} has no address"
  if pool.first > pool.last { return "it ends before it starts" }
  if not subnet.has_host(pool.first) or not subnet.has_host(pool.last) {
    return "it isn't within the hosts of {subnet}"
  }

  if pool.first <= subnet.ip <= pool.last { return "it includes the router's own address" }
  for other_name, other in tree.pools {
    if other_name != name and max(pool.first, other.first) <= min(pool.last, other.last) {
      return "it overlaps pool {other_name}"
    }
  }

  none
}

fn route_fault(tree: Tree, destination: Cidr, route: Route) -> Text? {
  claim (result is none) == validity.is_valid_route(tree, destination, route)

  // The parser refuses this too. Two spellings of one destination would be routes that tie.
  if destination.ip != destination.first() { return "it isn't its subnet's first address" }

  interface =
    tree.interfaces.get(route.interface) else return "there's no interface {route.interface}"
  subnet = interface.address else return "{route.interface} has no address"
  if not subnet.has_host(route.gateway) { return "its gateway isn't a host of {subnet}" }
  if route.gateway == subnet.ip { return "its gateway is the router's own address" }

  // A wider route, such as the default one, is fine, since the subnet is the better match.
  for other_name, other in tree.interfaces {
    if other.address is some(connected) and connected.covers(destination) {
      return "it's inside {connected} on {other_name}"
    }
  }

  none
}
