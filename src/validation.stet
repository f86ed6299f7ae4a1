// Finds what would keep a tree from running.
import ./ipv4 { Cidr, is_reserved }
import ./refusal { Refusal }
import ./tree { Interface, Name, Pool, Route, Tree }

pub fn check(tree: Tree) {
  if not problems(tree).is_empty() { fail Refusal.invalid }
}

// Returns a line for each entry that has a fault, about the first one that it has.
pub fn problems(tree: Tree) -> List<Text> {
  var found = List<Text>()
  for name in tree.interfaces.keys().sorted() {
    interface = tree.interfaces[name]
    fault = port_fault(tree, interface) else address_fault(tree, name, interface) else continue
    found.push("{interface.title(name)}: {fault}")
  }

  for name in tree.pools.keys().sorted() {
    fault = pool_fault(tree, name, tree.pools[name]) else continue
    found.push("pool {name}: {fault}")
  }

  for destination in tree.routes.keys().sorted() {
    fault = route_fault(tree, destination, tree.routes[destination]) else continue
    found.push("route {destination}: {fault}")
  }

  found
}

fn port_fault(tree: Tree, port: Interface) -> Text? {
  name = try port.bridge
  if port.kind is :bridge { return "a bridge can't be a port of a bridge" }
  bridge = tree.interfaces.get(name) else return "there's no bridge {name}"
  if bridge.kind is not :bridge { return "{name} isn't a bridge" }
  if port.address is not none { return "a bridge's port can't have an address" }
  none
}

// A disabled interface is checked too, so that enabling it is always safe.
fn address_fault(tree: Tree, name: Name, interface: Interface) -> Text? {
  address = try interface.address
  if is_reserved(u32(address.first())) or is_reserved(u32(address.last())) {
    return "{address} reaches into a reserved range"
  }

  if not address.has_host(address.ip) { return "{address} is a network or broadcast address" }
  for other_name, other in tree.interfaces {
    if other_name != name and other.address is some(subnet) and subnet.overlaps(address) {
      return "{address} overlaps {subnet} on {other_name}"
    }
  }

  none
}

fn pool_fault(tree: Tree, name: Name, pool: Pool) -> Text? {
  interface =
    tree.interfaces.get(pool.interface) else return "there's no interface {pool.interface}"
  subnet = interface.address else return "{pool.interface} has no address"
  if pool.first > pool.last { return "it ends before it starts" }
  if not subnet.has_host(pool.first) or not subnet.has_host(pool.last) {
    return "it isn't within the hosts of {subnet}"
  }

  if pool.first <= subnet.ip <= pool.last { return "it includes the router's own address" }
  for other_name, other in tree.pools {
    if other_name != name and max(pool.first, other.first) <= min(pool.last, other.last) {
      return "it overlaps pool {other_name}"
    }
  }

  none
}

fn route_fault(tree: Tree, destination: Cidr, route: Route) -> Text? {
  interface =
    tree.interfaces.get(route.interface) else return "there's no interface {route.interface}"
  subnet = interface.address else return "{route.interface} has no address"
  if not subnet.has_host(route.gateway) { return "its gateway isn't a host of {subnet}" }
  if route.gateway == subnet.ip { return "its gateway is the router's own address" }

  // A wider route, such as the default one, is fine, since the subnet is the better match.
  for other_name, other in tree.interfaces {
    if other.address is some(connected) and connected.covers(destination) {
      return "it's inside {connected} on {other_name}"
    }
  }

  none
}
