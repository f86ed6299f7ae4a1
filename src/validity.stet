// What a valid tree is, as NOTES.md gives it. validation.stet is proved to accept just these trees.
import ./ipv4 { Cidr, Ip }
import ./tree { Interface, Name, Pool, Route, Tree }

pub spec fn is_valid(tree: Tree) -> Bool {
  has_valid_interfaces(tree) and has_valid_pools(tree) and has_valid_routes(tree)
}

// ## Interfaces

pub spec fn has_valid_interfaces(tree: Tree) -> Bool {
  every name, interface in tree.interfaces {
    has_valid_bridge(tree, interface) and has_valid_address(tree, name, interface)
  }
}

pub spec fn has_valid_bridge(tree: Tree, port: Interface) -> Bool {
  name = port.bridge else return true
  port.kind is :interface and port.address is none and tree.interfaces.get(name)?.kind == :bridge
}

pub spec fn has_valid_address(tree: Tree, name: Name, interface: Interface) -> Bool {
  address = interface.address else return true
  avoids_reserved(address)
    and address.has_host(address.ip)
    and every key, other in tree.interfaces {
      if key != name and other.address is some(subnet) { not subnet.overlaps(address) }
    }
}

// Whether all of a subnet lies between 1.0.0.0 and 127.0.0.0, or between 128.0.0.0 and 224.0.0.0.
pub spec fn avoids_reserved(subnet: Cidr) -> Bool {
  (1 << 24 <= subnet.first() and subnet.last() < 127 << 24)
    or (128 << 24 <= subnet.first() and subnet.last() < 224 << 24)
}

// ## Pools

pub spec fn has_valid_pools(tree: Tree) -> Bool {
  every name, pool in tree.pools { is_valid_pool(tree, name, pool) }
}

pub spec fn is_valid_pool(tree: Tree, name: Name, pool: Pool) -> Bool {
  subnet = tree.interfaces.get(pool.interface)?.address else return false
  pool.first <= pool.last
    and subnet.has_host(pool.first)
    and subnet.has_host(pool.last)
    and not hands_out(pool, subnet.ip)
    and every key, other in tree.pools {
      key == name or other.first > other.last or other.last < pool.first or pool.last < other.first
    }
}

spec fn hands_out(pool: Pool, ip: Ip) -> Bool { pool.first <= ip <= pool.last }

// ## Routes

pub spec fn has_valid_routes(tree: Tree) -> Bool {
  every destination, route in tree.routes { is_valid_route(tree, destination, route) }
}

pub spec fn is_valid_route(tree: Tree, destination: Cidr, route: Route) -> Bool {
  subnet = tree.interfaces.get(route.interface)?.address else return false
  destination.ip == destination.first()
    and subnet.has_host(route.gateway)
    and route.gateway != subnet.ip
    and every _, other in tree.interfaces {
      if other.address is some(connected) { not connected.covers(destination) }
    }
}

// ## What can't go wrong in a valid tree
// These are about single addresses, as a machine on the network would see them.

spec fn is_routers_own(tree: Tree, ip: Ip) -> Bool {
  any _, interface in tree.interfaces { interface.address?.ip == ip }
}

// Whether a machine on the interface `name` can have `ip`, with no clash on any interface.
spec fn is_free_host_on(tree: Tree, name: Name, ip: Ip) -> Bool {
  own = tree.interfaces.get(name)?.address else return false
  own.has_host(ip)
    and not ipv4.is_reserved(ip)
    and not is_routers_own(tree, ip)
    and every key, other in tree.interfaces {
      if other.address is some(subnet) and subnet.contains(ip) { key == name }
    }
}

// No machine is handed an address that it can't use, or that another pool may hand out too.
pub proof fn pools_hand_out_usable_addresses(tree: Tree, name: Name, pool: Pool, ip: Ip) {
  require is_valid(tree), tree.pools.get(name) == pool, hands_out(pool, ip)
  claim is_free_host_on(tree, pool.interface, ip)
  claim every key, other in tree.pools {
    if hands_out(other, ip) { key == name }
  }
}

// No route sends packets to the router itself, or to a gateway that isn't on the route's interface.
pub proof fn gateways_are_neighbors(tree: Tree, destination: Cidr, route: Route) {
  require is_valid(tree), tree.routes.get(destination) == route
  claim is_free_host_on(tree, route.interface, route.gateway)
}

// No route takes an address away from an interface's subnet, which is always the better match.
pub proof fn subnets_beat_routes(tree: Tree, name: Name, subnet: Cidr, destination: Cidr, ip: Ip) {
  require is_valid(tree), tree.interfaces.get(name)?.address == subnet, tree.routes.has(destination)
  require subnet.contains(ip), destination.contains(ip)
  claim destination.length < subnet.length

  if subnet.length <= destination.length { ipv4.subnets_nest(subnet, destination, ip) }
}
