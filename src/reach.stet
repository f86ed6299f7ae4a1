// What it means to reach an address, and to go on reaching it. routing.stet is proved against
// these, and they call none of its code.
import ./ipv4 { Ip }
import ./routing { Way }
import ./tree { Name, Tree }
import ./validity { is_valid }

// Whether `way` is an enabled interface's subnet, or a route on an enabled interface.
pub spec fn is_open(tree: Tree, way: Way) -> Bool {
  interface = tree.interfaces.get(way.interface) else return false
  interface.is_enabled and match way.gateway {
    none => interface.address == way.subnet
    some(gateway) => {
      tree.routes.get(way.subnet) is some(route)
        and route.interface == way.interface
        and route.gateway == gateway
    }
  }
}

pub spec fn leads_to(tree: Tree, way: Way, ip: Ip) -> Bool {
  is_open(tree, way) and way.subnet.contains(ip)
}

// Whether packets for `ip` take `way`, since nothing that leads there is more specific.
pub spec fn is_in_use(tree: Tree, way: Way, ip: Ip) -> Bool {
  leads_to(tree, way, ip) and every other: Way {
    if leads_to(tree, other, ip) { other.subnet.length <= way.subnet.length }
  }
}

// Whether an interface has the same settings after a change, and still has each enabled port.
pub spec fn is_untouched(from: Tree, to: Tree, name: Name) -> Bool {
  to.interfaces.get(name) == from.interfaces.get(name) and every key, port in from.interfaces {
    if port.bridge == name and port.is_enabled { to.interfaces.get(key) == port }
  }
}

// Whether packets for `ip` go the same way after a change as before it, if they went any way.
pub spec fn stays_reached(from: Tree, to: Tree, ip: Ip) -> Bool {
  every way: Way {
    if is_in_use(from, way, ip) {
      is_in_use(to, way, ip) and is_untouched(from, to, way.interface)
    }
  }
}

// A valid tree has one way to an address at most, so the order of its entries can't matter.
pub proof fn ways_never_tie(tree: Tree, a: Way, b: Way, ip: Ip) {
  require is_valid(tree), is_in_use(tree, a, ip), is_in_use(tree, b, ip)
  claim a == b

  ipv4.subnets_nest(a.subnet, b.subnet, ip)
}

// Whether a change leaves alone the enabled interface whose subnet has `ip`, if there is one.
pub spec fn leaves_network_alone(from: Tree, to: Tree, ip: Ip) -> Bool {
  every name, lan in from.interfaces {
    if lan.is_enabled and lan.address is some(subnet) and subnet.contains(ip) {
      is_untouched(from, to, name)
    }
  }
}

// No other route can stand in for the network that an address is on.
pub proof fn default_route_is_no_excuse(from: Tree, to: Tree, ip: Ip) {
  claim if is_valid(from) and stays_reached(from, to, ip) { leaves_network_alone(from, to, ip) }

  if is_valid(from) and stays_reached(from, to, ip) {
    prove every name, lan in from.interfaces {
      if lan.is_enabled and lan.address is some(subnet) and subnet.contains(ip) {
        is_untouched(from, to, name)
      }
    } by {
      if lan.address is some(own) {
        neighbors_are_reached_directly(
          from,
          Way { subnet: own, interface: name, gateway: none },
          ip,
        )
      }
    }
  }
}

// An address in an enabled interface's subnet is reached there, whatever routes there are.
proof fn neighbors_are_reached_directly(tree: Tree, way: Way, ip: Ip) {
  require is_valid(tree), way.gateway is none, leads_to(tree, way, ip)
  claim is_in_use(tree, way, ip)

  prove every other: Way {
    if leads_to(tree, other, ip) { other.subnet.length <= way.subnet.length }
  } by {
    if other.gateway is not none {
      validity.subnets_beat_routes(tree, way.interface, way.subnet, other.subnet, ip)
    }
  }
}

// ## Leases

pub spec fn has_pool(tree: Tree, name: Name) -> Bool {
  any _, pool in tree.pools { pool.interface == name }
}

// Whether the interface that reaches `ip` directly has a pool after a change, if it had one before.
pub spec fn stays_served(from: Tree, to: Tree, ip: Ip) -> Bool {
  every way: Way {
    if is_in_use(from, way, ip) and way.gateway is none and has_pool(from, way.interface) {
      has_pool(to, way.interface)
    }
  }
}

// Whether a machine at `ip` is on an enabled interface's subnet, and can lease an address in it.
pub spec fn can_lease(tree: Tree, ip: Ip) -> Bool {
  any _, pool in tree.pools {
    tree.interfaces.get(pool.interface) is some(lan)
      and lan.is_enabled
      and lan.address is some(subnet)
      and subnet.contains(ip)
      and subnet.first() <= pool.first <= pool.last <= subnet.last()
  }
}

// A pool that's left on the same network is one that a machine there can use.
pub proof fn leases_go_on(from: Tree, to: Tree, ip: Ip) {
  claim if is_valid(from) and is_valid(to) and can_lease(from, ip) {
    if leaves_network_alone(from, to, ip) and stays_served(from, to, ip) { can_lease(to, ip) }
  }

  prove every _, pool in from.pools {
    if is_valid(from)
        and from.interfaces.get(pool.interface) is some(lan)
        and lan.is_enabled
        and lan.address is some(own)
        and own.contains(ip) {
      is_in_use(from, Way { subnet: own, interface: pool.interface, gateway: none }, ip)
    }
  } by {
    if from.interfaces.get(pool.interface)?.address is some(own) {
      neighbors_are_reached_directly(
        from,
        Way { subnet: own, interface: pool.interface, gateway: none },
        ip,
      )
    }
  }
}
