// How a tree reaches an address, and whether a change would cut that off.
import ./ipv4 { Cidr, Ip, dotted }
import ./reach
import ./tree { Interface, Name, Route, Tree }
import ./validity { is_valid }

// The route that packets take. With no gateway, it's the interface's own subnet.
pub data Way { subnet: Cidr, interface: Name, gateway: Ip? }

pub fn Way.line(self) -> Text {
  gateway = @gateway else return "reached on {@interface} directly"
  "reached on {@interface} via {dotted(gateway)} by route {@subnet}"
}

// Whether any route on an enabled interface leads to `ip`.
pub spec fn reaches(tree: Tree, ip: Ip) -> Bool {
  (any _, interface in tree.interfaces { is_attached(interface, ip) })
    or (any subnet, route in tree.routes { subnet.contains(ip) and is_usable(tree, route) })
}

pub spec fn reaches_anyone(tree: Tree) -> Bool {
  any ip: Ip { reaches(tree, ip) }
}

spec fn is_attached(interface: Interface, ip: Ip) -> Bool {
  interface.is_enabled and interface.address is some(subnet) and subnet.contains(ip)
}

spec fn is_usable(tree: Tree, route: Route) -> Bool {
  tree.interfaces.get(route.interface) is some(interface) and interface.is_enabled
}

// Returns the most specific route to `ip` on an enabled interface. In a valid tree there's no tie.
pub fn way_to(tree: Tree, ip: Ip) -> Way? {
  claim (result is not none) == reaches(tree, ip)
  claim if result is some(way) { reach.is_in_use(tree, way, ip) }
  claim if result is none {
    every way: Way { not reach.leads_to(tree, way, ip) }
  }

  claim every way: Way {
    if is_valid(tree) and reach.is_in_use(tree, way, ip) { result == way }
  } by {
    if result is some(found) { reach.ways_never_tie(tree, found, way, ip) }
  }

  var best: Way? = none
  for name, interface in tree.interfaces {
    invariant if best is some(way) { reach.leads_to(tree, way, ip) }
    invariant every key, other in tree.interfaces {
      if not _rest.has(key) and is_attached(other, ip) and other.address is some(subnet) {
        is_as_specific(best, subnet)
      }
    }

    if interface.is_enabled and interface.address is some(subnet) and subnet.contains(ip) {
      best = more_specific(best, Way { subnet, interface: name, gateway: none })
    }
  }

  for subnet, route in tree.routes {
    invariant if best is some(way) { reach.leads_to(tree, way, ip) }
    invariant every _, other in tree.interfaces {
      if is_attached(other, ip) and other.address is some(own) { is_as_specific(best, own) }
    }

    invariant every key, other in tree.routes {
      if not _rest.has(key) and key.contains(ip) and is_usable(tree, other) {
        is_as_specific(best, key)
      }
    }

    if subnet.contains(ip) and tree.interfaces.get(route.interface)?.is_enabled == true {
      best = more_specific(best, Way { subnet, interface: route.interface, gateway: route.gateway })
    }
  }

  prove every other: Way {
    if reach.leads_to(tree, other, ip) { is_as_specific(best, other.subnet) }
  }

  best
}

spec fn is_as_specific(best: Way?, subnet: Cidr) -> Bool {
  best is some(way) and way.subnet.length >= subnet.length
}

fn more_specific(best: Way?, other: Way) -> Way {
  if best is some(way) and way.subnet.length >= other.subnet.length { way } else { other }
}

// Whether a tree reaches some address, but not `ip`. A new router reaches none, so it can't tell
// that an address is wrong.
pub fn reaches_only_others(tree: Tree, ip: Ip) -> Bool {
  claim if is_valid(tree) { result == (reaches_anyone(tree) and not reaches(tree, ip)) }

  way_to(tree, ip) is none
    and tree.interfaces.any(
      (_, interface) => interface.is_enabled and interface.address is not none
    )
}

// Whether a change leaves the route to `ip` as it is, if there is one. It isn't enough that some
// route is left: a default route matches every address, but won't reach a machine on the LAN.
pub fn keeps_route(from: Tree, to: Tree, ip: Ip) -> Bool {
  claim if result and reaches(from, ip) { reaches(to, ip) }
  claim if is_valid(from) and is_valid(to) { result == reach.stays_reached(from, to, ip) }

  way = way_to(from, ip) else return true
  way_to(to, ip) == way
    and to.interfaces.get(way.interface) == from.interfaces.get(way.interface)
    and keeps_ports(from, to, way.interface)
}

// The tree doesn't say which of a bridge's ports a machine is plugged into, so each has to stay.
fn keeps_ports(from: Tree, to: Tree, bridge: Name) -> Bool {
  from.interfaces.all((name, port) => {
    port.bridge != bridge or not port.is_enabled or to.interfaces.get(name) == port
  })
}

// Whether a change leaves a pool on the interface that reaches `ip` directly, if that had one.
// Without it, a machine there loses its address when its lease runs out.
pub fn keeps_a_pool(from: Tree, to: Tree, ip: Ip) -> Bool {
  claim if is_valid(from) { result == reach.stays_served(from, to, ip) }

  way = way_to(from, ip) else return true
  way.gateway is not none or not has_pool(from, way.interface) or has_pool(to, way.interface)
}

fn has_pool(tree: Tree, name: Name) -> Bool { tree.pools.any((_, pool) => pool.interface == name) }
