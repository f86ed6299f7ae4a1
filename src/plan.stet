// Orders the steps of a change. Whatever has to go is taken down first, from the routes to the
// interfaces, and then what's missing is built in the opposite order. So two interfaces can swap
// subnets without ever overlapping.
import ./ipv4 { Cidr }
import ./steps { Step }
import ./tree { Interface, Name, Tree }
import ./validation { references_resolve }

pub fn between(from: Tree, to: Tree) -> List<Step> {
  proved require references_resolve(from), references_resolve(to)

  // **Plans.** No step uses an interface before it exists, or after it's destroyed.
  claim steps.are_in_order(from, result)
  claim steps.lead_to(from, result, to)

  // Nothing is created twice, or destroyed while anything stands on it.
  claim steps.all_fit(from, result)

  var plan = Plan { start: proof_only(from), tree: from }
  plan.remove_routes(to)
  plan.remove_pools(to)
  plan.strip_interfaces(to)
  plan.destroy_interfaces(to)
  plan.create_interfaces(to)
  plan.set_up_interfaces(to)
  plan.add_pools(to)
  plan.add_routes(to)
  plan.steps
}

// The steps so far, and the tree that they lead to.
type Plan { start: ProofOnly<Tree>, steps: List<Step> = [], tree: Tree }
  claim steps.are_in_order(@start, @steps)
  claim steps.lead_to(@start, @steps, @tree)
  claim steps.all_fit(@start, @steps)
  claim references_resolve(@tree)
  claim every method { identical(@start, old @start) }

fn Plan.add(edit self, step: Step) {
  proved require step.fits(@tree)

  steps.apply(edit @tree, step)
  @steps.push(step)
}

// Returns what an interface has to become, or none if it has to be destroyed.
fn successor(name: Name, interface: Interface, to: Tree) -> Interface? {
  wanted = try to.interfaces.get(name)
  if wanted.kind == interface.kind { wanted } else { none }
}

// Pools and routes stand on their interface's address. If that goes, they have to go first, and be
// added again afterward, even if they haven't changed.
fn keeps_address(from: Tree, to: Tree, name: Name) -> Bool {
  interface = from.interfaces[name]
  successor(name, interface, to) is some(wanted) and wanted.address == interface.address
}

spec fn is_firm(tree: Tree, to: Tree, name: Name) -> Bool {
  interface = tree.interfaces.get(name) else return false
  successor(name, interface, to) is some(wanted) and wanted.address == interface.address
}

// Whether the pools and routes that are left all stand on an address that stays.
spec fn is_lifted(tree: Tree, to: Tree) -> Bool {
  (every _, pool in tree.pools { is_firm(tree, to, pool.interface) })
    and (every _, route in tree.routes { is_firm(tree, to, route.interface) })
}

// Whether an interface has nothing that `wanted` doesn't, so that adding to it is enough.
spec fn is_part_of(interface: Interface, wanted: Interface) -> Bool {
  interface.kind == wanted.kind
    and (interface.address is none or interface.address == wanted.address)
    and (interface.bridge is none or interface.bridge == wanted.bridge)
    and (wanted.is_enabled or not interface.is_enabled)
}

spec fn is_stripped(name: Name, interface: Interface, to: Tree) -> Bool {
  bare = Interface { kind: interface.kind, is_enabled: false }
  is_part_of(interface, successor(name, interface, to) else bare)
}

spec fn has_only_parts_of(tree: Tree, to: Tree) -> Bool {
  every name, interface in tree.interfaces {
    to.interfaces.get(name) is some(wanted) and is_part_of(interface, wanted)
  }
}

// ## Taking down

fn Plan.remove_routes(edit self, to: Tree) {
  claim every destination, route in @tree.routes {
    to.routes.get(destination) == route and is_firm(@tree, to, route.interface)
  }

  claim identical(@tree, Tree { ..old @tree, routes: @tree.routes })

  destinations = @tree.routes.keys().sorted()
  for at, destination in destinations {
    invariant identical(@tree, Tree { ..old @tree, routes: @tree.routes })
    invariant every key, route in @tree.routes {
      (old @tree).routes.get(key) == route
        and ((to.routes.get(key) == route and is_firm(@tree, to, route.interface))
          or destinations[at..].has(key))
    }

    route = @tree.routes[destination]
    stays = to.routes.get(destination) == route and keeps_address(@tree, to, route.interface)
    if not stays { @add(:remove_route(destination, route)) }
  }
}

fn Plan.remove_pools(edit self, to: Tree) {
  claim every name, pool in @tree.pools {
    to.pools.get(name) == pool and is_firm(@tree, to, pool.interface)
  }

  claim identical(@tree, Tree { ..old @tree, pools: @tree.pools })

  names = @tree.pools.keys().sorted()
  for at, name in names {
    invariant identical(@tree, Tree { ..old @tree, pools: @tree.pools })
    invariant every key, pool in @tree.pools {
      (old @tree).pools.get(key) == pool
        and ((to.pools.get(key) == pool and is_firm(@tree, to, pool.interface))
          or names[at..].has(key))
    }

    pool = @tree.pools[name]
    stays = to.pools.get(name) == pool and keeps_address(@tree, to, pool.interface)
    if not stays { @add(:remove_pool(name, pool)) }
  }
}

fn Plan.strip_interfaces(edit self, to: Tree) {
  proved require is_lifted(@tree, to)
  claim is_lifted(@tree, to)
  claim every name, interface in @tree.interfaces { is_stripped(name, interface, to) }
  claim identical(@tree, Tree { ..old @tree, interfaces: @tree.interfaces })

  names = @tree.interfaces.keys().sorted()
  for at, name in names {
    invariant identical(@tree, Tree { ..old @tree, interfaces: @tree.interfaces })
    invariant is_lifted(@tree, to)
    invariant every key, interface in @tree.interfaces {
      is_stripped(key, interface, to) or names[at..].has(key)
    }

    @strip(name, to)
  }
}

fn Plan.strip(edit self, name: Name, to: Tree) {
  proved require is_lifted(@tree, to)
  claim is_lifted(@tree, to)
  claim @tree.interfaces.get(name) is some(stripped) and is_stripped(name, stripped, to)
  claim differ_only_in(name, old @tree, @tree)

  interface = @tree.interfaces[name]
  wanted = successor(name, interface, to) else Interface { kind: interface.kind, is_enabled: false }
  if interface.is_enabled and not wanted.is_enabled { @add(:disable(name)) }
  if interface.address is some(address) and wanted.address != address {
    @add(:remove_address(name, address))
  }

  if interface.bridge is some(bridge) and wanted.bridge != bridge { @add(:detach(name, bridge)) }
}

spec fn differ_only_in(name: Name, before: Tree, after: Tree) -> Bool {
  identical(after, Tree { ..before, interfaces: after.interfaces }) and every other: Name {
    other == name or after.interfaces.get(other) == before.interfaces.get(other)
  }
}

fn Plan.destroy_interfaces(edit self, to: Tree) {
  proved require references_resolve(to), is_lifted(@tree, to)
  proved require every name, interface in @tree.interfaces { is_stripped(name, interface, to) }
  claim has_only_parts_of(@tree, to)
  claim identical(@tree, Tree { ..old @tree, interfaces: @tree.interfaces })

  names = @tree.interfaces.keys().sorted()
  for at, name in names {
    invariant identical(@tree, Tree { ..old @tree, interfaces: @tree.interfaces })
    invariant is_lifted(@tree, to)
    invariant every key, interface in @tree.interfaces {
      is_stripped(key, interface, to)
        and (successor(key, interface, to) is not none or names[at..].has(key))
    }

    interface = @tree.interfaces[name]
    if successor(name, interface, to) is none { @add(:destroy(name, interface.kind)) }
  }
}

// ## Building

fn Plan.create_interfaces(edit self, to: Tree) {
  proved require has_only_parts_of(@tree, to)
  claim has_only_parts_of(@tree, to)
  claim every name, _ in to.interfaces { @tree.interfaces.has(name) }
  claim identical(@tree, Tree { ..old @tree, interfaces: @tree.interfaces })

  names = to.interfaces.keys().sorted()
  for at, name in names {
    invariant every done in names[..at] { @tree.interfaces.has(done) }

    if not @tree.interfaces.has(name) { @add(:create(name, to.interfaces[name].kind)) }
  }
}

fn Plan.set_up_interfaces(edit self, to: Tree) {
  proved require references_resolve(to), has_only_parts_of(@tree, to)
  proved require every name, _ in to.interfaces { @tree.interfaces.has(name) }
  claim every name: Name { @tree.interfaces.get(name) == to.interfaces.get(name) }
  claim identical(@tree, Tree { ..old @tree, interfaces: @tree.interfaces })

  names = to.interfaces.keys().sorted()
  for at, name in names {
    invariant identical(@tree, Tree { ..old @tree, interfaces: @tree.interfaces })
    invariant has_only_parts_of(@tree, to)
    invariant every key, _ in to.interfaces { @tree.interfaces.has(key) }
    invariant every done in names[..at] { @tree.interfaces.get(done) == to.interfaces.get(done) }

    @set_up(name, to.interfaces[name])
  }
}

fn Plan.set_up(edit self, name: Name, wanted: Interface) {
  proved require @tree.interfaces.get(name) is some(part) and is_part_of(part, wanted)
  proved require if wanted.bridge is some(bridge) { @tree.interfaces.get(bridge)?.kind == :bridge }
  claim @tree.interfaces.get(name) == wanted
  claim differ_only_in(name, old @tree, @tree)

  interface = @tree.interfaces[name]
  if wanted.bridge is some(bridge) and interface.bridge is none { @add(:attach(name, bridge)) }
  if wanted.address is some(address) and interface.address is none {
    @add(:add_address(name, address))
  }

  if wanted.is_enabled and not interface.is_enabled { @add(:enable(name)) }
}

fn Plan.add_pools(edit self, to: Tree) {
  proved require every _, pool in to.pools { @tree.interfaces.has(pool.interface) }
  proved require every name, pool in @tree.pools { to.pools.get(name) == pool }
  claim every name: Name { @tree.pools.get(name) == to.pools.get(name) }
  claim identical(@tree, Tree { ..old @tree, pools: @tree.pools })

  names = to.pools.keys().sorted()
  for at, name in names {
    invariant identical(@tree, Tree { ..old @tree, pools: @tree.pools })
    invariant every key, pool in @tree.pools { to.pools.get(key) == pool }
    invariant every done in names[..at] { @tree.pools.has(done) }

    if not @tree.pools.has(name) { @add(:add_pool(name, to.pools[name])) }
  }
}

fn Plan.add_routes(edit self, to: Tree) {
  proved require every _, route in to.routes { @tree.interfaces.has(route.interface) }
  proved require every destination, route in @tree.routes { to.routes.get(destination) == route }
  claim every destination: Cidr { @tree.routes.get(destination) == to.routes.get(destination) }
  claim identical(@tree, Tree { ..old @tree, routes: @tree.routes })

  destinations = to.routes.keys().sorted()
  for at, destination in destinations {
    invariant identical(@tree, Tree { ..old @tree, routes: @tree.routes })
    invariant every key, route in @tree.routes { to.routes.get(key) == route }
    invariant every done in destinations[..at] { @tree.routes.has(done) }

    if not @tree.routes.has(destination) { @add(:add_route(destination, to.routes[destination])) }
  }
}
