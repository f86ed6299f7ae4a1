// The steps that a router takes to get from one tree to another.
import ./ipv4 { Cidr }
import ./tree { Interface, Kind, Name, Pool, Route, Tree }

pub type Step =
  | create(Name, Kind)  // A new interface is disabled, and has no settings.
  | destroy(Name, Kind)
  | enable(Name)
  | disable(Name)
  | attach(port: Name, bridge: Name)
  | detach(port: Name, bridge: Name)
  | add_address(Name, Cidr)
  | remove_address(Name, Cidr)
  | add_pool(Name, Pool)
  | remove_pool(Name, Pool)
  | add_route(Cidr, Route)
  | remove_route(Cidr, Route)

pub fn Step.line(self) -> Text {
  match self {
    :create(name, kind) => "create {kind.name} {name}"
    :destroy(name, kind) => "destroy {kind.name} {name}"
    :enable(name) => "enable {name}"
    :disable(name) => "disable {name}"
    :attach(port, bridge) => "attach {port} to {bridge}"
    :detach(port, bridge) => "detach {port} from {bridge}"
    :add_address(name, address) => "add address {address} on {name}"
    :remove_address(name, address) => "remove address {address} on {name}"
    :add_pool(name, pool) => "add {pool.line(name)}"
    :remove_pool(name, pool) => "remove {pool.line(name)}"
    :add_route(destination, route) => "add {route.line(destination)}"
    :remove_route(destination, route) => "remove {route.line(destination)}"
  }
}

pub fn apply(edit tree: Tree, step: Step) {
  match step {
    :create(name, kind) => tree.interfaces[name] = Interface { kind, is_enabled: false }
    :destroy(name, _) => _ = tree.interfaces.swap_remove(name)
    :enable(name) => tree.interfaces[name].is_enabled = true
    :disable(name) => tree.interfaces[name].is_enabled = false
    :attach(port, bridge) => tree.interfaces[port].bridge = bridge
    :detach(port, _) => tree.interfaces[port].bridge = none
    :add_address(name, address) => tree.interfaces[name].address = address
    :remove_address(name, _) => tree.interfaces[name].address = none
    :add_pool(name, pool) => tree.pools[name] = pool
    :remove_pool(name, _) => _ = tree.pools.swap_remove(name)
    :add_route(destination, route) => tree.routes[destination] = route
    :remove_route(destination, _) => _ = tree.routes.swap_remove(destination)
  }
}

// ## What a list of steps means
// These say what each entry is once a router has taken the steps, without using `apply`.

pub spec fn interface_after(from: Tree, steps: [Step], name: Name) -> Interface? {
  step = steps.last() else return from.interfaces.get(name)
  changed(interface_after(from, steps[..steps.size - 1], name), name, step)
}

spec fn changed(before: Interface?, name: Name, step: Step) -> Interface? {
  if step is :create(created, kind) and created == name {
    return Interface { kind, is_enabled: false }
  }

  interface = try before
  match step {
    :destroy(it, _) if it == name => none
    :enable(it) if it == name => Interface { ..interface, is_enabled: true }
    :disable(it) if it == name => Interface { ..interface, is_enabled: false }
    :attach(it, bridge) if it == name => Interface { ..interface, bridge }
    :detach(it, _) if it == name => Interface { ..interface, bridge: none }
    :add_address(it, address) if it == name => Interface { ..interface, address }
    :remove_address(it, _) if it == name => Interface { ..interface, address: none }
    else => interface
  }
}

pub spec fn pool_after(from: Tree, steps: [Step], name: Name) -> Pool? {
  step = steps.last() else return from.pools.get(name)
  match step {
    :add_pool(it, pool) if it == name => pool
    :remove_pool(it, _) if it == name => none
    else => pool_after(from, steps[..steps.size - 1], name)
  }
}

pub spec fn route_after(from: Tree, steps: [Step], destination: Cidr) -> Route? {
  step = steps.last() else return from.routes.get(destination)
  match step {
    :add_route(it, route) if it == destination => route
    :remove_route(it, _) if it == destination => none
    else => route_after(from, steps[..steps.size - 1], destination)
  }
}

pub spec fn lead_to(from: Tree, steps: [Step], to: Tree) -> Bool {
  (every name: Name {
    interface_after(from, steps, name) == to.interfaces.get(name)
  })
    and (every name: Name { pool_after(from, steps, name) == to.pools.get(name) })
    and (every destination: Cidr {
      route_after(from, steps, destination) == to.routes.get(destination)
    })
}

// Whether the step needs the interface `name` to be there.
pub spec fn Step.needs(self, name: Name) -> Bool {
  match self {
    :create(_, _) => false
    :destroy(it, _) | :enable(it) | :disable(it) => it == name
    :attach(port, bridge) | :detach(port, bridge) => port == name or bridge == name
    :add_address(it, _) | :remove_address(it, _) => it == name
    :add_pool(_, pool) | :remove_pool(_, pool) => pool.interface == name
    :add_route(_, route) | :remove_route(_, route) => route.interface == name
  }
}

// Whether each step finds the interfaces that it needs, given the steps before it.
pub spec fn are_in_order(from: Tree, steps: [Step]) -> Bool {
  step = steps.last() else return true
  earlier = steps[..steps.size - 1]
  are_in_order(from, earlier) and every name: Name {
    if step.needs(name) { interface_after(from, earlier, name) is not none }
  }
}

// Whether a router that has `tree` could take the step: it adds only what isn't there, removes only
// what is, and pulls nothing from under a port, a pool or a route.
pub spec fn Step.fits(self, tree: Tree) -> Bool {
  interfaces = tree.interfaces
  match self {
    :create(name, _) => not interfaces.has(name)
    :destroy(name, kind) => {
      interfaces.get(name) == Interface { kind, is_enabled: false }
        and carries_nothing(tree, name)
        and every _, port in interfaces { port.bridge != name }
    }
    :enable(name) => interfaces.get(name)?.is_enabled == false
    :disable(name) => interfaces.get(name)?.is_enabled == true
    :attach(name, bridge) => {
      interfaces.get(name) is some(port)
        and port.bridge is none
        and interfaces.get(bridge)?.kind == :bridge
    }
    :detach(port, bridge) => interfaces.get(port)?.bridge == bridge
    :add_address(name, _) => interfaces.get(name) is some(interface) and interface.address is none
    :remove_address(name, address) => {
      interfaces.get(name)?.address == address and carries_nothing(tree, name)
    }
    :add_pool(name, pool) => not tree.pools.has(name) and interfaces.has(pool.interface)
    :remove_pool(name, pool) => tree.pools.get(name) == pool
    :add_route(destination, route) => {
      not tree.routes.has(destination) and interfaces.has(route.interface)
    }
    :remove_route(destination, route) => tree.routes.get(destination) == route
  }
}

spec fn carries_nothing(tree: Tree, name: Name) -> Bool {
  (every _, pool in tree.pools { pool.interface != name })
    and (every _, route in tree.routes { route.interface != name })
}

// Whether each step fits the tree that the steps before it lead to.
pub spec fn all_fit(from: Tree, steps: [Step]) -> Bool {
  step = steps.last() else return true
  earlier = steps[..steps.size - 1]
  all_fit(from, earlier) and any tree: Tree { lead_to(from, earlier, tree) and step.fits(tree) }
}
