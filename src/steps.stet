// The steps that a router takes to get from one tree to another.
import ./ipv4 { Cidr }
import ./tree { Interface, Kind, Name, Pool, Route, Tree }

pub type Step =
  | create(Name, Kind)  // A new interface is disabled, and has no settings.
  | destroy(Name, Kind)
  | enable(Name)
  | disable(Name)
  | attach(port: Name, bridge: Name)
  | detach(port: Name, bridge: Name)
  | add_address(Name, Cidr)
  | remove_address(Name, Cidr)
  | add_pool(Name, Pool)
  | remove_pool(Name, Pool)
  | add_route(Cidr, Route)
  | remove_route(Cidr, Route)

pub fn Step.line(self) -> Text {
  match self {
    :create(name, kind) => "create {kind.name} {name}"
    :destroy(name, kind) => "destroy {kind.name} {name}"
    :enable(name) => "enable {name}"
    :disable(name) => "disable {name}"
    :attach(port, bridge) => "attach {port} to {bridge}"
    :detach(port, bridge) => "detach {port} from {bridge}"
    :add_address(name, address) => "add address {address} on {name}"
    :remove_address(name, address) => "remove address {address} on {name}"
    :add_pool(name, pool) => "add {pool.line(name)}"
    :remove_pool(name, pool) => "remove {pool.line(name)}"
    :add_route(destination, route) => "add {route.line(destination)}"
    :remove_route(destination, route) => "remove {route.line(destination)}"
  }
}

pub fn apply(edit tree: Tree, step: Step) {
  match step {
    :create(name, kind) => tree.interfaces[name] = Interface { kind, is_enabled: false }
    :destroy(name, _) => _ = tree.interfaces.swap_remove(name)
    :enable(name) => tree.interfaces[name].is_enabled = true
    :disable(name) => tree.interfaces[name].is_enabled = false
    :attach(port, bridge) => tree.interfaces[port].bridge = bridge
    :detach(port, _) => tree.interfaces[port].bridge = none
    :add_address(name, address) => tree.interfaces[name].address = address
    :remove_address(name, _) => tree.interfaces[name].address = none
    :add_pool(name, pool) => tree.pools[name] = pool
    :remove_pool(name, _) => _ = tree.pools.swap_remove(name)
    :add_route(destination, route) => tree.routes[destination] = route
    :remove_route(destination, _) => _ = tree.routes.swap_remove(destination)
  }
}
