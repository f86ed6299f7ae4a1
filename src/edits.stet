// The edits that a session can make to its candidate. They can come in any order, since nothing
// here looks at how the entries fit together.
import ./ipv4 { Cidr }
import ./refusal { Refusal }
import ./tree { Interface, Kind, Name, Pool, Route, Tree }

// These limits are this server's choices. Bridges count as interfaces.
const max_interfaces = 1_024
const max_pools = 1_024
const max_routes = 4_096

pub fn is_within_limits(tree: Tree) -> Bool {
  tree.interfaces.size <= max_interfaces
    and tree.pools.size <= max_pools
    and tree.routes.size <= max_routes
}

pub type Field = address | bridge | disabled
pub type Setting = address(Cidr) | bridge(Name) | disabled

pub type Edit =
  | add_interface(Kind, Name)
  | set_field(Kind, Name, Setting)  // This adds the interface too, if it's new.
  | set_pool(Name, Pool)
  | set_route(Cidr, Route)
  | delete_interface(Kind, Name)
  | delete_field(Kind, Name, Field)
  | delete_pool(Name)
  | delete_route(Cidr)

pub fn apply(edit tree: Tree, change: Edit) {
  claim if fails { identical(tree, old tree) }

  match change {
    :add_interface(kind, name) => tree.interfaces[name] = existing_or_new(tree, kind, name)
    :set_field(kind, name, setting) => {
      tree.interfaces[name] = with_setting(existing_or_new(tree, kind, name), setting)
    }
    :set_pool(name, pool) => {
      if tree.pools.size >= max_pools and not tree.pools.has(name) { fail Refusal.too_many }
      tree.pools[name] = pool
    }
    :set_route(destination, route) => {
      if tree.routes.size >= max_routes and not tree.routes.has(destination) {
        fail Refusal.too_many
      }

      tree.routes[destination] = route
    }
    :delete_interface(kind, name) => {
      _ = existing(tree, kind, name)
      tree.interfaces.swap_remove(name)
    }
    :delete_field(kind, name, field) => {
      tree.interfaces[name] = without_field(existing(tree, kind, name), field)
    }
    :delete_pool(name) => {
      if not tree.pools.has(name) { fail Refusal.missing }
      tree.pools.swap_remove(name)
    }
    :delete_route(destination) => {
      if not tree.routes.has(destination) { fail Refusal.missing }
      tree.routes.swap_remove(destination)
    }
  }
}

fn existing(tree: Tree, kind: Kind, name: Name) -> Interface {
  interface = tree.interfaces.get(name) else fail Refusal.missing
  if interface.kind != kind { fail Refusal.wrong_kind }
  interface
}

fn existing_or_new(tree: Tree, kind: Kind, name: Name) -> Interface {
  if tree.interfaces.has(name) { return existing(tree, kind, name) }
  if tree.interfaces.size >= max_interfaces { fail Refusal.too_many }
  Interface { kind }
}

fn with_setting(interface: Interface, setting: Setting) -> Interface {
  match setting {
    :address(address) => Interface { ..interface, address }
    :bridge(bridge) => Interface { ..interface, bridge }
    :disabled => Interface { ..interface, is_enabled: false }
  }
}

fn without_field(interface: Interface, field: Field) -> Interface {
  cleared = match field {
    :address => Interface { ..interface, address: none }
    :bridge => Interface { ..interface, bridge: none }
    :disabled => Interface { ..interface, is_enabled: true }
  }

  if cleared == interface { fail Refusal.missing }
  cleared
}
