// Orders the steps of a change. Whatever has to go is taken down first, from the routes to the
// interfaces, and then what's missing is built in the opposite order. So two interfaces can swap
// subnets without ever overlapping.
import ./steps { Step }
import ./tree { Interface, Name, Tree }

// Both trees have to be valid.
pub fn between(from: Tree, to: Tree) -> List<Step> {
  var plan = Plan { tree: from }
  plan.remove_routes(to)
  plan.remove_pools(to)
  plan.strip_interfaces(to)
  plan.destroy_interfaces(to)
  plan.create_interfaces(to)
  plan.set_up_interfaces(to)
  plan.add_pools(to)
  plan.add_routes(to)
  plan.steps
}

// The steps so far, and the tree that they lead to.
type Plan { steps: List<Step> = [], tree: Tree }

fn Plan.add(edit self, step: Step) {
  steps.apply(edit @tree, step)
  @steps.push(step)
}

// Returns what an interface has to become, or none if it has to be destroyed.
fn successor(name: Name, interface: Interface, to: Tree) -> Interface? {
  wanted = try to.interfaces.get(name)
  if wanted.kind == interface.kind { wanted } else { none }
}

// Pools and routes stand on their interface's address. If that goes, they have to go first, and be
// added again afterward, even if they haven't changed.
fn keeps_address(from: Tree, to: Tree, name: Name) -> Bool {
  interface = from.interfaces[name]
  successor(name, interface, to) is some(wanted) and wanted.address == interface.address
}

// ## Taking down

fn Plan.remove_routes(edit self, to: Tree) {
  for destination in @tree.routes.keys().sorted() {
    route = @tree.routes[destination]
    stays = to.routes.get(destination) == route and keeps_address(@tree, to, route.interface)
    if not stays { @add(:remove_route(destination, route)) }
  }
}

fn Plan.remove_pools(edit self, to: Tree) {
  for name in @tree.pools.keys().sorted() {
    pool = @tree.pools[name]
    stays = to.pools.get(name) == pool and keeps_address(@tree, to, pool.interface)
    if not stays { @add(:remove_pool(name, pool)) }
  }
}

fn Plan.strip_interfaces(edit self, to: Tree) {
  for name in @tree.interfaces.keys().sorted() { @strip(name, to) }
}

fn Plan.strip(edit self, name: Name, to: Tree) {
  interface = @tree.interfaces[name]
  wanted = successor(name, interface, to) else Interface { kind: interface.kind, is_enabled: false }
  if interface.is_enabled and not wanted.is_enabled { @add(:disable(name)) }
  if interface.address is some(address) and wanted.address != address {
    @add(:remove_address(name, address))
  }

  if interface.bridge is some(bridge) and wanted.bridge != bridge { @add(:detach(name, bridge)) }
}

fn Plan.destroy_interfaces(edit self, to: Tree) {
  for name in @tree.interfaces.keys().sorted() {
    interface = @tree.interfaces[name]
    if successor(name, interface, to) is none { @add(:destroy(name, interface.kind)) }
  }
}

// ## Building

fn Plan.create_interfaces(edit self, to: Tree) {
  for name in to.interfaces.keys().sorted() {
    if not @tree.interfaces.has(name) { @add(:create(name, to.interfaces[name].kind)) }
  }
}

fn Plan.set_up_interfaces(edit self, to: Tree) {
  for name in to.interfaces.keys().sorted() { @set_up(name, to.interfaces[name]) }
}

fn Plan.set_up(edit self, name: Name, wanted: Interface) {
  interface = @tree.interfaces[name]
  if wanted.bridge is some(bridge) and interface.bridge is none { @add(:attach(name, bridge)) }
  if wanted.address is some(address) and interface.address is none {
    @add(:add_address(name, address))
  }

  if wanted.is_enabled and not interface.is_enabled { @add(:enable(name)) }
}

fn Plan.add_pools(edit self, to: Tree) {
  for name in to.pools.keys().sorted() {
    if not @tree.pools.has(name) { @add(:add_pool(name, to.pools[name])) }
  }
}

fn Plan.add_routes(edit self, to: Tree) {
  for destination in to.routes.keys().sorted() {
    if not @tree.routes.has(destination) { @add(:add_route(destination, to.routes[destination])) }
  }
}
