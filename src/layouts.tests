// Generated trees that are valid by the way they're built, without asking validation. They have
// eight names, and subnets of every length from /2 to /32.
import ./ipv4 { Cidr, Ip }
import ./tree { Interface, Kind, Name, Pool, Route, Tree }

pub type Label = a | b | c | d | e | f | g | h

// Each block holds one subnet at most. They touch each other and the reserved ranges.
pub table Block | first: Ip   | length: Int {
  lowest        | 0x0100_0000 | 8
  home          | 0x0A00_0000 | 24
  next_door     | 0x0A00_0100 | 24
  tiny          | 0x0A00_0200 | 30
  below_loop    | 0x7E00_0000 | 8
  above_loop    | 0x8000_0000 | 2
  highest       | 0xDFFF_FF00 | 24
}

pub type Spot = first | middle | last
pub type Side = below | above  // the router's own address

pub type Role = bare | port(bridge: Label) | addressed(Block, extra_bits: u8, own: Spot)

// A later part replaces an earlier one, and one with nothing to stand on is left out.
pub type Part =
  | link(Label, Kind, Role)
  | toggle(Label)
  | unlink(Label)
  | pool(name: Label, on: Label, Side)
  | route(around: Block, fewer_bits: u8, on: Label, gateway: Spot)

// Interface a has the default route, b is a bridge of c and d, and e is a bridge of f.
const base_parts: List<Part> = [
  :link(:a, :interface, :addressed(:tiny, 0, :last)),
  :link(:b, :bridge, :addressed(:home, 0, :first)),
  :link(:c, :interface, :port(:b)),
  :link(:d, :interface, :port(:b)),
  :link(:e, :bridge, :addressed(:lowest, 8, :middle)),
  :link(:f, :interface, :port(:e)),
  :link(:g, :interface, :addressed(:next_door, 7, :first)),
  :pool(:a, :b, :above),
  :pool(:b, :e, :below),
  :pool(:c, :e, :above),
  :route(:lowest, 7, :a, :first),
  :route(:above_loop, 0, :e, :last),
  :route(:home, 7, :g, :last),
]

pub fn laid_out(parts: [Part]) -> Tree {
  all = base_parts + copy parts
  var tree = Tree { interfaces: interfaces_of(all) }
  for part in all {
    match part {
      :pool(name, on, side) => add_pool(edit tree, name.as_name(), on.as_name(), side)
      :route(block, fewer_bits, on, gateway) => {
        add_route(edit tree, block.widened(fewer_bits), on.as_name(), gateway)
      }
      :link(_, _, _) | :toggle(_) | :unlink(_) => {}
    }
  }

  tree
}

// Returns addresses at both ends of each block and just inside them.
pub fn probes() -> List<Ip> {
  Block.all.flat_map(block => {
    last = block.first + ((1 << (32 - block.length)) - 1)
    [block.first, block.first + 1, Ip(last - 1), Ip(last)]
  })
}

fn Label.as_name(self) -> Name { Name.of(@name) else panic("a label is a name") }

fn interfaces_of(parts: [Part]) -> Map<Name, Interface> {
  var links = Map<Label, (Interface, Role)>(), owners = Map<Block, Label>()
  for part in parts {
    match part {
      :link(label, kind, role) => {
        links[label] = (Interface { kind }, role)
        if role is :addressed(block, _, _) { owners[block] = label }
      }
      :toggle(label) => if edit links.get(label) is some(link) {
        link.0.is_enabled = not link.0.is_enabled
      }
      :unlink(label) => _ = links.swap_remove(label)
      :pool(_, _, _) | :route(_, _, _, _) => {}
    }
  }

  var interfaces = Map<Name, Interface>()
  for label, (interface, role) in links {
    interfaces[label.as_name()] = match role {
      :port(bridge) if interface.kind is :interface and links.get(bridge)?.0.kind == :bridge => {
        Interface { ..interface, bridge: bridge.as_name() }
      }
      :addressed(block, extra_bits, own) if owners[block] == label => {
        length = block.length + extra_bits % (33 - block.length)
        Interface { ..interface, address: Cidr { ip: host(block.first, length, own), length } }
      }
      else => interface
    }
  }

  interfaces
}

// Returns a host of the subnet that `ip` is in.
fn host(ip: Ip, length: Int, spot: Spot) -> Ip {
  size = 1 << (32 - length)
  reserved = if size <= 2 { 0 } else { 1 }
  offset = match spot {
    :first => reserved
    :middle => size / 2
    :last => size - 1 - reserved
  }

  Ip(ip / size * size + offset)
}

// The pool takes every host on its side.
fn add_pool(edit tree: Tree, name: Name, on: Name, side: Side) {
  Cidr { ip, length } = tree.interfaces.get(on)?.address else return
  pool = match side {
    :below => Pool { interface: on, first: host(ip, length, :first), last: ip - 1 }
    :above => Pool { interface: on, first: ip + 1, last: host(ip, length, :last) }
  }

  if pool.first > pool.last { return }
  tree.pools.retain((_, other) => other != pool)
  tree.pools[name] = pool
}

// Returns a destination that holds more than this block, and so is inside no interface's subnet.
fn Block.widened(self, fewer_bits: u8) -> Cidr {
  length = @length - 1 - fewer_bits % @length
  Cidr { ip: Ip(Int(@first) >> (32 - length) << (32 - length)), length }
}

fn add_route(edit tree: Tree, destination: Cidr, on: Name, spot: Spot) {
  Cidr { ip, length } = tree.interfaces.get(on)?.address else return
  gateway = host(ip, length, spot)
  if gateway != ip { tree.routes[destination] = Route { interface: on, gateway } }
}

test "the base tree has all of its parts" {
  tree = laid_out([])
  expect (tree.interfaces.size, tree.pools.size, tree.routes.size) == (7, 3, 3)
}
