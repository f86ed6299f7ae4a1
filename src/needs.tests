import bytes
import ./ipv4 { Cidr }
import ./tree { Interface, Kind, Name, Pool, Route }

data Holder { tree: Tree }

Holder is bytes.Bytes

fn encoded_size(tree: Tree) -> Int { bytes.encode(Holder { tree }).size }

// The journal takes two bytes for some, such as 10, which any byte of an address may be.
const escapes_per_address = 4

test "no entry takes more of the journal than it's allowed" {
  name: Name = "x".repeat(15)
  (ip, is_enabled) = (each(u32(0), u32.max_value()), each(false, true))
  subnet = Cidr { ip, length: each(0, 23, 32) }
  var tree = Tree {}, addresses = 2
  match each(0..4) {
    0 => {
      tree.interfaces[name] = Interface { kind: each(Kind.all), address: subnet, is_enabled }
      addresses = 1
    }
    1 => {
      tree.interfaces[name] = Interface { kind: :interface, bridge: name, is_enabled }
      addresses = 0
    }
    2 => tree.pools[name] = Pool { interface: name, first: ip, last: ip }
    else => tree.routes[subnet] = Route { interface: name, gateway: ip }
  }

  added = encoded_size(tree) - encoded_size(Tree {})
  expect added + escapes_per_address * addresses <= bytes_for(tree)
}
