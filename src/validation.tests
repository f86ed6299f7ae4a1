import ./layouts { Part, laid_out }
import ./samples { home }

expect problems(Tree {}) == []
expect problems(home()) == []

test "a tree that's built to be valid is accepted" (parts: List<Part>) {
  expect problems(laid_out(parts)) == []
}

test "a broken reference is reported" {
  (command, problem) = each(
    ("set interface eth1 bridge dmz", "interface eth1: there's no bridge dmz"),
    ("set interface eth1 bridge wan", "interface eth1: wan isn't a bridge"),
    ("set interface eth1 bridge eth1", "interface eth1: eth1 isn't a bridge"),
    ("set bridge dmz bridge lan", "bridge dmz: a bridge can't be a port of a bridge"),
    ("set interface wan bridge lan", "interface wan: a bridge's port can't have an address"),
    ("delete interface wan", "route 0.0.0.0/0: there's no interface wan"),
    ("delete interface wan address", "route 0.0.0.0/0: wan has no address"),
    ("delete bridge lan address", "pool guests: lan has no address"),
  )
  expect problems(home([command])) == [problem]
}

test "every entry with a fault is reported" {
  expect problems(home(["delete bridge lan"])) == [
    "interface eth1: there's no bridge lan",
    "interface eth2: there's no bridge lan",
    "pool guests: there's no interface lan",
  ]
}

test "subnets that overlap are reported, even on a disabled interface" {
  subnet = each("192.168.1.2/24", "192.168.0.1/16", "192.168.1.255/32")
  expect problems(home(["set interface dmz address {subnet}", "set interface dmz disabled"])) == [
    "interface dmz: {subnet} overlaps 192.168.1.1/24 on lan",
    "bridge lan: 192.168.1.1/24 overlaps {subnet} on dmz",
  ]
}

test "an address that no machine can have is reported" {
  (address, fault) = each(
    ("10.0.0.0/24", "is a network or broadcast address"),
    ("10.0.0.255/24", "is a network or broadcast address"),
    ("127.0.0.1/8", "reaches into a reserved range"),
    ("100.0.0.1/2", "reaches into a reserved range"),
    ("1.0.0.1/7", "reaches into a reserved range"),
  )
  expect problems(home(["set bridge dmz address {address}"])) == ["bridge dmz: {address} {fault}"]
}

fn with_pool(first: Str, last: Str) -> List<Text> {
  problems(home(["set pool more on lan from 192.168.{first} to 192.168.{last}"]))
}

expect with_pool("1.2", "1.99") == []
expect with_pool("1.254", "1.254") == []
expect with_pool("1.150", "1.149") == ["pool more: it ends before it starts"]
expect with_pool("1.1", "1.9") == ["pool more: it includes the router's own address"]

expect with_pool("1.200", each("1.255", "2.1"))
  == ["pool more: it isn't within the hosts of 192.168.1.1/24"]

expect with_pool("0.9", "0.10") == ["pool more: it isn't within the hosts of 192.168.1.1/24"]

expect with_pool("1.199", "1.200")
  == ["pool guests: it overlaps pool more", "pool more: it overlaps pool guests"]

fn with_route(destination: Str, gateway: Str) -> List<Text> {
  problems(home(["set route {destination} on wan via {gateway}"]))
}

expect with_route(each("192.168.0.0/23", "192.168.2.0/24"), "203.0.113.1") == []

expect with_route("10.0.0.0/8", each("192.168.1.2", "203.0.113.3"))
  == ["route 10.0.0.0/8: its gateway isn't a host of 203.0.113.2/30"]

expect with_route("10.0.0.0/8", "203.0.113.2")
  == ["route 10.0.0.0/8: its gateway is the router's own address"]

test "a destination with host bits is reported, though no command can set one" {
  var tree = home()
  tree.routes[Cidr { ip: 1, length: 0 }] = tree.routes[Cidr { ip: 0, length: 0 }]
  expect problems(tree) == ["route 0.0.0.1/0: it isn't its subnet's first address"]
}

test "a route can't take addresses away from an interface's subnet" {
  destination = each("192.168.1.0/24", "192.168.1.50/32")
  expect with_route(destination, "203.0.113.1")
    == ["route {destination}: it's inside 192.168.1.1/24 on lan"]
}
