import ./protocol
import ./samples { edited, home }

test "a tree is shown in a fixed order" {
  expect home(["set interface eth2 disabled"]).lines() == [
    "interface eth1",
    "interface eth1 bridge lan",
    "interface eth2",
    "interface eth2 bridge lan",
    "interface eth2 disabled",
    "bridge lan",
    "bridge lan address 192.168.1.1/24",
    "interface wan",
    "interface wan address 203.0.113.2/30",
    "pool guests on lan from 192.168.1.100 to 192.168.1.199",
    "route 0.0.0.0/0 on wan via 203.0.113.1",
  ]
}

test "setting a tree's lines recreates it" {
  tree = home(["set bridge lan disabled", "set bridge spare"])
  expect edited(Tree {}, tree.lines().map(line => "set {line}")) == tree
}

test "a delete undoes a set" {
  (set, delete) = each(
    ("interface eth3 address 10.0.0.1/8", "interface eth3"),
    ("bridge spare", "bridge spare"),
    ("interface eth1 address 10.0.0.1/8", "interface eth1 address"),
    ("interface wan bridge lan", "interface wan bridge"),
    ("bridge lan disabled", "bridge lan disabled"),
    ("pool more on lan from 10.0.0.1 to 10.0.0.2", "pool more"),
    ("route 10.0.0.0/8 on wan via 10.0.0.1", "route 10.0.0.0/8"),
  )
  expect home(["set {set}"]) != home()
  expect home(["set {set}", "delete {delete}"]) == home()
}

test "naming an interface again keeps its settings" {
  expect home(["set bridge lan", "set interface eth1"]) == home()
}

test "a bad edit is refused with its reason" {
  (command, reason) = each(
    ("set interface lan", Refusal.wrong_kind),
    ("delete bridge wan", Refusal.wrong_kind),
    ("delete interface eth3", Refusal.missing),
    ("delete interface eth1 address", Refusal.missing),
    ("delete pool lan", Refusal.missing),
    ("delete route 10.0.0.0/8", Refusal.missing),
    ("set interface sixteen-letters0", Refusal.bad_name),
    ("set interface wan address 10.0.0.1", Refusal.bad_subnet),
    ("set route 10.0.0.0/8 on wan via ::1", Refusal.bad_address),
    ("set route 10.0.0.1/8 on wan via 203.0.113.1", Refusal.host_bits),
    ("set pool guests on lan", Refusal.syntax),
    ("delete interface wan color", Refusal.syntax),
    ("set", Refusal.syntax),
  )
  expect home([command]) fails reason
}

test "a full tree refuses a new entry, but can still be edited" {
  (count, before, after) = each(
    (1_024, "set interface eth", " disabled"),
    (1_024, "set pool p", " on lan from 10.0.0.1 to 10.0.0.2"),
  )
  full = edited(Tree {}, List.filled_by(count, i => "{before}{i}{after}"))
  expect edited(full, ["{before}{count}{after}"]) fails :too_many
  expect edited(full, ["{before}0{after}"]) == full
}

fn route_command(i: Int) -> Text { "set route 10.{i / 256}.{i % 256}.0/24 on wan via 10.0.0.1" }

test "a tree holds 4,096 routes" {
  full = edited(Tree {}, List.filled_by(4_096, i => route_command(i)))
  expect edited(full, [route_command(4_096)]) fails :too_many
  expect edited(full, [route_command(0)]) == full
}

test "no line makes the parser or an edit panic" (line: List<u8>, words: List<Text>) {
  _ = protocol.parse(line) catch _ {}
  start = each("set", "delete", "set interface a", "set route", "trial", "operator")
  request = protocol.parse("{start} {words.join(" ")}") catch _ { return }
  var tree = home()
  if request is :change(change) {
    apply(edit tree, change) catch _ {}
  }
}
