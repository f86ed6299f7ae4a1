import ./samples { home }

test "the order of edits makes no difference" {
  expect between(home(), home(["delete interface eth1", "set interface eth1 bridge lan"])) == []
}

test "each entry's old and new lines are together" {
  changed = home([
    "set route 0.0.0.0/0 on wan via 198.51.100.1",
    "set interface wan address 198.51.100.2/24",
    "delete pool guests",
    "delete interface eth2",
    "set bridge dmz",
  ])
  expect between(home(), changed) == [
    "+ bridge dmz",
    "- interface eth2",
    "- interface eth2 bridge lan",
    "- interface wan address 203.0.113.2/30",
    "+ interface wan address 198.51.100.2/24",
    "- pool guests on lan from 192.168.1.100 to 192.168.1.199",
    "- route 0.0.0.0/0 on wan via 203.0.113.1",
    "+ route 0.0.0.0/0 on wan via 198.51.100.1",
  ]
}

test "the differences are empty only for equal trees, and turn one's lines into the other's" (
  from: Tree,
  to: Tree,
) {
  differences = between(from, to)
  expect differences.is_empty() == (from == to)

  kept = from.lines().filter(line => not differences.has("- {line}"))
  added = differences.filter_map(line => Text(try line.strip_prefix("+ ")))
  expect (kept + added).sorted() == to.lines().sorted()
}
