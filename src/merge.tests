import ./samples { Tweak, edited, home, tweaked }

fn merged(mine: [Text], theirs: [Text], winner: Side? = none) -> Tree {
  merge(home(), home(mine), home(theirs), winner)
}

test "changes to different items are all kept, even within one interface" {
  mine: List<Text> = ["set interface wan disabled", "delete pool guests", "set bridge dmz"]
  theirs: List<Text> = [
    "set interface wan address 203.0.113.6/24",
    "set bridge dmz address 10.9.0.1/24",
    "delete route 0.0.0.0/0",
    "delete interface eth1 bridge",
  ]
  expect merged(mine, theirs, each(none, :mine, :theirs)) == home(mine + theirs)
}

test "the same change on both sides is no conflict" {
  change = each("delete interface wan", "set bridge lan address 10.0.0.1/8", "set bridge dmz")
  expect merged([change], [change]) == home([change])
}

test "different changes to one item conflict, until a side is chosen" {
  (a, b) = each(
    ("delete interface wan", "set interface wan disabled"),
    ("set interface x", "set bridge x"),
    ("set interface eth1 bridge dmz", "delete interface eth1 bridge"),
    ("set bridge x address 10.0.0.1/8", "set bridge x address 10.0.0.2/8"),
    ("delete pool guests", "set pool guests on lan from 192.168.1.100 to 192.168.1.150"),
    ("set route 0.0.0.0/0 on lan via 203.0.113.1", "set route 0.0.0.0/0 on wan via 203.0.113.9"),
  )
  (mine, theirs) = each((a, b), (b, a))
  expect merged([mine], [theirs]) fails :conflict
  expect merged([mine, "set bridge m"], [theirs, "set bridge t"], :mine)
    == home([mine, "set bridge m", "set bridge t"])
  expect merged([mine, "set bridge m"], [theirs, "set bridge t"], :theirs)
    == home([theirs, "set bridge m", "set bridge t"])
}

test "only the setting that conflicts is listed, and the others are combined" {
  mine = home(["set interface wan address 10.0.0.1/8", "set interface wan disabled"])
  theirs = home(["set interface wan address 10.0.0.2/8", "set interface wan bridge lan"])
  expect conflicts(home(), mine, theirs)
    == ["- interface wan address 10.0.0.2/8", "+ interface wan address 10.0.0.1/8"]
  expect merge(home(), mine, theirs, :theirs) == edited(theirs, ["set interface wan disabled"])
}

test "a bridge that takes an interface's name is a change to that item, with no settings at first" {
  replaced: List<Text> = ["delete interface wan", "set bridge wan"]
  expect merged(replaced, []) == home(replaced)
  expect merged(replaced, [
    each("delete interface wan", "set interface wan disabled"),
  ]) fails :conflict

  // The interface had this address too.
  addressed = replaced + ["set bridge wan address 203.0.113.2/30"]
  expect merged(addressed, replaced) == home(addressed)
  expect merged(replaced, addressed) == home(addressed)
}

test "a result can reach a limit but not pass it, and a conflict is reported first" {
  (limit, before, after) = each(
    (1_024, "set interface eth", ""),
    (1_024, "set pool p", " on lan from 10.0.0.1 to 10.0.0.2"),
    (4_096, "set route 10.", ".0/24 on wan via 10.0.0.1"),
  )
  commands = List.filled_by(limit + 1, i => "{before}{i / 256}.{i % 256}{after}")
  mine = edited(Tree {}, commands[..limit - 1])
  expect merge(Tree {}, mine, edited(Tree {}, [commands[limit - 1]]), none)
    == edited(Tree {}, commands[..limit])

  theirs = edited(Tree {}, commands[limit - 1..])
  expect merge(Tree {}, mine, theirs, each(none, :mine, :theirs)) fails :too_many
  expect merge(
    Tree {},
    edited(mine, ["set interface x"]),
    edited(theirs, ["set bridge x"]),
    none,
  ) fails :conflict
}

test "the conflicts are lines of the diff, and without any, no line changes unless a side changed it" (
  shared_tweaks: List<Tweak>,
  my_tweaks: List<Tweak>,
  their_tweaks: List<Tweak>,
) {
  start = tweaked(shared_tweaks)
  (mine, theirs) = (tweaked(shared_tweaks + my_tweaks), tweaked(shared_tweaks + their_tweaks))
  listed = conflicts(start, mine, theirs)
  expect listed == differences.between(theirs, mine).filter(line => listed.has(line))
  if not listed.is_empty() {
    expect merge(start, mine, theirs, none) fails :conflict
    return
  }

  both = differences.between(start, mine) + differences.between(start, theirs)
  expect Set.of(differences.between(start, merge(start, mine, theirs, none))) == Set.of(both)
}
