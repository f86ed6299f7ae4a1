// What it means to keep two sides' changes. merge.stet is proved against these, and they call none
// of its code.
import ./ipv4 { Cidr }
import ./merge { Side }
import ./tree { Interface, Name, Tree }

// Whether both sides changed an item, in different ways. One that isn't there is none.
spec fn clashes<T: Exact + Equal>(start: T, mine: T, theirs: T) -> Bool {
  mine != start and theirs != start and mine != theirs
}

// Whether an item ends with the value that it should.
pub spec fn settles<T: Exact + Equal>(start: T, mine: T, theirs: T, winner: Side?, end: T) -> Bool {
  if clashes(start, mine, theirs) {
    (winner == :mine and end == mine) or (winner == :theirs and end == theirs)
  } else {
    (if mine != start { end == mine })
      and (if theirs != start { end == theirs })
      and (if mine == start and theirs == start { end == start })
  }
}

// Returns the settings that `entry` had at the start.
spec fn origin(start: Interface?, entry: Interface) -> Interface {
  if start is some(was) and was.kind == entry.kind { was } else { Interface { kind: entry.kind } }
}

pub spec fn interface_clashes(start: Interface?, mine: Interface?, theirs: Interface?) -> Bool {
  if mine is some(my) and theirs is some(their) and my.kind == their.kind {
    was = origin(start, my)
    clashes(was.address, my.address, their.address)
      or clashes(was.bridge, my.bridge, their.bridge)
      or clashes(was.is_enabled, my.is_enabled, their.is_enabled)
  } else {
    clashes(start, mine, theirs)
  }
}

pub spec fn interface_settles(
  start: Interface?,
  mine: Interface?,
  theirs: Interface?,
  winner: Side?,
  end: Interface?,
) -> Bool {
  if mine is some(my) and theirs is some(their) and my.kind == their.kind {
    was = origin(start, my)
    end is some(entry)
      and entry.kind == my.kind
      and settles(was.address, my.address, their.address, winner, entry.address)
      and settles(was.bridge, my.bridge, their.bridge, winner, entry.bridge)
      and settles(was.is_enabled, my.is_enabled, their.is_enabled, winner, entry.is_enabled)
  } else {
    settles(start, mine, theirs, winner, end)
  }
}

pub spec fn has_conflict(start: Tree, mine: Tree, theirs: Tree) -> Bool {
  (any name: Name {
    interface_clashes(
      start.interfaces.get(name),
      mine.interfaces.get(name),
      theirs.interfaces.get(name),
    )
  })
    or (any name: Name {
      clashes(start.pools.get(name), mine.pools.get(name), theirs.pools.get(name))
    })
    or (any to: Cidr {
      clashes(start.routes.get(to), mine.routes.get(to), theirs.routes.get(to))
    })
}

// Whether `end` has every change of both sides, but for those that lost to `winner`, and no other.
pub spec fn keeps_both(start: Tree, mine: Tree, theirs: Tree, winner: Side?, end: Tree) -> Bool {
  (every name: Name {
    interface_settles(
      start.interfaces.get(name),
      mine.interfaces.get(name),
      theirs.interfaces.get(name),
      winner,
      end.interfaces.get(name),
    )
  })
    and (every name: Name {
      settles(
        start.pools.get(name),
        mine.pools.get(name),
        theirs.pools.get(name),
        winner,
        end.pools.get(name),
      )
    })
    and (every to: Cidr {
      settles(
        start.routes.get(to),
        mine.routes.get(to),
        theirs.routes.get(to),
        winner,
        end.routes.get(to),
      )
    })
}

// Whoever wins, what only one side has touched ends as that side left it.
pub proof fn untouched_entries_survive(
  start: Tree,
  mine: Tree,
  theirs: Tree,
  winner: Side?,
  end: Tree,
) {
  require keeps_both(start, mine, theirs, winner, end)
  claim follows_where_unchanged(start, mine, theirs, end)
  claim follows_where_unchanged(start, theirs, mine, end)
}

// Whether `end` has the entries of `other` wherever `side` has those of `start`.
spec fn follows_where_unchanged(start: Tree, side: Tree, other: Tree, end: Tree) -> Bool {
  (every name: Name {
    if side.interfaces.get(name) == start.interfaces.get(name) {
      end.interfaces.get(name) == other.interfaces.get(name)
    }
  })
    and (every name: Name {
      if side.pools.get(name) == start.pools.get(name) {
        end.pools.get(name) == other.pools.get(name)
      }
    })
    and (every to: Cidr {
      if side.routes.get(to) == start.routes.get(to) { end.routes.get(to) == other.routes.get(to) }
    })
}
