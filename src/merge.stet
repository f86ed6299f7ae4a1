// Combines two trees that were edited from the same start.
import ./changes
import ./differences
import ./edits
import ./refusal { Refusal }
import ./tree { Interface, Tree }

pub type Side = mine | theirs

// Returns a tree with both sides' changes. Only a winner can settle a conflict.
pub fn merge(start: Tree, mine: Tree, theirs: Tree, winner: Side?) -> Tree {
  claim if succeeds { changes.keeps_both(start, mine, theirs, winner, result) }
  claim (fails Refusal.conflict) == (winner is none and changes.has_conflict(start, mine, theirs))

  // No merge gets around the limits, and nothing else stops one.
  claim if succeeds { edits.is_within_limits(result) }
  claim if fails and not (fails Refusal.conflict) {
    not edits.is_within_limits(combine(start, mine, theirs, winner else :mine))
  }

  merged = combine(start, mine, theirs, winner else :mine)

  // Two changes conflict just when it matters who wins.
  if winner is none and merged != combine(start, mine, theirs, :theirs) { fail Refusal.conflict }
  if not edits.is_within_limits(merged) { fail Refusal.too_many }
  merged
}

// Returns the differences from their tree to mine, for just the items that conflict.
pub fn conflicts(start: Tree, mine: Tree, theirs: Tree) -> List<Text> {
  differences.between(combine(start, mine, theirs, :theirs), combine(start, mine, theirs, :mine))
}

fn combine(start: Tree, mine: Tree, theirs: Tree, winner: Side) -> Tree {
  claim changes.keeps_both(start, mine, theirs, winner, result)

  Tree {
    interfaces: entries(start.interfaces, mine.interfaces, theirs.interfaces, (was, my, their) => {
      pick_interface(was, my, their, winner)
    }),
    pools: entries(start.pools, mine.pools, theirs.pools, (was, my, their) => {
      pick(was, my, their, winner)
    }),
    routes: entries(start.routes, mine.routes, theirs.routes, (was, my, their) => {
      pick(was, my, their, winner)
    }),
  }
}

fn entries<K: Key + Copy, V: Copy + Owned>(
  start: Map<K, V>,
  mine: Map<K, V>,
  theirs: Map<K, V>,
  choose: fn(V?, V?, V?) -> V?,
) -> Map<K, V> {
  claim every key: K {
    identical(
      result.get(key),
      if mine.has(key) or theirs.has(key) {
        choose(start.get(key), mine.get(key), theirs.get(key))
      } else {
        none
      },
    )
  }

  var chosen = Map<K, V>()
  for key in Set.of(theirs.keys() + mine.keys()) {
    chosen[key] = choose(start.get(key), mine.get(key), theirs.get(key)) else continue
  }

  chosen
}

// If both sides have it, and as the same kind, each of its settings is an item.
fn pick_interface(
  start: Interface?,
  mine: Interface?,
  theirs: Interface?,
  winner: Side,
) -> Interface? {
  if mine is some(my) and theirs is some(their) and my.kind == their.kind {
    was = if start is some(entry) and entry.kind == my.kind {
      entry
    } else {
      Interface { kind: my.kind }
    }

    return Interface {
      kind: my.kind,
      address: pick(was.address, my.address, their.address, winner),
      bridge: pick(was.bridge, my.bridge, their.bridge, winner),
      is_enabled: pick(was.is_enabled, my.is_enabled, their.is_enabled, winner),
    }
  }

  pick(start, mine, theirs, winner)
}

fn pick<T: Equal + Copy>(start: T, mine: T, theirs: T, winner: Side) -> T {
  if mine != start and (theirs == start or winner is :mine) { mine } else { theirs }
}
