// Compares two trees for a person to read.
import ./tree { Tree }

// Returns the lines that only `from` has, after "-", and those that only `to` has, after "+". An
// entry's lines are together, and the entries are in the order that a tree is shown in.
pub fn between(from: Tree, to: Tree) -> List<Text> {
  compare(from.interfaces, to.interfaces, (name, interface) => interface.lines(name))
    + compare(from.pools, to.pools, (name, pool) => [pool.line(name)])
    + compare(from.routes, to.routes, (destination, route) => [route.line(destination)])
}

fn compare<K: Key + Ordered + Copy, V: Copy + Owned>(
  from: Map<K, V>,
  to: Map<K, V>,
  lines_of: fn(K, V) -> List<Text>,
) -> List<Text> {
  var found = List<Text>()
  for key in Set.of(from.keys() + to.keys()).keys().sorted() {
    before = from.get(key).map(entry => lines_of(key, entry)) else []
    after = to.get(key).map(entry => lines_of(key, entry)) else []
    for line in before {
      if not after.has(line) { found.push("- {line}") }
    }

    for line in after {
      if not before.has(line) { found.push("+ {line}") }
    }
  }

  found
}
