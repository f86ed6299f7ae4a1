// Works out how many bytes of the disk a save needs. src/room.stet finds them.
import ./tree { Tree }

// ## A tree
// These are the largest entries, as the store encodes them. src/needs.tests checks them.

const name = 16             // 15 bytes and their length
const address = 9           // a tag and four bytes, each of which the journal may have to escape
const subnet = address + 7  // with its prefix length and the record's header

// The last number in each pays for headers and flags, and in the first two, for a byte to spare.
const per_interface = name + max(name, subnet) + 15  // It has a bridge or an address, but not both.
const per_pool = 2 * name + 2 * address + 8
const per_route = subnet + name + address + 5

// Returns the most bytes that the store takes for a tree, whatever its names and addresses.
pub fn bytes_for(tree: Tree) -> Int {
  per_interface * tree.interfaces.size + per_pool * tree.pools.size + per_route * tree.routes.size
}

// ## A state

// For what's written beside the trees, and for the rest of the disk's last block.
const margin = 16 << 10

// What a state needs, in bytes.
pub data Needs {
  whole: Int,   // to write all of it, as a save may and a rewrite of the journal does
  ending: Int,  // to save the end of its trial
}

// The arguments are the sizes of the trees that the state holds.
pub fn Needs.settled(confirmed: Int, kept: Int) -> Needs {
  Needs { whole: confirmed + kept + margin, ending: margin }
}

// The router and the kept attempt each hold both trees, and the trial's end writes one of them.
pub fn Needs.on_trial(confirmed: Int, tried: Int) -> Needs {
  Needs { whole: 2 * (confirmed + tried) + margin, ending: max(confirmed, tried) + margin }
}

// Returns the room that the disk has to have before this state may take the place of `saved`.
pub fn Needs.to_replace(self, saved: Needs) -> Int {
  save = @whole
  rewrite = @whole  // The new journal is written beside the old one.

  // A rewrite gives back all but what the state has grown by. With that much more, the same change
  // can be made again, so a disk that took one takes any number.
  growth = max(@whole - saved.whole, 0)
  save + @ending + rewrite + growth
}
