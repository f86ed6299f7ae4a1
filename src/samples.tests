// Trees for the other tests.
import ./edits
import ./protocol
import ./tree { Tree }

// A home router: two ports in a bridge, and an uplink.
pub const home_commands: List<Text> = [
  "set bridge lan address 192.168.1.1/24",
  "set interface eth1 bridge lan",
  "set interface eth2 bridge lan",
  "set interface wan address 203.0.113.2/30",
  "set pool guests on lan from 192.168.1.100 to 192.168.1.199",
  "set route 0.0.0.0/0 on wan via 203.0.113.1",
]

// Runs `set` and `delete` commands on a tree.
pub fn edited(take tree: Tree, commands: [Text]) -> Tree {
  for command in commands {
    :change(change) = protocol.parse(command) else panic("that isn't an edit")
    edits.apply(edit tree, change)
  }

  tree
}

// Returns the home router after these commands.
pub fn home(commands: [Text] = []) -> Tree { edited(edited(Tree {}, home_commands), commands) }
