// The edits that a session can make to its candidate.
import ./refusal { Refusal }
import ./tree { Interface, Name, Tree }

pub type Edit = add_interface(Name) | delete_interface(Name)

pub fn apply(edit tree: Tree, change: Edit) {
  claim if fails { identical(tree, old tree) }

  match change {
    :add_interface(name) => _ = tree.interfaces.get_or_insert(name, Interface {})
    :delete_interface(name) => _ = tree.interfaces.swap_remove(name) else fail Refusal.missing
  }
}
