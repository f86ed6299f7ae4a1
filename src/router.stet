// The running tree, and the rules for changing it. Other modules can't write its fields.
import bytes { Bytes }
import ./refusal { Refusal }
import ./tree { Tree }
import ./validation

pub type Router { pub readonly confirmed: Tree = Tree {} }

pub Router is Bytes

pub fn Router.new() -> Router { Router {} }

// A session's private tree, and the running tree that it was copied from.
pub data Candidate { base: Tree, tree: Tree }

pub fn Router.commit(edit self, candidate: Candidate) {
  claim if succeeds { candidate.base == old @confirmed }
  claim identical(@confirmed, if succeeds { candidate.tree } else { old @confirmed })

  if candidate.base != @confirmed { fail Refusal.stale }
  validation.check(candidate.tree)
  @confirmed = candidate.tree
}
