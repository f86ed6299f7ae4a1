// The running tree, and the rules for changing it. Other modules can't write its fields.
import bytes { Bytes }
import ./refusal { Refusal }
import ./tree { Tree }
import ./validation

// A tree that has been accepted. No two have the same number.
pub data Revision { number: Int, tree: Frozen<Tree> }

// A session's private tree, and the number of the revision that it was copied from.
pub data Candidate { base: Int, tree: Tree }

pub fn Revision.to_candidate(self) -> Candidate { Candidate { base: @number, tree: @tree.value } }

pub type Router { pub readonly confirmed: Revision, last_number: Int = 0 }

pub Router is Bytes

pub fn Router.new() -> Router {
  Router { confirmed: Revision { number: 0, tree: Frozen.of(Tree {}) } }
}

// Returns the new revision's number.
pub fn Router.commit(edit self, candidate: Candidate) -> Int {
  claim if succeeds { candidate.base == old @confirmed.number }
  claim if succeeds { identical(@confirmed.tree.value, candidate.tree) }
  claim if fails { identical(self, old self) }

  if candidate.base != @confirmed.number { fail Refusal.stale }
  validation.check(candidate.tree)
  @last_number += 1
  @confirmed = Revision { number: @last_number, tree: Frozen.of(candidate.tree) }
  @last_number
}
