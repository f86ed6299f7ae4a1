// Remembers the revision of a commit or a confirmation that may or may not have been saved.
//
// There's only ever one, since the store cuts such a change from its journal before it tries to
// save another.

pub shared port Doubts = Doubt { revision, set }

pub type Doubt { number: Int? = none }

pub fn Doubt.new() -> Doubt { Doubt {} }

pub fn Doubt.revision(self) -> Int? { @number }

pub fn Doubt.set(edit self, number: Int?) { @number = number }
