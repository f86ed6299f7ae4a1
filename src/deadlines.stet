// Remembers where `extend` or `revert` last moved a trial's deadline.
//
// That's never saved, since a restart ends the trial anyway. So neither request has to race the
// disk, or uses up a full disk's reserve.
import ./router { Deadline }

pub shared port Deadlines = LatestMove { latest, set }

pub type LatestMove { deadline: Deadline? = none }

pub fn LatestMove.new() -> LatestMove { LatestMove {} }

pub fn LatestMove.latest(self) -> Deadline? { @deadline }

pub fn LatestMove.set(edit self, deadline: Deadline) { @deadline = deadline }
