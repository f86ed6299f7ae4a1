// Holds the latest extension of a trial. It's never saved, since a restart ends the trial anyway.
// So asking for more time doesn't race the disk to the deadline, or use up a full disk's reserve.
// A revert is kept here too, as an extension that leaves the trial no time.
import ./router { Extension }

pub shared port Extensions = Granted { latest, grant }

pub type Granted { extension: Extension? = none }

pub fn Granted.new() -> Granted { Granted {} }

pub fn Granted.latest(self) -> Extension? { @extension }

pub fn Granted.grant(edit self, extension: Extension) { @extension = extension }
