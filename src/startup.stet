// Opens the store, even on a full disk, and serves from it.
//
// The store may have to write as it opens. After a crash it rewrites its journal, and after an
// upgrade it records any change to the saved types. So it's given the last run's reserve first. If
// the disk still refuses, it's opened on a stand-in for its journal, which is kept in memory.
import net
import system { Disk }
import server/rules
import server/saved_state
import ./overlay { Overlay, OverlaidDisk }
import ./reserve
import ./serving
import ./stand_in { Rehearsal, StandIn }
import ./state { State, database }

pub fn open_and_serve(folder: Path, port: net.Port) {
  reserve.release_leftover(folder)
  store = open_writable(folder) catch e {
    // Bad data, or a second server on the same folder, isn't something that a stand-in can mend.
    if system.fs_error_of(e) is none | some(:busy) { fail e }
    stand_in = rehearse(folder) catch _ { fail e }
    Log.line("starting all the same, and saving nothing until the journal can be rewritten")

    // allow(bypassed-provider): the store never removes the journal's files
    with Overlay = stand_in, Disk = OverlaidDisk {} {
      return serving.serve_from(database.open_in(folder), folder, port)
    }
  }

  serving.serve_from(store, folder, port)
}

// After a crash, the store opens even with no room to rewrite its journal. But it then refuses
// every change until there's room to copy the whole of it, old revisions and all. This fails
// instead, since a stand-in needs room for just one rewrite.
fn open_writable(folder: Path) -> saved_state.OpenStore<State> {
  var store = database.open_in(folder)
  with saved_state.Store = edit store {
    // A change that's rolled back writes nothing, so a full disk alone is no reason to refuse it.
    // If it's refused as full, the store must be refusing them all.
    database.change(rules.no_caller(), (_, tx) => tx.rollback()) catch e {
      if e.cause is :full { fail e }
    }
  }

  store
}

// Opens the store with its writes kept in memory, and returns the journal that results.
fn rehearse(folder: Path) -> StandIn {
  var rehearsal = Rehearsal(folder)

  // allow(bypassed-provider): the store never removes the journal's files
  with Overlay = edit rehearsal, Disk = OverlaidDisk {} {
    // A new line is sometimes left as after a crash, and opening again clears that up.
    for _ in 0..2 { _ = database.open_in(folder) }
  }

  StandIn(folder, rehearsal)
}
