// Works out how much of the disk a save needs, and keeps some back for what has to follow it.
//
// The store has a reserve too, but only if 21 MB is free. And it rewrites its journal only every
// few megabytes, by when a small disk has no room left for the copy.
import io
import ./tree { Tree }

// Returns the most bytes that the store takes for a tree, whatever its names and addresses.
pub fn bytes_for(tree: Tree) -> Int {
  47 * tree.interfaces.size + 58 * tree.pools.size + 46 * tree.routes.size
}

// For what's written beside the trees, and for the rest of the disk's last block.
const margin = 16 << 10

// What a state needs, in bytes.
pub data Needs {
  whole: Int,   // to write all of it, as a save may and a rewrite of the journal does
  ending: Int,  // to save the end of its trial
}

// The arguments are the sizes of the trees that the state holds.
pub fn Needs.settled(confirmed: Int, kept: Int) -> Needs {
  Needs { whole: confirmed + kept + margin, ending: margin }
}

// The router and the kept attempt each hold both trees, and the trial's end writes one of them.
pub fn Needs.on_trial(confirmed: Int, tried: Int) -> Needs {
  Needs { whole: 2 * (confirmed + tried) + margin, ending: max(confirmed, tried) + margin }
}

// Makes room to save a state in place of `saved`. Returns false unless there's also room to end its
// trial and rewrite the journal, and then to do it all again.
pub fn prepare_to_save(needs: Needs, saved: Needs) -> Bool {
  growth = max(needs.whole - saved.whole, 0)
  has(2 * needs.whole + needs.ending + growth)
    and leave_free(needs.whole, at_most: needs.ending + max(needs.whole, saved.whole))
}

// Frees the room that was kept for a trial's end.
pub fn prepare_to_end(saved: Needs) { _ = leave_free(saved.ending, at_most: saved.whole) }

// Holds what a saved state needs, as far as there's room.
pub fn keep(saved: Needs) {
  // The store also rewrites its journal unasked, and if it finds no room, it holds up the server
  // every minute to try again. So a rewrite's room is only held if as much again is left.
  rewrite = if has(saved.ending + 2 * saved.whole) { saved.whole } else { 0 }
  _ = leave_free(0, at_most: saved.ending + rewrite)
}

fn has(bytes: Int) -> Bool {
  Reserve.available() is some(available) and available >= bytes
}

// Leaves `bytes` free, and holds up to `at_most` of the rest, which the store might otherwise fill
// with padding. Returns false if the disk refuses.
fn leave_free(bytes: Int, at_most: Int) -> Bool {
  available = Reserve.available() else return false
  Reserve.hold(min(max(available - bytes, 0), at_most))
}

// ## The reserve

// A file in the data folder that holds nothing but room.
pub port Reserve {
  available() -> Int?       // the bytes that it holds, together with those that are free
  hold(bytes: Int) -> Bool  // Makes it hold that many, and returns false if it can't.
}

const file_name = "reserve"

// The lock shows a second server that the reserve is in use.
pub type ReserveFile { folder: io.Folder, _lock: io.Lock? }

pub fn ReserveFile.new(path: Path) -> ReserveFile {
  folder = io.Folder.open_to_edit(path)
  lock = some(folder.lock(wait: 1s)) catch _ { none }
  ReserveFile { folder, _lock: lock }
}

// Call this before the store opens. After a crash it needs room for a rewrite just then, or else
// it saves nothing until it has room to copy its whole journal.
pub fn release_leftover(path: Path) {
  {
    folder = io.Folder.open_to_edit(path)
    _lock = folder.lock(wait: 0s)
    folder.open_to_write(file_name, create: false).resize(0)
  } catch e {
    if e.reason is not :missing | :busy { Log.line("can't release the last run's reserve: {e}") }
  }
}

fn ReserveFile.open(self) -> io.File { @folder.open_to_write(file_name, durable: false) }

pub ReserveFile is Reserve {
  fn available(self) -> Int? {
    some(available_to(@open())) catch e {
      Log.line("can't tell how much room the disk has: {e}")
      none
    }
  }

  fn hold(self, bytes: Int) -> Bool {
    resize(@open(), bytes) catch e {
      Log.line("can't reserve room on the disk: {e}")
      return false
    }

    true
  }
}

fn available_to(file: io.File) -> Int {
  match Disk.free_space(file.handle) {
    :ok(free) => file.size() + free
    :failed(:unsupported) => Int.max_value()
    :failed(reason) => fail file.error(reason)
  }
}

// It's never synced, since each run makes its own.
fn resize(file: io.File, bytes: Int) {
  size = file.size()
  if bytes < size { file.resize(bytes) }
  if bytes <= size { return }
  match Disk.reserve(file.handle, size, bytes - size) {
    :done => {}

    // A file system for flash often can't, and would compress zeros to nothing.
    :failed(:unsupported) => {
      for at in size..bytes by margin { file.write_at(at, Random.bytes(min(margin, bytes - at))) }
    }
    :failed(reason) => fail file.error(reason)
  }
}
