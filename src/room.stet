// Works out how much of the disk a save needs, and keeps some back for what has to follow it.
//
// The store has a reserve too, but only if 21 MB is free.
import io
import ./tree { Tree }

// Returns the most bytes that the store takes for a tree, whatever its names and addresses.
pub fn bytes_for(tree: Tree) -> Int {
  47 * tree.interfaces.size + 58 * tree.pools.size + 46 * tree.routes.size
}

// For what's written beside the trees, and for the rest of the disk's last block.
const margin = 16 << 10

// What a state needs, in bytes.
pub data Needs {
  whole: Int,   // to write all of it, as a save may
  ending: Int,  // to save the end of its trial
}

// The arguments are the sizes of the trees that the state holds.
pub fn Needs.settled(confirmed: Int, kept: Int) -> Needs {
  Needs { whole: confirmed + kept + margin, ending: margin }
}

// The router and the kept attempt each hold both trees, and the trial's end writes one of them.
pub fn Needs.on_trial(confirmed: Int, tried: Int) -> Needs {
  Needs { whole: 2 * (confirmed + tried) + margin, ending: max(confirmed, tried) + margin }
}

// Makes room to save a state. Returns false unless there's also room to end its trial.
pub fn prepare_to_save(needs: Needs) -> Bool {
  has(needs.whole + needs.ending) and leave_free(needs.whole, at_most: needs.ending)
}

// Frees the room that was kept for a trial's end.
pub fn prepare_to_end() { _ = Reserve.hold(0) }

// Holds what a saved state needs, as far as there's room.
pub fn keep(saved: Needs) { _ = leave_free(0, at_most: saved.ending) }

fn has(bytes: Int) -> Bool {
  Reserve.available() is some(available) and available >= bytes
}

// Leaves `bytes` free, and holds up to `at_most` of the rest, which the store might otherwise fill
// with padding. Returns false if the disk refuses.
fn leave_free(bytes: Int, at_most: Int) -> Bool {
  available = Reserve.available() else return false
  Reserve.hold(min(max(available - bytes, 0), at_most))
}

// ## The reserve

// A file in the data folder that holds nothing but room.
pub port Reserve {
  available() -> Int?       // the bytes that it holds, together with those that are free
  hold(bytes: Int) -> Bool  // Makes it hold that many, and returns false if it can't.
}

const file_name = "reserve"

pub type ReserveFile { folder: io.Folder }

pub fn ReserveFile.new(path: Path) -> ReserveFile {
  ReserveFile { folder: io.Folder.open_to_edit(path) }
}

fn ReserveFile.open(self) -> io.File { @folder.open_to_write(file_name, durable: false) }

pub ReserveFile is Reserve {
  fn available(self) -> Int? {
    some(available_to(@open())) catch e {
      Log.line("can't tell how much room the disk has: {e}")
      none
    }
  }

  fn hold(self, bytes: Int) -> Bool {
    resize(@open(), bytes) catch e {
      Log.line("can't reserve room on the disk: {e}")
      return false
    }

    true
  }
}

fn available_to(file: io.File) -> Int {
  match Disk.free_space(file.handle) {
    :ok(free) => file.size() + free
    :failed(:unsupported) => Int.max_value()
    :failed(reason) => fail file.error(reason)
  }
}

// It's never synced, since a restart ends the trial that it's for.
fn resize(file: io.File, bytes: Int) {
  size = file.size()
  if bytes < size { file.resize(bytes) }
  if bytes <= size { return }
  match Disk.reserve(file.handle, size, bytes - size) {
    :done => {}

    // A file system for flash often can't, and would compress zeros to nothing.
    :failed(:unsupported) => {
      for at in size..bytes by margin { file.write_at(at, Random.bytes(min(margin, bytes - at))) }
    }
    :failed(reason) => fail file.error(reason)
  }
}
