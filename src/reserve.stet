// The reserve is a file in the data folder that holds nothing but room, so that nothing else can
// take it. src/room.stet decides how much.
import io

pub port Reserve {
  available() -> Int?       // the bytes that it holds, together with those that are free
  hold(bytes: Int) -> Bool  // Makes it hold that many, and returns false if it can't.
}

const file_name = "reserve"

// The lock shows a second server that the reserve is in use.
pub type ReserveFile { folder: io.Folder, _lock: io.Lock? }

pub fn ReserveFile.new(path: Path) -> ReserveFile {
  folder = io.Folder.open_to_edit(path)
  lock = some(folder.lock(wait: 1s)) catch _ { none }
  ReserveFile { folder, _lock: lock }
}

// Frees what the last run held, unless that server is still running.
pub fn release_leftover(path: Path) {
  {
    folder = io.Folder.open_to_edit(path)
    _lock = folder.lock(wait: 0s)
    folder.open_to_write(file_name, create: false).resize(0)
  } catch e {
    if e.reason is not :missing | :busy { Log.line("can't release the last run's reserve: {e}") }
  }
}

fn ReserveFile.open(self) -> io.File { @folder.open_to_write(file_name, durable: false) }

pub ReserveFile is Reserve {
  fn available(self) -> Int? {
    some(available_to(@open())) catch e {
      Log.line("can't tell how much room the disk has: {e}")
      none
    }
  }

  fn hold(self, bytes: Int) -> Bool {
    resize(@open(), bytes) catch e {
      Log.line("can't reserve room on the disk: {e}")
      return false
    }

    true
  }
}

fn available_to(file: io.File) -> Int {
  match Disk.free_space(file.handle) {
    :ok(free) => file.size() + free
    :failed(:unsupported) => Int.max_value()
    :failed(reason) => fail file.error(reason)
  }
}

const chunk = 16 << 10

// It's never synced, since each run makes its own.
fn resize(file: io.File, bytes: Int) {
  size = file.size()
  if bytes < size { file.resize(bytes) }
  if bytes <= size { return }
  match Disk.reserve(file.handle, size, bytes - size) {
    :done => {}

    // A file system for flash often can't, and would compress zeros to nothing.
    :failed(:unsupported) => {
      for at in size..bytes by chunk { file.write_at(at, Random.bytes(min(chunk, bytes - at))) }
    }
    :failed(reason) => fail file.error(reason)
  }
}
