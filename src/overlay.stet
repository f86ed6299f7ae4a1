// A disk on which some files aren't what they seem, for src/stand_in.stet to show to the store.
import system { Disk, FsError, OpenFile, Stat }

// Who carries out a change to a file. An overlay that refuses it fails instead.
pub type Handling = absorbed | left_to_disk

// The first four act as an Image's methods do. `size` and `read_over` return none to leave the call
// to the disk.
pub port Overlay {
  size(file: Stat) readonly -> Int? fails FsError
  read_over(file: Stat, at: Int, edit into: [u8]) readonly -> Int? fails FsError
  write(file: Stat, at: Int, bytes: [u8]) -> Handling fails FsError
  resize(file: Stat, size: Int) -> Handling fails FsError
  is_full() readonly -> Bool fails FsError  // Whether to say that the disk has no room.
}

pub data OverlaidDisk {}

fn stat(file: OpenFile) -> Stat {
  match Disk.stat_file(file) {
    :ok(found) => found
    :failed(reason) => fail reason
  }
}

pub OverlaidDisk is Disk {
  forward open, open_like, open_to_change, open_above, save_target, draft, draft_in_turn, draft_like
  forward create_to_replace, publish, copy_range, sync, sync_yielding, reserve, lock, is_locked
  forward sync_parent, unlink, keep_open, close, real_path, stat_file

  fn size(self, f: OpenFile) -> Disk.size {
    size = Overlay.size(stat(f)) catch e { return :failed(e) }
    :ok(size else return Disk.size(f))
  }

  fn read_at(self, f: OpenFile, at: Int, edit into: [u8]) -> Disk.read_at {
    answer = Disk.read_at(f, at, edit into)
    if answer is not :ok(_) { return answer }
    count = Overlay.read_over(stat(f), at, edit into) catch e { return :failed(e) }
    :ok(count else return answer)
  }

  fn read_at_yielding(self, f: OpenFile, at: Int, edit into: [u8]) -> Disk.read_at_yielding {
    match @read_at(f, at, edit into) {
      :ok(count) => :ok(count)
      :failed(reason) => :failed(reason)
    }
  }

  fn write_at(self, f: OpenFile, at: Int, data: [u8]) -> Disk.write_at {
    handling = Overlay.write(stat(f), at, data) catch e { return :failed(e) }
    if handling is :absorbed { :done } else { Disk.write_at(f, at, data) }
  }

  fn resize(self, f: OpenFile, size: Int) -> Disk.resize {
    handling = Overlay.resize(stat(f), size) catch e { return :failed(e) }
    if handling is :absorbed { :done } else { Disk.resize(f, size) }
  }

  fn truncate_and_reopen(self, f: OpenFile, size: Int) -> Disk.truncate_and_reopen {
    handling = Overlay.resize(stat(f), size) catch e { return :failed(e) }
    size_on_disk = (if handling is :absorbed { f.size() } else { size }) catch e {
      return :failed(e)
    }

    Disk.truncate_and_reopen(f, size_on_disk)
  }

  fn free_space(self, f: OpenFile) -> Disk.free_space {
    is_full = Overlay.is_full() catch e { return :failed(e) }
    if is_full { :ok(0) } else { Disk.free_space(f) }
  }
}
