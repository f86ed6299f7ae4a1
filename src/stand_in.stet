// The two overlays that src/startup.stet uses if the disk refuses the store's first writes.
//
// A Rehearsal keeps those writes in memory. The journal that results then stands in for the one on
// the disk, and takes no more lines. That lasts until there's room to rewrite it.
//
// This relies on how the store rewrites its journal, which is in one of two files. It empties the
// spare one, fills and syncs it, and only then blanks the header of the old one and empties that.
// Those are the only changes to the journal that reach the disk, so at every moment it has either
// the old journal or a whole new one.
import io
import system { FsError, Stat }
import ./image { Image }
import ./overlay { Handling, Overlay }

table JournalFile | file_name: Str {
  first           | "state.0"
  second          | "state.1"
}

fn JournalFile.other(self) -> JournalFile {
  if self is :first { :second } else { :first }
}

fn JournalFile.open_in(self, folder: Path) -> io.File { io.open("{folder}/{@file_name}") }

// A header has the journal's generation, so it's never the same again once it has changed.
const header_size = 64

// ## The rehearsal

// It keeps all changes to the journal's two files, and refuses a write to any other.
pub type Rehearsal {
  stats: Map<JournalFile, Stat>,
  images: Map<JournalFile, Image>,
  first_emptied: JournalFile? = none,
  last_extended: JournalFile = :first,  // This one's image has the journal.
}

// Call this while the store is closed.
pub fn Rehearsal.new(folder: Path) -> Rehearsal {
  stats = Map.of(JournalFile.all, file => (file, file.open_in(folder).stat()))
  Rehearsal { stats, images: Map.of(JournalFile.all, file => (file, Image(stats[file].size))) }
}

fn Rehearsal.find(self, file: Stat) -> JournalFile? {
  JournalFile.all.first_where(own => @stats[own].is_same_file(file))
}

// Returns the file that has the journal on the disk. A rewrite begins by emptying the other one,
// and without a rewrite, the store can only have added to this one.
fn Rehearsal.old_journal(self) -> JournalFile { @first_emptied?.other() else @last_extended }

pub Rehearsal is Overlay {
  fn size(self, file: Stat) -> Int? { @images[try @find(file)].size }

  fn read_over(self, file: Stat, at: Int, edit into: [u8]) -> Int? {
    @images[try @find(file)].read_over(at, edit into)
  }

  fn write(edit self, file: Stat, at: Int, bytes: [u8]) -> Handling {
    own = @find(file) else fail FsError.full
    @images[own].write(at, bytes)
    if at >= header_size { @last_extended = own }
    :absorbed
  }

  fn resize(edit self, file: Stat, size: Int) -> Handling {
    own = @find(file) else return :left_to_disk
    @images[own].resize(size)
    if size == 0 and @first_emptied is none { @first_emptied = own }
    :absorbed
  }

  fn is_full(self) -> Bool { true }
}

// ## The stand-in

pub type StandIn {
  journal: Image,
  old_file: io.File,
  old_header: List<u8>,
  old_stat: Stat,
  spare_stat: Stat,
}

pub fn StandIn.new(folder: Path, take rehearsal: Rehearsal) -> StandIn {
  old_journal = rehearsal.old_journal()
  (old_stat, spare_stat) = (rehearsal.stats[old_journal], rehearsal.stats[old_journal.other()])
  if old_stat.size <= header_size { fail FsError.missing }  // The disk has no journal yet.
  old_file = old_journal.open_in(folder)
  old_header = header_of(old_file)
  journal = rehearsal.images.swap_remove(rehearsal.last_extended) else panic("each file has one")
  StandIn { journal, old_file, old_header, old_stat, spare_stat }
}

fn header_of(file: io.File) -> List<u8> { file.handle.read_exact(0, header_size) else [] }

// The running store can't call a provider that changes, so this asks the disk.
fn StandIn.is_needed(self) -> Bool { header_of(@old_file) == @old_header }

fn StandIn.covers(self, file: Stat) -> Bool { file.is_same_file(@old_stat) and @is_needed() }

pub StandIn is Overlay {
  fn size(self, file: Stat) -> Int? {
    if @covers(file) { @journal.size } else { none }
  }

  fn read_over(self, file: Stat, at: Int, edit into: [u8]) -> Int? {
    if @covers(file) { @journal.read_over(at, edit into) } else { none }
  }

  // The store's other files are refused too. They'd describe a journal that the disk doesn't have.
  fn write(self, file: Stat, at: Int, _bytes: [u8]) -> Handling {
    is_rewrite = file.is_same_file(@spare_stat) or (file.is_same_file(@old_stat) and at == 0)
    if not is_rewrite and @is_needed() { fail FsError.full }
    :left_to_disk
  }

  // Short of emptying it, the store only pads the journal or cuts off a line that was refused.
  fn resize(self, file: Stat, size: Int) -> Handling {
    if size > 0 and @covers(file) { :absorbed } else { :left_to_disk }
  }

  // So a commit or a trial asks for a rewrite first.
  fn is_full(self) -> Bool { @is_needed() }
}
