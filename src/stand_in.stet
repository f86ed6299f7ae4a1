// The two overlays that src/startup.stet uses if the disk refuses the store's first writes.
//
// A Rehearsal keeps those writes in memory. The journal that results then stands in for the one on
// the disk, and takes no more lines. That lasts until there's room to rewrite it.
//
// This relies on how the store rewrites its journal, which is in one of two files. It empties the
// spare one, fills and syncs it, and only then blanks the header of the old one and empties that.
// Those are the only changes to the journal that reach the disk, so at every moment it has either
// the old journal or a whole new one.
import io
import system { FsError, Stat }
import ./image { Image }
import ./overlay { Overlay }

const journal_names = ["state.0", "state.1"]

// A header has the journal's generation, so it's never the same again once it has changed.
const header_size = 64

pub type StandIn {
  journal: Image,
  old_file: io.File,
  old_header: List<u8>,
  old_stat: Stat,
  spare_stat: Stat,
}

pub fn StandIn.new(folder: Path, take rehearsal: Rehearsal) -> StandIn {
  files = rehearsal.files
  spare = rehearsal.first_emptied else (1 - rehearsal.last_extended)
  if files[1 - spare].size <= header_size { fail FsError.missing }  // The disk has no journal yet.
  old_file = io.open("{folder}/{journal_names[1 - spare]}")
  old_header = header_of(old_file)
  journal = rehearsal.images.swap_remove(rehearsal.last_extended)
  StandIn { journal, old_file, old_header, old_stat: files[1 - spare], spare_stat: files[spare] }
}

fn header_of(file: io.File) -> List<u8> { file.handle.read_exact(0, header_size) else [] }

// The running store can't call a provider that changes, so this asks the disk.
fn StandIn.is_needed(self) -> Bool { header_of(@old_file) == @old_header }

fn StandIn.covers(self, file: Stat) -> Bool { file.is_same_file(@old_stat) and @is_needed() }

pub StandIn is Overlay {
  fn size(self, file: Stat) -> Int? {
    if @covers(file) { @journal.size } else { none }
  }

  fn read_over(self, file: Stat, at: Int, edit into: [u8]) -> Int? {
    if @covers(file) { @journal.read_over(at, edit into) } else { none }
  }

  // The store's other files are refused too. They'd describe a journal that the disk doesn't have.
  fn write(self, file: Stat, at: Int, _bytes: [u8]) -> Bool {
    is_rewrite = file.is_same_file(@spare_stat) or (file.is_same_file(@old_stat) and at == 0)
    if not is_rewrite and @is_needed() { fail FsError.full }
    false
  }

  // Short of emptying it, the store only pads the journal or cuts off a line that was refused.
  fn resize(self, file: Stat, size: Int) -> Bool { size > 0 and @covers(file) }

  // So a commit or a trial asks for a rewrite first.
  fn is_full(self) -> Bool { @is_needed() }
}

// ## The rehearsal

// It keeps all changes to the journal's two files, and refuses a write to any other.
pub type Rehearsal {
  files: List<Stat>,
  images: List<Image>,
  first_emptied: Int? = none,  // That can't be the one that has the journal on the disk.
  last_extended: Int = 0,      // That one has the journal in memory.
}

// Call this while the store is closed.
pub fn Rehearsal.new(folder: Path) -> Rehearsal {
  files = journal_names.map(name => io.open("{folder}/{name}").stat())
  Rehearsal { files, images: files.map(file => Image(file.size)) }
}

fn Rehearsal.find(self, file: Stat) -> Int? { @files.find_where(own => own.is_same_file(file)) }

pub Rehearsal is Overlay {
  fn size(self, file: Stat) -> Int? { @images[try @find(file)].size }

  fn read_over(self, file: Stat, at: Int, edit into: [u8]) -> Int? {
    @images[try @find(file)].read_over(at, edit into)
  }

  fn write(edit self, file: Stat, at: Int, bytes: [u8]) -> Bool {
    index = @find(file) else fail FsError.full
    @images[index].write(at, bytes)
    if at >= header_size { @last_extended = index }
    true
  }

  fn resize(edit self, file: Stat, size: Int) -> Bool {
    index = @find(file) else return false
    @images[index].resize(size)
    if size == 0 and @first_emptied is none { @first_emptied = index }
    true
  }

  fn is_full(self) -> Bool { true }
}
