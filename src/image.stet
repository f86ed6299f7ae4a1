// A file whose changes are kept in memory, over what the disk has.

data Patch { at: Int, bytes: List<u8> }

// Its first `unchanged` bytes are the disk's and the rest are zeros, with the patches over both.
pub type Image { pub readonly size: Int, unchanged: Int, patches: List<Patch> = [] }

pub fn Image.new(size: Int) -> Image { Image { size, unchanged: size } }

pub fn Image.write(edit self, at: Int, bytes: [u8]) {
  @patches.push(Patch { at, bytes })
  @size = max(@size, at + bytes.size)
}

pub fn Image.resize(edit self, size: Int) {
  @size = size
  @unchanged = min(@unchanged, size)
  @patches.retain(patch => patch.at < size)
  for edit patch in @patches { patch.bytes.truncate(size - patch.at) }
}

// `into` has what the disk has from that offset on. This puts the image's bytes in its place, and
// returns how many there are.
pub fn Image.read_over(self, at: Int, edit into: [u8]) -> Int {
  count = (@size - at).clamp(0, into.size)
  into[(@unchanged - at).clamp(0, count)..count].fill(0)
  for patch in @patches {
    (from, to) = (max(patch.at, at), min(patch.at + patch.bytes.size, at + count))
    if from < to {
      into[from - at..to - at].copy_from(patch.bytes[from - patch.at..to - patch.at])
    }
  }

  count
}
