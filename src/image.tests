type Offset = Int where 0 <= it <= 40
type Change = write(at: Offset, bytes: List<u8>) | resize(Offset)

test "an image reads like a file that had the same changes" (
  on_disk: List<u8>,
  changes: List<Change>,
  at: Offset,
  count: Offset,
) {
  var image = Image(on_disk.size), file = copy on_disk
  for change in changes {
    match change {
      :write(start, bytes) => {
        image.write(start, bytes)
        file.grow_to(start + bytes.size, 0)
        file[start..start + bytes.size].copy_from(bytes)
      }
      :resize(size) => {
        image.resize(size)
        file.truncate(size)
        file.grow_to(size, 0)
      }
    }
  }

  var into = List.filled_by(count, i => on_disk.get(at + i) else u8(0xff))
  found = image.read_over(at, edit into)
  expect image.size == file.size
  expect into[..found] == file[min(at, file.size)..].first_items(count)
}
