// The file that the remaining book goes to. It's never allowed to take the place of a record.
import io
import ./record
import ./sheet

pub data IsRecord {}

// Only a regular file is read, since reading a pipe or a device could wait, or use up its data.
pub fn is_record(path: Path) -> Bool {
  if io.stat(path)?.kind != :file { return false }

  var start = List<u8>()
  file = io.open(path)
  while start.size < file.size() and sheet.end_of_first_row(start) is none {
    start = file.read_exact(0, min(2 * start.size + 4096, file.size())) else break
  }

  record.has_header(start)
}

// A larger file isn't worth the memory that it takes to update it.
const largest_to_update = 1 << 28

pub fn save(path: Path, text: Str) {
  claim before io.save(_, _) { last is_record returned false }

  // A record may be begun even while the book is written and synced. Then an update looks again.
  io.update(path, largest_to_update, found => {
    if record.has_header(found else []) { fail IsRecord {} }
    copy text.bytes
  }) catch io.Error { reason: :invalid | :too_large, .. } {
    // That's a very large file, or a device.
    if is_record(path) { fail IsRecord {} }
    io.save(path, text)
  }
}
