// Refuses a run whose outputs would write over one of its other files, or over any record.
import file_details
import io
import ./remaining_file

pub data Paths { book: Path, script: Path, record: Path?, remaining: Path? }

pub data Clash { message: Text }

// This changes no file.
pub fn check(paths: Paths) {
  if paths.record is some(path) {
    check_apart("--record", path, "the book", paths.book)
    check_apart("--record", path, "the script", paths.script)
  }

  if paths.remaining is some(path) {
    check_apart("--remaining", path, "the book", paths.book)
    check_apart("--remaining", path, "the script", paths.script)
    if paths.record is some(other) { check_apart("--remaining", path, "the record", other) }

    // A file that can't be read won't be replaced either, and trying to will say so.
    if remaining_file.is_record(path) catch _ { false } {
      fail Clash { message: "{path}: it's a record, which --remaining never replaces" }
    }
  }
}

// Two new names may turn out to be one file only once it exists, as on a disk that ignores case.
// If so, this removes the record that was just created.
pub fn check_new_record(paths: Paths) {
  (some(record), some(remaining)) = (paths.record, paths.remaining) else return
  if io.is_same_file(record, remaining) catch _ { false } {
    io.remove(record) catch e { fail Clash { message: e.unquoted() } }
    fail same_file("--remaining", remaining, "the record")
  }
}

fn check_apart(option: Str, output: Path, role: Str, other: Path) {
  is_same = is_same_place(output, other) catch e {
    // Nothing can be written at such a path, and trying to will say so.
    if e.reason is :denied | :invalid | :not_folder { return }
    fail Clash { message: e.unquoted() }
  }

  if is_same { fail same_file(option, output, role) }
}

fn same_file(option: Str, output: Path, role: Str) -> Clash {
  Clash { message: "{output}: {option} names {role}" }
}

fn is_same_place(first: Path, second: Path) -> Bool {
  if io.stat(second) is not none { return io.is_same_file(first, second) }

  // It doesn't exist yet, though a link may lead to where it will be.
  (a, b) = (file_details.resolve_link(first), file_details.resolve_link(second))
  io.is_within(a, b) and io.is_within(b, a)
}
