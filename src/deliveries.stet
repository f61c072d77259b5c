// Reads the table that `save` or `correct` is given, unless it's blank or still being written.
import io
import system

pub table Unfit  | message: Str {
  empty_table    | "the table is empty, without even a header"
  still_arriving | "another program is still writing the table"
}

pub fn read(file: Path) -> List<u8> {
  source = io.open(file)

  // A pipe can only be read once, and ends when its writer does.
  contents = if source.stat().kind == :file {
    read_finished(source, file)
  } else {
    source.read_all()
  }

  if contents.trim().is_empty() { fail Unfit.empty_table }
  contents
}

// Returns what the file held at a moment when nobody was writing it. Its size and time miss a write
// that comes within a tick of the disk's clock, or puts the time back, so it's also read twice.
fn read_finished(source: io.File, file: Path) -> List<u8> {
  source.fail_if_changed(() => {
    if is_being_written(file) { fail Unfit.still_arriving }
    contents = source.read_all()
    if is_being_written(file) or source.read_all() != contents { fail Unfit.still_arriving }
    contents
  }) catch io.Error { reason: :changed, .. } {
    fail Unfit.still_arriving
  }
}

// There's no answer for a link, so this asks by the file's real name. A pipe has none, and the one
// behind standard input is outside this program's limits.
fn is_being_written(file: Path) -> Bool {
  if file.display() is "/dev/stdin" | "/dev/fd/0" { return false }
  real = io.real_path(file) catch io.Error { reason: :missing, .. } { return false }
  io.is_open_for_writing(system.any_path(real)) == true
}
