// Guards and saves the file that `--out` names. No other module writes a file.
import cli
import file_changes { Writer, save_by_writer }
import io

pub type OutIsInput {}

// Fails if `out` can't be saved, or is the file that the baskets or the table come from.
pub fn refuse_bad_out(out: cli.File, baskets: cli.FileOrDash, table: cli.File?) {
  refuse_unsavable(out)
  refuse_to_overwrite(source_of(baskets), out)
  refuse_to_overwrite(table?.path(), out)
}

// Returns the file that the baskets come from, which for `-` may be behind standard input. A socket
// or a terminal there can be written to as well, and loses nothing.
fn source_of(file: cli.FileOrDash) -> Path? {
  if file.path() is some(named) { return named }
  stdin: Path = "/dev/stdin"
  if io.stat(stdin)?.kind == :file { stdin } else { none }
}

fn refuse_to_overwrite(input: Path?, out: cli.File) {
  if input is some(path) and io.is_same_file(path, out.path()) { fail OutIsInput {} }
}

type Abandoned {}

// Fails as a save would, but leaves the files as they were. It starts a real save, and abandons it.
pub fn refuse_unsavable(out: cli.File) {
  claim before io.save(_, bytes) { bytes.is_empty() }

  io.save_with(out.path(), _ => fail Abandoned {}) catch e {
    match e {
      Abandoned(_) => {}
      io.Error { reason: :invalid, .. } => try_saving_nothing(out)
      io.Error { reason, .. } => fail io.error(out.path(), reason)
    }
  }
}

// A path in /dev or /sys is written in place, so its save can't be abandoned. Saving nothing is as
// good a test where there's nothing to lose: a missing file, a folder or the pipe of `>(command)`.
fn try_saving_nothing(out: cli.File) {
  claim before io.remove(_, _) { io.exists returned false }

  (name, kind) = (out.text(), io.stat(out.path())?.kind)
  if not io.exists(out.path()) {
    io.save(out.path(), [])
    io.remove(out.path())
  } else if kind == :folder
      or name.ends_with("/")
      or kind == :pipe and name.starts_with("/dev/fd/") {
    io.save(out.path(), [])
  }
}

// The report goes to standard error if it would otherwise end up inside the saved file. Its reader
// may stop early, as `head` does.
fn print_report(out: cli.File, summary: Str) {
  if io.is_same_file(out.path(), "/dev/stdout") { return io.print_error(summary.trim_end()) }
  io.write_stdout(summary) catch io.Error { reason: :closed, .. } {}
}

// The file takes its place last of all, so a run that fails leaves the old one. A device has no
// old one, and is written in place.
pub fn save_and_report(out: cli.File, bytes: [u8], summary: Str, is_quiet: Bool) {
  claim never uses files except [files.read, save_by_writer, Writer.add, Writer.sync, io.save]
  claim before io.save(_, saved) { saved == bytes }
  claim before Writer.add(_, added) { added == bytes }
  claim if succeeds {
    io.save returned _ or save_by_writer returned _ and Writer.add.calls.size == 1
  }

  save_by_writer(out.path(), (edit writer) => {
    writer.add(bytes)
    writer.sync()
    if not is_quiet { print_report(out, summary) }
  }) catch io.Error { reason: :invalid, .. } {
    io.save(out.path(), bytes)
    if not is_quiet { print_report(out, summary) }
  }
}
