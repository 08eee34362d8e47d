// Reads a log's bytes, and tells whether saving to some path would destroy them.
import cli
import io

// Where a log came from.
type Source =
  | file(io.Stat)     // a regular file that was named, even by /dev/stdin
  | stream(io.Stat?)  // `-`, a pipe or a device, with what it leads to if that can be told

pub type LogInput { pub readonly contents: List<u8>, source: Source }

pub fn read(name: cli.FileOrDash) -> LogInput {
  path = name.path() else return read_standard_input()
  contents = io.reader(path).read_all()
  source: Source = match io.stat(path) {
    some(stat) if stat.kind == :file => :file(stat)
    other => :stream(other)
  }

  LogInput { contents, source }
}

fn read_standard_input() -> LogInput {
  if io.open_stdin() is some(redirected) {
    LogInput { contents: redirected.read_all(), source: :stream(redirected.stat()) }
  } else {
    LogInput { contents: io.read_stdin(), source: :stream(none) }
  }
}

// A stream can hide which file the log came from, and a script may have read that file's first
// lines. So any regular file that ends with a streamed log counts as the log's own.
pub fn LogInput.would_be_overwritten_by(self, out: Path) -> Bool {
  existing = io.stat(out) else return false
  match @source {
    :file(own) | :stream(some(own)) if existing.is_same_file(own) => true
    :file(_) => false
    :stream(_) => existing.kind == :file and file_ends_with(out, existing.size, @contents)
  }
}

fn file_ends_with(path: Path, file_size: Int, ending: [u8]) -> Bool {
  file_size >= ending.size
    and io.open(path).read_exact(file_size - ending.size, ending.size) is some(found)
    and found == ending
}
