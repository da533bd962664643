// What a command reads: a file that's named, or standard input.
import io

pub type Input {
  pub readonly path: Path,
  file: io.File?,  // none if standard input can only be read in order
  pub readonly opened_as: io.Stat?,
}

// A grid is packed, and an archive is read.
pub type Use = packed | read

pub data Changed { name: Text, while_being: Use }

pub Changed is Shown {
  fn text(self) -> LogLine {
    "{quoted_line(@name)}: it changed while it was being {@while_being.name}"
  }
}

// No path means standard input.
pub fn Input.open(path: Path?) -> Input {
  file: io.File? = if path is some(name) { io.open(name) } else { io.open_stdin() }
  var input = Input { path: path else "/dev/stdin", file, opened_as: none }
  input.opened_as = input.stat()
  input
}

// Standard input may be a file even though it can't be opened as one, as when it's partly read.
fn Input.stat(self) -> io.Stat? { @file?.stat() else io.stat("/dev/stdin") }

// Call this only once. The reader works for as long as the Input is kept.
pub fn Input.reader(self) -> io.Reader { @file?.reader() else io.stdin() }

// Fails if this is a regular file, and its size or time has changed since it was opened.
pub fn Input.expect_unchanged(self, while_being: Use) {
  if @opened_as is some(first) and first.kind is :file and @stat() != first {
    fail Changed { name: "{@path}", while_being }
  }
}

// Runs some work that reads this archive. One that's written over meanwhile can seem busy or
// damaged, or to have the wrong base. So if the work fails and the file has changed, this fails
// with the change instead.
pub fn Input.blame_any_change<T, E>(self, work: fn() -> T fails E) -> T {
  work() catch failure {
    @expect_unchanged(:read)
    fail failure
  }
}
