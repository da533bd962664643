// What a command reads: a file that's named, or standard input.
import io

pub type Input {
  file: io.File?,  // none if standard input can only be read in order
  opened_as: io.Stat?,
}

// No path means standard input.
pub fn Input.open(path: Path?) -> Input {
  file: io.File? = if path is some(name) { io.open(name) } else { io.open_stdin() }
  Input { opened_as: file?.stat(), file }
}

// Call this only once. The reader works for as long as the Input is kept.
pub fn Input.reader(self) -> io.Reader { @file?.reader() else io.stdin() }

pub fn Input.is_at(self, path: Path) -> Bool {
  @opened_as is some(input) and io.stat(path) is some(other) and input.is_same_file(other)
}

// Fails if this is a regular file, and its size or time has changed since it was opened.
pub fn Input.expect_unchanged(self) {
  (some(file), some(first)) = (@file, @opened_as) else return
  if first.kind is :file and file.stat() != first { fail file.error(:changed) }
}
