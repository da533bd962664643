// What a command's output may replace. Throughout, no path means standard output.
import file_details
import io
import ./input { Input }

pub type BadOutput = is_input | is_base | occupied(name: Text)

pub BadOutput is Shown {
  fn text(self) -> LogLine {
    match self {
      :is_input => "the output would replace the input"
      :is_base => "the output would replace a base"
      :occupied(name) => "{quoted_line(name)}: it isn't empty. To replace it, give --force"
    }
  }
}

// Fails if the output would replace the input, a base, or without `force` any file that isn't
// empty. That's tested last, so that --force is only suggested where it would help.
pub fn expect_harmless(output: Path?, input: Input, bases: [Path], force: Bool) {
  if would_write_to(output, input.opened_as) { fail BadOutput.is_input }
  if bases.any(base => would_write_to(output, stat_of_base(base))) { fail BadOutput.is_base }
  if not force and output is some(path) and is_occupied(path) { fail BadOutput.occupied("{path}") }
}

// Whether the output is the very file that's read. A terminal or a socket can be both without harm,
// since what's written to one doesn't touch what's read from it.
fn would_write_to(output: Path?, source: io.Stat?) -> Bool {
  file = source else return false
  if file.kind is :char_device | :socket { return false }
  io.stat(output else "/dev/stdout") is some(other) and file.is_same_file(other)
}

// This doesn't open the base, since one that isn't needed is ignored, even if it's out of reach.
fn stat_of_base(base: Path) -> io.Stat? {
  io.stat(base) catch io.Error { reason: :denied | :invalid, .. } { none }
}

// Whether saving to this path would replace a file that has anything in it.
fn is_occupied(path: Path) -> Bool {
  found = io.stat(path) else return false
  found.kind is :file and found.size > 0 and not is_stream(path)
}

const stream_names: List<Text> = [
  "/dev/stdout", "/dev/fd/1", "/proc/self/fd/1", "/dev/stderr", "/dev/fd/2", "/proc/self/fd/2",
]

// A stream may lead to a file, as after `>> FILE`, but never replaces it. This goes by the name,
// since any other name for that same file would.
fn is_stream(path: Path) -> Bool {
  if stream_names.has(path.display()) { return true }
  io.stat_no_follow(path)?.kind == :link
    and stream_names.has(file_details.link_target(path).utf8_lossy())
}
