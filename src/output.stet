// What a command writes: a file that's named, or standard output.
import file_details
import io

pub data Occupied { name: Text }

// Fails if saving to `output` would replace a file that has anything in it. No path means standard
// output.
pub fn expect_vacant(output: Path?) {
  path = output else return
  found = io.stat(path) else return
  if found.kind is :file and found.size > 0 and not is_stream(path) {
    fail Occupied { name: "{path}" }
  }
}

const stream_names: List<Text> = [
  "/dev/stdout", "/dev/fd/1", "/proc/self/fd/1", "/dev/stderr", "/dev/fd/2", "/proc/self/fd/2",
]

// A stream may lead to a file, as after `>> FILE`, but never replaces it. This goes by the name,
// since any other name for that same file would.
fn is_stream(path: Path) -> Bool {
  if stream_names.has(path.display()) { return true }
  io.stat_no_follow(path)?.kind == :link
    and stream_names.has(file_details.link_target(path).utf8_lossy())
}
