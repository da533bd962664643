import system { FakeDisk, FakeEnv }
import ./ascii_grid

with Fs, Disk, FileInfo, FileControl = FakeDisk.new(), Env = FakeEnv.new()

// Returns whether packing succeeded, and all that it wrote either way, as a pipe would get it.
fn pack_to_pipe(grid: Grid, is_text: Bool) -> (Bool, List<u8>) {
  input = io.reader("grid")
  var source = if is_text {
    grid_file.open_text(input) catch ascii_grid.BadHeader(_) { return (false, []) }
  } else {
    grid_file.open_raw(input, grid)
  }

  var written = List<u8>()
  _ = pack(edit source, bytes => written.extend(bytes)) catch grid_file.BadGrid(_) {
    return (false, written)
  }

  (true, written)
}

fn passes_check(bytes: [u8]) -> Bool {
  Fs.files["archive"] = copy bytes
  var source = archive.open(io.reader("archive")) catch archive.Damaged(_) { return false }
  check(edit source) catch archive.Damaged(_) { return false }
  true
}

table Shape | columns: Int | rows: Int {
  one_cell  | 1            | 1
  one_tile  | 3            | 2
  two_tiles | 257          | 1
  two_bands | 1            | 257
}

// The file of a grid loses its last `cut` bytes, and then has `extra` added.
test "what's written passes its check only if the grid was accepted" (cut: u8, extra: List<u8>) {
  (shape, is_text) = (each(Shape.all), each(false, true))
  grid = Grid { columns: shape.columns, rows: shape.rows, no_data: none }
  cells = List.filled_by(grid.cell_count(), at => i32(at * 37 % 1000))
  header = if is_text { "ncols {grid.columns}\nnrows {grid.rows}\n" } else { "" }
  var writer = grid_file.Writer(Grid { ..grid, header: copy header.bytes })
  body = writer.write(cells)
  Fs.files["grid"] = concat([header, body[..max(body.size - cut, 0)], extra])

  (is_accepted, written) = pack_to_pipe(grid, is_text)
  expect passes_check(written) == is_accepted
}
