import system { FakeDisk, FakeEnv }
import unix
import ./input { Input }
import ./renumbering
import ./terrain { Landscape, hole }

with Fs, Disk, FileInfo, FileControl = FakeDisk.new(), Env = FakeEnv.new()
with Process = unix.FakeProcess.new()

// Returns whether packing succeeded, and all that it wrote either way, as a pipe would get it.
fn pack_to_pipe(grid: Grid, is_text: Bool) -> (Bool, List<u8>) {
  input = io.reader("grid")
  var source = if is_text {
    grid_file.open_text(input) catch ascii_grid.BadHeader(_) { return (false, []) }
  } else {
    grid_file.open_raw(input, grid)
  }

  var written = List<u8>()
  var base: Base? = none
  _ = pack(edit source, edit base, bytes => written.extend(bytes)) catch grid_file.BadGrid(_) {
    return (false, written)
  }

  (true, written)
}

fn passes_check(bytes: [u8]) -> Bool {
  Fs.files["archive"] = copy bytes
  var source = Chain.open(Input.open("archive"), []) catch archive.Damaged(_) { return false }
  check(edit source) catch archive.Damaged(_) { return false }
  true
}

table Shape | columns: Int | rows: Int {
  one_cell  | 1            | 1
  one_tile  | 3            | 2
  two_tiles | 257          | 1
  two_bands | 1            | 257
}

// The file of a grid loses its last `cut` bytes, and then has `extra` added.
test "what's written passes its check only if the grid was accepted" (cut: u8, extra: List<u8>) {
  (shape, is_text) = (each(Shape.all), each(false, true))
  grid = Grid { columns: shape.columns, rows: shape.rows, no_data: none }
  cells = List.filled_by(grid.cell_count(), at => i32(at * 37 % 1000))
  header = if is_text { "ncols {grid.columns}\nnrows {grid.rows}\n" } else { "" }
  var writer = grid_file.Writer(Grid { ..grid, header: copy header.bytes })
  body = writer.write(cells)
  Fs.files["grid"] = concat([header, body[..max(body.size - cut, 0)], extra])

  (is_accepted, written) = pack_to_pipe(grid, is_text)
  expect passes_check(written) == is_accepted
}

fn text_of(columns: Int, rows: Int, no_data: Str, word_at: fn(Int) -> Text) -> List<u8> {
  var text = "ncols {columns}\nnrows {rows}\nNODATA_value {no_data}\n"
  for at in 0..columns * rows {
    text.add(word_at(at) + if (at + 1) % columns == 0 { "\n" } else { " " })
  }

  text.into_bytes()
}

fn pack_text(text: [u8]) -> List<u8> {
  Fs.files["grid"] = copy text
  var source = grid_file.open_text(io.reader("grid")), written = List<u8>()
  var base: Base? = none
  _ = pack(edit source, edit base, bytes => written.extend(bytes))
  written
}

fn unpack_bytes(bytes: [u8], no_data: i32? = none) -> List<u8> {
  Fs.files["archive"] = copy bytes
  var source = Chain.open(Input.open("archive"), []), written = List<u8>()
  unpack(edit source, no_data, text => written.extend(text))
  written
}

table Export | marker: Str               | variant: Str {
  float      | "-3.4028234663852886e+38" | "-3.4028234663852886E+38"
  nan        | "NaN"                     | "-nan"
  infinity   | "-INF"                    | "-inf"
  exponent   | "-9.998e3"                | "-9.998E3"
  value      | "-9.998e3"                | "-9998.0"
  unsigned   | "4294967295"              | "4294967295"
}

table Word | height: Int? {
  marker   | none
  variant  | none
  usual    | -9999
  zero     | 0
  lowest   | -2147483647
  highest  | 2147483647
}

test "with a marker, holes come back as holes, and heights as heights" (
  shape: Shape,
  export: Export,
  pattern: [Word; 7],
) {
  given = text_of(shape.columns, shape.rows, export.marker, at => match pattern[at % 7] {
    :variant => "{export.variant}"
    else => pattern[at % 7].height.map(height => "{height}") else "{export.marker}"
  })

  expected = text_of(shape.columns, shape.rows, export.marker, at => {
    pattern[at % 7].height.map(height => "{height}") else "{export.marker}"
  })

  expect unpack_bytes(pack_text(given)) == expected
}

test "holes cost the same with a marker as with a number" (landscape: Landscape) {
  cells = landscape.tile().cells.map(cell => max(cell, -2_147_483_647))

  // These are as long as each other, and so the headers are too.
  sizes = ["-9999", "-1e38"].map(no_data => {
    pack_text(text_of(landscape.columns, landscape.rows, no_data, at => {
      if cells[at] == hole { "{no_data}" } else { "{cells[at]}" }
    })).size
  })

  expect sizes[0] == sizes[1]
}

table Number | value: i32 {
  usual      | -9999
  zero       | 0
  lowest     | -2147483648
  highest    | 2147483647
  unused     | 7
}

test "with a new number, holes come back as it, unless a height has it" (
  shape: Shape,
  pattern: [Number?; 3],
  number: Number,
) {
  given = each("-9999", "0.0", "-2147483648", "NaN")
  old_number = ascii_grid.parse_cell(given) else -2147483648
  heights: List<i32?> = List.filled_by(shape.columns * shape.rows, at => {
    if pattern[at % 3]?.value == old_number { none } else { pattern[at % 3]?.value }
  })

  packed = pack_text(text_of(shape.columns, shape.rows, given, at => {
    heights[at].map(height => "{height}") else "{given}"
  }))

  if heights.has(number.value) {
    expect unpack_bytes(packed, number.value) fails renumbering.Clash { .. }
  } else {
    expect unpack_bytes(packed, number.value)
      == text_of(shape.columns, shape.rows, "{number.value}", at => {
        "{heights[at] else number.value}"
      })
  }
}

test "a header of the largest size has room for a longer number" {
  lines = "ncols 2\nnrows 1\nNODATA_value 0\n"
  header = lines + "\n".repeat(65_535 - lines.size)
  expect unpack_bytes(pack_text("{header}0 5\n"), -2147483648)
    == "{header}0 5\n".replace("0", "-2147483648").bytes
}

test "an archive with holes but no NODATA_value line can't be given a new number" {
  grid = Grid { columns: 1, rows: 1, no_data: :number(0), header: copy "ncols 1\nnrows 1\n".bytes }
  expect unpack_bytes(archive.header_of(grid), 7) fails Damaged.bad_header
}
