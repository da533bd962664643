import system { FakeDisk, FakeEnv }
import unix
import ./ascii_grid
import ./input { Input }
import ./renumbering { Clash }
import ./terrain { Landscape, hole }

with Fs, Disk, FileInfo, FileControl = FakeDisk.new(), Env = FakeEnv.new()
with Process = unix.FakeProcess.new()

fn paths(names: [Text]) -> List<Path> { names.map(name => "./{name}") }

// Packs a text grid, or a raw one if `raw` describes it. Even if that fails, the file `name` gets
// all that was written, as a pipe would.
pub fn pack_as(name: Str, contents: [u8], raw: Grid? = none, bases: [Text] = []) {
  Fs.files["grid"] = copy contents
  Fs.files[name] = []
  input = io.reader("grid")
  var source = if raw is some(grid) {
    grid_file.open_raw(input, grid)
  } else {
    grid_file.open_text(input)
  }

  var base = Base.open_last(paths(bases), source.grid)
  _ = pack(edit source, edit base, bytes => Fs.files[name].extend(bytes))
}

pub fn open_chain(name: Str, bases: [Text] = []) -> Chain {
  Chain.open(Input.open("./{name}"), paths(bases))
}

fn unpacked(name: Str, no_data: i32? = none) -> List<u8> {
  var source = open_chain(name), written = List<u8>()
  unpack(edit source, Renumbering(source.grid(), no_data), text => written.extend(text))
  written
}

fn passes_check(name: Str) -> Bool {
  var source = open_chain(name) catch archive.Damaged(_) { return false }
  check(edit source) catch archive.Damaged(_) { return false }
  true
}

table Shape | columns: Int | rows: Int {
  one_cell  | 1            | 1
  one_tile  | 3            | 2
  two_tiles | 257          | 1
  two_bands | 1            | 257
}

// The file of a grid loses its last `cut` bytes, and then has `extra` added.
test "what's written passes its check only if the grid was accepted" (cut: u8, extra: List<u8>) {
  (shape, is_text) = (each(Shape.all), each(false, true))
  grid = Grid { columns: shape.columns, rows: shape.rows, no_data: none }
  cells = List.filled_by(grid.cell_count(), at => i32(at * 37 % 1000))
  header = if is_text { "ncols {grid.columns}\nnrows {grid.rows}\n" } else { "" }
  var writer = grid_file.Writer(Grid { ..grid, header: copy header.bytes })
  body = writer.write(cells)
  contents = concat([header, body[..max(body.size - cut, 0)], extra])

  pack_as("archive", contents, if is_text { none } else { grid }) catch failure {
    expect failure is ascii_grid.BadHeader(_) | grid_file.BadGrid(_)
    expect not passes_check("archive")
    return
  }

  expect passes_check("archive")
}

fn text_of(columns: Int, rows: Int, no_data: Str, word_at: fn(Int) -> Text) -> List<u8> {
  var text = "ncols {columns}\nnrows {rows}\nNODATA_value {no_data}\n"
  for at in 0..columns * rows {
    text.add(word_at(at) + if (at + 1) % columns == 0 { "\n" } else { " " })
  }

  text.into_bytes()
}

table Export | marker: Str               | variant: Str {
  float      | "-3.4028234663852886e+38" | "-3.4028234663852886E+38"
  nan        | "NaN"                     | "-nan"
  infinity   | "-INF"                    | "-inf"
  exponent   | "-9.998e3"                | "-9.998E3"
  value      | "-9.998e3"                | "-9998.0"
  unsigned   | "4294967295"              | "4294967295"
}

table Word | height: Int? {
  marker   | none
  variant  | none
  usual    | -9999
  zero     | 0
  lowest   | -2147483647
  highest  | 2147483647
}

test "with a marker, holes come back as holes, and heights as heights" (
  shape: Shape,
  export: Export,
  pattern: [Word; 7],
) {
  given = text_of(shape.columns, shape.rows, export.marker, at => match pattern[at % 7] {
    :variant => "{export.variant}"
    else => pattern[at % 7].height.map(height => "{height}") else "{export.marker}"
  })

  expected = text_of(shape.columns, shape.rows, export.marker, at => {
    pattern[at % 7].height.map(height => "{height}") else "{export.marker}"
  })

  pack_as("archive", given)
  expect unpacked("archive") == expected
}

test "holes cost the same with a marker as with a number" (landscape: Landscape) {
  cells = landscape.tile().cells.map(cell => max(cell, -2_147_483_647))

  // These are as long as each other, and so the headers are too.
  for (name, no_data) in [("number", "-9999"), ("marker", "-1e38")] {
    pack_as(name, text_of(landscape.columns, landscape.rows, no_data, at => {
      if cells[at] == hole { "{no_data}" } else { "{cells[at]}" }
    }))
  }

  expect Fs.files["number"].size == Fs.files["marker"].size
}

table Number | value: i32 {
  usual      | -9999
  zero       | 0
  lowest     | -2147483648
  highest    | 2147483647
  unused     | 7
}

test "with a new number, holes come back as it, unless a height has it" (
  shape: Shape,
  pattern: [Number?; 3],
  number: Number,
) {
  given = each("-9999", "0.0", "-2147483648", "NaN")
  old_number = ascii_grid.parse_cell(given) else -2147483648
  heights: List<i32?> = List.filled_by(shape.columns * shape.rows, at => {
    if pattern[at % 3]?.value == old_number { none } else { pattern[at % 3]?.value }
  })

  pack_as("archive", text_of(shape.columns, shape.rows, given, at => {
    heights[at].map(height => "{height}") else "{given}"
  }))

  if heights.has(number.value) {
    expect unpacked("archive", number.value) fails Clash { .. }
  } else {
    expect unpacked("archive", number.value)
      == text_of(shape.columns, shape.rows, "{number.value}", at => {
        "{heights[at] else number.value}"
      })
  }
}

test "a header of the largest size has room for a longer number" {
  lines = "ncols 2\nnrows 1\nNODATA_value 0\n"
  header = lines + "\n".repeat(65_535 - lines.size)
  pack_as("archive", "{header}0 5\n")
  expect unpacked("archive", -2147483648) == "{header}0 5\n".replace("0", "-2147483648").bytes
}

test "an archive with holes but no NODATA_value line can't be given a new number" {
  grid = Grid { columns: 1, rows: 1, no_data: :number(0), header: copy "ncols 1\nnrows 1\n".bytes }
  Fs.files["archive"] = archive.header_of(grid)
  expect unpacked("archive", 7) fails archive.Damaged.bad_header
}
