import system { FakeDisk, FakeEnv }
import unix { FakeProcess }
import ./packing
import ./raw_grid
import ./renumbering { Renumbering }
import ./terrain { Patch, hole }

with Fs, Disk, FileInfo, FileControl = FakeDisk.new(), Env = FakeEnv.new()
with Process = FakeProcess.new()

table Shape | columns: Int | rows: Int {
  wide      | 513          | 1
  tall      | 1            | 513
}

fn pack_cells(name: Str, shape: Shape, cells: [i32], bases: [Text]) {
  grid = Grid { columns: shape.columns, rows: shape.rows, no_data: :number(hole) }
  packing.pack_as(name, raw_grid.to_bytes(cells), grid, bases)
}

// Whatever happens, the cells that are sent have to be right.
fn unpack_to(cells: [i32], name: Str, bases: [Text]) {
  var source = packing.open_chain(name, bases), sent = List<u8>()
  expected = raw_grid.to_bytes(cells)
  packing.unpack(edit source, Renumbering(source.grid(), none), bytes => {
    sent.extend(bytes)
    expect expected.starts_with(sent)
  })

  expect sent == expected
}

// There are three tiles. The first never changes, the second a little, and the last is new.
fn survey(year: Int) -> List<i32> {
  List.filled_by(513, at => {
    if at == 512 { return i32(1_000_000 * year * (year - 1)) }
    if at % 100 == 7 {
      hole
    } else {
      i32(at / 64 * 3 + if at > 400 { year } else { 0 })
    }
  })
}

fn pack_three_years(shape: Shape) {
  pack_cells("a", shape, survey(0), [])
  pack_cells("b", shape, survey(2), ["a"])
  pack_cells("c", shape, survey(1), ["a", "b"])
}

test "any years are restored from a chain" (shape: Shape, years: [[Patch; 7]; 3]) {
  var names = List<Text>()
  for year, pattern in years {
    cells = List.filled_by(513, at => i32(pattern[at % 7].height))
    pack_cells("{year}", shape, cells, names)
    unpack_to(cells, "{year}", names)
    names.push("{year}")
  }
}

test "one other height or hole, in any tile of any base, is blamed on that base" {
  (shape, at) = (each(Shape.all), each(0, 7, 255, 256, 511, 512))
  (name, year) = each(("a", 0), ("b", 2))
  pack_three_years(shape)
  var cells = survey(year)
  cells[at] = if cells[at] == hole { 0 } else { each(hole, cells[at] + 1) }
  pack_cells(name, shape, cells, if name == "b" { ["a"] } else { [] })
  expect unpack_to(survey(1), "c", ["a", "b"]) fails BadBase.wrong_cells("./{name}")
}

// Returns the name of the archive that's said to be damaged.
fn blamed() -> Text? {
  unpack_to(survey(1), "c", ["a", "b"]) catch failure {
    return match failure {
      Damaged(_) => "./c"
      BadBase(:damaged(path, _)) => path
      else => fail failure
    }
  }

  none
}

test "damage anywhere in a chain is blamed on the archive that has it" {
  pack_three_years(:tall)
  name = each("a", "b", "c")
  intact = copy Fs.files[name]
  for at in 0..intact.size {
    Fs.files[name] = copy intact[..at]
    expect blamed() == "./{name}"

    // The last few bits of a stream are free, so a flip may do no harm.
    Fs.files[name] = copy intact
    Fs.files[name][at] ^= u8(1) << (at % 8)
    expect (blamed() else "./{name}") == "./{name}"
  }

  Fs.files[name] = intact + [0]
  expect blamed() == "./{name}"
}

test "a base that's both wrong and damaged is called damaged" {
  pack_three_years(:wide)
  pack_cells("a", :wide, List.filled(513, i32(9)), [])
  _ = Fs.files["a"].pop()
  expect blamed() == "./a"
}

test "a base that's refused at its very end leaves a pipe with an archive that's cut short" {
  pack_three_years(:wide)
  name = each("a", "b")
  Fs.files[name].push(0)
  expect pack_cells("c", :wide, survey(1), ["a", "b"]) fails BadBase.damaged("./{name}", _)
  _ = Fs.files[name].pop()
  expect unpack_to(survey(1), "c", ["a", "b"]) fails Damaged.truncated
}
