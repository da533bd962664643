// The report, and the choices of order and base that it counts.
import server/scenarios { CommandResult, run_command }
import ../main { bytes_of, pack_ok, with_tool }
import ../raw_grid
import ../terrain { hole, resurveyed, rugged, tile_of, valley }
import ../tile { Tile }
import ../tile_codec

// Returns each tile's order and stream, from a raw grid's archive.
fn records_of(bytes: [u8], header_size: Size = 23) -> List<(u8, List<u8>)> {
  var records = List<(u8, List<u8>)>(), at = header_size
  while at < bytes.size {
    end = at + 9 + bytes.load_le32(at + 1)
    records.push((bytes[at], copy bytes[at + 9..end]))
    at = end
  }

  records
}

// Joins two tiles by two into a raw grid.
fn grid_of_four(tiles: [Tile]) -> List<u8> {
  columns = 256 + tiles[3].frame.columns
  raw_grid.to_bytes(List.filled_by(columns * (256 + tiles[3].frame.rows), at => {
    (x, y) = (at % columns, at / columns)
    tiles[2 * (y / 256) + x / 256].row(y % 256)[x % 256]
  }))
}

test "the report compares the archive's real size with row order's" with scenarios {
  tile = valley(128, 128)
  size_by_rows = 23 + 9 + tile_codec.encode(tile, :rows).size
  with_tool(() => {
    report = pack_ok("out --columns 128 --rows 128 --no-data -9999", tile.bytes())
    size = bytes_of("out").size
    expect report.starts_with("cells      128 x 128, 45 missing\ntiles      1, 1 in flood order\n")
    expect report.contains("row order  {size_by_rows.with_commas()} bytes")
    expect report.contains("packed     {size.with_commas()} bytes")
    expect report.contains("saved      {size_by_rows - size} bytes")
  })
}

test "each tile of an archive is in its smaller order, and the report adds them up" with scenarios {
  // These make up a grid of 356 x 356.
  tiles = [
    valley(256, 256),
    tile_of(100, 256, (x, y) => 700 * x - 300 * y),
    tile_of(256, 100, (_, _) => Int(hole)),
    valley(100, 100),
  ]

  var expected = List<(u8, List<u8>)>(), size_by_rows = 23
  for tile in tiles {
    (by_rows, by_flood) = (tile_codec.encode(tile, :rows), tile_codec.encode(tile, :flood))
    size_by_rows += 9 + by_rows.size
    expected.push(if by_flood.size < by_rows.size { (1, by_flood) } else { (0, by_rows) })
  }

  expect expected.map(record => record.0) == [1, 0, 0, 1]
  with_tool(() => {
    report = pack_ok("out --columns 356 --rows 356 --no-data -9999", grid_of_four(tiles))
    bytes = bytes_of("out")
    expect records_of(bytes) == expected
    expect report.starts_with("cells      356 x 356, 25,690 missing\n")
    expect report.contains("tiles      4, 2 in flood order\n")
    expect report.contains("row order  {size_by_rows.with_commas()} bytes")
    expect report.contains("packed     {bytes.size.with_commas()} bytes")
    expect report.contains("saved      {(size_by_rows - bytes.size).with_commas()} bytes")
  })
}

test "each tile uses the base only if that's smaller, and the report adds them up" with scenarios {
  // The first is the same as its base, the second has changed, and the others have poor ones.
  before = [rugged(256, 256), valley(100, 256), rugged(256, 100), rugged(100, 100)]
  plane = tile_of(256, 100, (x, y) => 700 * x - 300 * y)
  tiles = [before[0], resurveyed(before[1]), plane, valley(100, 100)]
  raw = "--columns 356 --rows 356 --no-data -9999"
  size_by_rows = 23 + 6 + 36 + tiles.sum(tile => 9 + tile_codec.encode(tile, :rows).size)
  with_tool(() => {
    _ = pack_ok("base {raw}", grid_of_four(before))
    _ = pack_ok("alone {raw}", grid_of_four(tiles))
    report = pack_ok("out {raw} --base base", grid_of_four(tiles)).lines().map(line => "{line}")
    (bytes, alone) = (bytes_of("out"), bytes_of("alone"))
    records = records_of(bytes[..bytes.size - 36], 23 + 6)
    expect records.map(record => record.0) == [2, 3, 0, 1]
    expect 9 + records[0].1.size <= 32 and records[2..] == records_of(alone)[2..]

    expect report.size == 6 and report[1] == "tiles      4, 2 in flood order, 2 from the base"
    expect report[2].starts_with("row order  {size_by_rows.with_commas()} bytes")
    expect report[3].starts_with("packed     {bytes.size.with_commas()} bytes")
    expect report[4].starts_with("saved      {(size_by_rows - bytes.size).with_commas()} bytes")
    expect report[5].starts_with("alone      {alone.size.with_commas()} bytes")
    expect run_command("unpack out back --base base") == CommandResult {}
    expect bytes_of("back") == grid_of_four(tiles)
  })
}
