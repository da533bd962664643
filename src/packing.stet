// Packs and unpacks a whole grid, a band at a time and a tile at a time.
import io
import ./archive
import ./band { Band }
import ./grid { side_at }
import ./grid_file
import ./savings { Savings }
import ./tile { max_side }
import ./tile_codec

pub fn pack(edit source: grid_file.Reader, add: fn([u8]) fails io.Error) -> Savings {
  grid = source.grid
  header = archive.header_of(grid)
  add(header)

  var band = Band(grid.columns), writer = archive.Writer(grid), savings = Savings(grid, header.size)
  for top in 0..grid.rows by max_side {
    band.fill(side_at(top, grid.rows), count => source.next_cells(count))
    for left in 0..grid.columns by max_side {
      tile = band.tile_at(left, grid.frame_at(left, top))
      packed = tile_codec.pack(tile)
      record = writer.record(tile, packed.order, packed.stream)
      add(record)
      savings.count(tile, packed, record.size)
    }
  }

  source.finish()
  savings
}

pub fn unpack(edit source: archive.Reader, add: fn([u8]) fails io.Error) {
  grid = source.grid
  add(grid.header)

  var band = Band(grid.columns), writer = grid_file.Writer(grid)
  for top in 0..grid.rows by max_side {
    for left in 0..grid.columns by max_side {
      band.put_tile(left, source.next_tile(grid.frame_at(left, top)))
    }

    band.drain(side_at(top, grid.rows), cells => add(writer.write(cells)))
  }

  source.finish()
}

// Unpacks every tile and tests its checksum, but writes nothing.
pub fn check(edit source: archive.Reader) {
  grid = source.grid
  for top in 0..grid.rows by max_side {
    for left in 0..grid.columns by max_side { _ = source.next_tile(grid.frame_at(left, top)) }
  }

  source.finish()
}
