// Packs and unpacks a whole grid, a band at a time and a tile at a time.
import io
import tasks
import ./archive
import ./band { Band }
import ./grid { Grid, side_at }
import ./grid_file
import ./savings { Savings }
import ./tile { Frame, max_side }
import ./tile_codec

pub data Interrupted {}

// Calls `handle` with the first column and the frame of each tile in the band that begins at `top`.
fn each_tile<E>(grid: Grid, top: Int, handle: fn(Int, Frame) fails E) {
  for left in 0..grid.columns by max_side {
    if not tasks.yield_now() { fail Interrupted {} }  // A signal is only noticed at a wait.
    handle(left, grid.frame_at(left, top))
  }
}

pub fn pack(edit source: grid_file.Reader, add: fn([u8]) fails io.Error) -> Savings {
  grid = source.grid
  header = archive.header_of(grid)
  add(header)

  var band = Band(grid.columns), writer = archive.Writer(grid), savings = Savings(grid, header.size)
  for top in 0..grid.rows by max_side {
    band.fill(side_at(top, grid.rows), count => source.next_cells(count))
    each_tile(grid, top, (left, frame) => {
      tile = band.tile_at(left, frame)
      packed = tile_codec.pack(tile)
      record = writer.record(tile, packed.order, packed.stream)
      add(record)
      savings.count(tile, packed, record.size)
    })
  }

  source.finish()
  savings
}

pub fn unpack(edit source: archive.Reader, add: fn([u8]) fails io.Error) {
  grid = source.grid
  add(grid.header)

  var band = Band(grid.columns), writer = grid_file.Writer(grid)
  for top in 0..grid.rows by max_side {
    each_tile(grid, top, (left, frame) => band.put_tile(left, source.next_tile(frame)))
    band.drain(side_at(top, grid.rows), cells => add(writer.write(cells)))
  }

  source.finish()
}

// Unpacks every tile and tests its checksum, but writes nothing.
pub fn check(edit source: archive.Reader) {
  grid = source.grid
  for top in 0..grid.rows by max_side {
    each_tile(grid, top, (_, frame) => { _ = source.next_tile(frame) })
  }

  source.finish()
}
