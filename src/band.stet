// One band of tiles, kept in a scratch file.
//
// A grid's file goes by rows, so no tile is whole until most of its band has gone by. A band is as
// wide as the grid, and keeping it on disk is what lets the program hold just one tile.
import io
import ./grid { Length }
import ./raw_grid { cell_size }
import ./tile { Frame, Side, Tile }

// How many cells are moved at a time between the band and a grid's file.
const piece_size = 16_384

pub type Band { file: io.File, columns: Length }

// The file loses its name at once, so it's gone when the program ends, however that happens.
pub fn Band.new(columns: Length) -> Band {
  Band { file: io.with_temp_folder(folder => io.create_new("{folder}/band", none)), columns }
}

fn Band.write(self, position: Int, cells: [i32]) {
  @file.write_at(position * cell_size, raw_grid.to_bytes(cells))
}

fn Band.read(self, position: Int, count: Size) -> List<i32> {
  bytes = @file.read_exact(position * cell_size, count * cell_size) else fail @file.error(:changed)
  raw_grid.from_bytes(bytes)
}

// Fills the band's first rows. `next_cells` has to return as many cells as it's asked for.
pub fn Band.fill<E>(edit self, rows: Side, next_cells: fn(Size) -> List<i32> fails E) {
  total = rows * @columns
  for start in 0..total by piece_size { @write(start, next_cells(min(piece_size, total - start))) }
}

// Passes on the cells of the band's first rows, a piece at a time.
pub fn Band.drain<E>(self, rows: Side, use_cells: fn([i32]) fails E) {
  total = rows * @columns
  for start in 0..total by piece_size { use_cells(@read(start, min(piece_size, total - start))) }
}

pub fn Band.tile_at(self, left: Int, frame: Frame) -> Tile {
  var cells = List<i32>()
  for row in 0..frame.rows { cells.append(@read(row * @columns + left, frame.columns)) }
  Tile { frame, cells }
}

pub fn Band.put_tile(edit self, left: Int, tile: Tile) {
  for row in 0..tile.frame.rows { @write(row * @columns + left, tile.row(row)) }
}
