// Made-up terrain for the other tests.
import random
import ./tile { Frame, Side, Tile }

pub const hole: i32 = -9999

pub fn tile_of(columns: Side, rows: Side, height_at: fn(Int, Int) -> Int) -> Tile {
  Tile {
    frame: Frame { columns, rows, no_data: hole },
    cells: List.filled_by(columns * rows, at => i32(height_at(at % columns, at / columns))),
  }
}

// A river that runs diagonally, with level water, banks, a rough floodplain and a round hole.
pub fn valley(columns: Side, rows: Side) -> Tile {
  var rng = random.new(7)
  tile_of(columns, rows, (x, y) => {
    if (x - 30) * (x - 30) + (y - 6) * (y - 6) < 16 { return Int(hole) }
    from_river = (3 * x - 4 * y + 10).abs()
    max(41_000 + 30 * min(from_river, 60) + 2 * from_river + rng.below(25), 41_400)
  })
}

// Scattered holes, and cliffs of every size up to the largest.
pub fn rugged(columns: Side, rows: Side) -> Tile {
  var rng = random.new(8)
  tile_of(columns, rows, (x, _) => {
    if rng.below(3) == 0 { Int(hole) } else { Int(i32.wrap(rng.below(2 << (x % 32)))) }
  })
}

// With so few kinds of cell, small tiles often have ties, water, islands and the widest jumps.
pub table Patch | height: Int {
  missing       | -9999
  water         | 500
  more_water    | 500
  shore         | 501
  bank          | 900
  lowest        | -2147483648
  highest       | 2147483647
}

pub type ShortSide = Int where 1 <= it <= 9
pub data Patchwork { columns: ShortSide, rows: ShortSide, patches: [Patch; 81] }

pub fn Patchwork.tile(self) -> Tile {
  tile_of(@columns, @rows, (x, y) => @patches[9 * y + x].height)
}

pub type LongSide = Int where 1 <= it <= 48
pub type Roughness = Int where 0 <= it <= 32
pub type Tenths = Int where 0 <= it <= 9

// Tilted ground with noise of any strength, water below some level, and a share of holes.
pub data Landscape {
  columns: LongSide,
  rows: LongSide,
  tilt: (i16, i16),
  roughness: Roughness,
  water_level: i16,
  holes: Tenths,
  seed: u32,
}

pub fn Landscape.tile(self) -> Tile {
  var rng = random.new(@seed)
  tile_of(@columns, @rows, (x, y) => {
    if rng.below(10) < @holes { return Int(hole) }
    ground = @tilt.0 * x + @tilt.1 * y + rng.below(1 << @roughness)
    Int(i32.wrap(max(ground, Int(@water_level))))
  })
}

// Returns the same heights and holes, with another number for the holes.
pub fn with_hole_as(tile: Tile, mark: i32) -> Tile {
  Tile {
    frame: Frame { ..tile.frame, no_data: mark },
    cells: tile.cells.map(cell => if cell == tile.frame.no_data { mark } else { cell }),
  }
}

// The same ground a year on. A fifth of its rows are measured anew, and have silted up.
pub fn resurveyed(tile: Tile) -> Tile {
  var rng = random.new(9)
  tile_of(tile.frame.columns, tile.frame.rows, (x, y) => {
    cell = tile.row(y)[x]
    if cell == hole or y % 50 >= 10 { Int(cell) } else { cell + 40 + rng.below(25) }
  })
}
