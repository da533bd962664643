// A tile is the piece of a grid that's coded in one stream, and all of it that's ever in memory.
import ./raw_grid

pub const max_side = 256

pub type Side = Int where 1 <= it <= max_side

// A cell whose value is `no_data` is a hole. Every other value is a height in millimeters.
pub data Frame { columns: Side, rows: Side, no_data: i32? }

pub fn Frame.has_size_of(self, other: Frame) -> Bool {
  @columns == other.columns and @rows == other.rows
}

// The cells are in row order.
pub data Tile { frame: Frame, cells: List<i32> } where cells.size == frame.columns * frame.rows

pub fn Tile.blank(frame: Frame) -> Tile {
  Tile { frame, cells: List.filled(frame.columns * frame.rows, i32(0)) }
}

pub fn Tile.row(self, row: Size) -> [i32] {
  require row < @frame.rows

  @cells[row * @frame.columns..(row + 1) * @frame.columns]
}

pub fn Tile.bytes(self) -> List<u8> { raw_grid.to_bytes(@cells) }
