// A whole grid, and how it's cut up: into bands of rows, and each band into tiles.
import ./tile { Frame, Side, max_side }

pub type Length = Int where 1 <= it < 1 << 31

pub data Grid { columns: Length, rows: Length, no_data: i32? }

pub fn Grid.cell_count(self) -> Int { @columns * @rows }

// Returns the side of the tile that begins at `start`. Only the last one can be short.
pub fn side_at(start: Int, length: Length) -> Side {
  require 0 <= start < length

  min(length - start, max_side)
}

pub fn Grid.frame_at(self, left: Int, top: Int) -> Frame {
  require 0 <= left < @columns, 0 <= top < @rows

  Frame { columns: side_at(left, @columns), rows: side_at(top, @rows), no_data: @no_data }
}
