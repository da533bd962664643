// A whole grid, and how it's cut up: into bands of rows, and each band into tiles.
import ./marker { Marker, marked_hole }
import ./tile { Frame, Side, max_side }

pub type Length = Int where 1 <= it < 1 << 31

pub const max_header_size = 65_535

// The header of a text grid, exactly as it was written. A raw grid's is empty.
pub type Header = List<u8> where it.size <= max_header_size

// How a grid's file shows a hole. A marker is always the one in a text grid's header.
pub type NoData = number(i32) | marker(Marker)

// The cell that stands for a hole in a tile.
pub fn NoData.cell(self) -> i32 {
  match self {
    :number(cell) => cell
    :marker(_) => marked_hole
  }
}

pub data Grid { columns: Length, rows: Length, no_data: NoData?, header: Header = [] }

pub fn Grid.is_text(self) -> Bool { not @header.is_empty() }

pub fn Grid.cell_count(self) -> Int { @columns * @rows }

// Returns the side of the tile that begins at `start`. Only the last one can be short.
pub fn side_at(start: Int, length: Length) -> Side {
  require 0 <= start < length

  min(length - start, max_side)
}

pub fn Grid.frame_at(self, left: Int, top: Int) -> Frame {
  require 0 <= left < @columns, 0 <= top < @rows

  Frame { columns: side_at(left, @columns), rows: side_at(top, @rows), no_data: @no_data?.cell() }
}

fn Grid.tiles_across(self) -> Int { @columns.ceil_div(max_side) }

pub fn Grid.tile_count(self) -> Int { @tiles_across() * @rows.ceil_div(max_side) }

// Tiles are counted in row order, from 0.
pub fn Grid.frame_of_tile(self, index: Int) -> Frame {
  @frame_at(index % @tiles_across() * max_side, index / @tiles_across() * max_side)
}
