// Gives a grid's holes another number, for `unpack --no-data`.
import ./archive { Damaged }
import ./ascii_grid { header_with_no_data }
import ./grid { Grid }
import ./tile { Frame, Tile }

// All that the option comes to for one grid.
pub type Renumbering {
  packed: Grid,
  number: i32?,  // none if the grid comes out as it was packed, whatever its heights
  pub readonly warning: Text? = none,  // to give once the whole grid has been written
}

// Takes the grid as it was packed, and the option's value.
pub fn Renumbering.new(packed: Grid, asked: i32?) -> Renumbering {
  if asked is none or packed.no_data is not none { return Renumbering { packed, number: asked } }

  // This grid has no holes. If it's text, its header says so, and no height can be taken for one.
  // A raw grid has no header, so a height that equals the number still has to be refused.
  Renumbering {
    packed,
    number: if packed.is_text() { none } else { asked },
    warning: "the grid was packed with no number for holes, so --no-data changed nothing",
  }
}

// Returns what's written ahead of the cells.
pub fn Renumbering.header(self) -> List<u8> {
  number = @number else return @packed.header
  if not @packed.is_text() { return [] }
  header_with_no_data(@packed.header, number) else fail Damaged.bad_header
}

// Returns the grid to write the cells by. It keeps the old header, since the new one may be too
// long for a Grid.
pub fn Renumbering.grid(self) -> Grid {
  number = @number else return @packed
  Grid { ..@packed, no_data: :number(number) }
}

// `left` and `top` are where the tile begins in its grid.
pub fn Renumbering.apply(self, take tile: Tile, left: Size, top: Size) -> Tile {
  number = @number else return tile
  renumber(tile, number, left, top)
}

// A height that equals the new number. Rows and columns count from 1 here.
pub data Clash { column: Int, row: Int, height: i32 }

pub Clash is Shown {
  fn text(self) -> LogLine {
    "row {@row}, column {@column} has the height {@height}, which would become a hole. Choose another --no-data"
  }
}

fn renumber(tile: Tile, number: i32, left: Size, top: Size) -> Tile {
  // Each hole becomes the number, and each height stays.
  claim if succeeds {
    result.frame == Frame { ..tile.frame, no_data: number } and every at, cell in tile.cells {
      result.cells[at] == if cell == tile.frame.no_data { number } else { cell }
    }
  }

  // Whoever takes that number for a hole finds all the holes, and loses no height.
  claim if succeeds {
    every at, cell in result.cells { (cell == number) == (tile.cells[at] == tile.frame.no_data) }
  }

  // It's refused only if a height would be lost.
  claim fails == tile.cells.any(cell => cell == number and cell != tile.frame.no_data)

  frame = tile.frame
  if number != frame.no_data and tile.cells.find(number) is some(at) {
    (column, row) = (left + at % frame.columns + 1, top + at / frame.columns + 1)
    fail Clash { column, row, height: number }
  }

  Tile {
    frame: Frame { ..frame, no_data: number },
    cells: tile.cells.map(cell => if cell == frame.no_data { number } else { cell }),
  }
}
