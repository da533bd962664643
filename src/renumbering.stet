// Gives a grid's holes another number, for `unpack --no-data`.
import ./tile { Frame, Tile }

// A height that equals the new number. Rows and columns count from 1 here.
pub data Clash { column: Int, row: Int, height: i32 }

pub Clash is Shown {
  fn text(self) -> LogLine {
    "row {@row}, column {@column} has the height {@height}, which would become a hole. Choose another --no-data"
  }
}

// `left` and `top` are where the tile begins in its grid.
pub fn renumber(tile: Tile, number: i32, left: Size, top: Size) -> Tile {
  // Each hole becomes the number, and each height stays.
  claim if succeeds {
    result.frame == Frame { ..tile.frame, no_data: number } and every at, cell in tile.cells {
      result.cells[at] == if cell == tile.frame.no_data { number } else { cell }
    }
  }

  // Whoever takes that number for a hole finds all the holes, and loses no height.
  claim if succeeds {
    every at, cell in result.cells { (cell == number) == (tile.cells[at] == tile.frame.no_data) }
  }

  // It's refused only if a height would be lost.
  claim fails == tile.cells.any(cell => cell == number and cell != tile.frame.no_data)

  frame = tile.frame
  if number != frame.no_data and tile.cells.find(number) is some(at) {
    (column, row) = (left + at % frame.columns + 1, top + at / frame.columns + 1)
    fail Clash { column, row, height: number }
  }

  Tile {
    frame: Frame { ..frame, no_data: number },
    cells: tile.cells.map(cell => if cell == frame.no_data { number } else { cell }),
  }
}
