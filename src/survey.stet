// The tile that's being packed, laid out as a Canvas is.
//
// Unpacking has only a blank one. So what's here may be handed to a Coder, which ignores it when
// unpacking, but it mustn't steer anything.
import ./canvas { Canvas, Cell, Mask, area, cell_at, cell_of, empty_mask, stays_inside, stride }
import ./tile { Tile }

pub type Survey { pub readonly heights: Box<[i32; area]>, pub readonly surveyed: Mask }

pub fn Survey.blank() -> Survey {
  Survey { heights: Box.of([i32(0); area]), surveyed: empty_mask() }
}

// Whether this has a tile's first `count` cells, all at positions before `end`.
pub spec fn Survey.holds(self, tile: Tile, count: Int, end: Int) -> Bool {
  every at, value in tile.cells {
    cell = cell_of(tile.frame, at)
    if at < count {
      cell < end and @heights[cell] == value and @surveyed[cell] == (tile.frame.no_data != value)
    }
  }
}

pub fn Survey.of(tile: Tile) -> Survey {
  claim result.holds(tile, tile.cells.size, area), stays_inside(result.surveyed, tile.frame)

  var survey = Survey.blank()
  for row in 0..tile.frame.rows {
    invariant survey.holds(tile, row * tile.frame.columns, cell_at(0, 0) + row * stride)

    first = cell_at(0, row)
    for column, value in tile.row(row) {
      survey.heights[first + column] = value
      survey.surveyed[first + column] = tile.frame.no_data != value
    }
  }

  survey
}

pub fn Survey.with_mask(self, take surveyed: Mask) -> Survey {
  Survey { heights: @heights, surveyed }
}

// The subtraction wraps, so that the difference between any two heights fits.
pub fn Survey.minus(self, base: Survey) -> Survey {
  claim every at in 0..area { result.heights[at] == @heights[at] -% base.heights[at] }

  var heights = Box.of([i32(0); area])
  for at in 0..area { heights[at] = @heights[at] -% base.heights[at] }
  Survey { heights, surveyed: @surveyed }
}

// Whether a canvas has the height of each surveyed cell before `end`.
pub spec fn Survey.is_drawn_on(self, canvas: Canvas, end: Int) -> Bool {
  every cell: Cell {
    if cell < end and canvas.surveyed[cell] { canvas.heights[cell] == @heights[cell] }
  }
}
