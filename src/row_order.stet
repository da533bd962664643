// Plain row order: left to right and top to bottom, guessing that a cell lies on the plane through
// the three before it.
import ./canvas { Canvas, Cell, Neighbor, cell_at, stride }
import ./model { Model }
import ./range_coder { Coder }
import ./survey { Survey }

pub fn code<C: Coder>(edit coder: C, edit canvas: Canvas, survey: Survey) {
  var model = Model()
  for row in 0..canvas.frame.rows {
    for column in 0..canvas.frame.columns {
      cell = cell_at(column, row)
      if not canvas.surveyed[cell] { continue }

      actual = survey.heights[cell]
      beside = cell + if canvas.flat[cell - 1] { -1 } else { -stride }
      if model.code_water(edit coder, edit canvas, cell, actual, beside) { continue }

      guess = plane_guess(canvas, cell) else model.last_height
      model.code_ground(edit coder, edit canvas, cell, actual, guess, model.scale_at(canvas, cell))
    }
  }
}

const corner = Neighbor.left.bit() | Neighbor.above.bit() | Neighbor.above_left.bit()
const nearest_first: [Neighbor; 4] = [:left, :above, :above_right, :above_left]

// The sum wraps as the difference from it does, so a guess past the end of the range still works.
inline fn plane_guess(canvas: Canvas, cell: Cell) -> i32? {
  known = canvas.known_around(cell)
  if known & corner == corner {
    return canvas.height_of(cell, :left)
      +% canvas.height_of(cell, :above)
      -% canvas.height_of(cell, :above_left)
  }

  nearest = try nearest_first.first_where(neighbor => known & neighbor.bit() != 0)
  canvas.height_of(cell, nearest)
}
