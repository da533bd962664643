// Plain row order: left to right and top to bottom, guessing that a cell lies on the plane through
// the three before it.
import ./canvas { Canvas, Cell, Neighbor, Position, area, cell_at, stride }
import ./lockstep { Pair }
import ./model { Model, ground_agrees, water_agrees }
import ./range_coder { Coder, Decoder, Encoder, goes_on_from }
import ./survey { Survey }

part proofs/row_order

pub fn code<C: Coder>(edit coder: C, edit canvas: Canvas, survey: Survey) {
  proved require canvas.is_fresh()
  claim never panics
  claim goes_on_from(coder, old coder)
  claim if coder.is_writing() { survey.is_drawn_on(canvas, area) }

  var model = Model()
  frame = canvas.frame
  for row in 0..frame.rows {
    spec start = cell_at(0, 0) + row * stride

    invariant canvas.is_fresh_from(start)
    invariant if coder.is_writing() { survey.is_drawn_on(canvas, start) }

    for column in 0..frame.columns {
      invariant canvas.is_fresh_from(start + column)
      invariant if coder.is_writing() { survey.is_drawn_on(canvas, start + column) }

      cell = cell_at(column, row)
      code_cell(edit coder, edit model, edit canvas, cell, survey.heights[cell])
    }
  }
}

inline fn code_cell<C: Coder>(
  edit coder: C,
  edit model: Model,
  edit canvas: Canvas,
  cell: Cell,
  actual: i32,
) {
  claim goes_on_from(coder, old coder)
  claim if canvas.surveyed[cell] {
    canvas.has_settled(old canvas, cell)
  } else {
    identical(canvas, old canvas)
  }

  claim if canvas.surveyed[cell] and coder.is_writing() { canvas.heights[cell] == actual }

  if not canvas.surveyed[cell] { return }
  if model.code_water(edit coder, edit canvas, cell, actual, water_side(canvas, cell)) { return }

  guess = plane_guess(canvas, cell) else model.last_height
  model.code_ground(edit coder, edit canvas, cell, actual, guess, model.scale_at(canvas, cell))
}

// Returns the cell to the left if that's water, and otherwise the one above.
inline fn water_side(canvas: Canvas, cell: Cell) -> Position {
  cell + if canvas.flat[cell - 1] { -1 } else { -stride }
}

const corner = Neighbor.left.bit() | Neighbor.above.bit() | Neighbor.above_left.bit()
const nearest_first: [Neighbor; 4] = [:left, :above, :above_right, :above_left]

// The sum wraps as the difference from it does, so a guess past the end of the range still works.
inline fn plane_guess(canvas: Canvas, cell: Cell) -> i32? {
  known = canvas.known_around(cell)
  if known & corner == corner {
    return canvas.height_of(cell, :left)
      +% canvas.height_of(cell, :above)
      -% canvas.height_of(cell, :above_left)
  }

  nearest = try nearest_first.first_where(neighbor => known & neighbor.bit() != 0)
  canvas.height_of(cell, nearest)
}
