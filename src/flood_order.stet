// Flood order: from the lowest cell upward, guessing each height from the slope already seen.
import ./canvas { Canvas, Cell, cell_at, stride }
import ./flood
import ./model { Model }
import ./range_coder { Coder }
import ./residuals { scale_count }
import ./slope { Blend, slope_at }

pub inline fn code<C: Coder>(edit coder: C, edit canvas: Canvas) {
  var model = Model(), blends = [Blend(); scale_count / 2]
  spring = code_spring(edit coder, canvas)
  flood.each_cell(edit canvas, spring, (edit flooded, cell, from) => {
    scale = model.scale_at(flooded, cell)
    beside = from else {
      model.code_ground(edit coder, edit flooded, cell, model.last_height, scale)
      return
    }

    if model.code_water(edit coder, edit flooded, cell, beside) { return }

    edit blend = blends[scale / 2]
    slope = slope_at(flooded, cell)
    guess = blend.guess(slope)
    model.code_ground(edit coder, edit flooded, cell, guess, scale)
    blend.learn(slope, guess, model.last_height)
  })
}

// Unpacking can't tell which cell is lowest, so the stream begins with its column and row.
fn code_spring<C: Coder>(edit coder: C, canvas: Canvas) -> Cell {
  position = flood.lowest_cell(canvas) - cell_at(0, 0)
  column = coder.raw(8, u32(position % stride))
  row = coder.raw(8, u32(position / stride))

  // Only a damaged stream has a row that's outside the tile.
  cell_at(column, Int(row) % canvas.frame.rows)
}
