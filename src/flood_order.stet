// Flood order: from the lowest cell upward, guessing each height from the slope already seen.
import ./canvas { Canvas, Cell, cell_at, stride }
import ./flood
import ./model { Model }
import ./range_coder { Coder }
import ./residuals { scale_count }
import ./slope { Blend, slope_at }
import ./survey { Survey }
import ./tile { Frame }

pub inline fn code<C: Coder>(edit coder: C, edit canvas: Canvas, survey: Survey) {
  var model = Model(), blends = [Blend(); scale_count / 2]
  spring = code_spring(edit coder, survey, canvas.frame)
  flood.each_cell(edit canvas, spring, (edit flooded, cell, from) => {
    actual = survey.heights[cell]
    scale = model.scale_at(flooded, cell)
    beside = from else {
      model.code_ground(edit coder, edit flooded, cell, actual, model.last_height, scale)
      return
    }

    if model.code_water(edit coder, edit flooded, cell, actual, beside) { return }

    edit blend = blends[scale / 2]
    slope = slope_at(flooded, cell)
    guess = blend.guess(slope)
    model.code_ground(edit coder, edit flooded, cell, actual, guess, scale)
    blend.learn(slope, guess, model.last_height)
  })
}

// Unpacking can't tell which cell is lowest, so the stream begins with its column and row.
fn code_spring<C: Coder>(edit coder: C, survey: Survey, frame: Frame) -> Cell {
  position = flood.lowest_cell(survey) - cell_at(0, 0)
  column = coder.raw(8, u32(position % stride))
  row = coder.raw(8, u32(position / stride))

  // Only a damaged stream has a row that's outside the tile.
  cell_at(column, Int(row) % frame.rows)
}
