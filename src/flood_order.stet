// Flood order: from the lowest cell upward, guessing each height from the slope already seen.
import ./canvas { Canvas, Cell, area, cell_at, one_less_waits, stride }
import ./flood { Flood, first_cell, is_done_before, lowest_cell }
import ./lockstep { Pair }
import ./model { Model, ground_agrees, water_agrees }
import ./range_coder { Coder, Decoder, Encoder, goes_on_from }
import ./residuals { scale_count }
import ./slope { Blend, slope_at }
import ./survey { Survey }
import ./tile { Frame }

part proofs/flood_order

// All that's learned in the course of a tile.
data Learner { model: Model, blends: [Blend; scale_count / 2] }

fn Learner.new() -> Learner {
  Learner { model: Model(), blends: [Blend(); scale_count / 2] }
}

pub inline fn code<C: Coder>(edit coder: C, edit canvas: Canvas, survey: Survey) {
  proved require canvas.is_fresh()
  claim goes_on_from(coder, old coder)

  // The flood reaches every surveyed cell.
  claim is_done_before(canvas, area)
  claim if coder.is_writing() { survey.is_drawn_on(canvas, area) }

  first = first_cell(canvas, code_spring(edit coder, survey, canvas.frame)) else return
  code_from(edit coder, edit canvas, survey, first)
}

inline fn code_from<C: Coder>(edit coder: C, edit canvas: Canvas, survey: Survey, first: Cell) {
  proved require canvas.is_fresh(), canvas.waits_at(first)

  // No cell is coded twice, and no hole is coded at all.
  claim before Learner.code_cell(canvas: current, cell: next) { current.waits_at(next) }

  // What `Flood.next` claims is true of each step.
  claim before Flood.next(state, current) { state.suits(current) }
  claim goes_on_from(coder, old coder)
  claim never panics
  claim is_done_before(canvas, area)
  claim if coder.is_writing() { survey.is_drawn_on(canvas, area) }

  var learner = Learner()
  learner.code_cell(edit coder, edit canvas, first, survey.heights[first], none)

  var flood = Flood(canvas, first)
  while flood.next(canvas) is some((cell, from)) {
    invariant flood.suits(canvas)
    invariant if coder.is_writing() {
      every known: Cell {
        if canvas.knows(known) { canvas.heights[known] == survey.heights[known] }
      }
    }

    decreases canvas.waiting_before(area)

    spec before = canvas
    learner.code_cell(edit coder, edit canvas, cell, survey.heights[cell], from)
    proof one_less_waits(before, canvas, cell, area)
    flood.reach(canvas, cell)
  }
}

inline fn Learner.code_cell<C: Coder>(
  edit self,
  edit coder: C,
  edit canvas: Canvas,
  cell: Cell,
  actual: i32,
  from: Cell?,
) {
  require canvas.mean_miss_around(cell) < 1 << 20
  claim never panics
  claim goes_on_from(coder, old coder)
  claim canvas.has_settled(old canvas, cell)
  claim if coder.is_writing() { canvas.heights[cell] == actual }

  scale = @model.scale_at(canvas, cell)
  beside = from else {
    @model.code_ground(edit coder, edit canvas, cell, actual, @model.last_height, scale)
    return
  }

  if @model.code_water(edit coder, edit canvas, cell, actual, beside) { return }

  edit blend = @blends[scale / 2]
  slope = slope_at(canvas, cell)
  guess = blend.guess(slope)
  @model.code_ground(edit coder, edit canvas, cell, actual, guess, scale)
  blend.learn(slope, guess, @model.last_height)
}

// Unpacking can't tell which cell is lowest, so the stream begins with its column and row.
fn code_spring<C: Coder>(edit coder: C, survey: Survey, frame: Frame) -> Cell {
  position = lowest_cell(survey) - cell_at(0, 0)
  column = coder.raw(8, u32(position % stride))
  row = coder.raw(8, u32(position / stride))

  // Only a damaged stream has a row that's outside the tile.
  cell_at(column, Int(row) % frame.rows)
}
