// Codes one cell's height. Both orders use this, and differ in what they visit and how they guess.
//
// `actual` is always the height in the Survey, which is only for the Coder.
import ./canvas { Canvas, Cell, Position }
import ./lockstep { Pair }
import ./range_coder { Coder, goes_on_from }
import ./residuals { Residuals, Scale, height_agrees, miss_of, scale_for }
import ./water { Water, looks_flat }

part proofs/model

pub type Model {
  residuals: Residuals,
  water: Water,
  water_level: i32? = none,  // that of the flat water that was found last

  // The height that was coded last, which is the guess for a cell with no known neighbor.
  pub readonly last_height: i32 = 0,

  // A running mean of the latest misses, in 256ths of a millimeter.
  recent_miss: RecentMiss = 0,
}

type RecentMiss = Int where 0 <= it < 1 << 24

pub fn Model.new() -> Model { Model { residuals: Residuals(), water: Water() } }

// If the known cell `beside` is flat water, codes whether this one is level with it. Returns true
// if so, and the cell is then known.
pub inline fn Model.code_water<C: Coder>(
  edit self,
  edit coder: C,
  edit canvas: Canvas,
  cell: Cell,
  actual: i32,
  beside: Position,
) -> Bool {
  claim goes_on_from(coder, old coder)
  claim if result { canvas.has_settled(old canvas, cell) } else { identical(canvas, old canvas) }
  claim if result and coder.is_writing() { canvas.heights[cell] == actual }

  if not canvas.flat[beside] { return false }
  level = canvas.heights[beside]
  if not @water.code(edit coder, canvas, cell, actual, level) { return false }

  canvas.settle(cell, level, 0)
  canvas.flat[cell] = true
  @last_height = level
  true
}

// Judges how hard a cell is to guess, mostly by its neighbors, and a little by the latest cells.
pub inline fn Model.scale_at(self, canvas: Canvas, cell: Cell) -> Scale {
  scale_for((3 * canvas.mean_miss_around(cell) + (@recent_miss >> 4)) >> 2)
}

// Codes a cell by how far it is from the guess, and makes it known.
pub inline fn Model.code_ground<C: Coder>(
  edit self,
  edit coder: C,
  edit canvas: Canvas,
  cell: Cell,
  actual: i32,
  guess: i32,
  scale: Scale,
) {
  claim goes_on_from(coder, old coder)
  claim canvas.has_settled(old canvas, cell)
  claim if coder.is_writing() { canvas.heights[cell] == actual }

  height = @residuals.code(edit coder, actual, guess, scale)
  prove if coder.is_writing() {
    coder.reading([]) == (old @residuals).read_height((old coder).reading([]), actual, guess, scale)
  }

  miss = miss_of(height, guess)
  canvas.settle(cell, height, miss)

  // A cell at the shore is guessed badly, but it's still water if it's at the water's level.
  if @water_level == height
      or ((miss == 0) & (height == @last_height) and looks_flat(canvas, cell)) {
    canvas.flat[cell] = true
    @water_level = height
  }

  @last_height = height
  @recent_miss += 16 * Int(miss) - ((@recent_miss + 15) >> 4)
}
