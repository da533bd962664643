// Visits a tile's surveyed cells in the order that rising water would.
//
// Water wells up at the spring. It always spreads from the lowest known cell, or of several, from
// the one that it reached first. It goes to each of that cell's eight neighbors that's not yet
// known, in row order. It can't cross a hole, so when it has nowhere left to go, it wells up again
// at the first unknown cell in row order.
import ./canvas { Canvas, Cell, Mask, Neighbor, area, cell_at, ring_size, stride }
import ./frontier { Frontier }
import ./survey { Survey }

// The spring is waiting, unless the tile is all hole or the stream is damaged.
pub fn first_cell(canvas: Canvas, spring: Cell) -> Cell? {
  if canvas.is_waiting(spring) { spring } else { next_waiting(canvas, cell_at(0, 0)) }
}

pub type Flood {
  rings: Rings,
  frontier: Box<Frontier>,  // boxed, so that the other fields can stay in registers
  from: Cell,               // the cell that the water is spreading from
  sides_left: u8 = 0,       // the cells of its ring that are still waiting
  searched: Cell,           // no cell before this one is waiting
}

// Takes the first cell, once it has been settled.
pub inline fn Flood.new(canvas: Canvas, first: Cell) -> Flood {
  var flood = Flood {
    rings: surveyed_rings(canvas.surveyed),
    frontier: Box.of(Frontier(canvas.heights[first])),
    from: first,
    searched: cell_at(0, 0),
  }

  flood.reach(canvas, first)
  flood
}

// Returns the next cell, and the one that the water comes from unless it wells up there. The
// caller has to settle the cell, and then `reach` it.
pub inline fn Flood.next(edit self, canvas: Canvas) -> (Cell, Cell?)? {
  while @sides_left == 0 {
    @from = @frontier.take_lowest() else {
      @searched = try next_waiting(canvas, @searched)
      return (@searched, none)
    }

    @sides_left = open_sides(@rings, canvas, @from)
  }

  (@from + ring_offsets[@sides_left.trailing_zeros()], @from)
}

pub inline fn Flood.reach(edit self, canvas: Canvas, cell: Cell) {
  @sides_left &= @sides_left -% 1

  // A cell with nowhere to spread would only pass through the frontier.
  if open_sides(@rings, canvas, cell) != 0 { @frontier.add(canvas.heights[cell], cell) }
}

// Returns the set of cells in a cell's ring that are waiting.
inline fn open_sides(rings: Rings, canvas: Canvas, cell: Cell) -> u8 {
  rings[cell] & ~u8.wrap(canvas.known_around(cell))
}

const ring_offsets: List<Int> = Neighbor.all[..ring_size].map(neighbor => neighbor.offset())

// For each cell, the set of cells in its ring that were surveyed.
type Rings = Box<[u8; area]>

simd fn surveyed_rings(surveyed: Mask) -> Rings {
  var rings = Box.of([u8(0); area])
  for cell in stride + 1..area - stride - 1 {
    var ring = u8(0)
    for k in 0..ring_size {
      ring |= u8(Int(surveyed[cell + Neighbor.all[k].offset()])) << k
    }

    rings[cell] = ring
  }

  rings
}

// Each search starts where the last one stopped, so that all of them take one pass.
fn next_waiting(canvas: Canvas, start: Cell) -> Cell? {
  last = cell_at(canvas.frame.columns - 1, canvas.frame.rows - 1)
  for cell in start..last + 1 {
    if canvas.is_waiting(cell) { return cell }
  }

  none
}

// Returns the first of the lowest surveyed cells, or the first cell if the tile is all hole.
pub fn lowest_cell(survey: Survey) -> Cell {
  var lowest = cell_at(0, 0), lowest_height = Int.max_value()
  for cell, height in survey.heights {
    if height < lowest_height and survey.surveyed[cell] { (lowest, lowest_height) = (cell, height) }
  }

  lowest
}
