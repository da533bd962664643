// Visits a tile's surveyed cells in the order that rising water would.
//
// Water wells up at the spring. It always spreads from the lowest known cell, or of several, from
// the one that it reached first. It goes to each of that cell's eight neighbors that's not yet
// known, in row order. It can't cross a hole, so when it has nowhere left to go, it wells up again
// at the first unknown cell in row order.
import ./canvas {
  Canvas, Cell, Mask, Neighbor, area, cell_at, is_cell, is_inside, offset_of, ring_size, stride,
}
import ./frontier { Frontier, Visit }
import ./survey { Survey }
import ./tile { max_side }

part proofs/flood

pub spec fn is_done_before(canvas: Canvas, end: Int) -> Bool {
  every cell: Cell {
    if cell < end { not canvas.waits_at(cell) }
  }
}

// Whether a cell is known, and touches one that's waiting.
pub spec fn is_on_shore(canvas: Canvas, cell: Cell) -> Bool {
  opaque

  canvas.knows(cell) and any k in 0..ring_size { canvas.waits_at(cell + offset_of(k)) }
}

pub spec fn is_lowest(canvas: Canvas, cell: Cell) -> Bool {
  every other: Cell {
    if is_on_shore(canvas, other) { canvas.heights[cell] <= canvas.heights[other] }
  }
}

// The spring is waiting, unless the tile is all hole or the stream is damaged.
pub fn first_cell(canvas: Canvas, spring: Cell) -> Cell? {
  claim if result is some(cell) {
    canvas.waits_at(cell)
  } else if canvas.is_sound() {
    is_done_before(canvas, area)
  }

  if canvas.is_waiting(spring) { spring } else { next_waiting(canvas, cell_at(0, 0)) }
}

pub type Flood {
  rings: Rings,
  frontier: Box<Frontier>,  // boxed, so that the other fields can stay in registers
  from: Cell,               // the cell that the water is spreading from
  sides_left: u8 = 0,       // the cells of its ring that are still waiting
  searched: Cell,           // no cell before this one is waiting
}
  claim leads_to_cells(@sides_left, @from)
  claim every cell: Cell { leads_to_cells(@rings[cell], cell) }

// Takes the first cell, once it has been settled.
pub inline fn Flood.new(canvas: Canvas, first: Cell) -> Flood {
  proved require canvas.is_sound()
  claim never panics
  claim if canvas.surveyed[first] and every cell: Cell { canvas.knows(cell) == (cell == first) } {
    result.suits(canvas)
  }

  var flood = Flood {
    rings: surveyed_rings(canvas.surveyed),
    frontier: Box.of(Frontier(canvas.heights[first])),
    from: first,
    searched: cell_at(0, 0),
  }

  flood.frontier.add(canvas.heights[first], first)
  flood
}

// Returns the next cell, and the one that the water comes from unless it wells up there. The
// caller has to settle the cell, and then `reach` it.
pub inline fn Flood.next(edit self, canvas: Canvas) -> (Cell, Cell?)? {
  claim never panics
  spec suited = (old self).suits(canvas)

  // It only goes to a cell that's waiting, and only ends when there are none.
  claim if suited and result is some((cell, _)) { canvas.waits_at(cell) and @awaits(canvas, cell) }
  claim if suited and result is none { is_done_before(canvas, area) }

  // It finishes the ring that it's on, and then turns to the lowest cell of the shore.
  claim if suited and result is some((cell, some(from))) {
    canvas.knows(from)
      and (any k in 0..ring_size { cell == from + offset_of(k) })
      and if old @sides_left != 0 { from == old @from } else { is_lowest(canvas, from) }
  }

  // It only wells up when it can't spread, and then at the first cell that's waiting.
  claim if suited and result is some((cell, none)) {
    is_done_before(canvas, cell) and every other: Cell { not is_on_shore(canvas, other) }
  }

  while @sides_left == 0 {
    invariant if suited { @suits(canvas) }
    invariant if old @sides_left != 0 { @from == old @from and @sides_left != 0 }
    invariant if suited and old @sides_left == 0 and @sides_left != 0 { is_lowest(canvas, @from) }
    decreases @frontier.visits.count(visit => visit.is_waiting)

    @from = @frontier.take_lowest() else {
      @searched = try next_waiting(canvas, @searched)
      return (@searched, none)
    }

    @sides_left = open_sides(@rings, canvas, @from)
  }

  (@from + ring_offsets[@sides_left.trailing_zeros()], @from)
}

pub inline fn Flood.has_room(self) -> Bool { @frontier.has_room() }

pub inline fn Flood.reach(edit self, canvas: Canvas, cell: Cell) {
  require @has_room()
  claim never panics
  claim every before: Canvas {
    if (old self).awaits(before, cell) and canvas.has_settled(before, cell) { @suits(canvas) }
  } by {
    reaching_suits(old self, self, before, canvas, cell)
  }

  @sides_left &= @sides_left -% 1

  // A cell with nowhere to spread would only pass through the frontier.
  if open_sides(@rings, canvas, cell) != 0 { @frontier.add(canvas.heights[cell], cell) }
}

// Returns the set of cells in a cell's ring that are waiting.
inline fn open_sides(rings: Rings, canvas: Canvas, cell: Cell) -> u8 {
  claim if leads_to_cells(rings[cell], cell) { leads_to_cells(result, cell) }
  claim if canvas.is_sound() and rings_match(rings, canvas.surveyed) {
    sides_match(result, canvas, cell) and if result == 0 { not is_on_shore(canvas, cell) }
  }

  rings[cell] & ~u8.wrap(canvas.known_around(cell))
}

const cells_end = cell_at(max_side - 1, max_side - 1) + 1
const ring_offsets: List<Int> = Neighbor.all[..ring_size].map(neighbor => neighbor.offset())

// For each cell, the set of cells in its ring that were surveyed.
type Rings = Box<[u8; area]>

simd fn surveyed_rings(surveyed: Mask) -> Rings {
  claim rings_match(result, surveyed)

  var rings = Box.of([u8(0); area])
  for cell in cell_at(0, 0)..cells_end { rings[cell] = surveyed_ring(surveyed, cell) }

  rings
}

inline fn surveyed_ring(surveyed: Mask, cell: Cell) -> u8 {
  claim ring_matches(result, surveyed, cell)

  var ring = u8(0)
  for k in 0..ring_size {
    invariant every j in 0..ring_size {
      has_side(ring, j) == (j < k and surveyed[cell + offset_of(j)])
    }

    ring |= u8(Int(surveyed[cell + Neighbor.all[k].offset()])) << k
  }

  ring
}

// Each search starts where the last one stopped, so that all of them take one pass.
fn next_waiting(canvas: Canvas, start: Cell) -> Cell? {
  claim if result is some(cell) { canvas.waits_at(cell) }
  claim if canvas.is_sound() and is_done_before(canvas, start) {
    is_done_before(canvas, if result is some(cell) { Int(cell) } else { area })
  }

  last = cell_at(canvas.frame.columns - 1, canvas.frame.rows - 1)
  for cell in start..last + 1 {
    if canvas.is_waiting(cell) { return cell }
  }

  none
}

// Returns the first of the lowest surveyed cells, or the first cell if the tile is all hole.
pub fn lowest_cell(survey: Survey) -> Cell {
  var lowest = cell_at(0, 0), lowest_height = Int.max_value()
  for cell in cell_at(0, 0)..cells_end {
    height = survey.heights[cell]
    if height < lowest_height and survey.surveyed[cell] { (lowest, lowest_height) = (cell, height) }
  }

  lowest
}
