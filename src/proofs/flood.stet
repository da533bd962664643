// What a Flood keeps true of its canvas.
part of flood

spec fn has_side(sides: u8, k: Int) -> Bool { 0 <= k < ring_size and (sides >> k) & 1 == 1 }

spec fn leads_to_cells(sides: u8, cell: Cell) -> Bool {
  opaque

  every k in 0..ring_size {
    if has_side(sides, k) { is_cell(cell + offset_of(k)) }
  }
}

spec fn ring_matches(ring: u8, surveyed: Mask, cell: Cell) -> Bool {
  every k in 0..ring_size { has_side(ring, k) == surveyed[cell + offset_of(k)] }
}

spec fn rings_match(rings: Rings, surveyed: Mask) -> Bool {
  opaque

  every cell: Cell { ring_matches(rings[cell], surveyed, cell) }
}

spec fn sides_match(sides: u8, canvas: Canvas, cell: Cell) -> Bool {
  opaque

  every k in 0..ring_size { has_side(sides, k) == canvas.waits_at(cell + offset_of(k)) }
}

spec fn is_queued(visits: [Visit], cell: Cell) -> Bool {
  any visit in visits { visit.is_waiting and visit.cell == cell }
}

pub spec fn Flood.suits(self, canvas: Canvas) -> Bool {
  opaque

  claim if result { canvas.is_sound() }

  canvas.is_sound()
    and rings_match(@rings, canvas.surveyed)
    and is_done_before(canvas, @searched)
    and (@sides_left == 0 or (canvas.knows(@from) and sides_match(@sides_left, canvas, @from)))
    and @frontier.visits.all_distinct(visit => visit.cell)
    and (every visit in @frontier.visits {
      canvas.surveyed[visit.cell]
        and canvas.knows(visit.cell)
        and visit.height == canvas.heights[visit.cell]
    })
    and every cell: Cell {
      if is_on_shore(canvas, cell) {
        (@sides_left != 0 and cell == @from) or is_queued(@frontier.visits, cell)
      }
    }
}

// Whether `cell` is the one to settle and reach next.
pub spec fn Flood.awaits(self, canvas: Canvas, cell: Cell) -> Bool {
  opaque

  claim if result { @has_room() } by { frontier_has_room(self, canvas, cell) }

  @suits(canvas)
    and canvas.waits_at(cell)
    and (@sides_left == 0 or cell == @from + offset_of(@sides_left.trailing_zeros()))
}

proof fn reaching_suits(was: Flood, flood: Flood, before: Canvas, canvas: Canvas, cell: Cell) {
  require was.awaits(before, cell), canvas.has_settled(before, cell)
  require identical(flood.rings, was.rings), flood.from == was.from, flood.searched == was.searched
  require flood.sides_left == was.sides_left & (was.sides_left -% 1)
  require flood.frontier.visits
      == was.frontier.visits + [Visit { height: canvas.heights[cell], cell, is_waiting: true }]
    or (flood.frontier.visits == was.frontier.visits and not is_on_shore(canvas, cell))
  claim flood.suits(canvas)

  prove every other: Cell {
    if is_on_shore(canvas, other) { other == cell or is_on_shore(before, other) }
  }

  if was.sides_left != 0 {
    side = was.sides_left.trailing_zeros()
    prove every k in 0..ring_size {
      has_side(flood.sides_left, k) == (has_side(was.sides_left, k) and k != side)
    }

    prove every k in 0..ring_size { (offset_of(k) == offset_of(side)) == (k == side) }
    prove sides_match(flood.sides_left, canvas, flood.from)
  }
}

// Numbers the cells of a full tile from 0.
spec fn number_of(cell: Int) -> Int {
  from_first = cell - cell_at(0, 0)
  from_first / stride * max_side + from_first % stride
}

proof fn frontier_has_room(flood: Flood, canvas: Canvas, cell: Cell) {
  require flood.suits(canvas), canvas.waits_at(cell)
  claim flood.has_room()

  visits = flood.frontier.visits + [Visit { height: 0, cell, is_waiting: true }]
  pigeonhole_in_range(visits, visit => number_of(visit.cell), 0, 1 << 16)
}

pub fn Flood.peek(take self, canvas: Canvas) -> (Cell, Cell?)? { @next(canvas) }
