// Visits a tile's surveyed cells in the order that rising water would.
//
// Water wells up at the spring. It always spreads from the lowest known cell, or of several, from
// the one that it reached first. It goes to each of that cell's eight neighbors that's not yet
// known, in row order. It can't cross a hole, so when it has nowhere left to go, it wells up again
// at the first unknown cell in row order.
import ./canvas { Canvas, Cell, Neighbor, cell_at, ring_size, stride }
import ./frontier { Frontier }
import ./survey { Survey }

// `reach` is given each cell and the one that the water came from, and has to settle the cell.
pub inline fn each_cell(edit canvas: Canvas, spring: Cell, reach: fn(edit Canvas, Cell, Cell?)) {
  rings = surveyed_rings(canvas.surveyed)
  var searched = 0

  // The spring is waiting, unless the tile is all hole or the stream is damaged.
  var source = if canvas.is_waiting(spring) {
    spring
  } else {
    next_waiting(canvas, edit searched) else return
  }

  reach(edit canvas, source, none)
  var frontier = Frontier(canvas.heights[source])
  loop {
    frontier.add(canvas.heights[source], source)
    while frontier.take_lowest() is some(from) {
      var waiting = Int(rings[from]) & ~canvas.known_around(from)
      while waiting != 0 {
        cell = from + ring_offsets[waiting.trailing_zeros()]
        waiting &= waiting - 1
        reach(edit canvas, cell, from)

        // A cell with nowhere to spread would only pass through the frontier.
        if Int(rings[cell]) & ~canvas.known_around(cell) != 0 {
          frontier.add(canvas.heights[cell], cell)
        }
      }
    }

    source = next_waiting(canvas, edit searched) else return
    reach(edit canvas, source, none)
  }
}

const ring_offsets: List<Int> = Neighbor.all[..ring_size].map(neighbor => neighbor.offset())

// Returns, for each cell, the set of cells in its ring that were surveyed.
simd fn surveyed_rings(surveyed: [Bool]) -> List<u8> {
  var rings = List.filled(surveyed.size, u8(0))
  for cell in stride + 1..surveyed.size - stride - 1 {
    var ring = u8(0)
    for k in 0..ring_size {
      ring |= u8(Int(surveyed[cell + Neighbor.all[k].offset()])) << k
    }

    rings[cell] = ring
  }

  rings
}

// Goes on from where the last search stopped, so that all of them take one pass.
fn next_waiting(canvas: Canvas, edit searched: Int) -> Cell? {
  last = cell_at(canvas.frame.columns - 1, canvas.frame.rows - 1)
  for cell in max(searched, cell_at(0, 0))..=last {
    if canvas.is_waiting(cell) {
      searched = cell
      return cell
    }
  }

  none
}

// Returns the first of the lowest surveyed cells, or the first cell if the tile is all hole.
pub fn lowest_cell(survey: Survey) -> Cell {
  var lowest = cell_at(0, 0), lowest_height = Int.max_value()
  for cell, height in survey.heights {
    if height < lowest_height and survey.surveyed[cell] { (lowest, lowest_height) = (cell, height) }
  }

  lowest
}
