// Codes which cells were surveyed, ahead of any height. A hole then costs nothing more.
//
// A row that's like the one above takes a single bit, which soon costs almost nothing. In other
// rows, each cell's bit has odds that are learned for the pattern of the cells before it.
import ./canvas { Canvas, Cell, Neighbor, cell_at, stride }
import ./odds { BitOdds }
import ./range_coder { Coder }

const earlier: [Neighbor; 6] = [:left, :two_left, :above_left, :above, :above_right, :two_above]

fn pattern_before(surveyed: [Bool], cell: Cell) -> Size {
  var pattern = 0
  for k, neighbor in earlier { pattern |= Int(surveyed[cell + neighbor.offset()]) << k }
  pattern
}

pub fn code<C: Coder>(edit coder: C, edit canvas: Canvas) {
  var repeat_odds = BitOdds(), odds_by_pattern = [BitOdds(); 1 << 6]
  columns = canvas.frame.columns
  edit surveyed = canvas.surveyed
  for row in 0..canvas.frame.rows {
    first = cell_at(0, row)
    above = first - stride
    repeats = surveyed[first..first + columns] == surveyed[above..above + columns]
    if coder.bit(edit repeat_odds, repeats) {
      surveyed.copy_items(above, first, columns)
      continue
    }

    for cell in first..first + columns {
      pattern = pattern_before(surveyed, cell)
      surveyed[cell] = coder.bit(edit odds_by_pattern[pattern], surveyed[cell])
    }
  }
}
