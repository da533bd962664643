// Codes which cells were surveyed, ahead of any height. A hole then costs nothing more.
//
// A row that's like the one above takes a single bit, which soon costs almost nothing. In other
// rows, each cell's bit has odds that are learned for the pattern of the cells before it.
import ./canvas { Cell, Mask, Neighbor, cell_at, empty_mask, stride }
import ./odds { BitOdds }
import ./range_coder { Coder }
import ./survey { Survey }
import ./tile { Frame }

const earlier: [Neighbor; 6] = [:left, :two_left, :above_left, :above, :above_right, :two_above]

fn pattern_before(surveyed: [Bool], cell: Cell) -> Size {
  var pattern = 0
  for k, neighbor in earlier { pattern |= Int(surveyed[cell + neighbor.offset()]) << k }
  pattern
}

// Returns the mask that's in the stream.
pub fn code<C: Coder>(edit coder: C, survey: Survey, frame: Frame) -> Mask {
  var mask = empty_mask(), repeat_odds = BitOdds(), odds_by_pattern = [BitOdds(); 1 << 6]
  columns = frame.columns
  for row in 0..frame.rows {
    first = cell_at(0, row)
    above = first - stride
    repeats = survey.surveyed[first..first + columns] == mask[above..above + columns]
    if coder.bit(edit repeat_odds, repeats) {
      mask.copy_items(above, first, columns)
      continue
    }

    for cell in first..first + columns {
      pattern = pattern_before(mask, cell)
      mask[cell] = coder.bit(edit odds_by_pattern[pattern], survey.surveyed[cell])
    }
  }

  mask
}
