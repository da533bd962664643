// Codes which cells were surveyed, ahead of any height. A hole then costs nothing more.
//
// A row that's like the one above takes a single bit, which soon costs almost nothing. In other
// rows, each cell's bit has odds that are learned for the pattern of the cells before it.
import ./canvas { Cell, Mask, Neighbor, area, cell_at, empty_mask, is_inside, stays_inside, stride }
import ./lockstep { Pair, bit_agrees }
import ./odds { BitOdds }
import ./range_coder { Coder, Decoder, Encoder }
import ./survey { Survey }
import ./tile { Frame }

part proofs/holes

const earlier: [Neighbor; 6] = [:left, :two_left, :above_left, :above, :above_right, :two_above]

fn pattern_before(surveyed: [Bool], cell: Cell) -> Size {
  var pattern = 0
  for k, neighbor in earlier { pattern |= Int(surveyed[cell + neighbor.offset()]) << k }
  pattern
}

// Whether a mask has the survey's holes, and no others, in the cells before `end`.
pub spec fn is_copied(mask: Mask, survey: Survey, frame: Frame, end: Int) -> Bool {
  every at in 0..area {
    if at < end and is_inside(frame, at) { mask[at] == survey.surveyed[at] }
  }
}

// The mask so far, and what has been learned from it.
data Holes { mask: Mask, repeat_odds: BitOdds, odds_by_pattern: [BitOdds; 1 << 6] }

fn Holes.new() -> Holes {
  Holes { mask: empty_mask(), repeat_odds: BitOdds(), odds_by_pattern: [BitOdds(); 1 << 6] }
}

// Returns the mask that's in the stream.
pub fn code<C: Coder>(edit coder: C, survey: Survey, frame: Frame) -> Mask {
  claim stays_inside(result, frame)
  claim if coder.is_writing() { is_copied(result, survey, frame, area) }

  var holes = Holes()
  for row in 0..frame.rows {
    // When packing, the rows above have been copied from the survey.
    invariant if coder.is_writing() {
      is_copied(holes.mask, survey, frame, cell_at(0, 0) + row * stride)
    }

    holes.code_row(edit coder, survey, frame, row)
  }

  holes.mask
}

inline fn Holes.code_row<C: Coder>(
  edit self,
  edit coder: C,
  survey: Survey,
  frame: Frame,
  row: Size,
) {
  require row < frame.rows
  claim if stays_inside(old @mask, frame) { stays_inside(@mask, frame) }
  claim if coder.is_writing() and is_copied(old @mask, survey, frame, cell_at(0, row)) {
    is_copied(@mask, survey, frame, cell_at(0, row) + stride)
  }

  (first, columns) = (cell_at(0, row), frame.columns)
  above = first - stride
  repeats = survey.surveyed[first..first + columns] == @mask[above..above + columns]
  if coder.bit(edit @repeat_odds, repeats) {
    @mask.copy_items(above, first, columns)
    return
  }

  for cell in first..first + columns {
    invariant if coder.is_writing() and is_copied(old @mask, survey, frame, first) {
      is_copied(@mask, survey, frame, cell)
    }

    pattern = pattern_before(@mask, cell)
    @mask[cell] = coder.bit(edit @odds_by_pattern[pattern], survey.surveyed[cell])
  }
}
