// A tile as it differs from its base, which is the same ground in an earlier survey.
//
// Its heights fall in two layers, each coded as a whole tile's would be. Cells that the base has
// too are coded by their change in height, and the others by the height itself. In a single layer,
// the others would be spikes that spoil the guesses around them.
//
// The number that stands for a hole in the base mustn't matter, since it may be packed again with
// another.
import ./canvas { Canvas, Mask, Position, area, cell_at, cell_of, empty_mask }
import ./holes
import ./range_coder { Encoder }
import ./survey { Survey }
import ./tile { Frame, Tile }

// Like a Survey, this is blank when unpacking, and is only for the Coder.
pub data Change {
  is_relative: Bool,  // whether `outline` has just the cells where a hole has come or gone
  outline: Survey,    // or else all that were surveyed
  old_ground: Survey,
  new_ground: Survey,
}

pub fn Change.blank() -> Change {
  blank = Survey.blank()
  Change { is_relative: false, outline: blank, old_ground: blank, new_ground: blank }
}

pub spec fn Change.is_surveyed(self, base: Survey, at: Position) -> Bool {
  @outline.surveyed[at] != (@is_relative and base.surveyed[at])
}

pub fn Change.of(survey: Survey, base: Survey, frame: Frame) -> Change {
  claim every at in 0..area {
    result.is_surveyed(base, at) == survey.surveyed[at]
      and base.heights[at] +% result.old_ground.heights[at] == survey.heights[at]
      and result.new_ground.heights[at] == survey.heights[at]
  }

  flips = survey.with_mask(flipped(survey.surveyed, base))
  is_relative = outline_size(flips, frame) <= outline_size(survey, frame)
  (in_base, not_in_base) = split(survey.surveyed, base)
  Change {
    is_relative,
    outline: if is_relative { flips } else { survey },
    old_ground: survey.minus(base).with_mask(in_base),
    new_ground: survey.with_mask(not_in_base),
  }
}

fn outline_size(outline: Survey, frame: Frame) -> Size {
  var encoder = Encoder()
  _ = holes.code(edit encoder, outline, frame)
  encoder.finish().size
}

// Returns the cells where a mask differs from the base's. Doing it twice gives the mask back.
pub fn flipped(mask: Mask, base: Survey) -> Mask {
  claim every at in 0..area { result[at] == (mask[at] != base.surveyed[at]) }

  var flips = empty_mask()
  for at in 0..area { flips[at] = mask[at] != base.surveyed[at] }
  flips
}

// Returns the masks of the old ground and the new.
pub fn split(surveyed: Mask, base: Survey) -> (Mask, Mask) {
  claim every at in 0..area {
    result.0[at] == (surveyed[at] and base.surveyed[at])
      and result.1[at] == (surveyed[at] and not base.surveyed[at])
  }

  var in_base = empty_mask(), not_in_base = empty_mask()
  for at in 0..area {
    in_base[at] = surveyed[at] and base.surveyed[at]
    not_in_base[at] = surveyed[at] and not base.surveyed[at]
  }

  (in_base, not_in_base)
}

// What the grid's file has for a cell.
pub spec fn value_at(old_ground: Canvas, new_ground: Canvas, base: Survey, cell: Int) -> i32? {
  if 0 <= cell < area and old_ground.surveyed[cell] {
    base.heights[cell] +% old_ground.heights[cell]
  } else {
    new_ground.value_at(cell)
  }
}

// Whether a tile's first `count` cells have both layers, and the rest just the new ground.
spec fn is_joined(
  tile: Tile,
  old_ground: Canvas,
  new_ground: Canvas,
  base: Survey,
  count: Int,
) -> Bool {
  tile.frame == new_ground.frame and every at, value in tile.cells {
    cell = cell_of(tile.frame, at)
    value
      == if at < count {
        value_at(old_ground, new_ground, base, cell)
      } else {
        new_ground.value_at(cell)
      }
  }
}

pub fn join(old_ground: Canvas, new_ground: Canvas, base: Survey) -> Tile {
  claim result.frame == new_ground.frame
  claim every at, value in result.cells {
    value == value_at(old_ground, new_ground, base, cell_of(result.frame, at))
  }

  frame = new_ground.frame
  var tile = new_ground.tile()
  for row in 0..frame.rows {
    invariant is_joined(tile, old_ground, new_ground, base, row * frame.columns)

    for column in 0..frame.columns {
      invariant is_joined(tile, old_ground, new_ground, base, row * frame.columns + column)

      cell = cell_at(column, row)
      if old_ground.surveyed[cell] {
        tile.cells[row * frame.columns + column] = base.heights[cell] +% old_ground.heights[cell]
      }
    }
  }

  tile
}
