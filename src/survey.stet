// The tile that's being packed, laid out as a Canvas is.
//
// Unpacking has only a blank one. So what's here may be handed to a Coder, which ignores it when
// unpacking, but it mustn't steer anything.
import ./canvas { Mask, area, cell_at, empty_mask }
import ./tile { Tile }

pub type Survey { pub readonly heights: Box<[i32; area]>, pub readonly surveyed: Mask }

pub fn Survey.blank() -> Survey {
  Survey { heights: Box.of([i32(0); area]), surveyed: empty_mask() }
}

pub fn Survey.of(tile: Tile) -> Survey {
  var survey = Survey.blank()
  for row in 0..tile.frame.rows {
    first = cell_at(0, row)
    for column, value in tile.row(row) {
      survey.heights[first + column] = value
      survey.surveyed[first + column] = tile.frame.no_data != value
    }
  }

  survey
}
