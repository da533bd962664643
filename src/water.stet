// Flat water. A cell beside water takes one bit, which says whether it's at exactly the same level.
//
// In open water that bit soon costs almost nothing. Near a bank it saves the most, since the bank's
// slope would otherwise be carried on under the surface.
import ./canvas { Canvas, Cell, Neighbor, ring_size }
import ./odds { BitOdds }
import ./range_coder { Coder }

// The known cells of a ring, by whether they're at some level.
data Ring { level: Int, other: Int }

inline fn ring_around(canvas: Canvas, cell: Cell, level: i32) -> Ring {
  var matches = 0
  for k in 0..ring_size {
    matches |= Int(canvas.height_of(cell, Neighbor.all[k]) == level) << k
  }

  known = canvas.known_around(cell) & ((1 << ring_size) - 1)
  Ring { level: (known & matches).count_ones(), other: (known & ~matches).count_ones() }
}

// Rough ground seldom has four touching cells at the same millimeter.
pub fn looks_flat(canvas: Canvas, cell: Cell) -> Bool {
  ring_around(canvas, cell, canvas.heights[cell]).level >= 3
}

// The odds are learned for each count of neighbors that are at the level, and that aren't.
pub type Water { odds: [[BitOdds; 9]; 9] }

pub fn Water.new() -> Water { Water { odds: [[BitOdds(); 9]; 9] } }

// Codes whether a cell is at the level of the water beside it.
pub inline fn Water.code<C: Coder>(
  edit self,
  edit coder: C,
  canvas: Canvas,
  cell: Cell,
  actual: i32,
  level: i32,
) -> Bool {
  ring = ring_around(canvas, cell, level)
  coder.bit(edit @odds[ring.level][ring.other], actual == level)
}
