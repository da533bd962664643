// A tile as it's being coded: its heights, and what's known so far around each cell.
//
// A height is only put here once it has been coded, even when packing. So whatever is steered by a
// canvas goes the same way when unpacking, even if it reads cells that aren't known yet.
import ./tile { Frame, Tile, max_side }

part proofs/canvas

// A margin of unsurveyed cells lets every cell look at its neighbors without testing for an edge.
const margin = 2
pub const stride = max_side + 2 * margin
pub const area = stride * stride

// The position of one of a tile's cells in a Canvas's lists. Positions rise in row order.
pub type Cell = Int where margin * stride + margin <= it < area - margin * stride - margin

// A position in those lists, which may be in the margin.
pub type Position = Int where 0 <= it < area

pub fn cell_at(column: Size, row: Size) -> Cell {
  require column < max_side, row < max_side

  (row + margin) * stride + column + margin
}

pub spec fn is_inside(frame: Frame, at: Int) -> Bool {
  margin <= at % stride < margin + frame.columns and margin <= at / stride < margin + frame.rows
}

// The cells that a height is predicted from. The first eight touch it, and make up its ring. `say`
// is how much a neighbor's miss counts toward the miss that's expected.
pub table Neighbor | dx: Int | dy: Int | say: u32 {
  above_left       | -1      | -1      | 1
  above            | 0       | -1      | 2
  above_right      | 1       | -1      | 1
  left             | -1      | 0       | 2
  right            | 1       | 0       | 2
  below_left       | -1      | 1       | 1
  below            | 0       | 1       | 2
  below_right      | 1       | 1       | 1
  two_above        | 0       | -2      | 1
  two_left         | -2      | 0       | 1
  two_right        | 2       | 0       | 1
  two_below        | 0       | 2       | 1
}

pub const neighbor_count = 12
pub const ring_size = 8

// A set of neighbors, with a bit for each in the order of the table.
pub type Neighbors = Int where 0 <= it < 1 << neighbor_count

pub fn Neighbor.bit(self) -> Neighbors { 1 << Int(self) }
pub fn Neighbor.offset(self) -> Int { @dy * stride + @dx }

// How far a prediction was off, in millimeters. Anything larger counts as the largest.
pub type Miss = u16

// Which cells were surveyed.
pub type Mask = Box<[Bool; area]>

pub fn empty_mask() -> Mask { Box.of([false; area]) }

pub spec fn stays_inside(mask: Mask, frame: Frame) -> Bool {
  every at in 0..area {
    if mask[at] { is_inside(frame, at) }
  }
}

// Every tile gets room for the largest, so that no Cell or neighbor of one needs a bounds check.
pub type Canvas {
  pub readonly frame: Frame,
  pub readonly heights: Box<[i32; area]>,
  pub readonly surveyed: Mask,
  pub flat: Box<[Bool; area]>,  // the known cells that are taken for flat water

  // For each cell, the low 12 bits are its known neighbors, and the rest add up their misses.
  around: Box<[u32; area]>,
}

pub fn Canvas.new(frame: Frame, take surveyed: Mask) -> Canvas {
  claim result.frame == frame, result.surveyed == surveyed
  claim if stays_inside(surveyed, frame) { result.is_fresh() }

  Canvas {
    frame,
    heights: Box.of([i32(0); area]),
    surveyed,
    flat: Box.of([false; area]),
    around: Box.of([u32(0); area]),
  }
}

pub fn Canvas.tile(self) -> Tile {
  claim result.frame == @frame
  claim every at, value in result.cells { value == @value_at(cell_of(@frame, at)) }

  var tile = Tile.blank(@frame)
  for row in 0..@frame.rows {
    // The rows above are filled in.
    invariant every at in 0..row * @frame.columns {
      tile.cells[at] == @value_at(cell_of(@frame, at))
    }

    for column in 0..@frame.columns {
      cell = cell_at(column, row)
      tile.cells[row * @frame.columns + column] = if @frame.no_data is some(hole)
          and not @surveyed[cell] {
        hole
      } else {
        @heights[cell]
      }
    }
  }

  tile
}

pub inline fn Canvas.height_of(self, cell: Cell, neighbor: Neighbor) -> i32 {
  @heights[cell + neighbor.offset()]
}

pub fn Canvas.known_around(self, cell: Cell) -> Neighbors {
  claim if @is_sound() {
    every k in 0..ring_size {
      if @surveyed[cell + offset_of(k)] { ((result >> k) & 1 == 1) == @knows(cell + offset_of(k)) }
    }
  }

  Int(@around[cell]) & ((1 << neighbor_count) - 1)
}

// Whether a cell was surveyed, and isn't known yet. The cell to its right has been told if it is.
pub fn Canvas.is_waiting(self, cell: Cell) -> Bool {
  claim result == @waits_at(cell)

  @surveyed[cell] and Int(@around[cell + 1]) & Neighbor.left.bit() == 0
}

// Makes a cell known. Its neighbors are told now, so that each has one word to read on its turn.
pub inline fn Canvas.settle(edit self, cell: Cell, height: i32, miss: Miss) {
  claim @has_settled(old self, cell), @heights[cell] == height

  @heights[cell] = height
  for k in 0..neighbor_count {
    invariant if is_consistent(old @around) and not is_known(old @around, cell) {
      has_told(@around, old @around, cell, k)
    }

    spec before = @around
    neighbor = Neighbor.all[k]
    news = ((u32(miss) * neighbor.say) << neighbor_count) | u32(neighbor.bit())

    // This never wraps, since the says add up to 16 and a miss has 16 bits.
    edit word = @around[cell - neighbor.offset()]
    word = word +% news
    proof if is_consistent(old @around) and not is_known(old @around, cell) {
      tells_one_more(old @around, before, @around, cell, k, news)
    }
  }
}

// For each set of neighbors, 2^16 divided by the sum of their says.
const shares: List<u32> = List.filled_by(1 << neighbor_count, known => {
  say = Neighbor.all.sum(neighbor => if known & neighbor.bit() != 0 { neighbor.say } else { 0 })
  if say == 0 { u32(0) } else { u32(65536 / say) }
})

// Returns the mean miss of a cell's known neighbors, in sixteenths of a millimeter.
pub fn Canvas.mean_miss_around(self, cell: Cell) -> Int {
  claim if @is_sound() { 0 <= result <= 16 * Miss.max_value() } by { mean_fits(@around[cell]) }

  (Int(@around[cell] >> neighbor_count) * Int(shares[@known_around(cell)])) >> 12
}
