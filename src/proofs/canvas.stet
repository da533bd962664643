part of canvas

// Where an item of a Tile's list is on a canvas.
pub spec fn cell_of(frame: Frame, index: Int) -> Int {
  opaque

  claim if 0 <= index < frame.columns * frame.rows { is_cell(result) and is_inside(frame, result) }

  (index / frame.columns + margin) * stride + index % frame.columns + margin
}

pub spec fn is_cell(at: Int) -> Bool {
  margin * stride + margin <= at < area - margin * stride - margin
}

// What the grid's file has for a cell.
pub spec fn Canvas.value_at(self, at: Int) -> i32? {
  if not is_cell(at) { return none }
  if @surveyed[at] or @frame.no_data is none { @heights[at] } else { @frame.no_data }
}

pub spec fn offset_of(k: Int) -> Int {
  opaque

  require 0 <= k < neighbor_count
  claim -2 * stride <= result <= 2 * stride

  Neighbor.all[k].offset()
}

type Words = Box<[u32; area]>

// Whether a cell has been told that its kth neighbor is known.
spec fn was_told(around: Words, at: Int, k: Int) -> Bool {
  opaque

  0 <= at < area and 0 <= k < neighbor_count and (around[at] >> k) & 1 == 1
}

spec fn is_known(around: Words, cell: Int) -> Bool {
  was_told(around, cell + 1, Int(Neighbor.left))
}

// The neighbors whose say is 2. Every other one's is 1.
const sides =
  u32(Neighbor.above.bit() | Neighbor.left.bit() | Neighbor.right.bit() | Neighbor.below.bit())

// The sum of the says of the neighbors that a word has bits for. Each counts once, and a side
// twice.
fn say_of(word: u32) -> Int { (word & 0xFFF).count_ones() + (word & sides).count_ones() }

spec fn miss_fits(word: u32) -> Bool {
  opaque

  word >> neighbor_count <= Miss.max_value() * say_of(word)
}

spec fn misses_fit(around: Words) -> Bool {
  every at in 0..area { miss_fits(around[at]) }
}

proof fn adding_a_miss_fits(word: u32, news: u32, k: Int) {
  require 0 <= k < 12, news & 4095 == 1 << k, (word >> k) & 1 != 1, miss_fits(word), miss_fits(news)
  claim miss_fits(word +% news)

  prove say_of(word +% news) == say_of(word) + say_of(news) by bits
  prove (word & 4095) + (news & 4095) < 4096 by bits
}

proof fn mean_fits(word: u32) {
  require miss_fits(word)
  claim (word >> neighbor_count) * shares[word & 4095] <= Miss.max_value() * 65536

  prove every known in 0..4096 { shares[known] * say_of(u32(known)) <= 65536 }
}

// A cell's neighbors have all been told of it once, or none has.
spec fn is_consistent(around: Words) -> Bool {
  opaque

  misses_fit(around) and every cell: Cell {
    every k in 0..neighbor_count {
      was_told(around, cell - offset_of(k), k) == is_known(around, cell)
    }
  }
}

// All that has changed is that `count` of a cell's neighbors were told of it.
spec fn has_told(around: Words, before: Words, cell: Int, count: Int) -> Bool {
  opaque

  misses_fit(around) and every at in 0..area {
    every k in 0..neighbor_count {
      was_told(around, at, k)
        == (was_told(before, at, k) or (k < count and at == cell - offset_of(k)))
    }
  }
}

proof fn tells_one_more(first: Words, before: Words, after: Words, cell: Cell, k: Int, news: u32) {
  require 0 <= k < neighbor_count, news & 4095 == 1 << k, miss_fits(news)
  require is_consistent(first), not is_known(first, cell), has_told(before, first, cell, k)
  require every at in 0..area {
    after[at] == if at == cell - offset_of(k) { before[at] +% news } else { before[at] }
  }

  claim has_told(after, first, cell, k + 1)

  told = cell - offset_of(k)
  prove not was_told(before, told, k)
  adding_a_miss_fits(before[told], news, k)
  prove every j in 0..neighbor_count {
    was_told(after, told, j) == (was_told(before, told, j) or j == k)
  } by {
    adding_sets_a_clear_bit(before[told], news, k, j)
  }
}

proof fn adding_sets_a_clear_bit(word: u32, news: u32, k: Int, j: Int) {
  require 0 <= k < 12, 0 <= j < 12, news & 4095 == 1 << k, (word >> k) & 1 != 1
  claim (((word +% news) >> j) & 1 == 1) == ((word >> j) & 1 == 1 or j == k) by bits
}

pub spec fn Canvas.knows(self, cell: Int) -> Bool { is_known(@around, cell) }

pub spec fn Canvas.waits_at(self, at: Int) -> Bool {
  is_cell(at) and @surveyed[at] and not @knows(at)
}

// This holds for as long as no cell is settled twice.
pub spec fn Canvas.is_sound(self) -> Bool {
  is_consistent(@around) and stays_inside(@surveyed, @frame)
}

pub spec fn Canvas.is_fresh(self) -> Bool { @is_fresh_from(0) }

pub spec fn Canvas.is_fresh_from(self, start: Int) -> Bool {
  @is_sound() and every cell: Cell { cell < start or not @knows(cell) }
}

// Whether this is an earlier canvas with just one more cell settled.
pub spec fn Canvas.has_settled(self, before: Canvas, cell: Cell) -> Bool {
  @frame == before.frame
    and identical(@surveyed, before.surveyed)
    and (every other: Cell { other == cell or @heights[other] == before.heights[other] })
    and if before.is_sound() and not before.knows(cell) {
      is_consistent(@around)
        and every other: Cell { @knows(other) == (before.knows(other) or other == cell) }
    }
}

pub spec fn Canvas.waiting_before(self, end: Int) -> Int {
  claim result >= 0

  if end <= 0 { 0 } else { @waiting_before(end - 1) + Int(@waits_at(end - 1)) }
}

pub proof fn one_less_waits(before: Canvas, after: Canvas, cell: Cell, end: Int) {
  require before.is_sound(), before.waits_at(cell), after.has_settled(before, cell)
  claim after.waiting_before(end) == before.waiting_before(end) - Int(cell < end)

  if end > 0 { one_less_waits(before, after, cell, end - 1) }
}
