// The known cells that the water hasn't yet spread from. The lowest comes out first, and cells of
// equal height come out in the order that they went in.
//
// Each millimeter of the 262 meters above the spring has its own queue, and three tiers of bits say
// which queues have cells. So nothing is compared, except in a tile that's steeper than that.
import ./canvas { Cell }

const level_count = 64 * 64 * 64

type Level = Int where 0 <= it < level_count

// Cells are numbered as they arrive. A tile has at most 2^16, and none arrives twice.
type Arrival = u16

// A level's queue is a ring, in which the newest entry leads back to the oldest.
data Entry { cell: u32, next: Arrival }

pub type Frontier {
  spring_height: i32,
  entries: List<Entry> = [],
  newest: Box<[Arrival; level_count]>,  // meaningful only for a level that's occupied
  occupied: LevelSet,
  outliers: Heap<Int>,  // the ranks of the cells that have no level
}

pub fn Frontier.new(spring_height: i32) -> Frontier {
  Frontier {
    spring_height,
    newest: Box.of([Arrival(0); level_count]),
    occupied: LevelSet { bottom: Box.of([u64(0); 64 * 64]) },
    outliers: Heap(),
  }
}

pub inline fn Frontier.add(edit self, height: i32, cell: Cell) {
  arrival = Arrival(@entries.size)
  @entries.push(Entry { cell: u32(cell), next: arrival })
  rise = Int(height) - @spring_height
  level = Level.of(rise) else {
    @outliers.push(rank(rise, arrival), (a, b) => a < b)
    return
  }

  // If the level is empty, the entry is spliced in after itself, which needs no branch.
  before = if @occupied.has(level) { @newest[level] } else { arrival }
  @entries[arrival].next = @entries[before].next
  @entries[before].next = arrival
  @newest[level] = arrival
  @occupied.add(level)
}

pub inline fn Frontier.take_lowest(edit self) -> Cell? {
  if @occupied.is_empty() or (@outliers.peek() is some(lowest) and lowest < 0) {
    arrival = Arrival.wrap(try @outliers.pop((a, b) => a < b))
    return Cell(@entries[arrival].cell)
  }

  level = @occupied.lowest()
  newest = @newest[level]
  oldest = @entries[newest].next
  @entries[newest].next = @entries[oldest].next
  @occupied.remove_if(oldest == newest, level)
  Cell(@entries[oldest].cell)
}

type Rise = Int where it.abs() < 1 << 32

fn rank(rise: Rise, arrival: Arrival) -> Int {
  claim Arrival.wrap(result) == arrival

  rise * (1 << 16) + arrival
}

pub proof fn lower_then_older_ranks_first(a_rise: Rise, a: Arrival, b_rise: Rise, b: Arrival) {
  claim (rank(a_rise, a) < rank(b_rise, b)) == (a_rise < b_rise or (a_rise == b_rise and a < b))
}

// A bit in `middle` is set if its word of `bottom` has any, and likewise for `top`.
type LevelSet { top: u64 = 0, middle: [u64; 64] = [0; 64], bottom: Box<[u64; 64 * 64]> }

fn LevelSet.is_empty(self) -> Bool { @top == 0 }

fn LevelSet.has(self, level: Level) -> Bool { (@bottom[level >> 6] >> (level & 63)) & 1 == 1 }

inline fn LevelSet.add(edit self, level: Level) {
  @bottom[level >> 6] |= u64(1) << (level & 63)
  @middle[level >> 12] |= u64(1) << ((level >> 6) & 63)
  @top |= u64(1) << (level >> 12)
}

// Whether a queue has run out is hard to predict, so this takes the condition and doesn't branch.
inline fn LevelSet.remove_if(edit self, condition: Bool, level: Level) {
  @bottom[level >> 6] &= ~(u64(Int(condition)) << (level & 63))
  @middle[level >> 12] &= ~(u64(Int(@bottom[level >> 6] == 0)) << ((level >> 6) & 63))
  @top &= ~(u64(Int(@middle[level >> 12] == 0)) << (level >> 12))
}

inline fn LevelSet.lowest(self) -> Level {
  require not @is_empty()

  high = @top.trailing_zeros()
  word = 64 * high + @middle[high].trailing_zeros()
  64 * word + @bottom[word].trailing_zeros()
}
