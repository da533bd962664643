// The known cells that the water hasn't yet spread from. The lowest comes out first, and cells of
// equal height come out in the order that they went in.
//
// Each millimeter of the 262 meters above the spring has its own queue, and three tiers of bits say
// which queues have cells. So nothing is compared, except in a tile that's steeper than that.
import ./canvas { Cell }
import ./level_set { Level, LevelSet, level_count }

part proofs/frontier

// Cells are numbered as they arrive. A tile has at most 2^16, and none arrives twice.
type Arrival = u16

// A level's queue is a ring, in which the newest entry leads back to the oldest.
data Entry { cell: u32, next: Arrival }

// What proofs know of each cell that has arrived.
pub data Visit { height: i32, cell: Cell, is_waiting: Bool }

pub type Frontier {
  spring_height: i32,
  entries: List<Entry> = [],
  newest: Box<[Arrival; level_count]>,  // meaningful only for a level that's occupied
  occupied: LevelSet,
  outliers: Heap<Int>,  // the ranks of the cells that have no level
  pub readonly visits: ProofOnly<List<Visit>> = proof_only([]),
}
  claim @entries.size == @visits.size <= 1 << 16
  claim every at, visit in @visits { @entries[at].cell == visit.cell }
  claim has_rings(levels_of(@visits, @spring_height), @entries, @newest, @occupied)
  claim has_outliers(@visits, @spring_height, @outliers.items())

pub fn Frontier.new(spring_height: i32) -> Frontier {
  claim result.visits.is_empty()

  Frontier {
    spring_height,
    newest: Box.of([Arrival(0); level_count]),
    occupied: LevelSet(),
    outliers: Heap(),
  }
}

pub inline fn Frontier.has_room(self) -> Bool {
  claim result == (@visits.size < 1 << 16)

  @entries.size <= Arrival.max_value()
}

pub inline fn Frontier.add(edit self, height: i32, cell: Cell) {
  require @has_room()
  claim never panics
  claim @visits == old @visits + [Visit { height, cell, is_waiting: true }]

  arrival = Arrival(@entries.size)
  @visits = proof_only(@visits + [Visit { height, cell, is_waiting: true }])
  @entries.push(Entry { cell: u32(cell), next: arrival })
  rise = Int(height) - @spring_height
  level = Level.of(rise) else {
    @outliers.push(rank(rise, arrival), (a, b) => a < b)
    return
  }

  // If the level is empty, the entry is spliced in after itself, which needs no branch.
  before = if @occupied.has(level) { @newest[level] } else { arrival }
  @entries[arrival].next = @entries[before].next
  @entries[before].next = arrival
  @newest[level] = arrival
  @occupied.add(level)
}

// Whether a cell is the lowest that's waiting, and arrived before any others as low.
pub spec fn is_next(visits: [Visit], at: Int) -> Bool {
  0 <= at < visits.size and visits[at].is_waiting and every other, visit in visits {
    if visit.is_waiting {
      visits[at].height < visit.height or (visits[at].height == visit.height and at <= other)
    }
  }
}

pub spec fn after_leaving(visits: [Visit], at: Int) -> List<Visit> {
  require 0 <= at < visits.size

  visits.with_item_at(at, Visit { ..visits[at], is_waiting: false })
}

pub inline fn Frontier.take_lowest(edit self) -> Cell? {
  claim if result is some(cell) {
    any at, visit in old @visits {
      is_next(old @visits, at) and cell == visit.cell and @visits == after_leaving(old @visits, at)
    }
  } else {
    @visits == old @visits and every visit in @visits { not visit.is_waiting }
  }

  if @occupied.is_empty() or (@outliers.peek() is some(lowest) and lowest < 0) {
    arrival = Arrival.wrap(try @outliers.pop((a, b) => a < b))
    proof outlier_leaves(@visits, @spring_height, (old @outliers).items(), @outliers.items())
    @visits = proof_only(after_leaving(@visits, arrival))
    return Cell(@entries[arrival].cell)
  }

  level = @occupied.lowest()
  newest = @newest[level]
  oldest = @entries[newest].next
  prove is_next(@visits, oldest)
  @visits = proof_only(after_leaving(@visits, oldest))
  @entries[newest].next = @entries[oldest].next
  @occupied.remove_if(oldest == newest, level)
  Cell(@entries[oldest].cell)
}

type Rise = Int where -(1 << 32) < it < 1 << 32

fn rank(rise: Rise, arrival: Arrival) -> Int {
  claim Arrival.wrap(result) == arrival

  rise * (1 << 16) + arrival
}
