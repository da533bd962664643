// How the queues and the heap hold the cells that are waiting.
part of frontier

// The level whose queue each cell is in, or -1 if it's in none.
spec fn levels_of(visits: [Visit], spring_height: Int) -> List<Int> {
  visits.map(visit => {
    rise = visit.height - spring_height
    if visit.is_waiting and 0 <= rise < level_count { rise } else { -1 }
  })
}

spec fn has_rings(
  levels: [Int],
  entries: [Entry],
  newest: [Arrival; level_count],
  occupied: LevelSet,
) -> Bool {
  opaque

  entries.size == levels.size
    and (every level: Level {
      if occupied.has(level) { levels.get(newest[level]) == level }
    })
    and (every at, level in levels {
      if level >= 0 {
        level < level_count
          and occupied.has(level)
          and at <= newest[level]
          and levels.get(entries[at].next) == level
          and (at == newest[level] or at < entries[at].next)
      }
    })
    and every at, level in levels {
      every other in 0..levels.size {
        // A link passes over none of its level's cells.
        if level >= 0 and levels[other] == level and (at < other or at == newest[level]) {
          entries[at].next <= other
        }
      }
    }
}

// The heap has the rank of each waiting cell that has no level, once, and nothing else.
spec fn has_outliers(visits: [Visit], spring_height: Int, ranks: [Int]) -> Bool {
  opaque

  is_heap(ranks, (a, b) => a < b)
    and (every number in ranks {
      ranks.count_of(number) == 1 and outlier_rank(visits, spring_height, number & 65535) == number
    })
    and every at in 0..visits.size {
      if outlier_rank(visits, spring_height, at) is some(number) { ranks.has(number) }
    }
}

spec fn outlier_rank(visits: [Visit], spring_height: Int, at: Int) -> Int? {
  visit = try visits.get(at)
  rise = visit.height - spring_height
  if visit.is_waiting and not 0 <= rise < level_count { rise * 65536 + at } else { none }
}

proof fn outlier_leaves(visits: [Visit], spring_height: Int, before: [Int], after: [Int]) {
  require visits.size <= 1 << 16, before.size > 0, has_outliers(visits, spring_height, before)
  require is_permutation(after + [before[0]], before), is_heap(after, (a, b) => a < b)

  spec at = before[0] & 65535
  claim at < visits.size and has_outliers(after_leaving(visits, at), spring_height, after)

  prove every number in after {
    after.count_of(number) == 1 and number != before[0] and before.has(number)
  }

  prove every number in before { number == before[0] or after.has(number) }
}
