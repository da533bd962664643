// A set of levels that finds its lowest in three steps.

pub const level_count = 64 * 64 * 64

pub type Level = Int where 0 <= it < level_count

// A bit in `middle` is set if its word of `bottom` has any, and likewise for `top`.
pub type LevelSet { top: u64 = 0, middle: [u64; 64] = [0; 64], bottom: Box<[u64; 64 * 64]> }
  claim every word in 0..64 * 64 {
    has_bit(@middle[word >> 6], word & 63) == (@bottom[word] != 0)
  }
  claim every word in 0..64 { has_bit(@top, word) == (@middle[word] != 0) }

pub fn LevelSet.new() -> LevelSet {
  claim every level: Level { not result.has(level) }

  LevelSet { bottom: Box.of([u64(0); 64 * 64]) }
}

pub fn LevelSet.is_empty(self) -> Bool {
  claim if result {
    every level: Level { not @has(level) }
  }

  @top == 0
}

pub fn LevelSet.has(self, level: Level) -> Bool { (@bottom[level >> 6] >> (level & 63)) & 1 == 1 }

pub inline fn LevelSet.add(edit self, level: Level) {
  claim every other: Level { @has(other) == ((old self).has(other) or other == level) }

  @bottom[level >> 6] |= u64(1) << (level & 63)
  @middle[level >> 12] |= u64(1) << ((level >> 6) & 63)
  @top |= u64(1) << (level >> 12)
}

// Whether a queue has run out is hard to predict, so this takes the condition and doesn't branch.
pub inline fn LevelSet.remove_if(edit self, condition: Bool, level: Level) {
  claim every other: Level {
    @has(other) == ((old self).has(other) and not (condition and other == level))
  }

  @bottom[level >> 6] &= ~(u64(Int(condition)) << (level & 63))
  @middle[level >> 12] &= ~(u64(Int(@bottom[level >> 6] == 0)) << ((level >> 6) & 63))
  @top &= ~(u64(Int(@middle[level >> 12] == 0)) << (level >> 12))
}

pub inline fn LevelSet.lowest(self) -> Level {
  require not @is_empty()
  claim @has(result)
  claim every other: Level {
    if @has(other) { result <= other }
  }

  high = @top.trailing_zeros()
  word = 64 * high + @middle[high].trailing_zeros()
  64 * word + @bottom[word].trailing_zeros()
}
