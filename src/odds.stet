// Probabilities that adapt to what has been coded. They learn quickly at first, and then settle.

pub const bit_precision = 16

// The chance that a bit is true, out of 2^16. Neither value is ever ruled out.
pub type BitOdds { chance: Chance = 1 << 15, seen: u8 = 0 }

type Chance = u16 where it > 0

pub fn BitOdds.new() -> BitOdds { BitOdds {} }

pub fn BitOdds.of_true(self) -> u64 { u64(@chance) }

pub inline fn BitOdds.learn(edit self, value: Bool) {
  rate = (Int(@seen) + 1).bit_width()
  if @seen < 31 { @seen += 1 }
  @chance = if value {
    @chance + ((u16.max_value() - @chance) >> rate)
  } else {
    @chance - (@chance >> rate)
  }
}

// For claims, which can't call `learn` itself.
pub fn BitOdds.after(take self, value: Bool) -> BitOdds {
  @learn(value)
  self
}

pub const symbol_count = 16
pub const symbol_precision = 15

pub type Symbol = Int where 0 <= it < symbol_count

const slot_count = 1 << symbol_precision

// Each symbol owns the slots from its start up to the next one's. The starts make up one vector.
pub type SymbolOdds { starts: [i16; symbol_count], seen: u8 = 0 }
  // However one-sided the data has been, every symbol has a slot, and so can still be coded.
  claim @starts[0] == 0
  claim every k in 1..symbol_count { 0 <= @starts[k - 1] < @starts[k] }

// At first, each symbol is three quarters as likely as the one before it.
pub fn SymbolOdds.new() -> SymbolOdds {
  var starts = [i16(0); symbol_count], left = slot_count
  for symbol in 0..symbol_count {
    starts[symbol] = i16(slot_count - left)
    left -= left / 4
  }

  SymbolOdds { starts }
}

pub fn SymbolOdds.start(self, symbol: Symbol) -> u64 { u64(@starts[symbol]) }

pub fn SymbolOdds.width(self, symbol: Symbol) -> u64 {
  claim result >= 1

  end = if symbol + 1 < symbol_count { Int(@starts[symbol + 1]) } else { slot_count }
  u64(end - @starts[symbol])
}

pub inline fn SymbolOdds.symbol_at(self, slot: i16) -> Symbol {
  require slot >= 0

  // The decoder finds the symbol that the encoder gave this slot to.
  claim @start(result) <= slot < @start(result) + @width(result)
  claim every owner: Symbol {
    if @start(owner) <= slot < @start(owner) + @width(owner) { result == owner }
  }

  var passed: u32 = 0
  for k in 0..symbol_count {
    passed |= if @starts[k] <= slot { u32(1) << k } else { 0 }
  }

  (~passed).trailing_zeros() - 1
}

// Row s has the starts that give symbol s every slot, apart from one for each other symbol.
const certain: [[i16; 16]; 16] = certain_starts()

fn certain_starts() -> [[i16; 16]; 16] {
  var rows = [[i16(0); 16]; 16]
  for symbol in 0..symbol_count {
    for k in 0..symbol_count {
      rows[symbol][k] = i16(if k <= symbol { k } else { slot_count - symbol_count + k })
    }
  }

  rows
}

pub inline fn SymbolOdds.learn(edit self, symbol: Symbol) {
  rate = 4 + (Int(@seen) >> 4).bit_width()
  if @seen < 255 { @seen += 1 }

  // Working on a local copy keeps it in a vector register.
  var starts = @starts, goal = certain[symbol]
  for k in 0..symbol_count {
    invariant every j in 0..k { starts[j] == toward(@starts[j], goal[j], rate) }
    invariant every j in k..symbol_count { starts[j] == @starts[j] }

    starts[k] = toward(starts[k], goal[k], rate)
  }

  prove every k in 1..symbol_count { starts[k - 1] < starts[k] } by {
    moving_keeps_order(@starts[k - 1], @starts[k], goal[k - 1], goal[k], rate)
  }

  @starts = starts
}

pub fn SymbolOdds.after(take self, symbol: Symbol) -> SymbolOdds {
  @learn(symbol)
  self
}

type Rate = Int where 0 <= it <= 8

// Nothing here wraps for a start and a goal, since neither is negative.
inline fn toward(start: i16, goal: i16, rate: Rate) -> i16 { start +% ((goal -% start) >> rate) }

proof fn moving_keeps_order(low: i16, high: i16, low_goal: i16, high_goal: i16, rate: Rate) {
  require 0 <= low < high, 0 <= low_goal < high_goal

  claim toward(low, low_goal, rate) < toward(high, high_goal, rate)
}
