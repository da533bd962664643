// What a range-coded stream means. Only proofs use this: the Encoder and the Decoder each claim to
// follow it, and that's how the two are shown to agree.
import ./odds { BitOdds, Symbol, SymbolOdds }

// Where a reader stands: the stream is `offset` into the range, with `rest` still to be read.
pub spec data Reading { offset: Int, range: Int, rest: List<u8> }

// Whether the stream really does begin with the values that led to this reading.
pub spec fn Reading.fits(self) -> Bool { 0 <= @offset < @range }

// A stream goes on with zeros after its end.
pub spec fn byte_at(bytes: [u8], at: Int) -> Int {
  if 0 <= at < bytes.size { bytes[at] } else { 0 }
}

pub spec fn word_at(bytes: [u8], at: Int) -> Int {
  claim 0 <= result < 1 << 32

  ((byte_at(bytes, at) * 256 + byte_at(bytes, at + 1)) * 256 + byte_at(bytes, at + 2)) * 256
    + byte_at(bytes, at + 3)
}

pub spec fn Reading.narrowed(self, start: Int, size: Int) -> Reading {
  claim result.fits() == (start <= @offset < start + size)

  if size >= 1 << 32 {
    return Reading { offset: @offset - start, range: size, rest: @rest }
  }

  Reading {
    offset: (@offset - start) * (1 << 32) + word_at(@rest, 0),
    range: size * (1 << 32),
    rest: @rest[min(4, @rest.size)..],
  }
}

pub spec fn Reading.after_bit(self, odds: BitOdds, value: Bool) -> Reading {
  opaque

  claim if result.fits() and @range >= 0 { @fits() }

  split = (@range >> 16) * odds.of_true()
  if value { @narrowed(0, split) } else { @narrowed(split, @range - split) }
}

pub spec fn Reading.after_symbol(self, odds: SymbolOdds, value: Symbol) -> Reading {
  opaque

  claim if result.fits() { @fits() }

  step = @range >> 15
  @narrowed(step * odds.start(value), step * odds.width(value))
}

pub spec fn Reading.after_raw(self, count: Int, bits: Int) -> Reading {
  opaque

  require 0 <= count <= 32
  claim if result.fits() and 0 <= bits < 1 << count { @fits() }

  step = @range >> count
  @narrowed(step * bits, step)
}
