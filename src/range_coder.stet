// A range coder with a 64-bit range, which writes and reads 32 bits at a time.
//
// The Encoder and the Decoder have the same calls. Each takes the value to write and returns the
// value that's in the stream, so the Encoder returns what it was given, and the Decoder ignores
// that. Code that's written against Coder therefore packs and unpacks by the very same steps.
import ./odds { BitOdds, Symbol, SymbolOdds, bit_precision, symbol_precision }
import ./reading { Reading, byte_at, word_at }

part proofs/range_coder

pub type BitCount = Int where 0 <= it <= 32

pub trait Coder {
  bit(edit self, edit odds: BitOdds, value: Bool) -> Bool
  symbol(edit self, edit odds: SymbolOdds, value: Symbol) -> Symbol

  // Codes the lowest `count` bits of the value, with even odds.
  raw(edit self, count: BitCount, value: u32) -> u32

  spec is_writing(self) -> Bool

  // Where a reader of the finished stream stands, once it has read all that's been coded so far.
  spec reading(self, stream: [u8]) -> Reading
}

// Writing more never changes what was written before.
pub spec fn goes_on_from<C: Coder>(coder: C, earlier: C) -> Bool {
  every stream: List<u8> {
    if coder.is_writing() and coder.reading(stream).fits() { earlier.reading(stream).fits() }
  }
}

// Between calls the range is at least this, so it can be split into as many as 2^32 parts.
const min_range: u64 = 1 << 32

fn low_bits(value: u32, count: BitCount) -> u32 {
  claim result == value % (1 << count)

  u32(u64(value) & ((u64(1) << count) - 1))
}

pub type Encoder { low: u64 = 0, range: u64 = u64.max_value(), output: List<u8> = [] }
  claim @range >= min_range

  // If a carry may still come, there's a byte for it to stop at.
  claim @low + @range <= 1 << 64 or any byte in @output { byte != 255 }

pub fn Encoder.new() -> Encoder { Encoder {} }

spec fn Encoder.place_in(self, stream: [u8]) -> Reading {
  opaque

  claim result.range >= 0

  written = @output.size
  ahead = leading(stream, written) - leading(@output, written)
  Reading {
    offset: (ahead * (1 << 32) + word_at(stream, written)) * (1 << 32)
      + word_at(stream, written + 4)
      - @low,
    range: @range,
    rest: stream[min(written + 8, stream.size)..],
  }
}

// Whether a finished stream begins with all that's been written so far.
pub spec fn Encoder.leads_to(self, stream: [u8]) -> Bool { @reading(stream).fits() }

// Keeps the `size` numbers of the range that begin at `start`.
inline fn Encoder.narrow(edit self, start: u64, size: u64) {
  proved require size > 0, start + size <= @range
  claim never panics
  claim every stream: List<u8> {
    @reading(stream) == (old self).reading(stream).narrowed(start, size)
  } by {
    leading_takes_a_word(stream, old @output.size)
  }

  @low = @low +% start
  if @low < start { carry(edit @output) }

  @range = size
  if @range < min_range {
    spec carried = @output
    @output.put_be32(u32(@low >> 32))
    proof same_bytes_lead_alike(carried, @output, carried.size)
    proof leading_takes_a_word(@output, carried.size)
    prove word_at(@output, carried.size) == @low >> 32
    @low = @low <<% 32
    @range <<= 32
  }
}

// Adds 1 to a big-endian number. The range only ever narrows, so the sum can't outgrow the bytes.
fn carry(edit bytes: [u8]) {
  proved require any byte in bytes { byte != 255 }
  claim never panics
  claim leading(bytes, bytes.size) == leading(old bytes, bytes.size) + 1

  var at = bytes.size - 1
  while bytes[at] == 255 {
    invariant every k in at + 1..bytes.size { (old bytes)[k] == 255 and bytes[k] == 0 }

    bytes[at] = 0
    at -= 1
  }

  bytes[at] += 1
  proof carrying_adds_one(old bytes, bytes, at, bytes.size)
}

// Ends on a number in the range whose low half is zero. The Decoder supplies any zeros at the end.
pub fn Encoder.finish(take self) -> List<u8> {
  claim @leads_to(result)

  @narrow((u64(0) -% @low) & (min_range - 1), 1)
  spec ended = self
  prove @low == 0
  while @output.last() == 0 {
    // To a reader, the stream is the same without its last zeros.
    invariant every at in 0..ended.output.size { byte_at(@output, at) == ended.output[at] }

    @output.pop()
  }

  prove ended.reading(@output).fits()
  @output
}

pub Encoder is Coder {
  spec fn is_writing(self) -> Bool { true }
  spec fn reading(self, stream: [u8]) -> Reading { @place_in(stream) }

  inline fn bit(edit self, edit odds: BitOdds, value: Bool) -> Bool {
    claim result == value, odds == (old odds).after(result)
    claim every stream: List<u8> {
      @reading(stream) == (old self).reading(stream).after_bit(old odds, value)
    }

    split = (@range >> bit_precision) * odds.of_true()
    if value { @narrow(0, split) } else { @narrow(split, @range - split) }
    odds.learn(value)
    value
  }

  inline fn symbol(edit self, edit odds: SymbolOdds, value: Symbol) -> Symbol {
    claim result == value, odds == (old odds).after(result)
    claim every stream: List<u8> {
      @reading(stream) == (old self).reading(stream).after_symbol(old odds, value)
    }

    step = @range >> symbol_precision
    @narrow(step * odds.start(value), step * odds.width(value))
    odds.learn(value)
    value
  }

  inline fn raw(edit self, count: BitCount, value: u32) -> u32 {
    claim result == value % (1 << count)
    claim every stream: List<u8> {
      @reading(stream) == (old self).reading(stream).after_raw(count, result)
    }

    step = @range >> count
    bits = low_bits(value, count)
    @narrow(step * u64(bits), step)
    bits
  }
}

// Any bytes at all decode to something. Damage can put the offset outside the range, and is left
// for a checksum to find.
pub type Decoder { offset: u64, range: u64, rest: [u8] }
  claim @range >= min_range

spec fn Decoder.place(self) -> Reading { Reading { offset: @offset, range: @range, rest: @rest } }

// Whether this has read just as much of the stream as the encoder has written.
pub spec fn Decoder.follows(self, encoder: Encoder, stream: [u8]) -> Bool {
  @place() == encoder.reading(stream)
}

pub fn Decoder.new(input: [u8]) -> Decoder {
  claim result.follows(Encoder(), input)

  var decoder = Decoder { offset: 0, range: u64.max_value(), rest: input }
  decoder.shift_in()
  decoder.shift_in()
  decoder
}

inline fn Decoder.shift_in(edit self) {
  claim @offset == old @offset % (1 << 32) * (1 << 32) + word_at(old @rest, 0)
  claim @rest == (old @rest)[min(4, old @rest.size)..], @range == old @range

  word = @rest.be32(0) else u32(@rest.load_le64_padded().swap_bytes() >> 32)
  prove word == word_at(@rest, 0)
  @offset = (@offset <<% 32) | u64(word)
  @rest = @rest[min(4, @rest.size)..]
}

inline fn Decoder.narrow(edit self, start: u64, size: u64) {
  proved require size > 0
  claim if old @offset < start + size { @place() == (old self).place().narrowed(start, size) }

  @offset -= start
  @range = size
  if @range < min_range {
    @range <<= 32
    @shift_in()
  }
}

// Returns which of the range's 2^count steps the offset is in.
inline fn Decoder.slot(self, count: BitCount) -> u32 {
  spec step = @range >> count
  claim result < 1 << count, step * result <= @offset
  claim result == (1 << count) - 1 or @offset < step * (result + 1)

  u32(min(@offset / (@range >> count), (u64(1) << count) - 1))
}

// Each call returns the value that was written, and leaves the reader where the Encoder said.
pub Decoder is Coder {
  spec fn is_writing(self) -> Bool { false }
  spec fn reading(self, _stream: [u8]) -> Reading { @place() }

  inline fn bit(edit self, edit odds: BitOdds, _value: Bool) -> Bool {
    claim odds == (old odds).after(result)
    claim every written: Bool {
      next = (old self).place().after_bit(old odds, written)
      if next.fits() { result == written and @place() == next }
    }

    split = (@range >> bit_precision) * odds.of_true()
    value = @offset < split
    if value { @narrow(0, split) } else { @narrow(split, @range - split) }
    odds.learn(value)
    value
  }

  inline fn symbol(edit self, edit odds: SymbolOdds, _value: Symbol) -> Symbol {
    claim odds == (old odds).after(result)
    claim every written: Symbol {
      next = (old self).place().after_symbol(old odds, written)
      if next.fits() { result == written and @place() == next }
    }

    step = @range >> symbol_precision
    value = odds.symbol_at(i16(@slot(symbol_precision)))
    @narrow(step * odds.start(value), step * odds.width(value))
    odds.learn(value)
    value
  }

  inline fn raw(edit self, count: BitCount, _value: u32) -> u32 {
    claim every written: Int {
      next = (old self).place().after_raw(count, written)
      if 0 <= written < 1 << count and next.fits() { result == written and @place() == next }
    }

    step = @range >> count
    bits = @slot(count)
    @narrow(step * u64(bits), step)
    bits
  }
}
