// A range coder with a 64-bit range, which writes and reads 32 bits at a time.
//
// The Encoder and the Decoder have the same calls. Each takes the value to write and returns the
// value that's in the stream, so the Encoder returns what it was given, and the Decoder ignores
// that. Code that's written against Coder therefore packs and unpacks by the very same steps.
import ./odds { BitOdds, Symbol, SymbolOdds, bit_precision, symbol_precision }

pub type BitCount = Int where 0 <= it <= 32

pub trait Coder {
  bit(edit self, edit odds: BitOdds, value: Bool) -> Bool
  symbol(edit self, edit odds: SymbolOdds, value: Symbol) -> Symbol

  // Codes the lowest `count` bits of the value, with even odds.
  raw(edit self, count: BitCount, value: u32) -> u32
}

// Between calls the range is at least this, so it can be split into as many as 2^32 parts.
const min_range: u64 = 1 << 32

fn low_bits(value: u32, count: BitCount) -> u32 { u32(u64(value) & ((u64(1) << count) - 1)) }

pub type Encoder { low: u64 = 0, range: u64 = u64.max_value(), output: List<u8> = [] }

pub fn Encoder.new() -> Encoder { Encoder {} }

// Keeps the `size` numbers of the range that begin at `start`.
inline fn Encoder.narrow(edit self, start: u64, size: u64) {
  @low = @low +% start
  if @low < start { carry(edit @output) }

  @range = size
  if @range < min_range {
    @output.put_be32(u32(@low >> 32))
    @low = @low <<% 32
    @range <<= 32
  }
}

// Adds 1 to a big-endian number. The range only ever narrows, so the sum can't outgrow the bytes.
fn carry(edit bytes: [u8]) {
  var at = bytes.size - 1
  while bytes[at] == 255 {
    bytes[at] = 0
    at -= 1
  }

  bytes[at] += 1
}

// Ends on a number in the range whose low half is zero. The Decoder supplies any zeros at the end.
pub fn Encoder.finish(take self) -> List<u8> {
  @narrow((u64(0) -% @low) & (min_range - 1), 1)
  while @output.last() == 0 { @output.pop() }
  @output
}

pub Encoder is Coder {
  inline fn bit(edit self, edit odds: BitOdds, value: Bool) -> Bool {
    split = (@range >> bit_precision) * odds.of_true()
    if value { @narrow(0, split) } else { @narrow(split, @range - split) }
    odds.learn(value)
    value
  }

  inline fn symbol(edit self, edit odds: SymbolOdds, value: Symbol) -> Symbol {
    step = @range >> symbol_precision
    @narrow(step * odds.start(value), step * odds.width(value))
    odds.learn(value)
    value
  }

  inline fn raw(edit self, count: BitCount, value: u32) -> u32 {
    step = @range >> count
    bits = low_bits(value, count)
    @narrow(step * u64(bits), step)
    bits
  }
}

// Any bytes at all decode to something. Damage can put the offset outside the range, and is left
// for a checksum to find.
pub type Decoder { offset: u64, range: u64, rest: [u8] }

pub fn Decoder.new(input: [u8]) -> Decoder {
  var decoder = Decoder { offset: 0, range: u64.max_value(), rest: input }
  decoder.shift_in()
  decoder.shift_in()
  decoder
}

inline fn Decoder.shift_in(edit self) {
  word = @rest.be32(0) else u32(@rest.load_le64_padded().swap_bytes() >> 32)
  @offset = (@offset <<% 32) | u64(word)
  @rest = @rest[min(4, @rest.size)..]
}

inline fn Decoder.narrow(edit self, start: u64, size: u64) {
  @offset -= start
  @range = size
  if @range < min_range {
    @shift_in()
    @range <<= 32
  }
}

// Returns which of the range's 2^count steps the offset is in.
inline fn Decoder.slot(self, count: BitCount) -> u32 {
  u32(min(@offset / (@range >> count), (u64(1) << count) - 1))
}

pub Decoder is Coder {
  inline fn bit(edit self, edit odds: BitOdds, _value: Bool) -> Bool {
    split = (@range >> bit_precision) * odds.of_true()
    value = @offset < split
    if value { @narrow(0, split) } else { @narrow(split, @range - split) }
    odds.learn(value)
    value
  }

  inline fn symbol(edit self, edit odds: SymbolOdds, _value: Symbol) -> Symbol {
    step = @range >> symbol_precision
    value = odds.symbol_at(i16(@slot(symbol_precision)))
    @narrow(step * odds.start(value), step * odds.width(value))
    odds.learn(value)
    value
  }

  inline fn raw(edit self, count: BitCount, _value: u32) -> u32 {
    step = @range >> count
    bits = @slot(count)
    @narrow(step * u64(bits), step)
    bits
  }
}
