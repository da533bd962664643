// Codes the difference between a height and its prediction.
//
// The miss that's expected picks a scale. The scale says how many low bits are just noise, and are
// written raw. What's above them is one symbol, whose odds are learned for each scale.
import ./canvas { Miss }
import ./lockstep { Pair }
import ./odds { Symbol, SymbolOdds }
import ./range_coder { BitCount, Coder }
import ./reading { Reading }

part proofs/residuals

// Scales are half an octave apart.
pub const scale_count = 36

pub type Scale = Int where 0 <= it < scale_count

// Takes the miss that's expected, in sixteenths of a millimeter.
pub fn scale_for(expected_miss: Int) -> Scale {
  require 0 <= expected_miss < 1 << 20

  spread = expected_miss + 8
  width = spread.bit_width()
  2 * (width - 4) + ((spread >> (width - 2)) & 1)
}

fn noise_bits(scale: Scale) -> BitCount { max(scale - 3, 0) / 2 }

// The differences 0, -1, 1, -2… have the codes 0, 1, 2, 3… The subtraction wraps, so that the
// difference between any two heights fits.
fn to_code(height: i32, guess: i32) -> u32 {
  claim from_code(result, guess) == height by bits

  difference = height -% guess
  (u32.wrap(difference) <<% 1) ^ u32.wrap(difference >> 31)
}

fn from_code(code: u32, guess: i32) -> i32 {
  guess +% i32.wrap((code >> 1) ^ (u32(0) -% (code & 1)))
}

pub fn miss_of(height: i32, guess: i32) -> Miss {
  Miss(min((Int(height) - Int(guess)).abs(), Miss.max_value()))
}

// This symbol stands for itself and everything larger.
const escape = 15

pub type Residuals { by_scale: [SymbolOdds; scale_count], widths: SymbolOdds }

pub fn Residuals.new() -> Residuals {
  Residuals { by_scale: [SymbolOdds(); scale_count], widths: SymbolOdds() }
}

// Returns the height that's in the stream.
pub inline fn Residuals.code<C: Coder>(
  edit self,
  edit coder: C,
  height: i32,
  guess: i32,
  scale: Scale,
) -> i32 {
  claim every stream: List<u8> {
    every written: i32 {
      next = (old self).read_height((old coder).reading(stream), written, guess, scale)
      if (if coder.is_writing() { written == height } else { next.fits() }) {
        result == written
          and coder.reading(stream) == next
          and self == (old self).after(written, guess, scale)
      }
    }
  }

  code = to_code(height, guess)
  shift = noise_bits(scale)
  var high = u32(coder.symbol(edit @by_scale[scale], min(Int(code >> shift), escape)))
  if high == escape { high = @code_large(edit coder, code >> shift) }

  low = coder.raw(shift, code)
  prove every stream: List<u8> {
    every written: i32 {
      if not coder.is_writing()
          and (old self).read_height((old coder).reading(stream), written, guess, scale).fits() {
        from_code((high <<% shift) | low, guess) == written
      }
    }
  } by {
    whole = to_code(written, guess)
    prove high == whole >> shift
    halves_rejoin(whole, shift, high, low)
  }

  from_code((high <<% shift) | low, guess)
}

// Codes a number that's at least `escape` by its width, and then the bits below its highest.
inline fn Residuals.code_large<C: Coder>(edit self, edit coder: C, number: u32) -> u32 {
  claim @by_scale == old @by_scale
  claim every stream: List<u8> {
    every written: Large {
      next = read_large((old coder).reading(stream), old @widths, written)
      if (if coder.is_writing() { written == number } else { next.fits() }) {
        result == written
          and coder.reading(stream) == next
          and @widths == (old @widths).after(width_of(written) / 2)
      }
    }
  }

  excess = number -% (escape - 1)
  highest_bit = (excess | 1).bit_width() - 1
  pair = coder.symbol(edit @widths, highest_bit / 2)
  count = 2 * pair + Int(coder.raw(1, u32(highest_bit)) & 1)
  ((u32(1) << count) | coder.raw(count, excess)) +% (escape - 1)
}
