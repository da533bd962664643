// How a height is laid out in a stream, and what it teaches the odds.
part of residuals

type Large = u32 where it >= escape

// A large number is coded by its excess over this, which is at least 1 and so has a highest bit.
const largest_small = escape - 1

// How many bits of a large number's excess are written raw, which is all but the highest.
spec fn width_of(number: Large) -> Int {
  opaque

  claim 0 <= result < 32, 1 << result <= number - largest_small < 2 << result

  u32(number - largest_small).bit_width() - 1
}

spec fn read_large(reading: Reading, widths: SymbolOdds, number: Large) -> Reading {
  claim if result.fits() { reading.fits() }

  width = width_of(number)
  reading.after_symbol(widths, width / 2)
    .after_raw(1, width % 2)
    .after_raw(width, number - largest_small - (1 << width))
}

pub spec fn Residuals.read_height(
  self,
  reading: Reading,
  height: i32,
  guess: i32,
  scale: Scale,
) -> Reading {
  opaque

  claim if result.fits() { reading.fits() }

  (code, shift) = (to_code(height, guess), noise_bits(scale))
  high = code >> shift
  after_high = if high < escape {
    reading.after_symbol(@by_scale[scale], high)
  } else {
    read_large(reading.after_symbol(@by_scale[scale], escape), @widths, high)
  }

  after_high.after_raw(shift, code % (1 << shift))
}

pub spec fn Residuals.after(self, height: i32, guess: i32, scale: Scale) -> Residuals {
  opaque

  high = to_code(height, guess) >> noise_bits(scale)
  var next = self
  next.by_scale[scale] = @by_scale[scale].after(min(high, escape))
  if high >= escape { next.widths = @widths.after(width_of(high) / 2) }
  next
}

proof fn halves_rejoin(whole: u32, shift: Int, high: u32, low: u32) {
  require 0 <= shift < 32, high == whole >> shift, low == whole % (1 << shift)
  claim (high <<% shift) | low == whole
}

pub fn Residuals.coded<C: Coder>(
  take self,
  take coder: C,
  height: i32,
  guess: i32,
  scale: Scale,
) -> (C, (Residuals, i32)) {
  in_stream = @code(edit coder, height, guess, scale)
  (coder, (self, in_stream))
}

pub proof fn height_agrees(
  pair: Pair,
  residuals: Residuals,
  height: i32,
  ignored: i32,
  guess: i32,
  scale: Scale,
) {
  require residuals.coded(pair.encoder, height, guess, scale) returns _
  require residuals.coded(pair.decoder, ignored, guess, scale) returns _
  claim pair.stays_in_step(
    residuals.coded(pair.encoder, height, guess, scale),
    residuals.coded(pair.decoder, ignored, guess, scale),
  )
}
