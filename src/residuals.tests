import ./range_coder { Decoder, Encoder }

fn round_trip(height: i32, guess: i32, scale: Scale) -> i32 {
  var encoder = Encoder(), packing = Residuals(), unpacking = Residuals()
  expect packing.code(edit encoder, height, guess, scale) == height
  bytes = encoder.finish()
  var decoder = Decoder(bytes)
  unpacking.code(edit decoder, 0, guess, scale)
}

test "any height is restored from any guess" (height: i32, guess: i32, scale: Scale) {
  expect round_trip(height, guess, scale) == height
}

test "differences of every width are restored" {
  for width in 0..32 {
    for near in -8..=8 {
      height = i32.wrap((1 << width) + near)
      for scale in [0, 7, scale_count - 1] { expect round_trip(height, 0, scale) == height }
    }
  }
}

test scale_for {
  0             => 0
  4             => 1
  16            => 3
  16_000        => 21
  (1 << 20) - 1 => 34
}
