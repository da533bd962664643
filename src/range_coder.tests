import random

type Step = bit(Bool) | symbol(Symbol) | raw(BitCount, u32)

// Codes each step, and returns the steps that the coder says are in the stream.
fn code_steps<C: Coder>(edit coder: C, steps: [Step]) -> List<Step> {
  var bit_odds = BitOdds(), symbol_odds = SymbolOdds(), coded = List<Step>()
  for step in steps {
    coded.push(match step {
      :bit(value) => :bit(coder.bit(edit bit_odds, value))
      :symbol(value) => :symbol(coder.symbol(edit symbol_odds, value))
      :raw(count, value) => :raw(count, coder.raw(count, value))
    })
  }

  coded
}

fn encode(steps: [Step]) -> List<u8> {
  var encoder = Encoder()
  _ = code_steps(edit encoder, steps)
  encoder.finish()
}

// The decoder is told only what kind each step is.
fn decode(bytes: [u8], steps: [Step]) -> List<Step> {
  blanks = steps.map(step => match step {
    :bit(_) => Step.bit(false)
    :symbol(_) => Step.symbol(0)
    :raw(count, _) => Step.raw(count, 0)
  })

  var decoder = Decoder(bytes)
  code_steps(edit decoder, blanks)
}

fn without_high_bits(steps: [Step]) -> List<Step> {
  steps.map(step => {
    if step is :raw(count, value) { Step.raw(count, u32(Int(value) % (1 << count))) } else { step }
  })
}

test "decoding undoes encoding" (steps: List<Step>) {
  expect decode(encode(steps), steps) == without_high_bits(steps)
}

// A stream that's just above a round number is written as a run of 255s, until a carry clears them.
test "a carry passes through a long run of bytes" {
  var bytes = List.filled(40, u8(0))
  bytes[0] = 0x80
  bytes[39] = 1
  steps = decode(bytes, List.filled(300, Step.symbol(0)))
  expect encode(steps)[..39] == bytes[..39]
  expect decode(encode(steps), steps) == steps
}

test "a surprise after a long run can still be coded" {
  symbol = each(0..16)
  bit = each(false, true)
  var steps = List.filled(3000, Step.symbol(symbol)) + List.filled(1000, Step.bit(bit))
  for other in 0..16 { steps.push(:symbol(other)) }
  steps.push(:bit(not bit))
  expect decode(encode(steps), steps) == steps
}

test "any bytes decode without a panic" (bytes: List<u8>, steps: List<Step>) {
  expect decode(bytes, steps).size == steps.size
  expect decode(List.filled(bytes.size, u8(255)), steps).size == steps.size
}

test "the size is within 2% of the entropy" {
  var rng = random.new(1)
  two_bits_each = List.filled_by(20_000, _ => Step.symbol(3 + rng.below(4)))
  expect 5000 <= encode(two_bits_each).size <= 5100
  expect encode([]) == []
}
