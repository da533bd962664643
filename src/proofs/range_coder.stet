part of range_coder

// The number that a stream's first `count` bytes spell.
spec fn leading(bytes: [u8], count: Int) -> Int {
  if count <= 0 { 0 } else { leading(bytes, count - 1) * 256 + byte_at(bytes, count - 1) }
}

proof fn same_bytes_lead_alike(a: [u8], b: [u8], count: Int) {
  require every at in 0..count { byte_at(a, at) == byte_at(b, at) }
  claim leading(a, count) == leading(b, count)
}

proof fn leading_takes_a_word(bytes: [u8], count: Int) {
  require count >= 0
  claim leading(bytes, count + 4) == leading(bytes, count) * (1 << 32) + word_at(bytes, count)
}

// The byte at `at` has gone up by one, and the 255s after it have become zeros.
proof fn carrying_adds_one(before: [u8], after: [u8], at: Int, count: Int) {
  require 0 <= at < count <= before.size, before.size == after.size
  require every k in 0..at { after[k] == before[k] }
  require after[at] == before[at] + 1
  require every k in at + 1..before.size { before[k] == 255 and after[k] == 0 }
  decreases count
  claim leading(after, count) == leading(before, count) + 1

  if count > at + 1 { carrying_adds_one(before, after, at, count - 1) }
}
