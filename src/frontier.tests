import ./canvas { cell_at }

// These lie on both sides of each tier's edges, and of both ends of the levels.
const rises = [
  -1_000_000,
  -1,
  0,
  1,
  63,
  64,
  4095,
  4096,
  level_count - 1,
  level_count,
  2_000_000_000,
]

type RiseIndex = Int where 0 <= it < 11
type Step = add(RiseIndex) | add_twice(RiseIndex) | remove
type Steps = List<Step> where it.size <= 100

test "cells come out lowest first, and oldest first among equals" (steps: Steps, spring: i16) {
  var frontier = Frontier(spring), waiting = List<(i32, Cell)>()
  for k, step in steps + List.filled(2 * steps.size + 1, Step.remove) {
    match step {
      :add(index) | :add_twice(index) => for row in 0..if step is :add(_) { 1 } else { 2 } {
        // Later cells come earlier in the tile, so that position can't pass for age.
        (height, cell) = (i32(spring + rises[index]), cell_at(255 - k, row))
        frontier.add(height, cell)
        waiting.push((height, cell))
      }
      :remove => {
        waiting.sort_by(((height, _)) => height)
        expected: Cell? = if waiting.is_empty() { none } else { waiting.remove(0).1 }
        expect frontier.take_lowest() == expected
      }
    }
  }
}

test "a whole tile can wait at one level, or far above the spring" {
  height = each(i32.min_value(), i32.max_value())
  var frontier = Frontier(i32.min_value())
  for k in 0..1 << 16 { frontier.add(height, cell_at(k / 256, k % 256)) }
  for k in 0..1 << 16 { expect frontier.take_lowest() == cell_at(k / 256, k % 256) }
  expect frontier.take_lowest() is none
}
