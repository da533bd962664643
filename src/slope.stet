// Predicts a cell from the slope of the known cells around it, whichever those are.
import ./canvas { Canvas, Cell, Neighbor, neighbor_count }
import ./kriging { precision }

// Two predictions, in 4096ths of a millimeter.
pub data Slope { sharp: Prediction, smooth: Prediction }

// A sum of 12 heights, each times a 16-bit weight.
pub type Prediction = Int where -(neighbor_count << 46) <= it <= neighbor_count << 46

// The cell has to have a known neighbor. Unknown ones are read too, but count for nothing.
pub inline fn slope_at(canvas: Canvas, cell: Cell) -> Slope {
  weights = kriging.weights[canvas.known_around(cell)]
  var heights = [Height(0); neighbor_count]
  for k in 0..neighbor_count { heights[k] = canvas.height_of(cell, Neighbor.all[k]) }

  Slope { sharp: weigh(heights, weights.sharp), smooth: weigh(heights, weights.smooth) }
}

// Widening the heights once, ahead of both sums, is quicker.
type Height = Int where i32.min_value() <= it <= i32.max_value()

inline fn weigh(heights: [Height; neighbor_count], weights: [i16; neighbor_count]) -> Prediction {
  var sum = 0
  for k in 0..neighbor_count {
    // This takes the overflow checks out of the loop.
    invariant -(k << 46) <= sum <= k << 46

    sum += Int(weights[k]) * heights[k]
  }

  sum
}

// How far to trust the sharp prediction over the smooth one, in 1024ths. Noisy ground pulls it
// down, and clean banks push it up, even past the sharp prediction.
pub type Blend { trust: Trust = 512 }

type Trust = Int where min_trust <= it <= max_trust

const min_trust = -512
const max_trust = 1536
const trust_step = 4

pub fn Blend.new() -> Blend { Blend {} }

// A guess past the end of the range wraps, as the difference from it does.
pub inline fn Blend.guess(self, slope: Slope) -> i32 {
  exact = slope.smooth + (((slope.sharp - slope.smooth) * @trust) >> 10)
  i32.wrap((exact + (1 << (precision - 1))) >> precision)
}

pub inline fn Blend.learn(edit self, slope: Slope, guess: i32, height: i32) {
  direction = (Int(height) - Int(guess)).sign() * (slope.sharp - slope.smooth).sign()
  @trust = (@trust + trust_step * direction).clamp(min_trust, max_trust)
}
