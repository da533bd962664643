import ./canvas { cell_at, empty_mask }
import ./tile { Frame }

const middle = cell_at(2, 2)

// Returns the slope at the middle of a bank that rises by 100 a cell, and is 5000 high there.
fn slope_from_below(dx: Int, dy: Int) -> Slope {
  var canvas = Canvas(Frame { columns: 5, rows: 5, no_data: none }, empty_mask())
  for neighbor in Neighbor.all {
    rise = 100 * (neighbor.dx * dx + neighbor.dy * dy)
    if rise < 0 {
      canvas.settle(middle + neighbor.offset(), i32(5000 + rise), 0)
    }
  }

  slope_at(canvas, middle)
}

test "the foot of a bank predicts the cell above it, from any side" {
  (dx, dy) = each((1, 0), (-1, 0), (0, 1), (0, -1), (1, 1), (-1, 1))
  expect 4980 <= Blend { trust: 1024 }.guess(slope_from_below(dx, dy)) <= 5000
}

test "the blend moves toward whichever prediction is right" {
  slope = Slope { sharp: 200 << precision, smooth: 100 << precision }
  height = each(i32(100), i32(200))
  var blend = Blend()
  for _ in 0..200 { blend.learn(slope, blend.guess(slope), height) }
  expect blend.guess(slope) == height
}
