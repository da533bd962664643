// Works out, for every set of known neighbors, how to weigh their heights to predict a cell.
//
// A flood reaches a cell from any side, so no fixed formula will do. These weights come from
// ordinary kriging: they're the best ones for ground whose slope changes gradually. The tables are
// computed when the program is built, and are part of the archive's format.
import ./canvas { Neighbor, Neighbors, neighbor_count }

pub const precision = 12

// An unknown neighbor's weight is 0, and those of the known ones add up to exactly 2^precision.
pub data Weights {
  sharp: [i16; neighbor_count],   // for exact heights, so it carries the slope on
  smooth: [i16; neighbor_count],  // for noisy heights, so it's nearer to their mean
}

pub const weights: List<Weights> = List.filled_by(1 << neighbor_count, known => {
  Weights { sharp: weights_for(known, 0.0), smooth: weights_for(known, 6.0) }
})

// The variogram: how much two heights are expected to differ, squared. It uses only operations
// that IEEE 754 defines exactly, so that every machine builds the same tables.
fn variogram(dx: Int, dy: Int, noise: F64) -> F64 {
  square = F64(dx * dx + dy * dy)
  if square == 0.0 { 0.0 } else { noise + square * (1.0 - square.sqrt() / 18.0) }
}

// Takes every height relative to the first known one, which leaves a positive definite system for
// the others' weights. The first then gets what's left of the whole.
fn weights_for(known: Neighbors, noise: F64) -> [i16; neighbor_count] {
  var result = [i16(0); neighbor_count]
  neighbors = Neighbor.all.filter(neighbor => known & neighbor.bit() != 0)
  first = neighbors.first() else return result
  others = neighbors[1..]

  var equations = others.map(a => {
    var row = others.map(b => covariance(first, a, b.dx, b.dy, noise))
    row.push(covariance(first, a, 0, 0, noise))
    row
  })

  var left = 1 << precision
  for k, solution in solve(edit equations) {
    weight = (solution * F64(1 << precision)).round().to_int() else panic("a singular system")
    result[Int(others[k])] = i16(weight)
    left -= weight
  }

  result[Int(first)] = i16(left)
  result
}

// Twice the covariance of the heights at `a` and at (x, y), each less the height at `origin`.
fn covariance(origin: Neighbor, a: Neighbor, x: Int, y: Int, noise: F64) -> F64 {
  variogram(a.dx - origin.dx, a.dy - origin.dy, noise)
    + variogram(x - origin.dx, y - origin.dy, noise)
    - variogram(a.dx - x, a.dy - y, noise)
}

// Gauss-Jordan elimination. Each row has its right-hand side last.
fn solve(edit rows: [List<F64>]) -> List<F64> {
  size = rows.size
  for pivot in 0..size {
    for row in 0..size {
      if row == pivot { continue }
      factor = rows[row][pivot] / rows[pivot][pivot]
      for column in pivot..=size { rows[row][column] -= factor * rows[pivot][column] }
    }
  }

  List.filled_by(size, row => rows[row][size] / rows[row][row])
}
