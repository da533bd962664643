// If an unknown cell had any weight, packing would guess from a height that unpacking lacks.
test "only known neighbors have weight, and level ground is predicted to be level" {
  for known in 1..1 << neighbor_count {
    for row in [weights[known].sharp, weights[known].smooth] {
      expect row.sum(weight => Int(weight)) == 1 << precision
      expect Neighbor.all.all(it => known & it.bit() != 0 or row[Int(it)] == 0)
    }
  }
}

test "a cell between two known ones is predicted to be halfway" {
  between = weights[Neighbor.left.bit() | Neighbor.right.bit()]
  expect between.sharp == [0, 0, 0, 2048, 2048, 0, 0, 0, 0, 0, 0, 0]
  expect between.smooth == between.sharp
}

test "solves a small system" {
  var rows: List<List<F64>> = [[2.0, 1.0, 5.0], [1.0, 3.0, 10.0]]
  expect solve(edit rows) == [1.0, 3.0]
}
