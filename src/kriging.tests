import crc

// `slope_at` reads every neighbor, and an unknown one is 0 on the canvas. If it had any weight, the
// grid would still be restored, but the guess would be far off and the archive larger.
test "only known neighbors have weight, and level ground is predicted to be level" {
  for known in 1..1 << neighbor_count {
    for row in [weights[known].sharp, weights[known].smooth] {
      expect row.sum(weight => Int(weight)) == 1 << precision
      expect Neighbor.all.all(it => known & it.bit() != 0 or row[Int(it)] == 0)
    }
  }
}

test "a cell between two known ones is predicted to be halfway" {
  between = weights[Neighbor.left.bit() | Neighbor.right.bit()]
  expect between.sharp == [0, 0, 0, 2048, 2048, 0, 0, 0, 0, 0, 0, 0]
  expect between.smooth == between.sharp
}

test "the tables, which old archives rely on, haven't changed" {
  var bytes = List<u8>()
  for both in weights {
    bytes.put_le16s(both.sharp, weight => u16.wrap(weight))
    bytes.put_le16s(both.smooth, weight => u16.wrap(weight))
  }

  expect crc.crc32(0, bytes) == 4_115_910_132
}

test "solves a small system" {
  var rows: List<List<F64>> = [[2.0, 1.0, 5.0], [1.0, 3.0, 10.0]]
  expect solve(edit rows) == [1.0, 3.0]
}
