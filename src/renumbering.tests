fn three_by_two(no_data: i32?, cells: [i32; 6]) -> Tile {
  Tile { frame: Frame { columns: 3, rows: 2, no_data }, cells: cells.list() }
}

test "holes get the new number, which may be the one that they had" {
  number = each(i32(-9999), 0, -2147483648, 2147483647)
  expect renumber(three_by_two(0, [0, 1, 2, -3, 0, 0]), number, 0, 0)
    == three_by_two(number, [number, 1, 2, -3, number, number])
}

test "a height that would become a hole is refused, with its place in the grid" {
  // The tile has a hole, could have had one, or has no number for them.
  tile = three_by_two(each<i32?>(0, -9999, none), [0, 1, 2, 3, 7, 7])
  expect renumber(tile, 7, 512, 256) fails Clash { column: 514, row: 258, height: 7 }
}
