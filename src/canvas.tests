import ./survey { Survey }

test "a canvas gives back the tile that it was made of" {
  tile = Tile { frame: Frame { columns: 3, rows: 2, no_data: -9 }, cells: [1, -9, 3, 4, 5, -9] }
  survey = Survey.of(tile)
  var canvas = Canvas(tile.frame, survey.surveyed)
  for cell, is_surveyed in survey.surveyed {
    if is_surveyed { canvas.settle(cell, survey.heights[cell], 0) }
  }

  expect canvas.surveyed[cell_at(0, 0)] and not canvas.surveyed[cell_at(1, 0)]
  expect canvas.tile() == tile
}

test "a cell sees its known neighbors, and the mean of their misses" {
  var canvas = Canvas(Frame { columns: 5, rows: 5, no_data: none }, empty_mask())
  middle = cell_at(2, 2)
  canvas.settle(cell_at(1, 2), 100, 3)
  canvas.settle(cell_at(3, 3), 100, 8)
  canvas.settle(cell_at(2, 0), 100, 2)
  canvas.settle(cell_at(0, 0), 100, 999)
  expect canvas.known_around(middle)
    == Neighbor.left.bit() | Neighbor.below_right.bit() | Neighbor.two_above.bit()
  expect canvas.mean_miss_around(middle) == 16 * (2 * 3 + 8 + 2) / 4
}

test "the largest misses fit" {
  var canvas = Canvas(Frame { columns: 5, rows: 5, no_data: none }, empty_mask())
  middle = cell_at(2, 2)
  for neighbor in Neighbor.all {
    canvas.settle(middle + neighbor.offset(), 0, Miss.max_value())
  }

  expect canvas.known_around(middle) == (1 << neighbor_count) - 1
  expect canvas.mean_miss_around(middle) == 16 * 65535
}
