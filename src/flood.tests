import ./terrain { Landscape, Patchwork, hole, rugged, tile_of, valley }
import ./tile { Tile }

// Returns the positions in `tile.cells` in the order they're reached.
fn order_of(tile: Tile) -> List<Int> {
  survey = Survey.of(tile)
  var canvas = Canvas(tile.frame, survey.surveyed), order = List<Int>()
  first = first_cell(canvas, lowest_cell(survey)) else return []
  canvas.settle(first, survey.heights[first], 0)
  order.push(first)

  var flood = Flood(canvas, first)
  while flood.next(canvas) is some((cell, _)) {
    canvas.settle(cell, survey.heights[cell], 0)
    flood.reach(canvas, cell)
    order.push(cell)
  }

  order.map(cell => {
    from_first = cell - cell_at(0, 0)
    from_first / stride * tile.frame.columns + from_first % stride
  })
}

// The same flood, written from the spec with nothing but lists.
fn plain_order(tile: Tile) -> List<Int> {
  columns = tile.frame.columns
  var unknown = List.filled_by(tile.cells.size, at => at).filter(at => tile.cells[at] != hole)
  var order = List<Int>(), shore = List<Int>()
  while not unknown.is_empty() {
    level = shore.map(at => tile.cells[at]).min()
    reached: List<Int> = if shore.find_where(at => tile.cells[at] == level) is some(lowest) {
      from = shore.remove(lowest)
      unknown.filter(at => {
        (at % columns - from % columns).abs() <= 1 and (at / columns - from / columns).abs() <= 1
      })
    } else if order.is_empty() {
      [unknown.sorted_by(at => (tile.cells[at], at))[0]]
    } else {
      [unknown[0]]
    }

    order.extend(reached)
    shore.extend(reached)
    unknown.retain(at => not reached.has(at))
  }

  order
}

// The plain flood again, with a heap, which makes it quick enough for a full tile.
fn order_by_heap(tile: Tile) -> List<Int> {
  (columns, rows) = (tile.frame.columns, tile.frame.rows)
  surveyed = List.filled_by(tile.cells.size, at => at).filter(at => tile.cells[at] != hole)
  spring = surveyed.min_by(at => (tile.cells[at], at)) else return []
  var is_unknown = tile.cells.map(cell => cell != hole), order = List<Int>()
  var shore = Heap<(i32, Int)>()  // each cell's height, and its place in the order
  for source in [spring] + surveyed {
    if not replace(edit is_unknown[source], false) { continue }
    shore.push((tile.cells[source], order.size), (a, b) => a < b)
    order.push(source)
    while shore.pop((a, b) => a < b) is some((_, place)) {
      (column, row) = (order[place] % columns, order[place] / columns)
      for y in max(row - 1, 0)..min(row + 2, rows) {
        for x in max(column - 1, 0)..min(column + 2, columns) {
          at = y * columns + x
          if not replace(edit is_unknown[at], false) { continue }
          shore.push((tile.cells[at], order.size), (a, b) => a < b)
          order.push(at)
        }
      }
    }
  }

  order
}

test "water runs along a ditch before it climbs the bank" {
  heights = [
    9, 9, 9, 9, 9,
    8, 3, 2, 1, 7,
    9, 9, 9, 9, 9,
  ]

  tile = tile_of(5, 3, (x, y) => heights[5 * y + x])
  expect order_of(tile) == [8, 2, 3, 4, 7, 9, 12, 13, 14, 1, 6, 11, 0, 5, 10]
}

test "small tiles follow the plain flood" (patchwork: Patchwork) {
  tile = patchwork.tile()
  expect order_of(tile) == plain_order(tile)
  expect order_by_heap(tile) == plain_order(tile)
}

test "a valley, a level tile and a tile of islands follow the plain flood" {
  tile = each(
    valley(40, 24),
    tile_of(256, 3, (_, _) => 7),
    tile_of(20, 20, (x, y) => if x % 3 == 0 or y % 4 == 0 { Int(hole) } else { -x * y % 5 }),
  )

  expect order_of(tile) == plain_order(tile)
  expect order_by_heap(tile) == plain_order(tile)
}

fn expect_plain_flood(tile: Tile) {
  expected = order_by_heap(tile)
  expect order_of(tile) == expected
}

test "any landscape follows the plain flood" (landscape: Landscape) {
  expect_plain_flood(landscape.tile())
}

test "full tiles follow the plain flood" {
  expect_plain_flood(valley(256, 256))
  expect_plain_flood(rugged(256, 256))
  expect_plain_flood(tile_of(256, 256, (_, _) => 7))

  // Terraces, with ties in queues all the way up, and above the highest.
  expect_plain_flood(tile_of(256, 256, (x, y) => (x * x + 31 * y) % 83 * 4095))
}
