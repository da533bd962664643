import ./terrain { Patchwork, hole, tile_of, valley }
import ./tile { Tile }

// Returns the positions in `tile.cells` in the order they're reached. As in unpacking, the canvas
// can be left without a cell's height until then.
fn order_of(tile: Tile, hides_heights: Bool) -> List<Int> {
  full = Canvas.of(tile)
  var canvas = Canvas(tile.frame), order = List<Int>()
  if hides_heights { canvas.surveyed = full.surveyed } else { canvas = copy full }
  each_cell(edit canvas, lowest_cell(full), (edit flooded, cell, _) => {
    flooded.settle(cell, full.heights[cell], 0)
    from_first = cell - cell_at(0, 0)
    order.push(from_first / stride * tile.frame.columns + from_first % stride)
  })

  order
}

// The same flood, written from the spec with nothing but lists.
fn plain_order(tile: Tile) -> List<Int> {
  columns = tile.frame.columns
  var unknown = List.filled_by(tile.cells.size, at => at).filter(at => tile.cells[at] != hole)
  var order = List<Int>(), shore = List<Int>()
  while not unknown.is_empty() {
    level = shore.map(at => tile.cells[at]).min()
    reached: List<Int> = if shore.find_where(at => tile.cells[at] == level) is some(lowest) {
      from = shore.remove(lowest)
      unknown.filter(at => {
        (at % columns - from % columns).abs() <= 1 and (at / columns - from / columns).abs() <= 1
      })
    } else if order.is_empty() {
      [unknown.sorted_by(at => (tile.cells[at], at))[0]]
    } else {
      [unknown[0]]
    }

    order.extend(reached)
    shore.extend(reached)
    unknown.retain(at => not reached.has(at))
  }

  order
}

test "water runs along a ditch before it climbs the bank" {
  heights = [
    9, 9, 9, 9, 9,
    8, 3, 2, 1, 7,
    9, 9, 9, 9, 9,
  ]

  tile = tile_of(5, 3, (x, y) => heights[5 * y + x])
  expect order_of(tile, true) == [8, 2, 3, 4, 7, 9, 12, 13, 14, 1, 6, 11, 0, 5, 10]
}

test "packing and unpacking both follow the plain flood" (patchwork: Patchwork) {
  tile = patchwork.tile()
  expect order_of(tile, hides_heights: false) == plain_order(tile)
  expect order_of(tile, hides_heights: true) == plain_order(tile)
}

test "a valley, a level tile and a tile of islands follow the plain flood" {
  tile = each(
    valley(40, 24),
    tile_of(256, 3, (_, _) => 7),
    tile_of(20, 20, (x, y) => if x % 3 == 0 or y % 4 == 0 { Int(hole) } else { -x * y % 5 }),
  )

  expect order_of(tile, hides_heights: false) == plain_order(tile)
  expect order_of(tile, hides_heights: true) == plain_order(tile)
}
