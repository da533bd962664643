import random
import ./terrain {
  Landscape, Patchwork, ShortSide, hole, resurveyed, rugged, tile_of, valley, with_hole_as,
}

fn expect_round_trip(tile: Tile, base: Tile? = none) {
  for order in Order.all {
    expect decode(encode(tile, order, base), order, tile.frame, base) == tile
  }
}

test "small tiles are restored exactly" (patchwork: Patchwork, has_holes: Bool) {
  var tile = patchwork.tile()
  if not has_holes { tile.frame.no_data = none }
  expect_round_trip(tile)
}

test "noise of any strength is restored exactly" (seed: u32, columns: ShortSide, bits: u8) {
  var rng = random.new(seed)
  expect_round_trip(tile_of(columns, 9, (_, _) => Int(i32.wrap(rng.below(2 << (bits % 32))))))
}

test "any landscape is restored exactly" (landscape: Landscape) {
  expect_round_trip(landscape.tile())
}

test "the widest, tallest and largest tiles are restored exactly" {
  (columns, rows) = each((256, 1), (1, 256), (256, 3), (256, 256))
  expect_round_trip(valley(columns, rows))
  expect_round_trip(rugged(columns, rows))
}

test "any bytes decode without a panic" (bytes: List<u8>, order: Order, columns: ShortSide) {
  frame = Frame { columns, rows: 6, no_data: hole }
  expect decode(bytes, order, frame).frame == frame
  expect decode(bytes, order, frame, rugged(columns, 6)).frame == frame
}

test "holes are cheap" {
  order = each(Order.all)
  expect encode(tile_of(256, 256, (_, _) => Int(hole)), order).size <= 2

  // Whatever number stands for a hole, it's never predicted or predicted from.
  with_hole = valley(48, 48)
  expect encode(with_hole, order) == encode(with_hole_as(with_hole, 2_000_000_000), order)
}

test "a valley goes in flood order, and a tilted plane or a tie in row order" {
  packed = pack(valley(128, 128))
  expect packed.order == :flood and packed.stream.size < packed.size_by_rows
  expect pack(tile_of(64, 64, (x, y) => 700 * x - 300 * y)).order == :rows

  all_hole = tile_of(1, 1, (_, _) => Int(hole))
  expect encode(all_hole, :flood).size == encode(all_hole, :rows).size
  expect pack(all_hole).order == :rows
}

test "flat water is cheap" {
  order = each(Order.all)
  expect encode(tile_of(128, 128, (_, _) => 41_400), order).size <= 20

  // Below a rough bank, three thousand more cells of water cost only a few bytes.
  var rng = random.new(3)
  bank = List.filled_by(256 * 4, at => 41_950 - 150 * (at / 256) + rng.below(60))
  with_water = tile_of(256, 20, (x, y) => if y < 4 { bank[256 * y + x] } else { 41_400 })
  less_water = tile_of(256, 8, (x, y) => if y < 4 { bank[256 * y + x] } else { 41_400 })
  expect encode(with_water, order).size <= encode(less_water, order).size + 8
}

// A number that's a hole in one may be a height in the other.
table Marking | no_data: i32? {
  unmarked    | none
  usual       | -9999
  water       | 500
  lowest      | -2147483648
}

test "a tile is restored from any base, however each marks its holes" (
  now: Patchwork,
  before: Patchwork,
  markings: (Marking, Marking),
) {
  var tile = now.tile(), base = Patchwork { ..now, patches: before.patches }.tile()
  tile.frame.no_data = markings.0.no_data
  base.frame.no_data = markings.1.no_data
  expect_round_trip(tile, base)
}

test "a landscape is restored from any other" (now: Landscape, before: Landscape) {
  expect_round_trip(now.tile(), Landscape { ..before, columns: now.columns, rows: now.rows }.tile())
}

test "the largest tile is restored from a close base and a poor one" {
  expect_round_trip(resurveyed(valley(256, 256)), each(valley(256, 256), rugged(256, 256)))
}

test "only a base's heights and holes matter" (now: Patchwork, before: Patchwork, order: Order) {
  base = Patchwork { ..now, patches: before.patches }.tile()
  expect encode(now.tile(), order, base) == encode(now.tile(), order, with_hole_as(base, 7))
}

test "a tile that's the same as its base has an empty stream" (landscape: Landscape) {
  expect encode(landscape.tile(), :rows, landscape.tile()).is_empty()
}

test "so has the largest, with scattered holes that are marked differently" {
  expect encode(rugged(256, 256), :rows, with_hole_as(rugged(256, 256), -77)).is_empty()
}

table Holes | before: Int | now: Int {  // in tenths of the cells
  few       | 0           | 0
  same      | 3           | 3
  more      | 1           | 3
  most      | 5           | 9
}

test "changed ground packs about as small as its plain difference" {
  shares = each(Holes.all)
  ground = valley(128, 128)
  later = resurveyed(ground)
  var rng = random.new(4)
  lots = ground.cells.map(_ => rng.below(10))
  base = tile_of(128, 128, (x, y) => {
    if lots[128 * y + x] < shares.before { Int(hole) } else { Int(ground.row(y)[x]) }
  })

  tile = tile_of(128, 128, (x, y) => {
    if lots[128 * y + x] < shares.now { Int(hole) } else { Int(later.row(y)[x]) }
  })

  difference = tile_of(128, 128, (x, y) => {
    if tile.row(y)[x] == hole { Int(hole) } else { tile.row(y)[x] - base.row(y)[x] }
  })

  for order in Order.all {
    expect encode(tile, order, base).size <= encode(difference, order).size + 8
  }
}

test "a close base is used, and a poor one or a tie isn't" {
  tile = resurveyed(valley(128, 128))
  alone = pack(tile)
  close = pack(tile, valley(128, 128))
  expect close.uses_base and close.stream.size < alone.stream.size / 3
  expect (close.size_alone, close.size_by_rows) == (alone.stream.size, alone.size_by_rows)
  expect pack(tile, rugged(128, 128)) == alone

  all_hole = tile_of(1, 1, (_, _) => Int(hole))
  expect encode(all_hole, :rows, all_hole).size == encode(all_hole, :rows).size
  expect not pack(all_hole, all_hole).uses_base
}

test "with a base, the order goes by the change and not by the heights" {
  (rough, ground) = (rugged(96, 96), valley(96, 96))
  base = Tile { ..rough, cells: rough.cells.map(cell => cell >> 1) }
  by_valley = tile_of(96, 96, (x, y) => Int(base.row(y)[x]) + ground.row(y)[x])
  by_plane = tile_of(96, 96, (x, y) => Int(base.row(y)[x]) + 700 * x - 300 * y)
  expect pack(by_valley, base) is Packed { order: :flood, uses_base: true, .. }
  expect pack(by_plane, base) is Packed { order: :rows, uses_base: true, .. }
}
