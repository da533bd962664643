import codec
import ./terrain { Patchwork, hole, tile_of, with_hole_as }

fn of_tiles(tiles: [Tile]) -> Fingerprint {
  var fingerprint = Fingerprint {}
  for tile in tiles { fingerprint = fingerprint.after(tile) }
  fingerprint
}

test "it doesn't matter how holes are marked" (patchwork: Patchwork) {
  tile = patchwork.tile()
  expect of_tiles([tile]) == of_tiles([with_hole_as(tile, each(0, 7))])

  var unmarked = copy tile
  unmarked.frame.no_data = none
  expect (of_tiles([tile]) == of_tiles([unmarked])) == not tile.cells.has(hole)
}

test "any other height or hole, in any tile, changes it" (patchwork: Patchwork, place: u8) {
  tile = patchwork.tile()
  at = place % tile.cells.size
  var one = copy tile, other = copy tile
  one.cells[at] = each(0, hole, 1)
  other.cells[at] = each(0, hole, tile.cells[at])
  expect (of_tiles([one, tile]) == of_tiles([other, tile])) == (one == other)
  expect (of_tiles([tile, one]) == of_tiles([tile, other])) == (one == other)
}

// Archives hold fingerprints. This one was worked out with another program's SHA-256.
test "its form hasn't changed" {
  tile = tile_of(2, 1, (x, _) => if x == 0 { -2 } else { Int(hole) })
  expect codec.hex(of_tiles([tile]).digest)
    == "e4b8efdfa2af1ebb868c5083d1990bf81ca947f003c2736176e0542174d73dea"
}
