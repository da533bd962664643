// What a base is known by: a digest of its heights and holes, and of nothing else.
//
// So it stays the same if the base is renamed, or packed again from another kind of file, with
// another number for its holes, or without its own base. An archive's checksums wouldn't.
import sha256
import ./raw_grid
import ./tile { Tile }

// The fingerprint of a grid's first tiles. After the last, it's that of the whole grid.
pub data Fingerprint { digest: [u8; 32] = [0; 32] }

pub fn Fingerprint.after(self, tile: Tile) -> Fingerprint {
  Fingerprint { digest: sha256.sha256(concat([@digest, contents_of(tile)])) }
}

// What's digested: the heights, with 0 for a hole, and then a byte for each cell that says whether
// it's a hole.
fn contents_of(tile: Tile) -> List<u8> {
  no_data = tile.frame.no_data
  heights = tile.cells.map(cell => if no_data == cell { i32(0) } else { cell })
  raw_grid.to_bytes(heights) + tile.cells.map(cell => u8(no_data == cell))
}

spec fn height_at(tile: Tile, at: Int) -> i32? {
  cell = try tile.cells.get(at)
  if tile.frame.no_data == cell { none } else { cell }
}

// Two tiles give the same bytes to digest exactly when they have the same heights and holes.
pub proof fn only_heights_and_holes_count(one: Tile, other: Tile) {
  require one.frame.has_size_of(other.frame)
  claim (contents_of(one) == contents_of(other))
    == every at in 0..one.cells.size { height_at(one, at) == height_at(other, at) }
}
