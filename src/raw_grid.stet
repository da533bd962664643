// A raw grid is just its cells in row order, as little-endian signed 32-bit numbers.

pub const cell_size = 4

pub fn to_bytes(cells: [i32]) -> List<u8> {
  var bytes = List<u8>()
  bytes.put_le32s(cells, cell => u32.wrap(cell))
  bytes
}

pub fn from_bytes(bytes: [u8]) -> List<i32> {
  require bytes.size % cell_size == 0

  bytes.load_le32s(word => i32.wrap(word))
}

pub proof fn cells_read_back(cells: [i32]) { claim from_bytes(to_bytes(cells)) == cells }

expect to_bytes([1, -2]) == [1, 0, 0, 0, 254, 255, 255, 255]

test "cells are read back from their bytes" (cells: List<i32>) {
  expect from_bytes(to_bytes(cells)) == cells
}
