import ./terrain { hole, tile_of }

test "the report adds up every tile" {
  var savings =
    Savings(Grid { columns: 300, rows: 10, no_data: :number(hole) }, 21, 21, has_base: false)
  savings.count(
    tile_of(256, 10, (x, _) => if x < 200 { Int(hole) } else { 0 }),
    Packed {
      order: :flood,
      uses_base: false,
      stream: List.filled(1000, u8(1)),
      size_by_rows: 1150,
      size_alone: 1000,
    },
    1009,
  )

  savings.count(
    tile_of(44, 10, (_, _) => 0),
    Packed {
      order: :rows,
      uses_base: false,
      stream: List.filled(311, u8(1)),
      size_by_rows: 311,
      size_alone: 311,
    },
    320,
  )

  expect savings.report() == """
    cells      300 x 10, 2,000 missing
    tiles      2, 1 in flood order
    row order  1,500 bytes, 4.00 bits a cell
    packed     1,350 bytes, 3.60 bits a cell
    saved      150 bytes, 10.0%
    """
}

test "with a base, it also counts the tiles that use it, and the size without it" {
  var savings = Savings(Grid { columns: 200, rows: 10, no_data: none }, 33, 23, has_base: true)
  stream = List.filled(422, u8(1))
  savings.count(
    tile_of(200, 10, (_, _) => 0),
    Packed { order: :rows, uses_base: true, stream, size_by_rows: 1922, size_alone: 1468 },
    431,
  )

  savings.count_trailer(36)
  expect savings.report() == """
    cells      200 x 10, 0 missing
    tiles      1, 0 in flood order, 1 from the base
    row order  2,000 bytes, 8.00 bits a cell
    packed     500 bytes, 2.00 bits a cell
    saved      1,500 bytes, 75.0%
    alone      1,500 bytes, 6.00 bits a cell
    """
}
