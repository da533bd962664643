// Packs and unpacks a whole grid, a band at a time and a tile at a time.
import io
import ./archive { BaseName, BaseTile, tile_header_size, tile_used }
import ./band { Band }
import ./chain { Base, Chain }
import ./grid { Grid, side_at }
import ./grid_file
import ./interruption { expect_no_signal }
import ./renumbering { Renumbering }
import ./savings { Savings, Totals }
import ./tile { Frame, max_side }
import ./tile_codec { Packed, encode }

// Calls `handle` with the first column and the frame of each tile in the band that begins at `top`.
fn each_tile<E>(grid: Grid, top: Int, handle: fn(Int, Frame) fails E) {
  for left in 0..grid.columns by max_side {
    expect_no_signal()
    handle(left, grid.frame_at(left, top))
  }
}

pub fn pack<E>(edit source: grid_file.Reader, edit base: Base?, add: fn([u8]) fails E) -> Savings {
  // Each tile is written in flood order exactly when that's smaller.
  claim before archive.Writer.record(
    tile: cells,
    order: chosen,
    base: earlier,
    uses_base: is_used,
  ) {
    used = tile_used(earlier, is_used)
    (chosen == :flood) == (encode(cells, :flood, used).size < encode(cells, :rows, used).size)
  }

  // And it uses the base exactly when that's smaller.
  claim before archive.Writer.record(tile: cells, base: earlier, uses_base: is_used) {
    alone = min(encode(cells, :rows).size, encode(cells, :flood).size)
    is_used
      == (min(encode(cells, :rows, earlier?.tile).size, encode(cells, :flood, earlier?.tile).size)
        < alone)
  }

  grid = source.grid
  base_name = base?.name()
  header = archive.header_of(grid, base_name)
  plain_header_size = archive.header_of(grid).size
  add(header)
  var written: ProofOnly<Totals> = proof_only(
    Totals { size: header.size, size_by_rows: header.size, size_alone: plain_header_size }
  )

  var band = Band(grid.columns)
  var writer = archive.Writer(grid, base_name)
  var savings = Savings(grid, header.size, plain_header_size, has_base: base is not none)
  for top in 0..grid.rows by max_side {
    invariant savings.matches(written), written.size <= written.size_by_rows
    invariant written.size - written.size_alone <= header.size - plain_header_size

    band.fill(side_at(top, grid.rows), count => source.next_cells(count))
    each_tile(grid, top, (left, frame) => {
      // The counts that will be reported are those of the bytes that have been written.
      invariant savings.matches(written), written.size <= written.size_by_rows

      tile = band.tile_at(left, frame)
      earlier: BaseTile? = if edit base is some(opened) { opened.next_tile() } else { none }
      packed = tile_codec.pack(tile, earlier?.tile)
      record = writer.record(tile, packed.order, packed.stream, earlier, packed.uses_base)
      add(record)

      // The record holds what was packed.
      prove record.size == tile_header_size + packed.stream.size,
        record[0] == Int(packed.order) + 2 * Int(packed.uses_base)
      written = with_record(written, record, packed)
      savings.count(tile, packed, record.size)
    })
  }

  // The base is tested to its end first, so one that's refused never gives a whole archive.
  if edit base is some(opened) {
    opened.finish()
    trailer = archive.trailer_of(opened.fingerprint)
    add(trailer)
    written = with_trailer(written, trailer)
    savings.count_trailer(trailer.size)
  }

  savings_are_real(savings, proof_only(written), base_name)
  savings
}

// Adds a record to the totals, given the sizes of its tile's other streams.
fn with_record(_totals: ProofOnly<Totals>, _record: [u8], _packed: Packed) -> ProofOnly<Totals> {
  proof_only(
    Totals {
      tiles: _totals.tiles + 1,
      flooded_tiles: _totals.flooded_tiles + Int(_record.first() is some(1 | 3)),
      based_tiles: _totals.based_tiles + Int(_record.first() is some(2 | 3)),
      size: _totals.size + _record.size,
      size_by_rows: _totals.size_by_rows + tile_header_size + _packed.size_by_rows,
      size_alone: _totals.size_alone + tile_header_size + _packed.size_alone,
    }
  )
}

fn with_trailer(_totals: ProofOnly<Totals>, _trailer: [u8]) -> ProofOnly<Totals> {
  proof_only(
    Totals {
      .._totals,
      size: _totals.size + _trailer.size,
      size_by_rows: _totals.size_by_rows + _trailer.size,
    }
  )
}

// This does nothing, but its caller has to prove these.
fn savings_are_real(_savings: Savings, _written: ProofOnly<Totals>, _base_name: BaseName?) {
  proved require _savings.matches(_written)

  // An archive is never larger than it would be with every tile in row order.
  proved require _written.size <= _written.size_by_rows

  // However poor a base is, it adds at most 64 bytes and its name.
  proved require _written.size <= _written.size_alone + 64 + (_base_name?.size else 0)
}

// The renumbering has to be for the source's grid.
pub fn unpack(edit source: Chain, renumbering: Renumbering, add: fn([u8]) fails io.Error) {
  add(renumbering.header())
  grid = renumbering.grid()
  var band = Band(grid.columns), writer = grid_file.Writer(grid)
  for top in 0..grid.rows by max_side {
    each_tile(grid, top, (left, _) => {
      band.put_tile(left, renumbering.apply(source.next_tile(), left, top))
    })

    band.drain(side_at(top, grid.rows), cells => add(writer.write(cells)))
  }

  source.finish()
}

// Unpacks every tile and tests its checksum, but writes nothing.
pub fn check(edit source: Chain) {
  grid = source.grid()
  for top in 0..grid.rows by max_side {
    each_tile(grid, top, (_, _) => { _ = source.next_tile() })
  }

  source.finish()
}
