// What packing a grid came to, beside what it would have with every tile alone in row order.
import ./grid { Grid }
import ./tile { Tile }
import ./tile_codec { Packed }

pub type Savings {
  grid: Grid,
  has_base: Bool,
  holes: Int = 0,
  tiles: Int = 0,
  flooded_tiles: Int = 0,
  based_tiles: Int = 0,
  size: Int,
  size_alone: Int,
  saved: Int = 0,
}

// What an archive holds, worked out from the bytes that were written to it.
pub spec data Totals {
  tiles: Int = 0,
  flooded_tiles: Int = 0,
  based_tiles: Int = 0,
  size: Int,
  size_by_rows: Int,
  size_alone: Int,
}

pub spec fn Savings.matches(self, totals: Totals) -> Bool {
  @tiles == totals.tiles
    and @flooded_tiles == totals.flooded_tiles
    and @based_tiles == totals.based_tiles
    and @size == totals.size
    and @size_alone == totals.size_alone
    and @saved == totals.size_by_rows - totals.size
}

// Takes the header's size, and the size that it would have without a base.
pub fn Savings.new(grid: Grid, header_size: Size, size_alone: Size, has_base: Bool) -> Savings {
  Savings { grid, has_base, size: header_size, size_alone }
}

pub fn Savings.count_trailer(edit self, size: Size) { @size += size }

pub fn Savings.count(edit self, tile: Tile, packed: Packed, record_size: Size) {
  if tile.frame.no_data is some(hole) { @holes += tile.cells.count(cell => cell == hole) }
  @tiles += 1
  if packed.order is :flood { @flooded_tiles += 1 }
  if packed.uses_base { @based_tiles += 1 }
  @size += record_size
  @size_alone += record_size - packed.stream.size + packed.size_alone
  @saved += packed.size_by_rows - packed.stream.size
}

pub fn Savings.report(self) -> Text {
  size_by_rows = @size + @saved
  percent = 100.0 * F64(@saved) / F64(size_by_rows)
  from_base = if @has_base { ", {@based_tiles.with_commas()} from the base" } else { "" }
  alone = if @has_base { "\nalone      {@describe(@size_alone)}" } else { "" }
  """
    cells      {@grid.columns} x {@grid.rows}, {@holes.with_commas()} missing
    tiles      {@tiles.with_commas()}, {@flooded_tiles.with_commas()} in flood order{from_base}
    row order  {@describe(size_by_rows)}
    packed     {@describe(@size)}
    saved      {@saved.with_commas()} bytes, {percent.to_fixed(1)}%{alone}
    """
}

fn Savings.describe(self, size: Int) -> Text {
  bits = 8.0 * F64(size) / F64(@grid.cell_count())
  "{size.with_commas()} bytes, {bits.to_fixed(2)} bits a cell"
}
