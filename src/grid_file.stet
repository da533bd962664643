// Reads and writes the file of a grid that isn't packed, some cells at a time.
import io
import ./grid { Grid }
import ./raw_grid { cell_size }

pub type BadGrid = too_few_cells(Grid) | too_many_cells(Grid)

pub BadGrid is Shown {
  fn text(self) -> LogLine {
    match self {
      :too_few_cells(grid) => "there are too few cells for {grid.columns} x {grid.rows}"
      :too_many_cells(grid) => "there's more after the {grid.columns} x {grid.rows} cells"
    }
  }
}

pub type Reader { pub readonly grid: Grid, input: io.Reader }

pub fn open_raw(take input: io.Reader, grid: Grid) -> Reader { Reader { grid, input } }

pub fn Reader.next_cells(edit self, count: Size) -> List<i32> {
  size = count * cell_size
  if @input.fill(size) < size { fail BadGrid.too_few_cells(@grid) }
  cells = raw_grid.from_bytes(@input.buffered()[..size])
  @input.skip(size)
  cells
}

pub fn Reader.finish(edit self) {
  if @input.fill(1) > 0 { fail BadGrid.too_many_cells(@grid) }
}
