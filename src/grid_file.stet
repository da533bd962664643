// Reads and writes the file of a grid that isn't packed, some cells at a time.
import io
import ./ascii_grid
import ./grid { Grid, max_header_size }
import ./marker { marked_hole }
import ./raw_grid { cell_size }

// Rows and columns count from 1 here.
pub type BadGrid =
  | too_few_cells(columns: Int, rows: Int)
  | too_many_cells(columns: Int, rows: Int)
  | bad_cell(column: Int, row: Int)
  | reserved_height(column: Int, row: Int)

pub BadGrid is Shown {
  fn text(self) -> LogLine {
    match self {
      :too_few_cells(columns, rows) => "there are too few cells for {columns} x {rows}"
      :too_many_cells(columns, rows) => "there's more after the {columns} x {rows} cells"
      :bad_cell(column, row) => {
        "row {row}, column {column} isn't a whole number of millimeters that fits in 32 bits"
      }
      :reserved_height(column, row) => {
        "row {row}, column {column} is {marked_hole}, which can't be a height with this NODATA_value"
      }
    }
  }
}

// How much text is looked at in one go. Any header that's allowed fits, with room to spare.
const window = 2 * max_header_size

const spaces = ascii_set(" \t\r\n")

pub type Reader { pub readonly grid: Grid, input: io.Reader, cells_read: Int = 0 }

pub fn open_raw(take input: io.Reader, grid: Grid) -> Reader { Reader { grid, input } }

pub fn open_text(take input: io.Reader) -> Reader {
  _ = input.fill(window)
  start = input.buffered().first_items(window)
  ascii_grid.expect_no_misplaced_no_data(start)
  grid = ascii_grid.parse_header(start)
  input.skip(grid.header.size)
  Reader { grid, input }
}

// The last cell is only returned if the file ends there. So a grid that's refused never gets as far
// as a whole archive, even in a pipe.
pub fn Reader.next_cells(edit self, count: Size) -> List<i32> {
  claim if succeeds { result.size == count }

  cells = if @grid.is_text() { @next_text_cells(count) } else { @next_raw_cells(count) }
  @cells_read += count
  if @cells_read == @grid.cell_count() { @expect_end() }
  cells
}

fn Reader.next_raw_cells(edit self, count: Size) -> List<i32> {
  size = count * cell_size
  if @input.fill(size) < size { fail BadGrid.too_few_cells(@grid.columns, @grid.rows) }
  cells = raw_grid.from_bytes(@input.buffered()[..size])
  @input.skip(size)
  cells
}

// Cells are just words, so a row may be wrapped over several lines.
fn Reader.next_text_cells(edit self, count: Size) -> List<i32> {
  var cells = List<i32>()
  while cells.size < count {
    is_last = @input.fill(window) < window
    text = @input.buffered().first_items(window)
    if text.is_empty() { fail BadGrid.too_few_cells(@grid.columns, @grid.rows) }

    var start = text.skip(0, spaces)
    while cells.size < count and start < text.size {
      end = start + text[start..].find_in_or_end(spaces)
      if end == text.size and not is_last { break }
      word = text[start..end]
      cells.push(ascii_grid.read_word(word, @grid.no_data) else fail @refusal(word, cells.size))
      start = text.skip(end, spaces)
    }

    // One word fills the whole window.
    if start == 0 { fail @refusal(text, cells.size) }
    @input.skip(start)
  }

  cells
}

// Says why a word wasn't accepted as a cell.
fn Reader.refusal(self, word: [u8], ahead: Size) -> BadGrid {
  position = @cells_read + ahead
  (column, row) = (position % @grid.columns + 1, position / @grid.columns + 1)
  if @grid.no_data is :marker(_) and ascii_grid.parse_cell(word) == marked_hole {
    return :reserved_height(column, row)
  }

  :bad_cell(column, row)
}

fn Reader.expect_end(edit self) {
  while @input.fill(1) > 0 {
    blanks = if @grid.is_text() { @input.buffered().skip(0, spaces) } else { 0 }
    if blanks == 0 { fail BadGrid.too_many_cells(@grid.columns, @grid.rows) }
    @input.skip(blanks)
  }
}

// Turns cells into the bytes that follow the grid's header.
pub type Writer = raw | text(ascii_grid.Writer)

pub fn Writer.new(grid: Grid) -> Writer {
  if grid.is_text() { :text(ascii_grid.Writer(grid)) } else { :raw }
}

pub fn Writer.write(edit self, cells: [i32]) -> List<u8> {
  if edit self is :text(writer) { writer.write(cells) } else { raw_grid.to_bytes(cells) }
}
