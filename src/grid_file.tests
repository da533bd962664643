import system { FakeDisk }

with Fs, Disk, FileInfo, FileControl = FakeDisk.new()

fn read_text(text: Str) -> List<i32> {
  Fs.files["grid"] = copy text.bytes
  var reader = open_text(io.reader("grid"))
  reader.next_cells(1) + reader.next_cells(reader.grid.cell_count() - 1)
}

const two_by_two = "ncols 2\nnrows 2\n"

table Gap | text: Str {
  space   | " "
  tab     | "\t"
  lf      | "\n"
  crlf    | " \r\n\r\n"
}

test "cells are read however they're spaced" (cells: [i32; 4], gaps: [Gap; 4], end: Gap?) {
  var text = copy two_by_two
  for k, cell in cells { text.add("{gaps[k].text}{cell}") }
  expect read_text(text + (end?.text else "")) == cells.list()
}

test "a number that straddles the end of a window is read whole" {
  padding = " ".repeat(window - each(1..=8))
  expect read_text("{two_by_two}1 {padding}123456 3{padding}  4{padding}{padding}")
    == [1, 123_456, 3, 4]
}

test "a marker that straddles the end of a window is read whole" {
  // Its first few characters would pass for a height.
  padding = " ".repeat(window - each(1..=12))
  expect read_text("{two_by_two}NODATA_value -3.4e+38\n1 {padding}-3.4e+38 3 4")
    == [1, marked_hole, 3, 4]
}

test "a grid that isn't what its header says is refused" {
  expect read_text("{two_by_two}1 2 3\n") fails BadGrid.too_few_cells(2, 2)
  expect read_text("{two_by_two}1 2 3 4 5") fails BadGrid.too_many_cells(2, 2)
  expect read_text("{two_by_two}1 2\n3.5 4") fails BadGrid.bad_cell(1, 2)
  expect read_text("{two_by_two}1 2147483648\n3 4") fails BadGrid.bad_cell(2, 1)
  expect read_text("{two_by_two}1 2 3 {"9".repeat(3 * window)}") fails BadGrid.bad_cell(2, 2)
}

table Break | text: Str | ends_line: Bool {
  space     | " "       | false
  tab       | "\t"      | false
  cr        | "\r"      | false
  form_feed | "\u{C}"   | false
  lf        | "\n"      | true
  crlf      | "\r\n"    | true
  lf_cr     | "\n\r"    | true
  indent    | "\n\n\t " | true
}

type Position = Int where 0 <= it <= 4

test "however a header is laid out, its holes are read as holes, or it's refused" (
  position: Position,
  breaks: [Break; 4],
  upper: [Bool; 12],
) {
  key = List.filled_by(12, at => (if upper[at] { "NODATA_VALUE" } else { "nodata_value" })[at])
  value = each("-9999", "nan")
  var entries: List<Text> = ["ncols 2", "nrows 1", "cellsize 1", "xllcorner 0"]
  entries.insert(position, "{key.utf8_lossy()} {value}")
  var text = copy entries[0]
  for at, gap in breaks { text.add(gap.text + entries[at + 1]) }
  Fs.files["grid"] = concat([text, "\n{value} 7\n"])

  begins_line = position == 0 or breaks[position - 1].ends_line
  var reader = open_text(io.reader("grid")) catch ascii_grid.BadHeader(problem) {
    expect not breaks.all(gap => gap.ends_line)
    expect "{problem}".contains("NODATA_value needs its own line") == not begins_line
    return
  }

  expect reader.next_cells(2).map(cell => cell == reader.grid.no_data?.cell()) == [true, false]
}

test "a NODATA_value is misplaced even beside a good one, but not among the cells" {
  text = each(
    "{two_by_two}NODATA_value 1\ndx nodata_value 0\n",
    "{two_by_two}NODATA_value 1 NODATA_value 0\n",
    "{two_by_two}dx 1 NODATA_value\n",
    "\u{FEFF}dx 1 NODATA_value 0\n{two_by_two}",
    "ncols 2\rnrows 2\rNODATA_value 0\r",
  )

  expect read_text("{text}1 2 3 4") fails ascii_grid.BadHeader.misplaced_no_data
  expect read_text("{two_by_two}1 NODATA_value 3 4\n") fails BadGrid.bad_cell(2, 1)
  expect read_text("{two_by_two}dx 1 nodata_values\n1 2 3 4") == [1, 2, 3, 4]
}
