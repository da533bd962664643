// An ESRI ASCII grid: a header of lines such as `ncols 800`, and then the cells as decimal numbers.
import ./grid { Grid, Length, NoData, max_header_size }
import ./marker { Marker, marked_hole }

// Only three of these matter here. The header is kept as it's written, so the others survive too.
type Key =
  | ncols
  | nrows
  | nodata_value
  | xllcorner
  | yllcorner
  | xllcenter
  | yllcenter
  | cellsize
  | dx
  | dy

pub type BadHeader =
  | missing
  | repeated(Key)
  | bad_size(Key)
  | bad_no_data
  | misplaced_no_data
  | too_long

pub BadHeader is Shown {
  fn text(self) -> LogLine {
    match self {
      :missing => "this isn't an ESRI ASCII grid. For a raw grid, give --columns and --rows"
      :repeated(key) => "the header has {key.name} twice"
      :bad_size(key) => "the header needs {key.name}, from 1 to 2147483647"
      :bad_no_data =>
        "NODATA_value has to be a decimal number, nan or inf, of at most 64 characters"
      :misplaced_no_data => "NODATA_value needs its own line"
      :too_long => "the header is longer than 64 KiB"
    }
  }
}

// A line at the start of a file. Its value is all that follows its first word, without the blanks
// around it. Positions count from the start of the file.
data Line {
  is_blank: Bool,
  key: Key?,
  value: [u8],
  value_start: Size,
  end: Size,  // where the next line begins
  has_line_feed: Bool,
}

// A header ends before the first line that isn't blank and doesn't begin with a key.
fn Line.suits_header(self) -> Bool { @is_blank or @key is not none }

type Lines { text: [u8], at: Size }

const byte_order_mark: [u8; 3] = [0xEF, 0xBB, 0xBF]

fn Lines.new(text: [u8]) -> Lines {
  Lines { text, at: if text.starts_with(byte_order_mark) { byte_order_mark.size } else { 0 } }
}

Lines is Iterator {
  fn next(edit self) -> Line? {
    if @at == @text.size { return none }
    (line, rest) = @text[@at..].cut('\n')
    word = line.words().first() else []
    value_and_blanks = line.trim_start()[word.size..].trim_start()
    value_start = @at + line.size - value_and_blanks.size
    @at = @text.size - (rest?.size else 0)
    Line {
      is_blank: word.is_empty(),
      key: if word.is_empty() { none } else { key_of(word) },
      value: value_and_blanks.trim_end(),
      value_start,
      end: @at,
      has_line_feed: rest is not none,
    }
  }
}

// Returns the grid that a file begins by describing.
pub fn parse_header(start: [u8]) -> Grid {
  var values = Map<Key, [u8]>(), size = 0
  for line in Lines(start) {
    if not (line.has_line_feed and line.suits_header()) { break }
    size = line.end
    key = line.key else continue
    if values.has(key) { fail BadHeader.repeated(key) }
    values[key] = line.value
  }

  if values.is_empty() { fail BadHeader.missing }
  if size > max_header_size { fail BadHeader.too_long }

  Grid {
    columns: length_of(values, :ncols),
    rows: length_of(values, :nrows),
    no_data: no_data_of(values),
    header: copy start[..size],
  }
}

// Fails if `parse_header` would overlook a NODATA_value, as a later word of one of its lines. That
// can't refuse one itself, since it also reads the headers in old archives, which may have one.
pub fn expect_no_misplaced_no_data(start: [u8]) {
  // A last line with no line feed is never part of a header, but it counts here on purpose. A file
  // whose lines end with lone carriage returns is one such line, and should get this message.
  for line in Lines(start) {
    if not line.suits_header() { return }
    if line.value.words().any(word => key_of(word) == :nodata_value) {
      fail BadHeader.misplaced_no_data
    }
  }
}

fn key_of(word: [u8]) -> Key? { Key.from_name(word.utf8_lossy().lower_ascii()) }

fn length_of(values: Map<Key, [u8]>, key: Key) -> Length {
  number = values.get(key)?.to_int() else fail BadHeader.bad_size(key)
  Length.of(number) else fail BadHeader.bad_size(key)
}

fn no_data_of(values: Map<Key, [u8]>) -> NoData? {
  text = try values.get(:nodata_value)
  if parse_cell(text) is some(cell) { return :number(cell) }
  :marker(Marker.of(text) else fail BadHeader.bad_no_data)
}

// Returns a header with this number as its NODATA_value, or none if it has no such line. The result
// may be longer than `max_header_size`.
pub fn header_with_no_data(header: [u8], number: i32) -> List<u8>? {
  line = try Lines(header).first_where(line => line.has_line_feed and line.key == :nodata_value)
  concat([header[..line.value_start], "{number}", header[line.value_start + line.value.size..]])
}

// Some tools write whole numbers as 41400.0, so a fraction is allowed if it's all zeros.
pub inline fn parse_cell(word: [u8]) -> i32? {
  // A number is never rounded or cut down to fit.
  claim if result is some(cell) {
    parsed_int(word) == cell or any point, byte in word {
      byte == '.'
        and parsed_int(word[..point]) == cell
        and word[point + 1..].all(digit => digit == '0')
    }
  }

  if word.to_int() is some(number) { return i32.of(number) }
  (whole, fraction) = word.cut('.')
  if not (try fraction).all(digit => digit == '0') { return none }
  i32.of(try whole.to_int())
}

pub proof fn cell_reads_back(cell: i32) { claim parse_cell(signed_decimal(cell)) == cell }

// Returns the cell that one of a grid's words stands for.
pub inline fn read_word(word: [u8], no_data: NoData?) -> i32? {
  if no_data is :marker(marker) { marker.read(word) } else { parse_cell(word) }
}

pub spec fn word_for(cell: i32, no_data: NoData?) -> List<u8> {
  if no_data is :marker(marker) and cell == marked_hole {
    marker.spelling
  } else {
    signed_decimal(cell)
  }
}

// A hole never comes back as a height, nor a height as a hole. Only an archive from an earlier
// release can have the marker's value as a height, and that's written as it always was.
pub proof fn word_reads_back(cell: i32, no_data: NoData?) {
  claim read_word(word_for(cell, no_data), no_data)
    == if no_data is :marker(marker) and cell == marker.value { marked_hole } else { cell }
}

// So there's no exception for any cell that's packed today.
pub proof fn packed_word_reads_back(word: [u8], no_data: NoData?) {
  claim if read_word(word, no_data) is some(cell) {
    read_word(word_for(cell, no_data), no_data) == cell
  }
}

// Writes cells with a space between them, and each row on a line that ends as the header's does.
pub type Writer { columns: Length, no_data: NoData?, ends_with_crlf: Bool, column: Size = 0 }
  claim @column < @columns

pub fn Writer.new(grid: Grid) -> Writer {
  Writer {
    columns: grid.columns,
    no_data: grid.no_data,
    ends_with_crlf: grid.header.ends_with("\r\n"),
  }
}

// The text of some cells, of which the first is in this writer's column.
pub spec fn Writer.text_of(self, cells: [i32]) -> List<u8> {
  last = cells.last() else return []
  ends_row = (@column + cells.size) % @columns == 0
  gap = if not ends_row { " " } else if @ends_with_crlf { "\r\n" } else { "\n" }
  @text_of(cells[..cells.size - 1]) + word_for(last, @no_data) + gap
}

pub fn Writer.write(edit self, cells: [i32]) -> List<u8> {
  claim result == (old self).text_of(cells)
  claim @column == (old @column + cells.size) % @columns

  var text = List<u8>()
  for at, cell in cells {
    invariant @column == (old @column + at) % @columns

    if cell == marked_hole and @no_data is :marker(marker) {
      text.extend(marker.spelling)
    } else {
      text.extend_number(cell, 10)
    }

    @column += 1
    if @column < @columns {
      text.push(' ')
    } else {
      text.extend(if @ends_with_crlf { "\r\n" } else { "\n" })
      @column = 0
    }
  }

  text
}
