// An ESRI ASCII grid: a header of lines such as `ncols 800`, and then the cells as decimal numbers.
import ./grid { Grid, Length, NoData, max_header_size }
import ./marker { Marker, marked_hole }

// Only three of these matter here. The header is kept as it's written, so the others survive too.
type Key =
  | ncols
  | nrows
  | nodata_value
  | xllcorner
  | yllcorner
  | xllcenter
  | yllcenter
  | cellsize
  | dx
  | dy

pub type BadHeader =
  | missing
  | repeated(Key)
  | bad_size(Key)
  | bad_no_data
  | misplaced_no_data
  | too_long

pub BadHeader is Shown {
  fn text(self) -> LogLine {
    match self {
      :missing => "this isn't an ESRI ASCII grid. For a raw grid, give --columns and --rows"
      :repeated(key) => "the header has {key.name} twice"
      :bad_size(key) => "the header needs {key.name}, from 1 to 2147483647"
      :bad_no_data =>
        "NODATA_value has to be a decimal number, nan or inf, of at most 64 characters"
      :misplaced_no_data => "NODATA_value needs its own line"
      :too_long => "the header is longer than 64 KiB"
    }
  }
}

// Returns the grid that a file begins by describing. Its header ends before the first line that
// isn't blank and doesn't begin with a key.
pub fn parse_header(start: [u8]) -> Grid {
  var values = Map<Key, [u8]>()
  var rest = start.strip_prefix(byte_order_mark) else start
  while rest.find('\n') is some(end) {
    line = rest[..end].trim()
    if line.words().first() is some(word) {
      key = key_of(word) else break
      if values.has(key) { fail BadHeader.repeated(key) }
      values[key] = line[word.size..].trim()
    }

    rest = rest[end + 1..]
  }

  if values.is_empty() { fail BadHeader.missing }
  header = start[..start.size - rest.size]
  if header.size > max_header_size { fail BadHeader.too_long }

  Grid {
    columns: length_of(values, :ncols),
    rows: length_of(values, :nrows),
    no_data: no_data_of(values),
    header: copy header,
  }
}

// Fails if `parse_header` would overlook a NODATA_value, as a later word of one of its lines. That
// can't refuse one itself, since it also reads the headers in old archives, which may have one.
pub fn expect_no_misplaced_no_data(start: [u8]) {
  for line in (start.strip_prefix(byte_order_mark) else start).split('\n') {
    words = line.words().list()
    first = words.first() else continue
    if key_of(first) is none { return }
    if words[1..].any(word => key_of(word) == :nodata_value) { fail BadHeader.misplaced_no_data }
  }
}

const byte_order_mark: [u8; 3] = [0xEF, 0xBB, 0xBF]

fn key_of(word: [u8]) -> Key? { Key.from_name(word.utf8_lossy().lower_ascii()) }

fn length_of(values: Map<Key, [u8]>, key: Key) -> Length {
  number = values.get(key)?.to_int() else fail BadHeader.bad_size(key)
  Length.of(number) else fail BadHeader.bad_size(key)
}

fn no_data_of(values: Map<Key, [u8]>) -> NoData? {
  text = try values.get(:nodata_value)
  if parse_cell(text) is some(cell) { return :number(cell) }
  :marker(Marker.of(text) else fail BadHeader.bad_no_data)
}

// Returns a header with this number as its NODATA_value, or none if it has no such line. The result
// may be longer than `max_header_size`.
pub fn header_with_no_data(header: [u8], number: i32) -> List<u8>? {
  var rest = header.strip_prefix(byte_order_mark) else header
  while rest.find('\n') is some(end) {
    line = rest[..end].trim_start()
    if line.words().first() is some(word) and key_of(word) == :nodata_value {
      value_and_blanks = line[word.size..].trim_start()
      start = header.size - rest.size + end - value_and_blanks.size
      after = start + value_and_blanks.trim_end().size
      return concat([header[..start], "{number}", header[after..]])
    }

    rest = rest[end + 1..]
  }

  none
}

// Some tools write whole numbers as 41400.0, so a fraction is allowed if it's all zeros.
pub inline fn parse_cell(word: [u8]) -> i32? {
  // A number is never rounded or cut down to fit.
  claim if result is some(cell) {
    parsed_int(word) == cell or any point, byte in word {
      byte == '.'
        and parsed_int(word[..point]) == cell
        and word[point + 1..].all(digit => digit == '0')
    }
  }

  if word.to_int() is some(number) { return i32.of(number) }
  (whole, fraction) = word.cut('.')
  if not (try fraction).all(digit => digit == '0') { return none }
  i32.of(try whole.to_int())
}

pub proof fn cell_reads_back(cell: i32) { claim parse_cell(signed_decimal(cell)) == cell }

// Returns the cell that one of a grid's words stands for.
pub inline fn read_word(word: [u8], no_data: NoData?) -> i32? {
  if no_data is :marker(marker) { marker.read(word) } else { parse_cell(word) }
}

pub spec fn word_for(cell: i32, no_data: NoData?) -> List<u8> {
  if no_data is :marker(marker) and cell == marked_hole {
    marker.spelling
  } else {
    signed_decimal(cell)
  }
}

// A hole never comes back as a height, nor a height as a hole. Only an archive from an earlier
// release can have the marker's value as a height, and that's written as it always was.
pub proof fn word_reads_back(cell: i32, no_data: NoData?) {
  claim read_word(word_for(cell, no_data), no_data)
    == if no_data is :marker(marker) and cell == marker.value { marked_hole } else { cell }
}

// So there's no exception for any cell that's packed today.
pub proof fn packed_word_reads_back(word: [u8], no_data: NoData?) {
  claim if read_word(word, no_data) is some(cell) {
    read_word(word_for(cell, no_data), no_data) == cell
  }
}

// Writes cells with a space between them, and each row on a line that ends as the header's does.
pub type Writer { columns: Length, no_data: NoData?, ends_with_crlf: Bool, column: Size = 0 }
  claim @column < @columns

pub fn Writer.new(grid: Grid) -> Writer {
  Writer {
    columns: grid.columns,
    no_data: grid.no_data,
    ends_with_crlf: grid.header.ends_with("\r\n"),
  }
}

// The text of some cells, of which the first is in this writer's column.
pub spec fn Writer.text_of(self, cells: [i32]) -> List<u8> {
  last = cells.last() else return []
  ends_row = (@column + cells.size) % @columns == 0
  gap = if not ends_row { " " } else if @ends_with_crlf { "\r\n" } else { "\n" }
  @text_of(cells[..cells.size - 1]) + word_for(last, @no_data) + gap
}

pub fn Writer.write(edit self, cells: [i32]) -> List<u8> {
  claim result == (old self).text_of(cells)
  claim @column == (old @column + cells.size) % @columns

  var text = List<u8>()
  for at, cell in cells {
    invariant @column == (old @column + at) % @columns

    if cell == marked_hole and @no_data is :marker(marker) {
      text.extend(marker.spelling)
    } else {
      text.extend_number(cell, 10)
    }

    @column += 1
    if @column < @columns {
      text.push(' ')
    } else {
      text.extend(if @ends_with_crlf { "\r\n" } else { "\n" })
      @column = 0
    }
  }

  text
}
