const header = "ncols 3\nnrows 2\nxllcorner 402000.25\nyllcorner 310000\ncellsize 0.5\n"

fn grid_of(text: Str, no_data: NoData?) -> Grid {
  Grid { columns: 3, rows: 2, no_data, header: copy text.bytes }
}

test "a header is kept as it's written, up to the first cell" {
  expect parse_header("{header}1 2 3\n4 5 6\n") == grid_of(header, none)

  odd = "\u{FEFF}NROWS\t2\r\n\r\n  NCols   3 \r\nNODATA_value -9999.0\r\n"
  expect parse_header("{odd}-9999 2 3 4 5 6") == grid_of(odd, :number(-9999))
}

test "a NODATA_value is a marker only if it isn't a height" {
  padded = "0".repeat(70) + "7"
  expect parse_header("{header}nodata_value {padded}\n").no_data == :number(7)
  expect parse_header("{header}nodata_value -2147483648\n").no_data == :number(-2147483648)
  expect parse_header("{header}nodata_value\t-3.4E38 \r\n").no_data is :marker(marker)
    and marker.spelling == "-3.4E38".bytes
}

test "a header that can't be trusted is refused" {
  expect parse_header("") fails :missing
  expect parse_header("1 2 3\n") fails :missing
  expect parse_header("ncols 3\n1 2 3\n") fails :bad_size(:nrows)
  expect parse_header("ncols 0\nnrows 1\n") fails :bad_size(:ncols)
  expect parse_header("ncols 2147483648\nnrows 1\n") fails :bad_size(:ncols)
  expect parse_header("ncols 3 nrows 1\n") fails :bad_size(:ncols)
  expect parse_header("{header}ncols 4\n") fails :repeated(:ncols)
  expect parse_header("{header}nodata_value -3.4e\n") fails :bad_no_data
  expect parse_header("{header}nodata_value\n") fails :bad_no_data
  expect parse_header(header + "\n".repeat(70_000)) fails :too_long
}

table Blank | text: Str {
  space     | " "
  tab       | "\t"
  cr        | "\r"
  form_feed | "\u{C}"
}

fn blanks(kinds: [Blank]) -> Text { kinds.map(kind => kind.text).join("") }

test "a new NODATA_value changes no other byte" (gaps: [List<Blank>; 3], gap: Blank, number: i32) {
  // The last has the key as another line's value.
  (above, below) = each(("", header), ("\u{FEFF}", header), ("{header}\ndx nodata_value 0\n", "\n"))
  key = each("NODATA_value", "nodata_VALUE")
  before = "{above}{blanks(gaps[0])}{key}{gap.text}{blanks(gaps[1])}"
  after = "{blanks(gaps[2])}\n{below}"
  given = before + each("0", "-9999.000", "+007", "NaN", "-3.4028234663852886e+38") + after
  expected = "{before}{number}{after}"

  expect parse_header(given).header == given.bytes
  expect header_with_no_data(given, number) == expected.bytes
  expect parse_header(expected) == grid_of(expected, :number(number))
}

expect header_with_no_data("{header}dx nodata_value 0\n", 7) is none

test "a last line with no line feed isn't in the header, but a misplaced key on it is refused" {
  expect parse_header("{header}nodata_value 0") == grid_of(header, none)
  expect parse_header("{header}\n  ") == grid_of("{header}\n", none)
  expect header_with_no_data("{header}nodata_value 0", 7) is none
  expect expect_no_misplaced_no_data("{header}dx nodata_value 0") fails :misplaced_no_data
}

test parse_cell {
  "-2147483648" => -2147483648
  "2147483647"  => 2147483647
  "+007"        => 7
  "41400.000"   => 41_400
  "2147483648"  => none
  "41400.5"     => none
  "1.0e3"       => none
  ".0"          => none
  "-"           => none
  "nan"         => none
}

test "rows end where they should, however the cells are handed over" {
  var writer = Writer(grid_of(header, none))
  expect writer.write([1, -2]) + writer.write([3, 4, 5, 6]) == "1 -2 3\n4 5 6\n".bytes

  var windows = Writer(grid_of("ncols 3\r\n", none))
  expect windows.write([1, 2, 3]) == "1 2 3\r\n".bytes
}
