fn is_marker(text: Str) -> Bool { Marker.of(text) is not none }

test is_marker {
  "-3.4028234663852886e+38" => true
  "1.70141E38"              => true
  "+1.e-5"                  => true
  "1e3"                     => true
  "-9999.5"                 => true
  "2147483648"              => true
  "4294967295."             => true
  "nan"                     => true
  "-NaN"                    => true
  "+INF"                    => true
  "-9999"                   => false
  "-9999.0"                 => false
  "-2147483648"             => false
  ""                        => false
  "none"                    => false
  "infinity"                => false
  "nan(1)"                  => false
  "-1.#INF"                 => false
  "--nan"                   => false
  ".5"                      => false
  "1,5"                     => false
  "1.5 2"                   => false
}

test "a marker has at most 64 characters, with its sign" {
  expect is_marker("-" + "9".repeat(63))
  expect not is_marker("-" + "9".repeat(64))
}

// A number's grammar, a character at a time.
type Place = start | sign | whole | fraction | e | exponent_sign | exponent | lost

table place_after(place: Place, character: u8) -> Place {
  :start                            | '+' or '-' => :sign
  :start or :sign or :whole         | '0'..='9'  => :whole
  :whole                            | '.'        => :fraction
  :fraction                         | '0'..='9'  => :fraction
  :whole or :fraction               | 'e' or 'E' => :e
  :e                                | '+' or '-' => :exponent_sign
  :e or :exponent_sign or :exponent | '0'..='9'  => :exponent
  _                                 | _          => :lost
}

test "every short number is either a height or a marker, and nothing else is" {
  characters = "05.eE+-".bytes
  for size in 0..=6 {
    for choice in 0..characters.size.pow(size) {
      text = List.filled_by(size, at => characters[choice / characters.size.pow(at) % 7])
      var place = Place.start
      for character in text { place = place_after(place, character) }
      ways = Int(parse_cell(text) is not none) + Int(Marker.of(text) is not none)
      expect ways == Int(place is :whole | :fraction | :exponent)
    }
  }
}

fn read_with(marker: Str, word: Str) -> i32? {
  (Marker.of(marker) else panic("not a marker")).read(word)
}

test read_with {
  "-3.4e+38", "-3.4e+38"           => marked_hole
  "-3.4e+38", "-3.4E+38"           => marked_hole
  "-3.4e+38", "-3.4e38"            => none
  "-3.4e+38", "3.4e+38"            => none
  "-3.4e+38", "-3.40e+38"          => none
  "-3.4e+38", "nan"                => none
  "NaN", "-nan"                    => marked_hole
  "-nan", "NAN"                    => marked_hole
  "-nan", "+nan"                   => marked_hole
  "nan", "--nan"                   => none
  "nan", "inf"                     => none
  "-inf", "-Inf"                   => marked_hole
  "-inf", "inf"                    => none
  "inf", "+inf"                    => none
  "-9.999e3", "-9999"              => marked_hole
  "-9.999e3", "-09999.00"          => marked_hole
  "-9.999e3", "9999"               => 9999
  "-9.999e+03", "-9.999e3"         => none
  "-9.9990001e+03", "-9999"        => -9999
  "-2.147483648e9", "-2147483648"  => marked_hole
  "2.147483648e9", "-2147483648"   => none
  "2.147483648e9", "2147483648"    => none
  "-0.0e0", "0"                    => marked_hole
  "0e0", "-0"                      => marked_hole
  "0e-99999999999999999999", "0"   => marked_hole
  "1e-99999999999999999999", "0"   => 0
  "1e-400", "0"                    => 0
  "1e64", "0"                      => 0
  "10e9223372036854775807", "0"    => 0
  "0.01e-9223372036854775808", "0" => 0
  "1e0000000000000000000001", "10" => marked_hole
  "nan", "0"                       => 0
  "-inf", "0"                      => 0
  "nan", "41400.0"                 => 41_400
  "nan", "41400.5"                 => none
  "nan", "-2147483647"             => -2147483647
  "nan", "-2147483648"             => none
  "nan", "-02147483648.0"          => none
}

type Places = Int where 0 <= it <= 12

// One of the ways to write a number: with zeros on each side, the point after any digit, and an
// exponent to make up for it.
data Notation { zeros_before: Places, zeros_after: Places, point: Size, has_plus: Bool }

// The number is `digits` times 10 to the `power`.
fn Notation.spell(self, digits: Int, power: Int) -> Text {
  plus = if @has_plus { "+" } else { "" }
  padded = "{"0".repeat(@zeros_before)}{digits.abs()}{"0".repeat(@zeros_after)}"
  point = 1 + @point % padded.size
  fraction = if point < padded.size { ".{padded[point..]}" } else { "" }
  exponent = power + padded.size - point - @zeros_after
  "{if digits < 0 { "-" } else { plus }}{padded[..point]}{fraction}"
    + if exponent < 0 { "e{exponent}" } else { "E{plus}{exponent.zero_pad(2)}" }
}

// Many end in zeros, which a marker may leave to its exponent.
fn round_height(digits: i32, zeros: Places) -> i32 { i32(digits / 10.pow(zeros) * 10.pow(zeros)) }

fn as_height(height: i32) -> i32? {
  if height == marked_hole { none } else { height }
}

test "however a marker is written, its value is a hole, and no other height is" (
  digits: i32,
  zeros: Places,
  notation: Notation,
  other: i32,
) {
  value = round_height(digits, zeros)
  marker = notation.spell(Int(value) / 10.pow(zeros), zeros)
  expect read_with(marker, "{value}{each("", ".", ".00")}") == marked_hole
  for near in [Int(other), -Int(value), Int(value) + 1, Int(value) * 10, Int(value) / 10] {
    if near != value and i32.of(near) is some(height) {
      expect read_with(marker, "{height}") == as_height(height)
    }
  }
}

test "a marker that's a little off a height, or would wrap to it, leaves it a height" (
  height: i32,
  places: Places,
  notation: Notation,
) {
  marker = each(
    notation.spell(Int(height) * 10.pow(1 + places % 9) + each(-1, 1), -1 - places % 9),
    notation.spell(Int(height) + each(-1, 1) * (1 << 32), 0),
    "{height}.{"0".repeat(3 * places)}1",
  )

  expect read_with(marker, "{height}") == as_height(height)
}
