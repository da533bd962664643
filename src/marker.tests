fn is_marker(text: Str) -> Bool { Marker.of(text) is not none }

test is_marker {
  "-3.4028234663852886e+38" => true
  "1.70141E38"              => true
  "+1.e-5"                  => true
  "1e3"                     => true
  "-9999.5"                 => true
  "2147483648"              => true
  "4294967295."             => true
  "nan"                     => true
  "-NaN"                    => true
  "+INF"                    => true
  "-9999"                   => false
  "-9999.0"                 => false
  "-2147483648"             => false
  ""                        => false
  "none"                    => false
  "infinity"                => false
  "nan(1)"                  => false
  "-1.#INF"                 => false
  "--nan"                   => false
  ".5"                      => false
  "1,5"                     => false
  "1.5 2"                   => false
}

test "a marker has at most 64 characters, with its sign" {
  expect is_marker("-" + "9".repeat(63))
  expect not is_marker("-" + "9".repeat(64))
}

// A number's grammar, a character at a time.
type Place = start | sign | whole | fraction | e | exponent_sign | exponent | lost

table place_after(place: Place, character: u8) -> Place {
  :start                            | '+' or '-' => :sign
  :start or :sign or :whole         | '0'..='9'  => :whole
  :whole                            | '.'        => :fraction
  :fraction                         | '0'..='9'  => :fraction
  :whole or :fraction               | 'e' or 'E' => :e
  :e                                | '+' or '-' => :exponent_sign
  :e or :exponent_sign or :exponent | '0'..='9'  => :exponent
  _                                 | _          => :lost
}

test "every short number is either a height or a marker, and nothing else is" {
  characters = "05.eE+-".bytes
  for size in 0..=6 {
    for choice in 0..characters.size.pow(size) {
      text = List.filled_by(size, at => characters[choice / characters.size.pow(at) % 7])
      var place = Place.start
      for character in text { place = place_after(place, character) }
      ways = Int(parse_cell(text) is not none) + Int(Marker.of(text) is not none)
      expect ways == Int(place is :whole | :fraction | :exponent)
    }
  }
}

fn read_with(marker: Str, word: Str) -> i32? {
  (Marker.of(marker) else panic("not a marker")).read(word)
}

test read_with {
  "-3.4e+38", "-3.4e+38"  => marked_hole
  "-3.4e+38", "-3.4E+38"  => marked_hole
  "-3.4e+38", "-3.4e38"   => none
  "-3.4e+38", "3.4e+38"   => none
  "-3.4e+38", "-3.40e+38" => none
  "-3.4e+38", "nan"       => none
  "NaN", "-nan"           => marked_hole
  "-nan", "NAN"           => marked_hole
  "-nan", "+nan"          => marked_hole
  "nan", "--nan"          => none
  "nan", "inf"            => none
  "-inf", "-Inf"          => marked_hole
  "-inf", "inf"           => none
  "inf", "+inf"           => none
  "-9.999e3", "-9999"     => -9999
  "nan", "41400.0"        => 41_400
  "nan", "41400.5"        => none
  "nan", "-2147483647"    => -2147483647
  "nan", "-2147483648"    => none
  "nan", "-02147483648.0" => none
}
