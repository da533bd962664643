// A marker is a NODATA_value that isn't written as a height, such as `nan` or `-3.4028235e+38`. A
// cell is a hole if it's spelled the same way, or is written as a height with exactly that value.
import ./ascii_grid { parse_cell }

const max_size = 64

// The cell that stands for a hole in a grid with a marker, where no height may have this value.
// Archives depend on it.
pub const marked_hole: i32 = -2_147_483_648

pub type Marker {
  pub readonly spelling: List<u8>,
  pub readonly value: i32?,  // none unless it's a whole number that fits, as `-9.999e+03` is
}
  claim parse_cell(@spelling) is none

pub fn Marker.of(text: [u8]) -> Marker? {
  if text.size > max_size or parse_cell(text) is not none { return none }
  name = without_sign(text).lower_ascii()
  if not (name == "nan".bytes or name == "inf".bytes or is_number(name)) { return none }
  Marker { spelling: copy text, value: whole_value(text.lower_ascii()) }
}

// The marker has to be in lowercase. This goes by its digits, since a float would round.
fn whole_value(marker: [u8]) -> i32? {
  (decimal, exponent) = without_sign(marker).cut('e')
  (whole, fraction) = decimal.cut('.')
  all_digits = concat([whole, fraction else []])
  digits = all_digits.trim_end_chars("0")
  if digits.is_empty() { return 0 }

  // The value is those digits and then this many zeros. With fewer than none, it has a fraction.
  zeros = try (try (exponent else "0".bytes).to_int()).checked_add(whole.size - digits.size)
  scale = try Int(10).checked_pow(zeros)
  magnitude = try scale.checked_mul(try digits.parse_digits(10))
  i32.of(if marker.starts_with("-") { -magnitude } else { magnitude })
}

fn without_sign(text: [u8]) -> [u8] {
  if text.starts_with("-") or text.starts_with("+") { text[1..] } else { text }
}

// The text has to be in lowercase, and without its sign.
fn is_number(text: [u8]) -> Bool {
  (decimal, exponent) = text.cut('e')
  (whole, fraction) = decimal.cut('.')
  if fraction is some(digits) and not digits.is_empty() and not is_digits(digits) { return false }
  if exponent is some(signed) and not is_digits(without_sign(signed)) { return false }
  is_digits(whole)
}

fn is_digits(text: [u8]) -> Bool { not text.is_empty() and text.all(byte => byte.is_digit()) }

fn is_nan(word: [u8]) -> Bool { without_sign(word).equals_no_case_ascii("nan") }

fn Marker.matches(self, word: [u8]) -> Bool {
  word.equals_no_case_ascii(@spelling) or (is_nan(@spelling) and is_nan(word))
}

spec fn spells_nan(word: [u8]) -> Bool {
  word.equals_no_case_ascii("nan")
    or word.equals_no_case_ascii("-nan")
    or word.equals_no_case_ascii("+nan")
}

// Returns the cell that a word stands for in a grid with this marker.
pub fn Marker.read(self, word: [u8]) -> i32? {
  // A word is a hole just when it's spelled as the marker is, or both are nan with any sign, or
  // it's written as a height and has the marker's value.
  claim (result == marked_hole)
    == (word.equals_no_case_ascii(@spelling)
      or (spells_nan(@spelling) and spells_nan(word))
      or (parse_cell(word) is some(number) and number == @value))

  // No other height is taken for a hole. It's read as in any other grid, or else it's refused.
  claim if parse_cell(word) is some(height) and height != @value {
    if height == marked_hole { result is none } else { result == height }
  }

  // Nothing else is taken for a height.
  claim if parse_cell(word) is none { result is none or result == marked_hole }

  if @matches(word) { return marked_hole }
  height = try parse_cell(word)
  if height == @value { return marked_hole }
  if height == marked_hole { none } else { height }
}
