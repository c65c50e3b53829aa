// Reads and prints the numbers in the notes. They're kept as whole thousandths, so that sums and
// products of them are exact.

// Thousandths of a metre or a foot, or of one of those a second.
pub type Milli = Int where -10_000_000 < it < 10_000_000

// Reads a number such as "0.42", "0,42", ".42" or "−3". A fourth decimal is rounded away, after the
// point has been moved `shift` places to the left, as it is for centimetres.
pub fn read(word: Str, shift: Int = 0) -> Milli? { Milli.of(try read_any_size(word, shift)) }

// This includes one that's too large for a reading, as an elevation in feet may be.
pub fn is_number(word: Str) -> Bool { read_any_size(word, 0) is not none }

fn read_any_size(word: Str, shift: Int) -> Int? {
  negated = word.strip_prefix("-") else word.strip_prefix("−") else word.strip_prefix("–")
  size = try read_unsigned(negated else word.trim_prefix("+"), 4 - shift)
  if negated is none { size } else { -size }
}

fn read_unsigned(word: Str, places: Int) -> Int? {
  (whole, rest) = word.cut_in(ascii_set(".,"))
  decimals = rest else ""
  digits = whole + decimals
  if digits.is_empty() or not digits.bytes.all(byte => byte.is_digit()) { return none }

  ten_thousandths = try (whole + decimals.first_bytes(places).pad_end(places, fill: '0')).to_int()
  ten_thousandths / 10 + (if ten_thousandths % 10 >= 5 { 1 } else { 0 })
}

// Prints a count of the last decimal place, so 1250 to three places is "1.250".
pub fn fixed(count: Int, places: Int) -> Text {
  one = 10.pow(places)
  sign = if count < 0 { "−" } else { "" }
  if places == 0 { return "{sign}{count.abs()}" }
  "{sign}{count.abs() / one}.{(count.abs() % one).zero_pad(places)}"
}

// Prints thousandths as a field book would, with a third decimal only where there is one.
pub fn show(thousandths: Int) -> Text {
  if thousandths % 10 == 0 { fixed(thousandths / 10, 2) } else { fixed(thousandths, 3) }
}

// Half of a whole number of thousandths can need a fourth decimal.
pub fn show_half(double: Int) -> Text {
  if double % 2 == 0 { show(double / 2) } else { fixed(double * 5, 4) }
}

pub fn percent(tenths: Int) -> Text { "{fixed(tenths, 1)}%" }

// The middle one of the sizes that aren't zero, or the smaller of the middle two.
pub fn usual_size(values: [Int]) -> Int? {
  sizes = values.filter(value => value != 0).map(value => value.abs()).sorted()
  sizes.get((sizes.size - 1) / 2)
}
