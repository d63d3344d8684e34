// Lengths that keep their decimal digits. A float would misplace a survey's corner, and could round
// a mean of 1.005 m the wrong way.

const places = 18

// A length is counted in units of 10⁻¹⁸ m.
pub const meter: i128 = 1_000_000_000_000_000_000
pub const centimeter: i128 = meter / 100

// Reads a number such as -1.5e+2, and drops any digits that are finer than a unit. It's none if the
// word isn't a number, or is 10¹⁸ m or more.
pub fn read(word: Str) -> i128? {
  size = (try word.to_float()).abs()
  if size >= 1.0e18 { return none }
  if size < 1.0e-19 { return 0 }

  lower = word.lower_ascii()
  (mantissa, exponent) = lower.cut('e')
  (before_point, _) = mantissa.cut('.')

  // This counts the digits that are left, down to and including the units.
  var left =
    before_point.bytes.count(it => it.is_digit()) + (try (exponent else "0").to_int()) + places
  var units: i128 = 0
  for byte in mantissa.bytes {
    digit = byte.to_digit(10) else continue
    if left <= 0 { break }
    units = units * 10 + digit
    left -= 1
  }

  for _ in 0..left { units *= 10 }
  if word.starts_with("-") { -units } else { units }
}

// In meters, with no more decimals than it needs.
pub fn text(length: i128) -> Text {
  sign = if length < 0 { "-" } else { "" }
  var decimals = Int(length.abs() % meter).zero_pad(places)
  while decimals.ends_with("0") { decimals.truncate(decimals.size - 1) }
  "{sign}{length.abs() / meter}{if decimals.is_empty() { "" } else { "." }}{decimals}"
}

// Writes a count of hundredths with two decimals, such as centimeters in meters.
pub fn hundredths_text(count: Int) -> Text {
  sign = if count < 0 { "-" } else { "" }
  "{sign}{count.abs() / 100}.{(count.abs() % 100).zero_pad(2)}"
}
