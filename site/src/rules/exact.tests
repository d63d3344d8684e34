test "a number may have a sign, a point and an exponent" {
  for word in ["150", "+150.", "150.000", "1.5e2", "1.5E+02", ".015e4", "000150", "15000e-2"] {
    expect read(word) == 150 * meter
  }

  expect read("-0.005") == -centimeter / 2
}

test "what isn't a number, or is vast, isn't read" {
  expect read(each("", "-", "25O", "1,5", "1e", "nan", "inf", "0x10", "1e18", "-3.4e38")) is none
}

test "digits that are finer than a unit are dropped" {
  expect read("1.0000000000000000019") == meter + 1
  expect read(each("-0", "9e-19", "1e-400", "0e99999999999999999999")) == 0
}

test "a length reads back from its text" (whole: i32, part: Int) {
  length = i128(whole) * meter + part
  expect read(text(length)) == length
}

test "a height reads back from its text" (centimeters: i32) {
  expect read(hundredths_text(centimeters)) == centimeter * centimeters
}

expect [0, 1710 * meter, -25 * centimeter].map(text) == ["0", "1710", "-0.25"]
expect [0, -5, 250_00, -2_10].map(hundredths_text) == ["0.00", "-0.05", "250.00", "-2.10"]
