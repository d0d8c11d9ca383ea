// Reads a frequency from text.
import ./sums { Frequency, missing, scale }

// Reads a number from 0 to 1, such as 0.25, .25 or 2.5e-1, to the nearest millionth. A half rounds
// up. NA or a dot means that the site is missing.
pub fn parse(text: [u8]) -> Frequency? {
  if text == "NA" or text == "." { return missing }

  exponent_at = text.find_where(byte => byte is 'e' | 'E') else text.size
  exponent = if exponent_at < text.size {
    try i32.of(try text[exponent_at + 1..].to_int())
  } else {
    0
  }

  mantissa = text[..exponent_at]
  point = mantissa.find_or_end('.')
  if mantissa.is_empty() or mantissa == "." { return none }

  // The seventh decimal place decides the rounding, and later ones can't change it.
  var ten_millionths = 0, place = point + exponent + 7
  for index, byte in mantissa {
    if index == point { continue }
    digit = try byte.to_digit(10)
    place -= 1
    if digit == 0 or place < 0 { continue }
    if place > 7 { return none }
    ten_millionths += digit * 10.pow(place)
  }

  millionths = (ten_millionths + 5) / 10
  if millionths <= scale { i32(millionths) } else { none }
}

test parse {
  "0"                  => 0
  "1"                  => 1_000_000
  "1.000"              => 1_000_000
  "0.25"               => 250_000
  ".25"                => 250_000
  "1."                 => 1_000_000
  "2.5e-1"             => 250_000
  "1E-05"              => 10
  "0.001e+3"           => 1_000_000
  "1e-400"             => 0
  "0.1234564999"       => 123_456
  "0.1234565"          => 123_457
  "1.0000000000000002" => 1_000_000
  "NA"                 => missing
  "."                  => missing
}

test "anything else is refused" {
  text = each(
    "",
    "-1",
    "-9",
    "2",
    "10",
    "1.000001",
    "1e1",
    "1e400",
    "0,5",
    "0.5.",
    "0.5x",
    "0.12345678x",
    "e1",
    ".e1",
    "1e",
    "nan",
    "N",
  )
  expect parse(text) is none
}

test "every frequency reads back from six places" (frequency: Frequency) {
  if frequency != missing {
    expect parse((F64(frequency) / 1e6).to_fixed(6)) == frequency
    expect parse("{frequency}e-6") == frequency
  }
}
