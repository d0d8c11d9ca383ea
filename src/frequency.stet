// Reads a frequency from text.
import ./sums { Frequency, missing, scale }

// Reads a number from 0 to 1, such as 0.25, .25 or 2.5e-1, to the nearest millionth. A half rounds
// up. NA or a dot means that the site is missing.
pub fn parse(text: [u8]) -> Frequency? {
  claim never panics
  claim terminates
  claim (result == missing) == (text == "NA" or text == ".")
  claim if is_decimal(text) {
    if millionths_of(text) <= 1_000_000 {
      result is some(value) and value == millionths_of(text)
    } else {
      result is none
    }
  }

  if text == "NA" or text == "." { return missing }

  exponent_at = text.find_where(byte => byte is 'e' | 'E') else text.size
  exponent = if exponent_at < text.size {
    try i32.of(try text[exponent_at + 1..].to_int())
  } else {
    0
  }

  mantissa = text[..exponent_at]
  point = mantissa.find_or_end('.')
  if mantissa.is_empty() or mantissa == "." { return none }

  // The seventh decimal place decides the rounding, and later ones can't change it.
  var ten_millionths = 0, place = point + exponent + 7
  for index, byte in mantissa {
    invariant place == point + exponent + 7 - index + Int(index > point)
    invariant 0 <= ten_millionths <= 90_000_000 * (8 - place).clamp(0, 8)
    invariant if is_decimal(text) { ten_millionths == ten_millionths_of(text[..index]) }

    if index == point { continue }
    digit = try byte.to_digit(10)
    place -= 1
    if digit == 0 or place < 0 { continue }
    if place > 7 { return none }
    ten_millionths += digit * 10.pow(place)
  }

  millionths = (ten_millionths + 5) / 10
  if millionths <= scale { i32(millionths) } else { none }
}

// One digit, with or without a point and decimal places.
pub spec fn is_decimal(text: [u8]) -> Bool {
  text.size > 0 and every i in 0..text.size {
    if i == 1 { text[i] == '.' } else { '0' <= text[i] <= '9' }
  }
}

pub spec fn millionths_of(decimal: [u8]) -> Int { (ten_millionths_of(decimal) + 5) / 10 }

pub spec fn ten_millionths_of(decimal: [u8]) -> Int {
  10_000_000 * digit_at(decimal, 0)
    + 1_000_000 * digit_at(decimal, 2)
    + 100_000 * digit_at(decimal, 3)
    + 10_000 * digit_at(decimal, 4)
    + 1000 * digit_at(decimal, 5)
    + 100 * digit_at(decimal, 6)
    + 10 * digit_at(decimal, 7)
    + digit_at(decimal, 8)
}

pub spec fn digit_at(decimal: [u8], i: Size) -> Int {
  if i < decimal.size { Int(decimal[i]) - 48 } else { 0 }
}

test parse {
  "0"                  => 0
  "1"                  => 1_000_000
  "1.000"              => 1_000_000
  "0.25"               => 250_000
  ".25"                => 250_000
  "1."                 => 1_000_000
  "2.5e-1"             => 250_000
  "1E-05"              => 10
  "0.001e+3"           => 1_000_000
  "1e-400"             => 0
  "0.1234564999"       => 123_456
  "0.1234565"          => 123_457
  "1.0000000000000002" => 1_000_000
  "NA"                 => missing
  "."                  => missing
}

test "anything else is refused" {
  text = each(
    "",
    "-1",
    "-9",
    "2",
    "10",
    "1.000001",
    "1e1",
    "1e400",
    "0,5",
    "0.5.",
    "0.5x",
    "0.12345678x",
    "e1",
    ".e1",
    "1e",
    "nan",
    "N",
  )
  expect parse(text) is none
}

test "every frequency reads back from six places" (frequency: Frequency) {
  if frequency != missing {
    expect parse((F64(frequency) / 1e6).to_fixed(6)) == frequency
    expect parse("{frequency}e-6") == frequency
  }
}

// The proofs take this reader's word for a number that isn't in the usual form.
test "any spelling is read as its exact value, rounded" (
  number: u64,
  size: u8,
  point: u8,
  nearby: u8,
) {
  digits = "{number}".first_bytes(1 + size % 20).pad_start(1 + size % 22, '0')
  units = point % (digits.size + 1)
  exponent = Int(nearby % 12) - 8 - units + digits.skip(0, "0")
  text = "{digits[..units]}.{digits[units..]}{if size % 2 == 0 { "e" } else { "E" }}{exponent}"

  // The value is numerator / denominator millionths.
  var numerator = i128(digits.to_u64() else panic("these are digits")), denominator: i128 = 1
  power = exponent - (digits.size - units) + 6
  for _ in 0..power { numerator *= 10 }
  for _ in power..0 { denominator *= 10 }
  rounded = (2 * numerator + denominator) / (2 * denominator)
  expect parse(text).map(found => i128(found)) == if rounded <= 1_000_000 { rounded } else { none }
}
