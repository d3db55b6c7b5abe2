// Rounds a number to the nearest millionth. It goes by the digits as written, since a float would
// take 1.00000049999999999999 for a half.
part proofs/rounding

import decimal { Written }
import ./terms { Distance, Span }

// Halves go away from zero. Returns none if the result is too large for a Span, whatever its sign.
pub fn rounded(number: Written) -> Span? {
  claim terminates
  claim never panics
  claim if has_digits(number) { (result is none) == (nearest(number) > Int.max_value()) }
  claim if has_digits(number) and result is some(value) {
    value.units == sign(number) * nearest(number)
  }

  digits = number.digits().bytes
  shift = number.scale() + Span.places
  count = try if shift >= 0 { with_zeros(digits, shift) } else { without_last(digits, -shift) }
  Span.units(if number.is_negative { -count } else { count })
}

// A number is exactly sign * numerator / denominator millionths. A power below 0 counts as 1.
spec fn sign(number: Written) -> Int {
  if number.is_negative { -1 } else { 1 }
}

spec fn numerator(number: Written) -> Int {
  value_of_digits(digits_of(number), 10) * Int(10).power(number.exponent - number.fraction.size + 6)
}

spec fn denominator(number: Written) -> Int {
  claim result >= 1

  Int(10).power(number.fraction.size - number.exponent - 6)
}

spec fn nearest(number: Written) -> Int { half_up(numerator(number), denominator(number)) }

// Adds a half to n / d, and rounds down.
spec fn half_up(n: Int, d: Int) -> Int {
  if d <= 0 { 0 } else { (2 * n + d) / (2 * d) }
}

spec fn digits_of(number: Written) -> [u8] { number.whole.bytes + number.fraction.bytes }

spec fn has_digits(number: Written) -> Bool {
  are_digits(digits_of(number)) and digits_of(number).size > 0
}

spec fn are_digits(digits: [u8]) -> Bool {
  every digit in digits { '0' <= digit <= '9' }
}

// Every number that comes from a text meets the condition in `rounded`'s claims.
pub proof fn split_gives_digits(text: Str) {
  claim if decimal.split(text) is some(number) { has_digits(number) }
}

// A number that's a whole count of millionths keeps its value.
pub proof fn keeps_exact_values(text: Str, exact: Distance) {
  claim if decimal.split(text) is some(number)
      and sign(number) * numerator(number) == exact.units * denominator(number) {
    rounded(number) == exact
  }

  if decimal.split(text) is some(number) { half_up_is_exact(exact.units, denominator(number)) }
}

// Rounding never reverses the order of two numbers, such as a gauge's offset and its reach's
// length.
pub proof fn keeps_order(low_text: Str, high_text: Str) {
  claim if decimal.split(low_text) is some(low)
      and decimal.split(high_text) is some(high)
      and sign(low) * numerator(low) * denominator(high)
        <= sign(high) * numerator(high) * denominator(low)
      and rounded(low) is some(a)
      and rounded(high) is some(b) {
    a <= b
  }

  split_gives_digits(low_text)
  split_gives_digits(high_text)
  if decimal.split(low_text) is some(low) and decimal.split(high_text) is some(high) {
    half_up_keeps_order(numerator(low), denominator(low), numerator(high), denominator(high))
    half_up_keeps_order(numerator(high), denominator(high), numerator(low), denominator(low))
  }
}

// Returns the value of these digits with some zeros after them.
fn with_zeros(digits: [u8], zeros: Int) -> Int? {
  proved require zeros >= 0
  claim if are_digits(digits) and digits.size > 0 {
    is_if_it_fits(result, value_of_digits(digits, 10) * Int(10).power(zeros))
  }

  value = try digits.parse_digits(10)
  if value == 0 { 0 } else { value.checked_mul(try Int(10).checked_pow(zeros)) }
}

// Returns the value of these digits with the last few rounded off.
fn without_last(digits: [u8], dropped: Int) -> Int? {
  proved require dropped > 0
  claim if are_digits(digits) {
    is_if_it_fits(result, half_up(value_of_digits(digits, 10), Int(10).power(dropped)))
  }

  proof first_dropped_digit_decides(digits, dropped)
  kept = digits.size - dropped
  if kept < 0 { return 0 }
  value = if kept == 0 { 0 } else { try digits[..kept].parse_digits(10) }
  if digits[kept] >= '5' { value.checked_add(1) } else { value }
}

spec fn is_if_it_fits(answer: Int?, exact: Int) -> Bool {
  if answer is some(n) { n == exact } else { exact > Int.max_value() }
}
