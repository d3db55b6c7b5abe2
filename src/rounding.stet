// Rounds a number to the nearest millionth. It goes by the digits as written, since a float would
// take 1.00000049999999999999 for a half.
import decimal { Written }
import ./terms { Span }

// Halves go away from zero. Returns none if the result is too large for a Span, whatever its sign.
pub fn rounded(number: Written) -> Span? {
  digits = number.digits().bytes
  shift = number.scale() + Span.places
  count = try if shift >= 0 { with_zeros(digits, shift) } else { without_last(digits, -shift) }
  Span.units(if number.is_negative { -count } else { count })
}

// Returns the value of these digits with some zeros after them.
fn with_zeros(digits: [u8], zeros: Int) -> Int? {
  value = try digits.parse_digits(10)
  if value == 0 { 0 } else { value.checked_mul(try Int(10).checked_pow(zeros)) }
}

// Returns the value of these digits with the last few rounded off.
fn without_last(digits: [u8], dropped: Int) -> Int? {
  kept = digits.size - dropped
  if kept < 0 { return 0 }
  value = if kept == 0 { 0 } else { try digits[..kept].parse_digits(10) }
  if digits[kept] >= '5' { value.checked_add(1) } else { value }
}
