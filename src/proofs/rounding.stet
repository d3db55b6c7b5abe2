// The arithmetic behind rounding.stet's claims.
part of rounding

proof fn half_up_is_exact(count: Int, d: Int) {
  require count >= 0, d > 0
  claim half_up(count * d, d) == count
}

proof fn half_up_keeps_order(n: Int, d: Int, m: Int, e: Int) {
  require n >= 0, d > 0, m >= 0, e > 0
  claim if n * e <= m * d { half_up(n, d) <= half_up(m, e) }

  if n * e <= m * d {
    // n / d is at least count - 1/2, and so m / e is too.
    count = half_up(n, d)
    prove (2 * count - 1) * e * d <= 2 * m * d
  }
}

proof fn value_is_below_power(digits: [u8]) {
  require are_digits(digits)
  claim value_of_digits(digits, 10) < Int(10).power(digits.size)
}

proof fn value_splits(digits: [u8], at: Int) {
  require 0 <= at <= digits.size
  decreases digits.size
  claim value_of_digits(digits, 10)
    == value_of_digits(digits[..at], 10) * Int(10).power(digits.size - at)
      + value_of_digits(digits[at..], 10)

  if at < digits.size { value_splits(digits[..digits.size - 1], at) }
}

proof fn half_up_of_parts(head: Int, digit: Int, tail: Int, unit: Int) {
  require head >= 0, 0 <= digit <= 9, 0 <= tail < unit
  claim half_up((head * 10 + digit) * unit + tail, 10 * unit) == head + Int(digit >= 5)
}

proof fn first_dropped_digit_decides(digits: [u8], dropped: Int) {
  require dropped > 0
  claim if are_digits(digits) {
    half_up(value_of_digits(digits, 10), Int(10).power(dropped))
      == if dropped > digits.size {
        0
      } else {
        value_of_digits(digits[..digits.size - dropped], 10)
          + Int(digits[digits.size - dropped] >= '5')
      }
  }

  if are_digits(digits) {
    kept = digits.size - dropped
    if kept < 0 {
      value_is_below_power(digits)
      power_grows_with_exponent(10, digits.size, dropped)
    } else {
      value_splits(digits, kept + 1)

      // All that follows the first dropped digit is worth less than one of it.
      value_is_below_power(digits[kept + 1..])
      half_up_of_parts(
        value_of_digits(digits[..kept], 10),
        digit_of(digits[kept]),
        value_of_digits(digits[kept + 1..], 10),
        Int(10).power(dropped - 1),
      )
    }
  }
}
