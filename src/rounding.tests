import big { Nat }
import random

fn read(text: Str) -> Span? { rounded(try decimal.split(text)) }

test "a number goes to the nearest millionth, and a half goes away from zero" {
  expect read("10.123456789012") == 10.123457 and read("2.4999994") == 2.499999
  expect read(each("5.0000005", "50000005e-7", ".50000005E+1")) == 5.000001
  expect read(each("0.0000005", "5e-7")) == 0.000001 and read("-5e-7") == -0.000001
  expect read("1.00000049999999999999") == 1 and read("9.9999995") == 10
  expect read(each("4.9e-7", "9e-8", "-4.9e-7", "-1e-12", "-0")) == 0
}

test "a number can have any number of digits, in its exponent too" {
  zeros = "0".repeat(5000)
  nines = "9".repeat(5000)
  expect read(each("1{zeros}e-5000", "0.{zeros}1e5001", "{zeros}1", "1e{zeros}")) == 1
  expect read(each("0.{nines}", "1.0000004{nines}")) == 1
  expect read(each("0e{nines}", "{nines}e-{nines}")) == 0
  expect read(each("1e{nines}", "0.{zeros}1e{nines}", nines, "{nines}.{nines}")) is none
}

test "a number is too large only if it still is once it's rounded" {
  expect read(each("9223372036854.7758074999", "9223372036854.7758065")) == 9223372036854.775807
  expect read(each("9223372036854.7758075", "9223372036854.775808", "-1e13")) is none
}

// Most digits are those that make halves, carries and runs of zeros.
fn any_digits(edit rng: random.Rng, max_size: Int) -> Text {
  choices = ["0", "09", "0459", "0123456789"][rng.below(4)]
  var digits = ""
  for _ in 0..rng.below(max_size + 1) { digits.push_char(Char(choices[rng.below(choices.size)])) }
  digits
}

// The model adds half a millionth to the exact value, in big integers, and then rounds down.
fn model(digits: Str, power: Int) -> Span? {
  ten = Nat.from_u64(10)
  exact = (try Nat.parse_decimal(digits)).mul(ten.pow(Size(100 + power)))
  half = Nat.from_u64(5).mul(ten.pow(93))
  count = (try exact.add(half).div_rem(ten.pow(94))).quotient
  Span.units(try count.to_integer().to_int())
}

test "rounding agrees with exact arithmetic" (seed: u64) {
  var rng = random.new(seed)
  for _ in 0..20 {
    whole = "0" + any_digits(edit rng, 15)
    fraction = any_digits(edit rng, 25)
    exponent = if rng.below(2) == 0 { 0 } else { rng.below(51) - 25 }
    expected = model(whole + fraction, exponent - fraction.size)
    expect read("{whole}.{fraction}e{exponent}") == expected
    expect read("-{whole}.{fraction}e{exponent}") == expected.map(value => -value)
  }
}

test "a number that needs no rounding is read as the library's callers read it" (seed: u64) {
  var rng = random.new(seed)
  for _ in 0..50 {
    sign = ["", "+", "-"][rng.below(3)]
    fraction = ["", ".{any_digits(edit rng, 9)}"][rng.below(2)]
    exponent = ["", "e{rng.below(20)}", "E+0{rng.below(9)}", "e-{rng.below(20)}"][rng.below(4)]
    text = "{sign}{any_digits(edit rng, 15)}{fraction}{exponent}"
    if Span.read(text) is some(exact) { expect read(text) == exact }
  }
}
