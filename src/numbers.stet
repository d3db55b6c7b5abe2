// Distances as the command reads them, in its files and its arguments alike. Each is rounded before
// anything else looks at it.
import decimal
import ./river { Distance, Length, Span }
import ./rounding

pub data Number {
  value: Span,
  is_too_small: Bool,  // It was written as more than 0, but rounds to 0.
}

pub Number is Shown {
  fn text(self) -> Text { @value.text() }
}

pub Number is FromText {
  misfit = "must be a number from 0 to 9223372036854.775807"
  fn read(text: Str) -> Number? {
    written = try decimal.split(text)
    value = try rounding.rounded(written)
    Number { value, is_too_small: value == 0 and is_positive(written) }
  }
}

fn is_positive(number: decimal.Written) -> Bool {
  not number.is_negative and number.digits().bytes.any(digit => digit != '0')
}

pub type GivenDistance = Number where Distance.of(it.value) is not none, "can't be negative"

type NotTooSmall = Number where not it.is_too_small, "rounds to 0, since it's less than 0.0000005"
pub type GivenLength = NotTooSmall where Length.of(it.value) is not none, "has to be more than 0"
