// Distances as the command reads them, in its files and its arguments alike.
//
// A Decimal field won't do. csv refuses 1e+05 in one, and a number that's too large is told that it
// has too many decimal places.
import ./river { Distance, Length, Span }

pub data Number { value: Span }

pub Number is Shown {
  fn text(self) -> Text { @value.text() }
}

pub Number is FromText {
  misfit = "must be a number from 0 to 9223372036854.775807, with at most 6 decimal places"
  fn read(text: Str) -> Number? { Number { value: try Span.read(text) } }
}

pub type GivenDistance = Number where Distance.of(it.value) is not none, "can't be negative"
pub type GivenLength = Number where Length.of(it.value) is not none, "has to be more than 0"
