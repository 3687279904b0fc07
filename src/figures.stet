// How numbers are written for people.
import ./ratio { Figure, Ratio }
import ./stack { Share }

pub fn signed(n: Int) -> Text {
  if n > 0 { "+{n}" } else { "{n}" }
}

pub fn kelvin(n: Int) -> Text { "{n.with_commas()} K" }

// Writes every digit but the zeros at the end of a fraction, with an exponent if the figure is very
// large or below 0.0001. Nothing is rounded here.
pub fn written(figure: Figure) -> Text {
  digits = "{figure.digits}"
  magnitude = figure.exponent + digits.size - 1
  if figure.exponent <= 0 and magnitude >= -4 { return with_point(figure.digits, -figure.exponent) }

  sign = if magnitude < 0 { "-" } else { "+" }
  "{with_point(figure.digits, digits.size - 1)}e{sign}{magnitude.abs().zero_pad(2)}"
}

fn with_point(digits: Int, places: Int) -> Text {
  if places == 0 { return "{digits}" }
  if digits % 10 == 0 { return with_point(digits / 10, places - 1) }

  padded = digits.zero_pad(places + 1)
  "{padded[..padded.size - places]}.{padded[padded.size - places..]}"
}

// A measurement, which is finite and not negative, to four significant digits or a whole number.
pub fn measured(x: F64) -> Text { written(Ratio.of_float(x).figure()) }

pub fn percent(share: Share) -> Text { "{written(share.percent())}%" }

pub fn stops(share: Share) -> Text {
  tenths = share.tenths_of_stops() else panic("stops are only given for a stack that passes light")
  "{tenths / 10}.{tenths % 10}"
}
