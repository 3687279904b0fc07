// How numbers are written for people.
import printf

pub fn signed(n: Int) -> Text {
  if n > 0 { "+{n}" } else { "{n}" }
}

pub fn kelvin(n: Int) -> Text { "{n.with_commas()} K" }

// A measurement, which is finite and not negative, to four significant digits or a whole number.
pub fn measured(x: F64) -> Text {
  if 1e3 <= x < 1e15 { x.to_fixed(0) } else { printf.format_double(x, 'g', 4) }
}

pub fn percent(fraction: F64) -> Text { "{measured(fraction * 100)}%" }

test "a shift has its sign" {
  expect [26, 0, -18].map(n => signed(n)) == ["+26", "0", "-18"]
}

test "a measurement keeps four digits, or all of its whole ones" {
  expect [0.0, 2.5, 10.76391, 999.96, 123456.7, 0.0012344, 1e-9, 1e20].map(x => measured(x))
    == ["0", "2.5", "10.76", "1000", "123457", "0.001234", "1e-09", "1e+20"]
  expect percent(0.55) == "55%"
}
