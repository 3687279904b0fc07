// A lamp's output in lumens, lux and foot-candles.
import math { pi }

const meters_per_foot = 0.3048

pub table Unit | label: Str     | symbols: [Str] {
  lumens       | "Lumens"       | ["lm", "lumens"]
  lux          | "Lux"          | ["lx", "lux"]
  foot_candles | "Foot-candles" | ["fc"]
}

pub data Amount { value: F64, unit: Unit }

// The whole angle of a beam's cone. A bare bulb's is 360.
pub type Degrees = F64 where 0 < it <= 360, "has to be above 0 and at most 360 degrees"

// How far the light travels, and how widely it spreads.
pub data Throw { meters: F64, beam: Degrees }

// A conversion whose numbers are too large or too small for a float.
pub data TooExtreme {}

// Reads a number that's followed by a unit's symbol, in any case, if a float can hold it.
fn number_before(text: Str, symbol: Str) -> F64? {
  lower = text.lower_ascii()
  written = (try lower.strip_suffix(symbol)).trim()
  number = try written.to_float()

  // to_float refuses a number that's too large, but drops the digits of one that's too small.
  (digits, _) = written.cut('e')
  is_zero = not digits.bytes.any(digit => digit is '1'..='9')
  if is_zero or number.abs() >= F64.smallest_normal() { number } else { none }
}

// Reads "5000lm", "800lux" or "75fc".
pub fn read_amount(text: Str) -> Amount? {
  for unit in Unit.all {
    for symbol in unit.symbols {
      if number_before(text, symbol) is some(value) and value >= 0 {
        return Amount { value: value.abs(), unit }  // -0 would print with its sign.
      }
    }
  }

  none
}

// Reads "3m" or "10ft".
pub fn read_meters(text: Str) -> F64? {
  meters = number_before(text, "m") else (try number_before(text, "ft")) * meters_per_foot
  if meters > 0 { meters } else { none }
}

// The square meters that the beam lights, which are a cap of the sphere around the lamp. The usual
// form, with 1 - cos, loses its digits in a narrow beam.
fn Throw.lit_area(self) -> F64 {
  sine = (@beam / 4).to_radians().sin()
  if sine < F64.smallest_normal() { fail TooExtreme {} }
  4 * pi * (@meters * sine).powi(2)
}

// The lux that one of a unit gives. For a lumen, that depends on the throw.
fn lux_per(unit: Unit, throw: Throw?) -> F64? {
  match unit {
    :lumens => 1 / (try throw).lit_area()
    :lux => 1
    :foot_candles => 1 / meters_per_foot.powi(2)
  }
}

// The amount in each unit that it can be converted to, which includes its own.
pub fn conversions(amount: Amount, throw: Throw?) -> List<Amount> {
  from = lux_per(amount.unit, throw) else return [amount]
  var amounts = List<Amount>()
  for unit in Unit.all {
    to = lux_per(unit, throw) else continue
    value = amount.value * (from / to)
    if not to.is_finite() or not value.is_finite() { fail TooExtreme {} }
    if amount.value > 0 and value < F64.smallest_normal() { fail TooExtreme {} }
    amounts.push(Amount { value, unit })
  }

  amounts
}
