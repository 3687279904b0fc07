// Color temperatures, in kelvin and in mireds.

pub type Kelvin = Int where it >= 1

pub const lowest_lamp_kelvin = 100

// Anything lower is a typing mistake, such as 2K for a lamp of 2,000 watts.
pub type LampKelvin = Int where it >= lowest_lamp_kelvin

pub const lowest_kelvin = 1_000
pub const highest_kelvin = 20_000

// A temperature that may be a result or a target. A swatch at any other has no color.
pub type InRange = Int where lowest_kelvin <= it <= highest_kelvin

fn without_unit(text: Str) -> Text { text.lower_ascii().trim_suffix("k").trim() }

// Reads "3200" or "3200K".
pub fn read_kelvin(text: Str) -> Kelvin? { Kelvin.of(try without_unit(text).to_int()) }

pub type LampMistake = watts | not_kelvin

// Any number that's too low for a lamp's temperature is taken for its watts.
pub fn read_lamp_kelvin(text: Str) -> LampKelvin {
  number = without_unit(text)
  if number.to_int() is some(whole) { return LampKelvin.of(whole) else fail LampMistake.watts }

  // Watts needn't be whole, since a lamp of 2,500 watts is called a 2.5K.
  is_low = number.to_float() is some(value) and value < F64(lowest_lamp_kelvin)
  fail if is_low { LampMistake.watts } else { LampMistake.not_kelvin }
}

// A million divided by n, to the nearest whole number. It converts in both directions.
fn reciprocal(n: Int) -> Int {
  require n >= 1

  (quotient, remainder) = (1_000_000 / n, 1_000_000 % n)
  if 2 * remainder >= n { quotient + 1 } else { quotient }
}

// Whether `answer` is within a half of a million divided by n. A half rounds up.
spec fn is_nearest(answer: Int, n: Int) -> Bool { -n < 2 * (answer * n - 1_000_000) <= n }

pub fn to_mireds(kelvin: Kelvin) -> Int {
  claim is_nearest(result, kelvin)
  claim 0 <= result <= 1_000_000

  reciprocal(kelvin)
}

// What a lamp becomes when its mireds are shifted, or none if that's out of range.
pub fn shifted(lamp: Kelvin, shift: Int) -> InRange? {
  claim if shift == 0 {
    if 1_000 <= lamp <= 20_000 { result == lamp } else { result is none }
  } else {
    (result is not none) == (50 <= to_mireds(lamp) + shift <= 1_000)
  }

  claim if shift != 0 and result is some(kelvin) { is_nearest(kelvin, to_mireds(lamp) + shift) }

  // Despite the rounding, a warming gel never cools a lamp, and a cooling gel never warms one.
  claim if result is some(kelvin) and shift > 0 { kelvin <= lamp }
  claim if result is some(kelvin) and shift < 0 { kelvin >= lamp }

  // The trip through whole mireds would turn 3,200 K into 3,195 K.
  if shift == 0 { return InRange.of(lamp) }

  mireds = to_mireds(lamp) + shift
  if mireds < 1 { return none }
  InRange.of(reciprocal(mireds))
}
