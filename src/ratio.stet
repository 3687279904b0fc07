// Exact fractions, and how they're rounded for people to read.
import big

// A fraction of 0 or more, which needn't be in its lowest terms.
pub type Ratio { pub readonly top: big.Integer, pub readonly bottom: big.Integer }
  claim @top.value() >= 0 and @bottom.value() > 0

pub fn Ratio.whole(n: Size) -> Ratio {
  claim result.top.value() == n and result.bottom.value() == 1

  Ratio { top: big.Integer.from_int(n), bottom: big.Integer.from_int(1) }
}

// The decimal that a float prints as, so 0.1 is a tenth, and an amount stays what the user typed.
pub fn Ratio.of_float(x: F64) -> Ratio {
  claim x.decimal_digits() is some((digits, exponent))
    and result.top.value() == digits * ten_to(exponent)
    and result.bottom.value() == ten_to(-exponent)

  (digits, exponent) = x.decimal_digits() else panic("a measurement is finite")
  if digits < 0 { panic("a measurement isn't negative") }
  Ratio { top: big.Integer.from_int(digits), bottom: big.Integer.from_int(1) }.in_units(-exponent)
}

// Multiplies by `top` / `bottom`.
pub fn Ratio.times(self, top: big.Integer, bottom: big.Integer) -> Ratio {
  proved require top.value() >= 0 and bottom.value() > 0

  claim result.top.value() == @top.value() * top.value()
  claim result.bottom.value() == @bottom.value() * bottom.value()

  Ratio { top: @top.mul(top), bottom: @bottom.mul(bottom) }
}

// 10 to the power `n`, or 1 if `n` is negative. So 10^n is ten_to(n) / ten_to(-n), for any `n`.
pub spec fn ten_to(n: Int) -> Int { big.power(10, n) }

// How many units of 10^`exponent` this is.
fn Ratio.in_units(self, exponent: Int) -> Ratio {
  claim result.top.value() == @top.value() * ten_to(-exponent)
  claim result.bottom.value() == @bottom.value() * ten_to(exponent)

  scale = big.Integer.from_int(10).pow(exponent.abs())
  if exponent < 0 {
    Ratio { top: @top.mul(scale), bottom: @bottom }
  } else {
    Ratio { top: @top, bottom: @bottom.mul(scale) }
  }
}

fn Ratio.is_below(self, n: Int) -> Bool {
  claim result == (@top.value() < n * @bottom.value())

  @top.compare(@bottom.mul_int(n)) < 0
}

// Whether `n` is within a half of `top` / `bottom`. A half rounds up.
pub spec fn is_nearest_whole(n: Int, top: Int, bottom: Int) -> Bool {
  -bottom < 2 * (n * bottom - top) <= bottom
}

pub fn Ratio.nearest_whole(self) -> Int {
  proved require @top.value() < Int.max_value() * @bottom.value()

  claim is_nearest_whole(result, @top.value(), @bottom.value())

  rounded = @top.div_rounded(@bottom, :half_up) else panic("the bottom is above 0")
  rounded.to_int() else panic("it's below the largest Int")
}

// The number `digits` × 10^`exponent`.
pub data Figure { digits: Int, exponent: Int }

// Whether a figure is `top` / `bottom`, rounded to four significant digits, or to a whole number if
// it's from 1,000 up to 10^15. Only 0 is rounded to 0.
pub spec fn is_rounded(figure: Figure, top: Int, bottom: Int) -> Bool {
  (scaled, unit) = (top * ten_to(-figure.exponent), bottom * ten_to(figure.exponent))
  is_nearest_whole(figure.digits, scaled, unit)
    and if top == 0 or 1_000 * bottom <= top < 1_000_000_000_000_000 * bottom {
      figure.exponent == 0
    } else {
      1_000 * unit <= scaled < 10_000 * unit
    }
}

pub fn Ratio.figure(self) -> Figure {
  claim is_rounded(result, @top.value(), @bottom.value())

  if @top.is_zero() or (not @is_below(1_000) and @is_below(1_000_000_000_000_000)) {
    return Figure { digits: @nearest_whole(), exponent: 0 }
  }

  // A bit is 0.30103 digits, so this guess is seldom more than a step away.
  bits = @top.magnitude.bit_length() - @bottom.magnitude.bit_length()
  var exponent = (bits * 30_103).floor_div(100_000) - 3
  loop {
    units = @in_units(exponent)
    if units.is_below(1_000) {
      exponent -= 1
    } else if units.is_below(10_000) {
      return Figure { digits: units.nearest_whole(), exponent }
    } else {
      exponent += 1
    }
  }
}
