// Exact fractions, and how they're rounded for people to read.
import big

// A fraction of 0 or more, which needn't be in its lowest terms.
pub type Ratio { pub readonly top: big.Integer, pub readonly bottom: big.Integer }
  claim @top.value() >= 0 and @bottom.value() > 0

pub fn Ratio.whole(n: Size) -> Ratio {
  claim result.top.value() == n and result.bottom.value() == 1

  Ratio { top: big.Integer.from_int(n), bottom: big.Integer.from_int(1) }
}

// The decimal that a float prints as, so 0.1 is a tenth, and an amount stays what the user typed.
pub fn Ratio.of_float(x: F64) -> Ratio {
  claim x.decimal_digits() is some((digits, exponent))
    and result.top.value() == digits * ten_to(exponent)
    and result.bottom.value() == ten_to(-exponent)

  (digits, exponent) = x.decimal_digits() else panic("a measurement is finite")
  if digits < 0 { panic("a measurement isn't negative") }
  Ratio { top: big.Integer.from_int(digits), bottom: big.Integer.from_int(1) }.in_units(-exponent)
}

// Multiplies by `top` / `bottom`.
pub fn Ratio.times(self, top: big.Integer, bottom: big.Integer) -> Ratio {
  proved require top.value() >= 0 and bottom.value() > 0

  claim result.top.value() == @top.value() * top.value()
  claim result.bottom.value() == @bottom.value() * bottom.value()

  Ratio { top: @top.mul(top), bottom: @bottom.mul(bottom) }
}

// 10 to the power `n`, or 1 if `n` is negative. So 10^n is ten_to(n) / ten_to(-n), for any `n`.
pub spec fn ten_to(n: Int) -> Int { big.power(10, n) }

// How many units of 10^`exponent` this is.
fn Ratio.in_units(self, exponent: Int) -> Ratio {
  claim result.top.value() == @top.value() * ten_to(-exponent)
  claim result.bottom.value() == @bottom.value() * ten_to(exponent)

  scale = big.Integer.from_int(10).pow(exponent.abs())
  if exponent < 0 {
    Ratio { top: @top.mul(scale), bottom: @bottom }
  } else {
    Ratio { top: @top, bottom: @bottom.mul(scale) }
  }
}

fn Ratio.is_below(self, n: Int) -> Bool {
  claim result == (@top.value() < n * @bottom.value())

  @top.compare(@bottom.mul_int(n)) < 0
}

// Whether `n` is within a half of `top` / `bottom`. A half rounds up.
pub spec fn is_nearest_whole(n: Int, top: Int, bottom: Int) -> Bool {
  -bottom < 2 * (n * bottom - top) <= bottom
}

pub fn Ratio.nearest_whole(self) -> Int {
  proved require @top.value() < Int.max_value() * @bottom.value()

  claim is_nearest_whole(result, @top.value(), @bottom.value())

  rounded = @top.div_rounded(@bottom, :half_up) else panic("the bottom is above 0")
  rounded.to_int() else panic("it's below the largest Int")
}

// The number `digits` × 10^`exponent`.
pub data Figure { digits: Int, exponent: Int }

// Whether a figure is `top` / `bottom`, rounded to four significant digits, or to a whole number if
// it's from 1,000 up to 10^15. Only 0 is rounded to 0.
pub spec fn is_rounded(figure: Figure, top: Int, bottom: Int) -> Bool {
  (scaled, unit) = (top * ten_to(-figure.exponent), bottom * ten_to(figure.exponent))
  is_nearest_whole(figure.digits, scaled, unit)
    and if top == 0 or 1_000 * bottom <= top < 1_000_000_000_000_000 * bottom {
      figure.exponent == 0
    } else {
      1_000 * unit <= scaled < 10_000 * unit
    }
}

pub fn Ratio.figure(self) -> Figure {
  claim is_rounded(result, @top.value(), @bottom.value())

  if @top.is_zero() or (not @is_below(1_000) and @is_below(1_000_000_000_000_000)) {
    return Figure { digits: @nearest_whole(), exponent: 0 }
  }

  // A bit is 0.30103 digits, so this guess is seldom more than a step away.
  bits = @top.magnitude.bit_length() - @bottom.magnitude.bit_length()
  var exponent = (bits * 30_103).floor_div(100_000) - 3
  loop {
    units = @in_units(exponent)
    if units.is_below(1_000) {
      exponent -= 1
    } else if units.is_below(10_000) {
      return Figure { digits: units.nearest_whole(), exponent }
    } else {
      exponent += 1
    }
  }
}

// The rest is for proofs.

pub spec fn is_at_most(a: Figure, b: Figure) -> Bool {
  a.digits * ten_to(a.exponent) * ten_to(-b.exponent)
    <= b.digits * ten_to(b.exponent) * ten_to(-a.exponent)
}

// A smaller number never gets a larger figure, though the two may be rounded at different places.
pub proof fn rounding_keeps_order(
  a: Figure,
  a_top: Int,
  a_bottom: Int,
  b: Figure,
  b_top: Int,
  b_bottom: Int,
) {
  require a_top >= 0 and a_bottom > 0 and is_rounded(a, a_top, a_bottom)
  require b_top >= 0 and b_bottom > 0 and is_rounded(b, b_top, b_bottom)
  require a_top * b_bottom <= b_top * a_bottom

  claim is_at_most(a, b)

  (a_up, a_down) = (ten_to(a.exponent), ten_to(-a.exponent))
  (b_up, b_down) = (ten_to(b.exponent), ten_to(-b.exponent))
  (a_step, b_step) = (a_up * b_down, b_up * a_down)
  (a_scaled, a_unit) = (a_top * a_down, a_bottom * a_up)
  (b_scaled, b_unit) = (b_top * b_down, b_bottom * b_up)

  bound_carries(1_000_000_000_000_000, a_top, a_bottom, b_top, b_bottom)
  if a_top == 0 {
    // Only 0 is rounded to 0.
    prove a.digits == 0 and b.digits >= 0
  } else if a.exponent == b.exponent {
    nearest_keeps_order(a.digits, a_scaled, a_unit, b.digits, b_scaled, b_unit)
  } else if a.exponent > b.exponent {
    // The smaller number can't have the coarser step.
    steps_grow_tenfold(b.exponent, a.exponent)
  } else {
    // A power of ten lies between the two, and neither is rounded past it.
    steps_grow_tenfold(a.exponent, b.exponent)
    prove b.digits >= 1_000
    if a_scaled < 10_000 * a_unit {
      prove a.digits <= 10_000
    } else {
      prove a.exponent == 0 and a.digits <= 1_000_000_000_000_000
      prove b_up > 100_000_000_000
      prove ten_to(11) == 100_000_000_000
      if b.exponent > 11 { steps_grow_tenfold(11, b.exponent) }
      prove a.digits * a_step <= 1_000 * b_step
    }
  }
}

proof fn bound_carries(bound: Int, a_top: Int, a_bottom: Int, b_top: Int, b_bottom: Int) {
  require a_bottom > 0 and b_bottom > 0 and a_top * b_bottom <= b_top * a_bottom

  claim if bound * a_bottom <= a_top { bound * b_bottom <= b_top }
}

proof fn nearest_keeps_order(a: Int, a_top: Int, a_bottom: Int, b: Int, b_top: Int, b_bottom: Int) {
  require a_bottom > 0 and is_nearest_whole(a, a_top, a_bottom)
  require b_bottom > 0 and is_nearest_whole(b, b_top, b_bottom)
  require a_top * b_bottom <= b_top * a_bottom

  claim a <= b
}

proof fn steps_grow_tenfold(low: Int, high: Int) {
  require low < high

  claim 10 * ten_to(low) * ten_to(-high) <= ten_to(high) * ten_to(-low)

  if high <= 0 { big.exponents_add(10, -high, high - low) }
}
