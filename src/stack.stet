// Gels, and what a stack of them does to a lamp's color and light.
import big
import ./ratio { Figure, Ratio, is_at_most, is_nearest_whole, is_rounded, ten_to }
import ./temperature { InRange, Kelvin }

// Whole mireds, which are positive for a gel that warms. No two temperatures are further apart than
// a million, which is 1 K.
pub type Shift = Int where -1_000_000 <= it <= 1_000_000

pub type Fraction = Decimal(18)
pub type Transmission = Fraction where 0 <= it <= 1

// A Transmission of 1, in its units.
pub const all_light = Fraction(1).units

pub data Gel { name: Text, shift: Shift, transmission: Transmission }

// A stack, as the position of each sheet's gel in the list.
pub type Picks = List<Int>

pub spec fn stack_of(picks: [Int], gels: [Gel]) -> [Gel] {
  picks.map(at => gels.get(at) else Gel { name: "", shift: 0, transmission: 0 })
}

pub spec fn shift_of(stack: [Gel]) -> Int { stack.sum(gel => gel.shift) }

pub spec fn is_cut_from(stack: [Gel], gels: [Gel]) -> Bool {
  every gel in stack { gels.has(gel) }
}

// The picked gels, in the order in which they're shown. Ties stay in the order of the picks.
pub fn strongest_first(picks: Picks, gels: [Gel]) -> List<Gel> {
  claim is_permutation(result, stack_of(picks, gels))
  claim is_cut_from(result, gels) and result.size == picks.size
  claim shift_of(result) == shift_of(stack_of(picks, gels))
  claim light_of(result) == light_of(stack_of(picks, gels))

  var sheets = picks.map(at => gels[at])
  prove sheets == stack_of(picks, gels)
  sheets.sort_by(gel => -gel.shift.abs())
  proof light_ignores_order(sheets, stack_of(picks, gels))
  sheets
}

pub fn total_shift(stack: [Gel]) -> Int {
  claim result == stack.sum(gel => gel.shift)

  stack.sum(gel => gel.shift)
}

// What a lamp becomes through a stack, or none if that's out of range.
pub fn kelvin_through(lamp: Kelvin, stack: [Gel]) -> InRange? {
  claim result == temperature.shifted(lamp, total_shift(stack))

  temperature.shifted(lamp, total_shift(stack))
}

// The share of a lamp's light that a stack passes. It's an exact fraction, since rounding after
// each gel would make it depend on their order.
pub type Share { passed: big.Integer, whole: big.Integer }
  // A stack never makes light.
  claim 0 <= @passed.value() <= @whole.value() and @whole.value() > 0

spec fn product(factors: [Int]) -> Int {
  claim if every factor in factors { factor >= 0 } { result >= 0 }

  last = factors.last() else return 1
  product(factors[..factors.size - 1]) * last
}

// The product of a stack's transmissions, in units that are the same for equally thick stacks.
pub spec fn light_of(stack: [Gel]) -> Int { product(stack.map(gel => gel.transmission.units)) }

pub fn share_passed(stack: [Gel]) -> Share {
  claim result.passed.value() == light_of(stack)
  claim result.whole.value() == product(stack.map(_ => all_light))

  // A stack never passes more light than any one of its gels.
  claim every gel in stack {
    result.passed.value() * all_light <= gel.transmission.units * result.whole.value()
  }

  var passed = big.Integer.from_int(1), whole = big.Integer.from_int(1)
  for at, gel in stack {
    invariant 0 <= passed.value() <= whole.value() and whole.value() > 0
    invariant every done in stack[..at] {
      passed.value() * all_light <= done.transmission.units * whole.value()
    }

    passed = passed.mul_int(gel.transmission.units)
    whole = whole.mul_int(all_light)
  }

  Share { passed, whole }
}

pub fn Share.percent(self) -> Figure {
  claim is_rounded(result, 100 * @passed.value(), @whole.value())

  Ratio.whole(100).times(@passed, @whole).figure()
}

// What's left of an amount of light, in any unit.
pub fn Share.of_amount(self, bare: F64) -> Figure {
  claim bare.decimal_digits() is some((digits, exponent))
    and is_rounded(
      result,
      digits * ten_to(exponent) * @passed.value(),
      ten_to(-exponent) * @whole.value(),
    )

  Ratio.of_float(bare).times(@passed, @whole).figure()
}

// How many of a bar's pixels are lit.
pub fn Share.of_bar(self, pixels: Size) -> Int {
  claim is_nearest_whole(result, pixels * @passed.value(), @whole.value())
  claim 0 <= result <= pixels

  Ratio.whole(pixels).times(@passed, @whole).nearest_whole()
}

// The light that's lost, to the nearest tenth of a stop, or none if all of it is. That's n tenths
// if the loss to the 20th power is from 2^(2n - 1) up to 2^(2n + 1), so no float is needed.
pub fn Share.tenths_of_stops(self) -> Int? {
  loss = try @whole.pow(20).div_rem_floor(@passed.pow(20))
  loss.quotient.magnitude.bit_length() / 2
}

pub proof fn order_leaves_color_alone(lamp: Kelvin, a: [Gel], b: [Gel]) {
  require is_permutation(a, b)

  claim total_shift(a) == total_shift(b)
  claim kelvin_through(lamp, a) == kelvin_through(lamp, b)
}

pub proof fn order_leaves_light_alone(a: [Gel], b: [Gel]) {
  require is_permutation(a, b)

  claim share_passed(a).passed.value() == share_passed(b).passed.value()
  claim share_passed(a).whole.value() == share_passed(b).whole.value()

  light_ignores_order(a, b)
}

// Rounding never shows a stack as passing more than one of its gels does.
pub proof fn percent_is_at_most_each_gels(stack: [Gel], gel: Gel) {
  require stack.has(gel)
  require share_passed(stack) returns _, share_passed(stack).percent() returns _
  require share_passed([gel]) returns _, share_passed([gel]).percent() returns _

  claim is_at_most(share_passed(stack).percent(), share_passed([gel]).percent())

  (all, one) = (share_passed(stack), share_passed([gel]))
  ratio.rounding_keeps_order(
    all.percent(),
    100 * all.passed.value(),
    all.whole.value(),
    one.percent(),
    100 * one.passed.value(),
    one.whole.value(),
  )
}

// Nor does it show more light through gels than from the bare lamp.
pub proof fn gelled_is_at_most_bare(share: Share, amount: F64) {
  require share.of_amount(amount) returns _
  require Ratio.of_float(amount) returns _, Ratio.of_float(amount).figure() returns _

  claim is_at_most(share.of_amount(amount), Ratio.of_float(amount).figure())

  bare = Ratio.of_float(amount)
  ratio.rounding_keeps_order(
    share.of_amount(amount),
    bare.top.value() * share.passed.value(),
    bare.bottom.value() * share.whole.value(),
    bare.figure(),
    bare.top.value(),
    bare.bottom.value(),
  )
}

proof fn light_ignores_order(a: [Gel], b: [Gel]) {
  require is_permutation(a, b)

  claim light_of(a) == light_of(b)

  product_ignores_order(a.map(gel => gel.transmission.units), b.map(gel => gel.transmission.units))
}

pub proof fn light_without(stack: [Gel], at: Int) {
  require 0 <= at < stack.size

  claim light_of(stack) == light_of(stack.without(at)) * stack[at].transmission.units

  units = stack.map(gel => gel.transmission.units)
  product_without(units, at)
  prove units.without(at) == stack.without(at).map(gel => gel.transmission.units)
}

proof fn product_ignores_order(a: [Int], b: [Int]) {
  require is_permutation(a, b)

  claim product(a) == product(b)

  if a.last() is some(last) and b.find(last) is some(at) {
    product_without(b, at)
    product_ignores_order(a[..a.size - 1], b.without(at))
  }
}

proof fn product_without(factors: [Int], at: Int) {
  require 0 <= at < factors.size

  claim product(factors) == product(factors.without(at)) * factors[at]

  if at < factors.size - 1 { product_without(factors[..factors.size - 1], at) }
}
