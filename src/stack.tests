import random

const full_blue = Gel { name: "Full CTB", shift: -137, transmission: 0.34 }
const half_orange = Gel { name: "1/2 CTO", shift: 109, transmission: 0.71 }
const blackout = Gel { name: "Blackout", shift: 0, transmission: 0 }

fn value_of(figure: Figure) -> F64 { F64.from_decimal(figure.digits, figure.exponent) }

test "shifts add up in mireds" {
  expect total_shift([full_blue, half_orange, full_blue]) == -165
  expect kelvin_through(3_200, [full_blue]) == 5_682
  expect kelvin_through(3_200, [full_blue, half_orange]) == 3_509
}

test "only the whole stack's result has to be in range" {
  expect kelvin_through(3_200, [full_blue, full_blue]) is none
  expect kelvin_through(3_200, [full_blue, full_blue, half_orange]) == 6_757
}

test "the strongest gel is shown first, whichever way it shifts, and ties keep their order" {
  full_orange = Gel { ..half_orange, name: "Full CTO", shift: 137 }
  gels = [half_orange, full_orange, full_blue]
  expect strongest_first([0, 1, 2], gels) == [full_orange, full_blue, half_orange]
  expect strongest_first([2, 0, 1], gels) == [full_blue, full_orange, half_orange]
}

test "transmissions multiply" {
  expect value_of(share_passed([]).percent()) == 100
  expect value_of(share_passed([full_blue, half_orange]).percent()) == 24.14
  expect value_of(share_passed([full_blue, blackout]).percent()) == 0
}

test "a shuffled stack gives the same color and light" (
  lamp: InRange,
  stack: List<Gel>,
  seed: u64,
) {
  var shuffled = copy stack, rng = random.new(seed)
  rng.shuffle(edit shuffled)
  expect kelvin_through(lamp, shuffled) == kelvin_through(lamp, stack)
  expect share_passed(shuffled) == share_passed(stack)
}

test "as it's printed too, a stack passes no more than any of its gels" (stack: List<Gel>) {
  percent = value_of(share_passed(stack).percent())
  expect 0 <= percent <= 100
  expect stack.all(gel => percent <= value_of(share_passed([gel]).percent()))
}

test "what's left of an amount is rounded once, from the amount as it was typed" {
  half = share_passed([Gel { ..blackout, transmission: 0.5 }])
  expect half.of_amount(2.001) == Figure { digits: 1_001, exponent: -3 }  // 1.0005
  expect half.of_amount(24_691) == Figure { digits: 12_346, exponent: 0 }
  expect share_passed([blackout]).of_amount(1e300) == Figure { digits: 0, exponent: 0 }
}
