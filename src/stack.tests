import random

const full_blue = Gel { name: "Full CTB", shift: -137, transmission: 0.34 }
const half_orange = Gel { name: "1/2 CTO", shift: 109, transmission: 0.71 }
const blackout = Gel { name: "Blackout", shift: 0, transmission: 0 }

test "shifts add up in mireds" {
  expect total_shift([full_blue, half_orange, full_blue]) == -165
  expect kelvin_through(3_200, [full_blue]) == 5_682
  expect kelvin_through(3_200, [full_blue, half_orange]) == 3_509
}

test "only the whole stack's result has to be in range" {
  expect kelvin_through(3_200, [full_blue, full_blue]) is none
  expect kelvin_through(3_200, [full_blue, full_blue, half_orange]) == 6_757
}

test "transmissions multiply" {
  expect share_passed([]).to_float() == 1
  expect share_passed([full_blue, half_orange]).to_float() == 0.2414
  expect share_passed([full_blue, blackout]).to_float() == 0
}

test "a shuffled stack gives the same color and light" (
  lamp: InRange,
  stack: List<Gel>,
  seed: u64,
) {
  var shuffled = copy stack, rng = random.new(seed)
  rng.shuffle(edit shuffled)
  expect kelvin_through(lamp, shuffled) == kelvin_through(lamp, stack)
  expect share_passed(shuffled).to_float() == share_passed(stack).to_float()
}

test "as a float too, a stack passes no more than any of its gels" (stack: List<Gel>) {
  share = share_passed(stack).to_float()
  expect 0 <= share <= 1
  expect stack.all(gel => share <= share_passed([gel]).to_float())
}
