import ./helpers { Hundredths, KelvinNearRange, SmallShift, gel, thousandths }
import ./stack { kelvin_through, total_shift }

fn summary(candidates: [Candidate]) -> List<Text> {
  candidates.map(found => "{found.stack.map(each => each.name).join("")} {found.miss}")
}

// 5,000 K is 200 mireds, and 4,000 K is 250.
test "lists the nearest stack, and then the nearest with fewer sheets" {
  expect summary(nearest_stacks([gel("a", 40), gel("b", -15)], 5_000, 4_000))
    == ["aabb 0", "a -10", " -50"]
}

test "a stack may overshoot the range on its way" {
  expect summary(nearest_stacks([gel("a", 5_050), gel("b", -5_000)], 5_000, 4_000))
    == ["ab 0", " -50"]
}

test "with no helpful gel, the bare lamp is nearest" {
  expect summary(nearest_stacks([], 5_000, 4_000)) == [" -50"]
  expect summary(nearest_stacks([gel("a", 0), gel("b", -9)], 5_000, 4_000)) == [" -50"]
}

test "a tie goes to fewer sheets, and then to more light" {
  expect summary(nearest_stacks([gel("a", 25, 1), gel("b", 50, 0.1)], 5_000, 4_000))[0] == "b 0"
  expect summary(nearest_stacks([gel("a", 50, 0.5), gel("b", 50, 0.6)], 5_000, 4_000))[0] == "b 0"
  expect summary(nearest_stacks([gel("a", 45, 0.5), gel("b", 55, 0.6)], 5_000, 4_000))[0] == "b 5"
}

test "a nearer stack is passed over if its result is out of range" {
  expect summary(nearest_stacks([gel("a", -151)], 5_000, 20_000)) == [" 150"]
  expect nearest_stacks([gel("a", -10)], 25_000, 5_000).is_empty()
}

test "a tie goes to more light, even where floats can't tell" {
  brighter = gel("b", each(50, 55), 0.500000000000000001)
  dimmer = gel("a", 100 - brighter.shift, 0.5)
  expect nearest_stacks([dimmer, brighter], 5_000, 4_000)[0].stack == [brighter]
  expect nearest_stacks([brighter, dimmer], 5_000, 4_000)[0].stack == [brighter]

  // 0.34 × 0.69 is 0.2346, and the other pair passes 10^-18 less.
  pairs = [
    gel("a", 10, 0.234599999999999999),
    gel("b", 40, 1),
    gel("c", 20, 0.34),
    gel("d", 30, 0.69),
  ]
  expect summary(nearest_stacks(pairs, 5_000, 4_000))[0] == "dc 0"
}

test "a tie goes to more light, even when there's too little of it for a float" {
  brighter = gel("b", 1, 0.000000000000000002)
  found = nearest_stacks([gel("a", 1, 0.000000000000000001), brighter], 5_000, 4_000)[0]
  expect found.stack == List.filled(50, brighter)
}

type Thousandths = Int where 0 <= it <= 1_000

// Exact for the twelve sheets that `small_stacks` can have. It only compares equally thick stacks.
fn plain_light(stack: [Gel]) -> i128 {
  var light: i128 = 1
  for sheet in stack { light *= sheet.transmission.units / 1_000_000_000_000_000 }
  light
}

// Every stack of up to four sheets of each gel.
fn small_stacks(gels: [Gel]) -> List<List<Gel>> {
  var stacks: List<List<Gel>> = [[]]
  for one in gels {
    stacks = stacks.flat_map(base => List.filled_by(5, count => base + List.filled(count, one)))
  }

  stacks
}

test "no small stack beats the candidates" (
  drawn: [(SmallShift, Thousandths); 3],
  lamp: KelvinNearRange,
  target: InRange,
) {
  expect_best(drawn.map(((shift, light)) => gel("", shift, thousandths(light))), lamp, target)
}

type Step = Int where -4 <= it <= 6

// Shifts that are drawn freely seldom tie. These often do, on one side of the target and on both.
test "no small stack beats the candidates, when many are equally near" (
  drawn: [(Step, Hundredths); 3],
  steps: Step,
) {
  gels = drawn.map(((step, light)) => gel("", 10 * step, thousandths(10 * light)))
  for mireds in [300 + 20 * steps, 305 + 20 * steps] {
    expect_best(gels, 3_333, 1_000_000 / mireds)
  }
}

fn expect_best(gels: [Gel], lamp: Kelvin, target: InRange) {
  needed = to_mireds(target) - to_mireds(lamp)
  candidates = nearest_stacks(gels, lamp, target)
  for at, found in candidates {
    expect found.stack.all(sheet => gels.has(sheet))
    expect kelvin_through(lamp, found.stack) == found.kelvin
    expect total_shift(found.stack) - needed == found.miss
    if at > 0 { expect candidates[at - 1].miss.abs() < found.miss.abs() }
  }

  for other in small_stacks(gels) {
    if kelvin_through(lamp, other) is none { continue }

    rival =
      candidates.first_where(found => found.stack.size <= other.size) else panic("none as small")
    expect (rival.miss.abs(), rival.stack.size, -plain_light(rival.stack))
      <= ((total_shift(other) - needed).abs(), other.size, -plain_light(other))
  }
}
