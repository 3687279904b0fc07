import ./stack { Shift, Transmission, kelvin_through, total_shift }

fn gel(name: Str, shift: Shift, transmission: Transmission = 0.5) -> Gel {
  Gel { name, shift, transmission }
}

fn summary(matches: [Match]) -> List<Text> {
  matches.map(found => "{found.stack.map(each => each.name).join("")} {found.miss}")
}

// 5,000 K is 200 mireds, and 4,000 K is 250.
test "lists the nearest stack, and then the nearest with fewer sheets" {
  expect summary(nearest_stacks([gel("a", 40), gel("b", -15)], 5_000, 4_000))
    == ["aabb 0", "a -10", " -50"]
}

test "a stack may overshoot the range on its way" {
  expect summary(nearest_stacks([gel("a", 5_050), gel("b", -5_000)], 5_000, 4_000))
    == ["ab 0", " -50"]
}

test "with no helpful gel, the bare lamp is nearest" {
  expect summary(nearest_stacks([], 5_000, 4_000)) == [" -50"]
  expect summary(nearest_stacks([gel("a", 0), gel("b", -9)], 5_000, 4_000)) == [" -50"]
}

test "a tie goes to fewer sheets, and then to more light" {
  expect summary(nearest_stacks([gel("a", 25, 1), gel("b", 50, 0.1)], 5_000, 4_000))[0] == "b 0"
  expect summary(nearest_stacks([gel("a", 50, 0.5), gel("b", 50, 0.6)], 5_000, 4_000))[0] == "b 0"
  expect summary(nearest_stacks([gel("a", 45, 0.5), gel("b", 55, 0.6)], 5_000, 4_000))[0] == "b 5"
}

test "a nearer stack is passed over if its result is out of range" {
  expect summary(nearest_stacks([gel("a", -151)], 5_000, 20_000)) == [" 150"]
  expect nearest_stacks([gel("a", -10)], 25_000, 5_000).is_empty()
}

type SmallShift = Int where -300 <= it <= 300
type Eighths = Int where 0 <= it <= 8  // Floats multiply these exactly.
type Lamp = Int where 800 <= it <= 30_000

fn light_of(stack: [Gel]) -> F64 {
  var light = 1.0
  for sheet in stack { light *= F64(sheet.transmission) }
  light
}

// Every stack of up to four sheets of each gel.
fn small_stacks(gels: [Gel]) -> List<List<Gel>> {
  var stacks: List<List<Gel>> = [[]]
  for one in gels {
    stacks = stacks.flat_map(base => List.filled_by(5, count => base + List.filled(count, one)))
  }

  stacks
}

test "no small stack beats the matches" (
  drawn: [(SmallShift, Eighths); 3],
  lamp: Lamp,
  target: InRange,
) {
  gels = drawn.map(((shift, eighths)) => {
    gel(
      "",
      shift,
      Transmission.of(stack.Fraction.units(eighths * 125_000_000_000_000_000))
        else panic("at most 1"),
    )
  })

  wanted = to_mireds(target) - to_mireds(lamp)
  matches = nearest_stacks(gels, lamp, target)
  for at, found in matches {
    expect found.stack.all(sheet => gels.has(sheet))
    expect kelvin_through(lamp, found.stack) == found.kelvin
    expect total_shift(found.stack) - wanted == found.miss
    if at > 0 { expect matches[at - 1].miss.abs() < found.miss.abs() }
  }

  for other in small_stacks(gels) {
    if kelvin_through(lamp, other) is none { continue }

    rival = matches.first_where(found => found.stack.size <= other.size) else panic("none as small")
    expect (rival.miss.abs(), rival.stack.size, -light_of(rival.stack))
      <= ((total_shift(other) - wanted).abs(), other.size, -light_of(other))
  }
}
