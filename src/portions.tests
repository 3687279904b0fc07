import ./stock { Sheets }

fn total(portions: [Portion], times: fn(Portion) -> Int) -> F64 {
  var sum = 0.0
  for portion in portions { sum += portion.amount * F64(times(portion)) }
  sum
}

test "three sheets serve a lamp and a half, if any two make a stack" {
  stacks: List<Picks> = [[0, 1], [0, 2], [1, 2]]
  found = split([stacks, stacks], [1, 1, 1])
  expect (total(found.portions, _ => 1) - 1.5).abs() < 0.001
  expect found.scarcity.all(value => (value - 0.5).abs() < 0.001)
}

type Position = Int where 0 <= it <= 4
type Few = Int where 0 <= it <= 4

// No portions can serve more than any scarcities allow, so two that agree are both the best.
test "the portions are in stock, and serve every lamp or all that the scarcities allow" (
  drawn: [[[Position; 3]; 4]; 6],
  counts: [Few; 5],
  has_roll: Bool,
) {
  choices: Choices = drawn[..].map(stacks => stacks[..].map(picks => picks[..].map(at => Int(at))))
  var stock: Stock = counts[..].map(count => some(Sheets(count)))
  if has_roll { stock[0] = none }

  found = split(choices, stock)
  var allowed = 0.0
  for gel, sheets in stock {
    left = sheets else continue
    expect total(found.portions, one => one.picks.count(at => at == gel)) < F64(left) + 0.001
    allowed += F64(left) * max(found.scarcity[gel], 0)
  }

  for lamp, stacks in choices {
    expect total(found.portions, one => Int(one.lamp == lamp)) < 1.001
    gains = stacks.map(picks => {
      var gain = 1.0
      for gel in picks { gain -= max(found.scarcity[gel], 0) }
      max(gain, 0)
    })

    allowed += gains.max() else 0
  }

  expect found.portions.all(one => choices[one.lamp].has(one.picks))
  expect total(found.portions, _ => 1) > min(allowed, 6) - 0.001
}
