import ./stock { Sheets }

// Tries every choice, with no prices and no memory of dead ends.
fn can_supply_slowly(choices: [List<Picks>], taken: [Int], sheets: Stock) -> Bool {
  for gel, left in sheets {
    if left is some(count) and taken.count(at => at == gel) > count { return false }
  }

  stacks = choices.first() else return true
  stacks.any(picks => can_supply_slowly(choices[1..], taken + picks, sheets))
}

type Position = Int where 0 <= it <= 4
type Few = Int where 0 <= it <= 4

test "the stock supplies the lamps just when some choice of stacks fits it" (
  drawn: [[[Position; 2]; 3]; 6],
  counts: [Few; 5],
  has_roll: Bool,
) {
  choices: Choices = drawn[..].map(stacks => stacks[..].map(picks => picks[..].map(at => Int(at))))
  var sheets: Stock = counts[..].map(count => some(Sheets(count)))
  if has_roll { sheets[0] = none }

  // Some number of lamps is just too many, which is where prices are likeliest to mislead.
  for size in 0..=choices.size {
    expect can_supply(choices, List.filled_by(size, lamp => lamp), sheets)
      == can_supply_slowly(choices[..size], [], sheets)
  }
}

test "the stock can fall short though no prices show it" {
  pairs: List<Picks> = [[0, 0], [1, 1]]
  expect not can_supply([pairs], [0, 0, 0], [3, 3])
  expect can_supply([pairs], [0, 0, 0], [4, 2])
}

test "a lamp with no stacks can't be supplied" {
  expect not can_supply([[[0]], []], [0, 1], [none])
}

test "the largest stock doesn't overflow a price" {
  stacks: List<Picks> = [[0, 1], [0, 2]]
  expect can_supply([stacks], [0, 0], [Int.max_value(), 1, 1])
  expect not can_supply([stacks], [0, 0, 0], [Int.max_value(), 1, 1])
}
