import random
import ./helpers
import ./stock { Sheets }

// Tries every choice, with no portions and no prices.
fn can_supply_slowly(choices: [List<Picks>], taken: [Int], sheets: Stock) -> Bool {
  for gel, left in sheets {
    if left is some(count) and taken.count(at => at == gel) > count { return false }
  }

  stacks = choices.first() else return true
  stacks.any(picks => can_supply_slowly(choices[1..], taken + picks, sheets))
}

// Whether each of these lamps can have a stack. The gels' shifts are made up.
fn can_supply_all(choices: Choices, stock: Stock) -> Bool {
  gels = List.filled_by(stock.size, at => helpers.gel("", 10 * at))
  Shelf(gels, stock).can_supply(choices.map(stacks => stacks[..]))
}

type Position = Int where 0 <= it <= 4
type Few = Int where 0 <= it <= 4

test "the stock supplies the lamps just when some choice of stacks fits it" (
  drawn: [[[Position; 2]; 3]; 6],
  counts: [Few; 5],
  has_roll: Bool,
) {
  choices: Choices = drawn[..].map(stacks => stacks[..].map(picks => picks[..].map(at => Int(at))))
  var sheets: Stock = counts[..].map(count => some(Sheets(count)))
  if has_roll { sheets[0] = none }

  // Some number of lamps is just too many, which is where prices are likeliest to mislead.
  for size in 0..=choices.size {
    expect can_supply_all(choices[..size], sheets) == can_supply_slowly(choices[..size], [], sheets)
  }
}

// Small draws are seldom left for the search to settle. With a sheet or so of each gel and just
// enough of them in all, these often are.
test "so it does where only portions of stacks would fit" (seed: u32) {
  var rng = random.new(u64(seed))
  thickness = each(2, 3, 4)
  gels = 4 * thickness
  for _ in 0..10 {
    shared: List<Picks> =
      List.filled_by(3 * gels, _ => List.filled_by(thickness, _ => rng.below(gels)).sorted())
    choices: Choices = List.filled_by(5, _ => shared.filter(_ => rng.below(3) == 0))
    sheets: Stock = List.filled_by(gels, gel => some(Sheets(if gel < thickness { 2 } else { 1 })))
    expect can_supply_all(choices, sheets) == can_supply_slowly(choices, [], sheets)
  }
}

test "sheets of a roll, or of a gel that's plentiful, aren't taped together without end" {
  plenty: Sheets? = each(none, 1_000_000)

  // Each of these threes of gels serves a lamp and a half in portions, but only one lamp.
  stacks: List<Picks> = [[0, 1, 6, 7], [0, 2, 6, 7], [1, 2, 6, 7], [3, 4], [3, 5], [4, 5]]
  choices: Choices = [stacks, stacks, stacks]
  expect not can_supply_all(choices, [1, 1, 1, 1, 1, 1, plenty, plenty])
  expect can_supply_all(choices, [2, 2, 1, 1, 1, 1, plenty, plenty])
}

test "the stock can fall short though no prices show it" {
  pairs: List<Picks> = [[0, 0], [1, 1]]
  expect not can_supply_all([pairs, pairs, pairs], [3, 3])
  expect can_supply_all([pairs, pairs, pairs], [4, 2])
}

test "a lamp with no stacks can't be supplied" { expect not can_supply_all([[[0]], []], [none]) }

test "the largest stock doesn't overflow a price" {
  stacks: List<Picks> = [[0, 1], [0, 2]]
  expect can_supply_all([stacks, stacks], [Int.max_value(), 1, 1])
  expect not can_supply_all([stacks, stacks, stacks], [Int.max_value(), 1, 1])
}
