// Whether the stock can give some lamps a stack each.
import ./stock { Picks, Stock, after_cutting, can_cut }

// The stacks that each lamp may take.
pub type Choices = List<List<Picks>>

// The lamps and stocks that were found to fall short. Many orders of choices lead to each.
type DeadEnds = Set<(List<Int>, Stock)>

// `lamps` are positions in `choices`.
pub fn can_supply(choices: Choices, lamps: [Int], stock: Stock) -> Bool {
  var dead_ends = DeadEnds()
  search(choices, lamps, stock, edit dead_ends)
}

fn search(choices: Choices, lamps: List<Int>, stock: Stock, edit dead_ends: DeadEnds) -> Bool {
  if dead_ends.has((lamps, stock)) { return false }

  usable = lamps.map(lamp => choices[lamp].filter(picks => can_cut(stock, picks)))

  // Lamps that can't all be supplied show it soonest if the one with the least choice goes first.
  next = usable.find_min_by(stacks => stacks.size) else return true
  others = lamps[..next] + lamps[next + 1..]
  for picks in usable[next] {
    if search(choices, others, after_cutting(copy stock, picks), edit dead_ends) { return true }
  }

  dead_ends.add((lamps, stock))
  false
}
