// Whether the stock can give some lamps a stack each.
//
// Trying every choice takes too long when the stock is just short, so the search also puts a price
// on each gel. If the lamps' cheapest stacks cost more than the whole stock is worth, it's short.
// That holds for any prices, so how they're set only changes the speed.
import ./stock { Picks, Stock, after_cutting, can_cut }

// The stacks that each lamp may take.
pub type Choices = List<List<Picks>>

// The lamps and stocks that were found to fall short. Many orders of choices lead to each.
type DeadEnds = Set<(List<Int>, Stock)>

// For a sheet of each gel. None is negative, and a roll's is 0.
type Prices = List<Int>

type Verdict = enough | short | unsure

// `lamps` are positions in `choices`.
pub fn can_supply(choices: Choices, lamps: [Int], stock: Stock) -> Bool {
  var dead_ends = DeadEnds()
  search(choices, lamps, stock, List.filled(stock.size, 0), edit dead_ends)
}

fn search(
  choices: Choices,
  lamps: List<Int>,
  stock: Stock,
  earlier_prices: Prices,
  edit dead_ends: DeadEnds,
) -> Bool {
  if dead_ends.has((lamps, stock)) { return false }

  usable = lamps.map(lamp => choices[lamp].filter(picks => can_cut(stock, picks)))

  // Lamps that can't all be supplied show it soonest if the one with the least choice goes first.
  next = usable.find_min_by(stacks => stacks.size) else return true
  others = lamps[..next] + lamps[next + 1..]
  var prices = copy earlier_prices, rounds = 1
  for picks in usable[next] {
    match judge_by_price(usable, stock, edit prices, rounds) {
      :enough => return true
      :short => break
      :unsure => {}
    }

    known = dead_ends.size
    if search(choices, others, after_cutting(copy stock, picks), prices, edit dead_ends) {
      return true
    }

    // Good prices can take a thousand rounds, which only pay where the search is proving long.
    rounds = 1 + (dead_ends.size - known) / 4
  }

  dead_ends.add((lamps, stock))
  false
}

// In each round, every lamp asks for its cheapest stack. A gel's price then rises by the sheets
// that it's short of, or falls by those that are left over.
fn judge_by_price(
  usable: [List<Picks>],
  stock: Stock,
  edit prices: Prices,
  rounds: Int,
) -> Verdict {
  for _ in 0..rounds {
    wanted = cheapest_sheets(usable, prices) else return :short
    if cost(wanted, prices) > worth(stock, prices) { return :short }
    if can_cut(stock, wanted) { return :enough }

    for gel, sheets in stock {
      if sheets is some(left) {
        prices[gel] = max(prices[gel] + wanted.count(at => at == gel) - left, 0)
      }
    }
  }

  :unsure
}

// The sheets of each lamp's cheapest stack, or none if some lamp has no stack.
fn cheapest_sheets(usable: [List<Picks>], prices: Prices) -> List<Int>? {
  var sheets = List<Int>()
  for stacks in usable {
    sheets.extend(try stacks.min_by(picks => cost(picks, prices)))
  }

  sheets
}

fn cost(sheets: [Int], prices: Prices) -> Int { sheets.sum(gel => prices[gel]) }

// This can't overflow, since a gel only gets a price if the lamps can ask for more than its stock.
fn worth(stock: Stock, prices: Prices) -> Int {
  var total = 0
  for gel, sheets in stock {
    if sheets is some(left) { total += left * prices[gel] }
  }

  total
}
