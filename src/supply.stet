// Whether the stock can give some lamps a stack each.
//
// Trying every choice takes too long when the stock is just short, so the search also puts a price
// on each gel. If the lamps' cheapest stacks cost more than the whole stock is worth, it's short.
// That holds for any prices, so how they're set only changes the speed.
part proofs/supply

import ./stock { Picks, Stock, after_cutting, can_cut, is_enough_for, is_part_of }

// The stacks that each lamp may take.
pub type Choices = List<List<Picks>>

// The lamps and stocks that were found to fall short. Many orders of choices lead to each.
type DeadEnds = Set<(List<Int>, Stock)>

// For a sheet of each gel. None is negative, and a roll's is 0.
type Prices = List<Int>

type Verdict = enough | short | unsure

pub spec fn stack_for(stacks: [Picks], lamp: Int) -> [Int] { stacks.get(lamp) else [] }

pub spec fn sheets_used(stacks: [Picks], lamps: [Int], gel: Int) -> Int {
  lamps.sum(lamp => stack_for(stacks, lamp).count_of(gel))
}

// These lamps' stacks are in stock, and each has all the sheets of one of its lamp's choices.
pub spec fn supplies(stacks: [Picks], choices: Choices, lamps: [Int], stock: Stock) -> Bool {
  (every lamp in lamps {
    0 <= lamp < choices.size
      and any picks in choices[lamp] { is_part_of(picks, stack_for(stacks, lamp)) }
  })
    and every gel, sheets in stock {
      if sheets is some(left) { sheets_used(stacks, lamps, gel) <= left }
    }
}

pub spec fn falls_short(choices: Choices, lamps: [Int], stock: Stock) -> Bool {
  every stacks: List<Picks> { not supplies(stacks, choices, lamps, stock) }
}

// What's left after this stack can't supply the other lamps.
pub spec fn leaves_short(picks: [Int], choices: Choices, others: [Int], stock: Stock) -> Bool {
  every stacks: List<Picks> { not supplies_beside(picks, stacks, choices, others, stock) }
}

pub spec fn supplies_beside(
  picks: [Int],
  stacks: [Picks],
  choices: Choices,
  others: [Int],
  stock: Stock,
) -> Bool {
  supplies(stacks, choices, others, stock) and every gel, sheets in stock {
    if sheets is some(left) {
      picks.count_of(gel) + sheets_used(stacks, others, gel) <= left
    }
  }
}

// `lamps` are positions in `choices`.
pub fn can_supply(choices: Choices, lamps: [Int], stock: Stock) -> Bool {
  claim result or falls_short(choices, lamps, stock)

  var dead_ends = DeadEnds()
  search(choices, lamps, stock, List.filled(stock.size, 0), edit dead_ends)
}

fn search(
  choices: Choices,
  lamps: List<Int>,
  stock: Stock,
  earlier_prices: Prices,
  edit dead_ends: DeadEnds,
) -> Bool {
  proved require all_fall_short(dead_ends, choices) and are_prices(earlier_prices, stock)

  claim all_fall_short(dead_ends, choices)
  claim result or falls_short(choices, lamps, stock)

  if dead_ends.has((lamps, stock)) { return false }

  usable = lamps.map(lamp => choices[lamp].filter(picks => can_cut(stock, picks)))

  // Lamps that can't all be supplied show it soonest if the one with the least choice goes first.
  next = usable.find_min_by(stacks => stacks.size) else return true
  others = lamps[..next] + lamps[next + 1..]
  var prices = copy earlier_prices, rounds = 1
  for at, picks in usable[next] {
    invariant every tried in usable[next][..at] { leaves_short(tried, choices, others, stock) }

    match judge_by_price(usable, stock, edit prices, rounds) {
      :enough => return true
      :short => {
        proof priced_out_falls_short(usable, choices, lamps, stock, prices)
        break
      }
      :unsure => {}
    }

    known = dead_ends.size
    rest = after_cutting(copy stock, picks)
    if search(choices, others, rest, prices, edit dead_ends) { return true }

    // Good prices can take a thousand rounds, which only pay where the search is proving long.
    rounds = 1 + (dead_ends.size - known) / 4
  }

  prove falls_short(choices, lamps, stock) by {
    if every tried in usable[next] { leaves_short(tried, choices, others, stock) } {
      every_choice_falls_short(usable, choices, lamps, next, stock)
    }
  }

  dead_ends.add((lamps, stock))
  false
}

// In each round, every lamp asks for its cheapest stack. A gel's price then rises by the sheets
// that it's short of, or falls by those that are left over.
fn judge_by_price(
  usable: [List<Picks>],
  stock: Stock,
  edit prices: Prices,
  rounds: Int,
) -> Verdict {
  proved require are_prices(prices, stock)

  claim are_prices(prices, stock)
  claim if result is :short {
    least_bill(usable, prices) > worth_of(stock, prices, stock.size)
  }

  for _ in 0..rounds {
    wanted = cheapest_sheets(usable, prices)
    if cost(wanted, prices) > worth(stock, prices) { return :short }
    if can_cut(stock, wanted) { return :enough }

    for gel, sheets in stock {
      if sheets is some(left) {
        prices[gel] = max(prices[gel] + wanted.count(at => at == gel) - left, 0)
      }
    }
  }

  :unsure
}

// The sheets of each lamp's cheapest stack.
fn cheapest_sheets(usable: [List<Picks>], prices: Prices) -> List<Int> {
  claim cost_of(result, prices, prices.size) == least_bill(usable, prices)

  var sheets = List<Int>()
  for stacks in usable {
    cheapest = stacks.min_by(picks => cost(picks, prices))
      else panic("even the lamp with the least choice has a stack")
    sheets.extend(cheapest)
  }

  sheets
}

fn cost(sheets: [Int], prices: Prices) -> Int {
  claim result == cost_of(sheets, prices, prices.size)

  sheets.sum(gel => prices[gel])
}

// This can't overflow, since a gel only gets a price if the lamps can ask for more than its stock.
fn worth(stock: Stock, prices: Prices) -> Int {
  claim result == worth_of(stock, prices, stock.size)

  var total = 0
  for gel, sheets in stock {
    if sheets is some(left) { total += left * prices[gel] }
  }

  total
}
