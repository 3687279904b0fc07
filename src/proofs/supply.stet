// Why the search for a supply never gives up on one that exists.
part of supply

spec fn has_all_in_stock(
  usable: [List<Picks>],
  choices: Choices,
  lamps: [Int],
  stock: Stock,
) -> Bool {
  usable.size == lamps.size and every at, lamp in lamps {
    0 <= lamp < choices.size and every picks in choices[lamp] {
      if is_enough_for(stock, picks) { usable[at].has(picks) }
    }
  }
}

proof fn every_choice_falls_short(
  usable: [List<Picks>],
  choices: Choices,
  lamps: [Int],
  at: Int,
  stock: Stock,
) {
  require has_all_in_stock(usable, choices, lamps, stock) and 0 <= at < lamps.size
  require every tried in usable[at] { leaves_short(tried, choices, lamps.without(at), stock) }

  claim falls_short(choices, lamps, stock)
}

spec fn are_prices(prices: Prices, stock: Stock) -> Bool {
  prices.size == stock.size
    and every gel, price in prices { price >= 0 and (price == 0 or stock[gel] is not none) }
}

// What the sheets of the first `gels` gels cost, and what the stock of those gels is worth. Going a
// gel at a time lets the lemmas compare the two.
spec fn cost_of(sheets: [Int], prices: Prices, gels: Int) -> Int {
  sheets.sum(gel => if gel < gels { prices.get(gel) else 0 } else { 0 })
}

spec fn worth_of(stock: Stock, prices: Prices, gels: Int) -> Int {
  if gels <= 0 or gels > stock.size { return 0 }
  worth_of(stock, prices, gels - 1) + (stock[gels - 1] else 0) * (prices.get(gels - 1) else 0)
}

spec fn least_cost(stacks: [Picks], prices: Prices) -> Int {
  claim every picks in stacks { result <= cost_of(picks, prices, prices.size) }
  claim stacks.size == 0 or any picks in stacks { result == cost_of(picks, prices, prices.size) }

  last = stacks.last() else return 0
  own = cost_of(last, prices, prices.size)
  if stacks.size == 1 { own } else { min(own, least_cost(stacks[..stacks.size - 1], prices)) }
}

spec fn least_bill(usable: [List<Picks>], prices: Prices) -> Int {
  usable.sum(stacks => least_cost(stacks, prices))
}

spec fn bill(stacks: [Picks], lamps: [Int], prices: Prices, gels: Int) -> Int {
  lamps.sum(lamp => cost_of(stack_for(stacks, lamp), prices, gels))
}

// A supply would cost at least the cheapest stacks, and at most what the stock is worth.
proof fn priced_out_falls_short(
  usable: [List<Picks>],
  choices: Choices,
  lamps: [Int],
  stock: Stock,
  prices: Prices,
) {
  require has_all_in_stock(usable, choices, lamps, stock) and are_prices(prices, stock)
  require least_bill(usable, prices) > worth_of(stock, prices, stock.size)

  claim falls_short(choices, lamps, stock)

  prove every stacks: List<Picks> { not supplies(stacks, choices, lamps, stock) } by {
    if supplies(stacks, choices, lamps, stock) {
      bill_is_at_least_cheapest(stacks, usable, choices, lamps, stock, prices, lamps.size)
      bill_is_at_most_worth(stacks, choices, lamps, stock, prices, stock.size)
    }
  }
}

proof fn bill_is_at_least_cheapest(
  stacks: [Picks],
  usable: [List<Picks>],
  choices: Choices,
  lamps: [Int],
  stock: Stock,
  prices: Prices,
  count: Int,
) {
  require has_all_in_stock(usable, choices, lamps, stock) and are_prices(prices, stock)
  require supplies(stacks, choices, lamps, stock) and 0 <= count <= lamps.size

  claim least_bill(usable[..count], prices) <= bill(stacks, lamps[..count], prices, prices.size)

  if count > 0 {
    bill_is_at_least_cheapest(stacks, usable, choices, lamps, stock, prices, count - 1)
    own = stack_for(stacks, lamps[count - 1])
    if usable[count - 1].first_where(picks => is_part_of(picks, own)) is some(picks) {
      part_costs_no_more(picks, own, prices, prices.size)
    }
  }
}

proof fn bill_is_at_most_worth(
  stacks: [Picks],
  choices: Choices,
  lamps: [Int],
  stock: Stock,
  prices: Prices,
  gels: Int,
) {
  require supplies(stacks, choices, lamps, stock) and are_prices(prices, stock)
  require 0 <= gels <= stock.size

  claim bill(stacks, lamps, prices, gels) <= worth_of(stock, prices, gels)

  if gels > 0 {
    bill_is_at_most_worth(stacks, choices, lamps, stock, prices, gels - 1)
    bill_adds_a_gel(stacks, lamps, prices, gels - 1)
  }
}

proof fn part_costs_no_more(part: [Int], whole: [Int], prices: Prices, gels: Int) {
  require is_part_of(part, whole) and 0 <= gels <= prices.size
  require every price in prices { price >= 0 }

  claim cost_of(part, prices, gels) <= cost_of(whole, prices, gels)

  if gels > 0 {
    part_costs_no_more(part, whole, prices, gels - 1)
    cost_adds_a_gel(part, prices, gels - 1)
    cost_adds_a_gel(whole, prices, gels - 1)
  }
}

proof fn bill_adds_a_gel(stacks: [Picks], lamps: [Int], prices: Prices, gel: Int) {
  require 0 <= gel < prices.size

  claim bill(stacks, lamps, prices, gel + 1)
    == bill(stacks, lamps, prices, gel) + sheets_used(stacks, lamps, gel) * prices[gel]

  if lamps.last() is some(last) {
    bill_adds_a_gel(stacks, lamps[..lamps.size - 1], prices, gel)
    cost_adds_a_gel(stack_for(stacks, last), prices, gel)
  }
}

proof fn cost_adds_a_gel(sheets: [Int], prices: Prices, gel: Int) {
  require 0 <= gel < prices.size

  claim cost_of(sheets, prices, gel + 1)
    == cost_of(sheets, prices, gel) + sheets.count_of(gel) * prices[gel]

  if sheets.size > 0 { cost_adds_a_gel(sheets[..sheets.size - 1], prices, gel) }
}
