// Why the search for a supply never gives up on one that exists.
part of supply

spec fn keeps_supplies(usable: [List<Picks>], before: [List<Picks>], stock: Stock) -> Bool {
  every taken: Taken {
    if is_supply(taken.stacks, before, stock) { is_supply(taken.stacks, usable, stock) }
  }
}

// No stack has a gel beyond the stock's, where a taped pair will go.
spec fn is_listed(picks: [Int], stock: Stock) -> Bool {
  every gel in picks { gel < stock.size }
}

spec fn are_listed(usable: [List<Picks>], stock: Stock) -> Bool {
  every stacks in usable {
    every picks in stacks { is_listed(picks, stock) }
  }
}

spec fn keeps_all_in_stock(kept: [Picks], stacks: [Picks], stock: Stock) -> Bool {
  every picks in stacks {
    if is_enough_for(stock, picks) { kept.has(picks) }
  }
}

// No supply has a stack that isn't in stock, so nothing is lost by leaving those out.
proof fn short_in_stock_is_short(usable: [List<Picks>], choices: [[Picks]], stock: Stock) {
  require usable.size == choices.size and is_short(usable, stock)
  require every lamp, stacks in choices { keeps_all_in_stock(usable[lamp], stacks, stock) }

  claim is_short(choices, stock)
}

proof fn each_is_in_stock(taken: [Picks], stock: Stock) {
  require every gel, sheets in stock {
    if sheets is some(left) { sheets_in(taken, gel) <= left }
  }

  claim every picks in taken { is_enough_for(stock, picks) }
}

spec fn one_fewer(picks: [Int], gel: Int) -> [Int] {
  if picks.find(gel) is some(at) { picks.without(at) } else { picks }
}

spec fn holds_pair(picks: [Int], pair: Pair) -> Bool {
  picks.has(pair.0) and one_fewer(picks, pair.0).has(pair.1)
}

spec fn tape(picks: [Int], pair: Pair, new_gel: Int) -> [Int] {
  one_fewer(one_fewer(picks, pair.0), pair.1) + [new_gel]
}

spec fn has_all_taped(taped: [Picks], stacks: [Picks], pair: Pair, rest: Stock) -> Bool {
  keeps_all_in_stock(taped, stacks, rest) and every picks in stacks {
    if holds_pair(picks, pair) and is_enough_for(rest, tape(picks, pair, rest.size - 1)) {
      taped.has(tape(picks, pair, rest.size - 1))
    }
  }
}

spec fn is_without_pair(apart: [List<Picks>], usable: [List<Picks>], pair: Pair) -> Bool {
  apart.size == usable.size and every lamp, stacks in usable {
    apart[lamp] == stacks.filter(picks => not holds_pair(picks, pair))
  }
}

// `taped` and `rest` are `usable` and `stock` once the pair is taped.
spec fn is_taping(
  taped: [List<Picks>],
  rest: Stock,
  usable: [List<Picks>],
  stock: Stock,
  pair: Pair,
) -> Bool {
  rest.size == stock.size + 1
    and is_left_after(rest[..stock.size], stock, [pair.0, pair.1])
    and rest[stock.size] == 1
    and taped.size == usable.size
    and every lamp, stacks in usable { has_all_taped(taped[lamp], stacks, pair, rest) }
}

proof fn no_supply_has_pair(
  apart: [List<Picks>],
  usable: [List<Picks>],
  taped: [List<Picks>],
  pair: Pair,
  stock: Stock,
  rest: Stock,
) {
  require are_listed(usable, stock) and is_without_pair(apart, usable, pair)
  require is_taping(taped, rest, usable, stock, pair) and is_short(taped, rest)

  claim are_listed(apart, stock) and keeps_supplies(apart, usable, stock)

  prove every taken: Taken {
    if is_supply(taken.stacks, usable, stock) { is_supply(taken.stacks, apart, stock) }
  } by {
    if taken.stacks.find_where(picks => holds_pair(picks, pair)) is some(lamp) {
      taping_keeps_supply(taken.stacks, lamp, usable, taped, pair, stock, rest)
    }
  }
}

// If a lamp of a supply has the pair, it can take the taped sheet instead.
proof fn taping_keeps_supply(
  taken: [Picks],
  lamp: Int,
  usable: [List<Picks>],
  taped: [List<Picks>],
  pair: Pair,
  stock: Stock,
  rest: Stock,
) {
  require are_listed(usable, stock) and is_taping(taped, rest, usable, stock, pair)
  require is_supply(taken, usable, stock)
    and 0 <= lamp < taken.size
    and holds_pair(taken[lamp], pair)

  claim not is_short(taped, rest)

  retaken = taken.with_item_at(lamp, tape(taken[lamp], pair, stock.size))
  prove every picks in taken { picks.count_of(stock.size) == 0 }
  prove every gel, sheets in rest {
    if sheets is some(left) { sheets_in(retaken, gel) <= left }
  } by {
    taping_trades_sheets(taken, lamp, pair, stock.size, gel)
  }

  each_is_in_stock(retaken, rest)
  prove is_supply(Taken { stacks: retaken }.stacks, taped, rest)
}

proof fn taping_trades_sheets(taken: [Picks], lamp: Int, pair: Pair, new_gel: Int, gel: Int) {
  require 0 <= lamp < taken.size and holds_pair(taken[lamp], pair)

  claim sheets_in(taken.with_item_at(lamp, tape(taken[lamp], pair, new_gel)), gel)
    == sheets_in(taken, gel) - [pair.0, pair.1].count_of(gel) + [new_gel].count_of(gel)

  prove tape(taken[lamp], pair, new_gel).count_of(gel)
    == taken[lamp].count_of(gel) - [pair.0, pair.1].count_of(gel) + [new_gel].count_of(gel)
}

spec fn are_prices(prices: Prices, stock: Stock) -> Bool {
  prices.size == stock.size
    and every gel, price in prices { price >= 0 and (price == 0 or stock[gel] is not none) }
}

// What the sheets of the first `gels` gels cost, and what the stock of those gels is worth. Going a
// gel at a time lets the lemmas compare the two.
spec fn cost_of(sheets: [Int], prices: Prices, gels: Int) -> Int {
  sheets.sum(gel => if gel < gels { prices.get(gel) else 0 } else { 0 })
}

spec fn worth_of(stock: Stock, prices: Prices, gels: Int) -> Int {
  if gels <= 0 or gels > stock.size { return 0 }
  worth_of(stock, prices, gels - 1) + (stock[gels - 1] else 0) * (prices.get(gels - 1) else 0)
}

spec fn least_cost(stacks: [Picks], prices: Prices) -> Int {
  claim every picks in stacks { result <= cost_of(picks, prices, prices.size) }
  claim stacks.size == 0 or any picks in stacks { result == cost_of(picks, prices, prices.size) }

  last = stacks.last() else return 0
  own = cost_of(last, prices, prices.size)
  if stacks.size == 1 { own } else { min(own, least_cost(stacks[..stacks.size - 1], prices)) }
}

spec fn least_bill(usable: [List<Picks>], prices: Prices) -> Int {
  usable.sum(stacks => least_cost(stacks, prices))
}

spec fn bill(taken: [Picks], prices: Prices, gels: Int) -> Int {
  taken.sum(picks => cost_of(picks, prices, gels))
}

// A supply would cost at least the cheapest stacks, and at most what the stock is worth.
proof fn priced_out_is_short(usable: [List<Picks>], stock: Stock, prices: Prices) {
  require are_prices(prices, stock)
  require least_bill(usable, prices) > worth_of(stock, prices, stock.size)

  claim is_short(usable, stock)

  prove every taken: Taken { not is_supply(taken.stacks, usable, stock) } by {
    if is_supply(taken.stacks, usable, stock) {
      bill_is_at_most_worth(taken.stacks, usable, stock, prices, stock.size)
    }
  }
}

proof fn bill_is_at_most_worth(
  taken: [Picks],
  usable: [List<Picks>],
  stock: Stock,
  prices: Prices,
  gels: Int,
) {
  require is_supply(taken, usable, stock) and are_prices(prices, stock) and 0 <= gels <= stock.size

  claim bill(taken, prices, gels) <= worth_of(stock, prices, gels)

  if gels > 0 {
    bill_is_at_most_worth(taken, usable, stock, prices, gels - 1)
    bill_adds_a_gel(taken, prices, gels - 1)
  }
}

proof fn bill_adds_a_gel(taken: [Picks], prices: Prices, gel: Int) {
  require 0 <= gel < prices.size

  claim bill(taken, prices, gel + 1)
    == bill(taken, prices, gel) + sheets_in(taken, gel) * prices[gel]

  if taken.last() is some(last) {
    bill_adds_a_gel(taken[..taken.size - 1], prices, gel)
    cost_adds_a_gel(last, prices, gel)
  }
}

proof fn cost_adds_a_gel(sheets: [Int], prices: Prices, gel: Int) {
  require 0 <= gel < prices.size

  claim cost_of(sheets, prices, gel + 1)
    == cost_of(sheets, prices, gel) + sheets.count_of(gel) * prices[gel]

  if sheets.size > 0 { cost_adds_a_gel(sheets[..sheets.size - 1], prices, gel) }
}
