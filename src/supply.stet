// Whether the stock can give some lamps a stack each.
//
// Trying every choice takes too long when the stock is just enough or just short. So the search
// first asks how far the stock would go in portions. That usually leads to a supply, or to a price
// for each gel at which the lamps' cheapest stacks cost more than the whole stock is worth. Either
// is checked in whole numbers, so the portions only change the speed.
part proofs/supply

import ./portions { Portion, Split }
import ./stack { Gel, Picks }
import ./stock { Choices, Stock, after_cutting, can_cut, is_enough_for, is_left_after }

// How long the search's first turn is. Any number from 1 up will do, and only changes the speed.
const first_turn_steps = 30

// Is added to each pair's weight, so that pairs with none are still ranked. It only changes the
// speed.
const least_weight = 0.001

// The price of a sheet that would serve a whole lamp. With a much lower one, rounding could hide a
// shortage and make `pair_to_settle` panic. A much higher one could overflow.
const top_price = 1_000_000_000

// For a sheet of each gel. None is negative, and a roll's is 0.
type Prices = List<Int>

// Two sheets, which may be of one gel.
type Pair = (Int, Int)

type Verdict = enough | short | unsure

// What decides which pair is settled next.
type Guide {
  // For each gel, how far it shifts, and how scarce it has been in all the dead ends so far.
  strength: List<F64>,
  blame: List<F64>,
  follows_blame: Bool = true,
  steps_left: Int = 0,
}

pub spec fn sheets_in(taken: [Picks], gel: Int) -> Int { taken.sum(picks => picks.count_of(gel)) }

// Each lamp has taken one of its choices, and the stock has them all.
pub spec fn is_supply(taken: [Picks], choices: [[Picks]], stock: Stock) -> Bool {
  taken.size == choices.size
    and (every lamp, picks in taken { choices[lamp].has(picks) })
    and every gel, sheets in stock {
      if sheets is some(left) { sheets_in(taken, gel) <= left }
    }
}

// A stack for each lamp. Unlike a plain List's, an `every` over this has no limit on its size.
pub spec data Taken { stacks: List<Picks> }

// There's no supply for these lamps.
pub spec fn is_short(choices: [[Picks]], stock: Stock) -> Bool {
  every taken: Taken { not is_supply(taken.stacks, choices, stock) }
}

// A stock to search. It also keeps how far each gel shifts, which only changes the search's speed.
pub type Shelf { pub readonly stock: Stock, strength: List<F64> }

pub fn Shelf.new(gels: [Gel], stock: Stock) -> Shelf {
  Shelf { stock, strength: gels.map(gel => F64(Int(gel.shift).abs())) }
}

pub fn Shelf.cut(edit self, picks: Picks) { @stock = after_cutting(@stock, picks) }

// Whether each lamp can have one of its choices.
pub fn Shelf.can_supply(self, choices: [[Picks]]) -> Bool {
  claim result or is_short(choices, @stock)

  var usable = choices.map(stacks => in_stock(stacks, @stock))
  var guide = Guide { strength: @strength, blame: List.filled(@stock.size, 0.0) }

  // Either order of pairs is very slow on some stocks, but seldom on the same ones. So they take
  // turns, which grow until one is long enough.
  var steps = first_turn_steps
  spec at_first = usable
  loop {
    guide.steps_left = steps
    match search(edit usable, @stock, edit guide) {
      :enough => return true
      :short => {
        proof short_in_stock_is_short(at_first, choices, @stock)
        return false
      }
      :unsure => {}
    }

    guide.follows_blame = not guide.follows_blame
    steps *= 2
  }
}

pub fn in_stock(stacks: [Picks], stock: Stock) -> List<Picks> {
  claim result == stacks.filter(picks => is_enough_for(stock, picks))
  claim every picks in result { is_listed(picks, stock) }

  stacks.filter(picks => can_cut(stock, picks))
}

// Where the portions settle nothing, it takes two sheets that they use together. Either some lamp
// has both, and they might as well be taped into one sheet of a new gel, or no lamp does. Trying a
// lamp's stacks in turn would repeat the same work for every lamp that's much like it.
fn search(edit usable: Choices, stock: Stock, edit guide: Guide) -> Verdict {
  proved require are_listed(usable, stock)

  claim are_listed(usable, stock) and keeps_supplies(usable, old usable, stock)
  claim if result is :short { is_short(usable, stock) }

  while usable.all(stacks => not stacks.is_empty()) {
    if guide.steps_left == 0 { return :unsure }
    guide.steps_left -= 1

    split = portions.split(usable, stock)
    if rounds_to_supply(split.portions, usable, stock) { return :enough }

    prices = prices_for(split.scarcity, stock)
    if cost(cheapest_sheets(usable, prices), prices) > worth(stock, prices) {
      proof priced_out_is_short(usable, stock, prices)
      for gel, edit blame in guide.blame { blame += split.scarcity[gel] }
      return :short
    }

    pair =
      pair_to_settle(split, stock, if guide.follows_blame { guide.blame } else { guide.strength })
    rest: Stock = after_cutting(copy stock, [pair.0, pair.1]) + [1]
    var taped = usable.map(stacks => with_taped(stacks, pair, rest))
    spec all_taped = taped
    verdict = search(edit taped, rest, edit guide)
    if verdict is not :short { return verdict }

    spec before = usable
    drop_pair(edit usable, pair)
    proof no_supply_has_pair(usable, before, all_taped, pair, stock, rest)
  }

  :short
}

// Gives out whole stacks for the largest portions, and then any that are left to the other lamps.
fn rounds_to_supply(split: [Portion], usable: Choices, stock: Stock) -> Bool {
  var left = copy stock, is_served = List.filled(usable.size, false)
  for portion in split.sorted_by(portion => -portion.amount) {
    if not is_served[portion.lamp] and can_cut(left, portion.picks) {
      left = after_cutting(left, portion.picks)
      is_served[portion.lamp] = true
    }
  }

  for lamp, stacks in usable {
    if is_served[lamp] { continue }

    picks = stacks.first_where(listed => can_cut(left, listed)) else return false
    left = after_cutting(left, picks)
  }

  true
}

// Takes the pair whose gels both weigh the most, and whose use is furthest from a whole number of
// times.
fn pair_to_settle(split: Split, stock: Stock, weights: [F64]) -> Pair {
  var amounts = Map<Pair, F64>()
  for portion in split.portions {
    // Sheets of a gel that there's plenty of could be taped without end.
    scarce = portion.picks.filter(gel => split.uses_up(gel, stock))
    var pairs = List<Pair>()
    for at, second in scarce {
      for first in scarce[..at] { pairs.push_unique((first, second)) }
    }

    for pair in pairs { amounts.get_or_insert(pair, 0) += portion.amount }
  }

  chosen = amounts.entry_list().max_by(entry => {
    // A taped pair has no weight.
    weight = min(weights.get(entry.key.0) else 0, weights.get(entry.key.1) else 0)
    (weight + least_weight) * (entry.value - entry.value.round()).abs()
  })

  chosen?.key else panic("portions with one scarce sheet each are whole, so they settle it")
}

fn has_pair(picks: Picks, pair: Pair) -> Bool {
  claim result == holds_pair(picks, pair)

  picks.has(pair.0) and without_sheet(picks, pair.0).has(pair.1)
}

fn drop_pair(edit usable: Choices, pair: Pair) {
  claim is_without_pair(usable, old usable, pair)

  for edit stacks in usable { stacks.retain(picks => not has_pair(picks, pair)) }
}

// The stacks that can be cut from `rest`, whose last gel is the taped pair.
fn with_taped(stacks: [Picks], pair: Pair, rest: Stock) -> List<Picks> {
  claim has_all_taped(result, stacks, pair, rest)
  claim every picks in result { is_listed(picks, rest) }

  var taped = List<Picks>()
  for at, picks in stacks {
    invariant every done in stacks[..at] {
      if holds_pair(done, pair) { taped.has(tape(done, pair, rest.size - 1)) }
    }

    if has_pair(picks, pair) {
      taped.push(without_sheet(without_sheet(picks, pair.0), pair.1) + [rest.size - 1])
    }
  }

  in_stock(taped, rest) + in_stock(stacks, rest)
}

fn without_sheet(picks: Picks, gel: Int) -> Picks {
  claim result == one_fewer(picks, gel)

  at = picks.find(gel) else panic("the stack has the pair")
  picks[..at] + picks[at + 1..]
}

// Any prices will do, so a scarcity that's just below 0 from rounding is taken as 0.
fn prices_for(scarcity: [F64], stock: Stock) -> Prices {
  claim are_prices(result, stock)

  List.filled_by(stock.size, gel => {
    if stock[gel] is none {
      0
    } else {
      (scarcity[gel] * F64(top_price)).to_int_clamped(0, top_price)
    }
  })
}

// The sheets of each lamp's cheapest stack.
fn cheapest_sheets(usable: [List<Picks>], prices: Prices) -> List<Int> {
  claim cost_of(result, prices, prices.size) == least_bill(usable, prices)

  var sheets = List<Int>()
  for stacks in usable {
    cheapest = stacks.min_by(picks => cost(picks, prices)) else panic("every lamp has a stack")
    sheets.extend(cheapest)
  }

  sheets
}

fn cost(sheets: [Int], prices: Prices) -> Int {
  claim result == cost_of(sheets, prices, prices.size)

  sheets.sum(gel => prices[gel])
}

// This can't overflow, since a gel only gets a price if the lamps can ask for more than its stock.
fn worth(stock: Stock, prices: Prices) -> Int {
  claim result == worth_of(stock, prices, stock.size)

  var total = 0
  for gel, sheets in stock {
    if sheets is some(left) { total += left * prices[gel] }
  }

  total
}
