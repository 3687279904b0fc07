// How far the stock would go if a lamp could be served by portions of several stacks.
//
// That's a linear program, which is solved here in floats by the simplex method. The answer is only
// advice to the search in supply, so a rounding error can't change a plan.
import ./stack { Picks }
import ./stock { Choices, Stock }

// These allow for the floats' errors, and each has to stay far below the next. With poor ones, the
// search may be slow, never end or panic.

// A row that changes more slowly than this is left as it is, to save time.
const negligible_rate = 1e-12

// A gain, a rate or a shortfall that's smaller than this is taken as 0.
const rounding_error = 1e-9

// Each limit is raised by one to three times this much.
const trace_size = 1e-7

// A smaller portion comes only from the traces.
const least_portion = 1e-4

// A gel with less than this share of a sheet to spare is used up.
const least_spare = 0.01

pub data Portion { lamp: Int, picks: Picks, amount: F64 }

// The portions serve as many lamps as can be. If that isn't all of them, a gel's `scarcity` is how
// much of a lamp one more sheet would serve.
pub data Split { portions: List<Portion>, scarcity: List<F64> }

// Whether the portions take all of this gel.
pub fn Split.uses_up(self, gel: Int, stock: Stock) -> Bool {
  var spare = F64(stock[gel] else return false)
  for portion in @portions {
    spare -= portion.amount * F64(portion.picks.count(at => at == gel))
  }

  spare < least_spare
}

pub fn split(choices: Choices, stock: Stock) -> Split {
  var tableau = Tableau(choices.size, stock), lamp = 0, idle_lamps = 0

  // Looking at one lamp's stacks for each step takes more steps, but far less time.
  while idle_lamps < choices.size and tableau.served < F64(choices.size) - rounding_error {
    if tableau.values.find_min_by(value => value) is some(limit)
        and tableau.values[limit] < -rounding_error {
      tableau.step([limit], -tableau.values[limit], none)
    } else {
      idle_lamps = if tableau.try_stacks(lamp, choices[lamp], stock) { 0 } else { idle_lamps + 1 }
      lamp = (lamp + 1) % choices.size
    }
  }

  Split {
    portions: tableau.rows.filter_map(row => row.portion()),
    scarcity: tableau.values[..stock.size],
  }
}

// A limit is a gel's stock, or a lamp's need of just one stack. The gels' come first.
type Tableau {
  amounts: List<F64>,
  // How much more could be served for each unit that a limit is raised.
  values: List<F64>,
  // The limits that a step has touched, since a long gel list would make the whole table too large.
  // There's a row for each, and a column for each in every row.
  columns: List<Int> = [],
  rows: List<Row> = [],
  served: F64 = 0,
}

// The amount of a lamp's stack, or else what's spare under a limit, and how it depends on each
// column's limit.
data Row { stack: (Int, Picks)?, amount: F64, weights: List<F64> }

fn Tableau.new(lamps: Size, stock: Stock) -> Tableau {
  amounts =
    stock.map(sheets => sheets.map(left => F64(left)) else F64.infinity()) + List.filled(lamps, 1.0)
  Tableau { amounts, values: List.filled(amounts.size, 0.0) }
}

// Each limit is raised by a different trace. Otherwise ties could send the steps round in a circle.
fn trace_for(limit: Int) -> F64 { trace_size * (2 + F64(limit + 1).sin()) }

fn Row.portion(self) -> Portion? {
  (lamp, picks) = try @stack
  if @amount < least_portion { none } else { Portion { lamp, picks, amount: @amount } }
}

// Brings in the lamp's cheapest stack, if that would serve more.
fn Tableau.try_stacks(edit self, lamp: Int, stacks: [Picks], stock: Stock) -> Bool {
  cheapest = stacks.min_by(picks => @value_of(picks)) else return false
  limits = cheapest.filter(gel => stock[gel] is not none) + [stock.size + lamp]
  gain = 1 - @value_of(limits)
  if gain <= rounding_error { return false }

  @step(limits, gain, (lamp, cheapest))
  true
}

fn Tableau.value_of(self, limits: [Int]) -> F64 {
  var total = 0.0
  for limit in limits { total += @values[limit] }
  total
}

// Takes more and more of a stack, or leaves more and more spare, until some row's amount runs out.
// It then replaces that row. Each unit takes one of each of `limits`, and serves `gain` more.
fn Tableau.step(edit self, limits: [Int], gain: F64, take stack: (Int, Picks)?) {
  columns = limits.map(limit => @column_of(limit))
  rates = @rows.map(row => {
    var rate = 0.0
    for column in columns { rate += row.weights[column] }
    rate
  })

  first_out = List
      .filled_by(rates.size, at => at)
      .filter(at => rates[at] > rounding_error)
      .min_by(at => @rows[at].amount / rates[at])
    else panic("no lamp can be served without end")

  entering = Row {
    stack,
    amount: @rows[first_out].amount / rates[first_out],
    weights: @rows[first_out].weights.map(weight => weight / rates[first_out]),
  }

  for at, rate in rates {
    if rate.abs() > negligible_rate { @rows[at].subtract(entering, rate) }
  }

  for column, limit in @columns { @values[limit] += gain * entering.weights[column] }
  @served += gain * entering.amount
  @rows[first_out] = entering
}

fn Row.subtract(edit self, other: Row, times: F64) {
  require @weights.size == other.weights.size

  @amount -= times * other.amount
  for column, weight in other.weights { @weights[column] -= times * weight }
}

fn Tableau.column_of(edit self, limit: Int) -> Int {
  if @columns.find(limit) is some(column) { return column }

  for edit row in @rows { row.weights.push(0) }
  weights = List.filled(@columns.size, 0.0) + [1.0]
  @rows.push(Row { stack: none, amount: @amounts[limit] + trace_for(limit), weights })
  @columns.push(limit)
  @columns.size - 1
}
