// Shares the stock among the lamps of a set.
import ./matching { Goal }
import ./stack { Gel }
import ./stock { Picks, Stock, after_cutting, can_cut }
import ./supply { Choices, can_supply }
import ./temperature { Kelvin }

pub data Lamp { name: Text, kelvin: Kelvin }

pub type Outcome = matched(Picks) | out_of_stock | no_match

// An outcome for each lamp, and the stock that's left.
pub data Plan { outcomes: List<Outcome>, left: Stock }

pub fn Plan.is_complete(self) -> Bool { @outcomes.all(outcome => outcome is :matched(_)) }

// How many sheets it takes of the gel at this position in the list.
pub fn Plan.sheets_of(self, gel: Int) -> Int {
  @outcomes.sum(outcome => if outcome is :matched(picks) {
    picks.count(at => at == gel)
  } else {
    0
  })
}

// The lamps are in order of importance.
pub fn make(gels: [Gel], stock: Stock, lamps: [Kelvin], goal: Goal) -> Plan {
  choices = lamps.map(lamp => matching.best_stacks(gels, lamp, goal))
  matched = lamps_to_match(choices, stock)

  var left = stock
  var outcomes =
    choices.map(stacks => if stacks.is_empty() { Outcome.no_match } else { :out_of_stock })
  for at, lamp in matched {
    picks = best_affordable(choices, lamp, matched[at + 1..], left)
    left = after_cutting(left, picks)
    outcomes[lamp] = :matched(picks)
  }

  Plan { outcomes, left }
}

// Each lamp that the stock can supply together with those that were taken before it.
fn lamps_to_match(choices: Choices, stock: Stock) -> List<Int> {
  var matched = List<Int>()
  for lamp in 0..choices.size {
    if can_supply(choices, copy matched + [lamp], stock) { matched.push(lamp) }
  }

  matched
}

// A lamp's best stack that leaves enough for the `later` lamps.
fn best_affordable(choices: Choices, lamp: Int, later: [Int], stock: Stock) -> Picks {
  for picks in choices[lamp] {
    if can_cut(stock, picks) and can_supply(choices, later, after_cutting(copy stock, picks)) {
      return picks
    }
  }

  panic("the stock was found to supply all of these lamps")
}
