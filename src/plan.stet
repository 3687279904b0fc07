// Shares the stock among the lamps of a set.
part proofs/plan

import ./matching { Goal, are_best_stacks, beats, is_match }
import ./stack { Gel, Picks }
import ./stock { Choices, Stock, is_enough_for, is_part_of }
import ./supply { Shelf, Taken, is_short, is_supply, sheets_in }
import ./temperature { Kelvin, LampKelvin }

pub data Lamp { name: Text, kelvin: LampKelvin }

pub type Outcome = matched(Picks) | unmatched(Reason)

// Why a lamp is unmatched, and the words for that in the table and on the sheet.
pub table Reason | label: Str {
  out_of_stock   | "out of stock"
  no_match       | "no match"
}

// An outcome for each lamp, and the stock that's left.
pub data Plan { outcomes: List<Outcome>, left: Stock }

pub fn Plan.is_complete(self) -> Bool { @outcomes.all(outcome => outcome is :matched(_)) }

// How many sheets it takes of the gel at this position in the list.
pub fn Plan.sheets_of(self, gel: Int) -> Int {
  claim result == sheets_taken(@outcomes, gel)

  @outcomes.sum(outcome => if outcome is :matched(picks) {
    picks.count(at => at == gel)
  } else {
    0
  })
}

pub spec fn sheets_taken(outcomes: [Outcome], gel: Int) -> Int {
  outcomes.sum(outcome => if outcome is :matched(picks) { picks.count_of(gel) } else { 0 })
}

// No more sheets are taken than there were, and the rest are left.
spec fn adds_up(outcomes: [Outcome], left: Stock, stock: Stock) -> Bool {
  left.size == stock.size and every gel, sheets in stock {
    if sheets is some(had) {
      sheets_taken(outcomes, gel) <= had
        and left[gel] is some(rest)
        and rest == had - sheets_taken(outcomes, gel)
    } else {
      left[gel] is none
    }
  }
}

// A matched lamp's stack matches it, and any other lamp is told whether endless stock would help.
spec fn is_true_of(outcome: Outcome, gels: [Gel], lamp: Kelvin, goal: Goal) -> Bool {
  match outcome {
    :matched(picks) => is_match(picks, gels, lamp, goal)
    :unmatched(:out_of_stock) => any picks: Picks { is_match(picks, gels, lamp, goal) }
    :unmatched(:no_match) => every picks: Picks { not is_match(picks, gels, lamp, goal) }
  }
}

// A rival is any other way to give each lamp a stack from the stock, even an empty one.
spec fn is_rival(rival: [Picks], lamps: [Kelvin], stock: Stock) -> Bool {
  rival.size == lamps.size and every gel, sheets in stock {
    if sheets is some(had) { rival.sum(picks => picks.count_of(gel)) <= had }
  }
}

// The rival matches each lamp that these outcomes match.
spec fn matches_all(
  rival: [Picks],
  outcomes: [Outcome],
  gels: [Gel],
  lamps: [Kelvin],
  goal: Goal,
) -> Bool {
  outcomes.size <= rival.size and outcomes.size <= lamps.size and every at, outcome in outcomes {
    if outcome is :matched(_) { is_match(rival[at], gels, lamps[at], goal) }
  }
}

// No rival matches the lamp after the `earlier` ones together with those of them that are matched.
spec fn cannot_match_next(
  earlier: [Outcome],
  gels: [Gel],
  stock: Stock,
  lamps: [Kelvin],
  goal: Goal,
) -> Bool {
  earlier.size < lamps.size and every rival: List<Picks> {
    if is_rival(rival, lamps, stock) and matches_all(rival, earlier, gels, lamps, goal) {
      not is_match(rival[earlier.size], gels, lamps[earlier.size], goal)
    }
  }
}

// The rival gives each matched lamp the very same stack.
spec fn has_same_stacks(rival: [Picks], outcomes: [Outcome]) -> Bool {
  outcomes.size <= rival.size and every at, outcome in outcomes {
    if outcome is :matched(picks) { rival[at] == picks }
  }
}

// The lamps are in order of importance.
pub fn make(gels: [Gel], stock: Stock, lamps: [Kelvin], goal: Goal) -> Plan {
  claim result.outcomes.size == lamps.size and adds_up(result.outcomes, result.left, stock)
  claim every at, outcome in result.outcomes { is_true_of(outcome, gels, lamps[at], goal) }

  // A lamp goes unmatched only if the stock can't match it together with the matched lamps before
  // it.
  claim every at, outcome in result.outcomes {
    outcome is :matched(_) or cannot_match_next(result.outcomes[..at], gels, stock, lamps, goal)
  }

  // No plan for the same lamps has a better stack for the first lamp on which the two differ.
  claim every at, outcome in result.outcomes {
    every rival: List<Picks> {
      if outcome is :matched(picks)
          and is_rival(rival, lamps, stock)
          and matches_all(rival, result.outcomes, gels, lamps, goal)
          and has_same_stacks(rival, result.outcomes[..at]) {
        not beats(rival[at], picks, gels, lamps[at], goal)
      }
    }
  }

  choices = lamps.map(lamp => matching.best_stacks(gels, lamp, goal))
  var shelf = Shelf(gels, stock), outcomes = List<Outcome>()

  // First settle which lamps are matched, and then give each of those its stack.
  matched = lamps_to_match(choices, shelf)
  for lamp, stacks in choices {
    invariant outcomes.size == lamp and adds_up(outcomes, shelf.stock, stock)
    invariant every at, outcome in outcomes {
      is_true_of(outcome, gels, lamps[at], goal) and (outcome is :matched(_)) == matched.has(at)
    }

    invariant every at, outcome in outcomes {
      if outcome is :matched(picks) {
        is_unbeaten(picks, outcomes[..at], matched, gels, stock, lamps, goal)
      }
    }

    if matched.has(lamp) {
      later = choices_for(matched.filter(other => other > lamp), choices)
      picks = best_affordable(stacks, later, shelf)
      proof first_affordable_is_unbeaten(
        picks, outcomes, shelf.stock, choices, matched, gels, stock, lamps, goal,
      )
      shelf.cut(picks)
      outcomes.push(:matched(picks))
    } else {
      prove stacks.is_empty() or is_match(stacks[0], gels, lamps[lamp], goal)
      outcomes.push(:unmatched(if stacks.is_empty() { :no_match } else { :out_of_stock }))
    }
  }

  prove every at, outcome in outcomes {
    if outcome is not :matched(_) { cannot_match_next(outcomes[..at], gels, stock, lamps, goal) }
  } by {
    no_rival_matches_next(outcomes[..at], choices, matched, gels, stock, lamps, goal)
  }

  Plan { outcomes, left: shelf.stock }
}

// Each lamp that the stock can supply together with those that were taken before it.
fn lamps_to_match(choices: Choices, shelf: Shelf) -> List<Int> {
  claim rises_within(result, 0, choices.size)
  claim every lamp in 0..choices.size { is_taken_or_short(lamp, result, choices, shelf.stock) }

  var matched = List<Int>()
  for lamp in 0..choices.size {
    if shelf.can_supply(choices_for(copy matched + [lamp], choices)) { matched.push(lamp) }
  }

  matched
}

// These lamps' stacks are only borrowed, since a long gel list gives millions of them.
fn choices_for(lamps: [Int], choices: Choices) -> List<[Picks]> {
  claim result == choices_of(lamps, choices)

  lamps.map(lamp => choices[lamp][..])
}

// How fast the runs of stacks grow in `best_affordable`. Any number from 1 up will do, and only
// changes the speed.
const run_growth = 4

// The first of a lamp's stacks that leaves enough for the `later` lamps. One of them is known to.
fn best_affordable(ranked: [Picks], later: [[Picks]], shelf: Shelf) -> Picks {
  claim is_first_affordable(result, ranked, later, shelf.stock)

  stacks = supply.in_stock(ranked, shelf.stock)

  // One search rules out a whole run of stacks. The runs start short, since the very best often
  // will do.
  var low = 0, high = stacks.size
  while high - low > 1 {
    // No stack is passed over unless it has been ruled out.
    invariant every tried in stacks[..low] { is_short(later + [[tried]], shelf.stock) }

    middle = min(run_growth * low + 1, (low + high) / 2)
    if shelf.can_supply(later + [stacks[low..middle]]) { high = middle } else { low = middle }
  }

  best = stacks.get(low) else panic("the stock was found to supply all of these lamps")
  proof first_in_stock_is_first(ranked, later, shelf.stock, low)
  best
}
