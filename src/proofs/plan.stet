// Why no rival plan matches more lamps, or gives one a better stack.
part of plan

spec fn are_best_choices(choices: Choices, gels: [Gel], lamps: [Kelvin], goal: Goal) -> Bool {
  choices.size == lamps.size
    and every at, stacks in choices { are_best_stacks(stacks, gels, lamps[at], goal) }
}

spec fn rises_within(lamps: [Int], low: Int, high: Int) -> Bool {
  every i, lamp in lamps {
    low <= lamp < high and every j in 0..i { lamps[j] < lamp }
  }
}

spec fn is_taken_or_short(lamp: Int, matched: [Int], choices: Choices, stock: Stock) -> Bool {
  matched.has(lamp)
    or falls_short(choices, matched.filter(earlier => earlier < lamp) + [lamp], stock)
}

spec fn is_first_affordable(
  picks: Picks,
  choices: Choices,
  lamp: Int,
  later: [Int],
  stock: Stock,
) -> Bool {
  0 <= lamp < choices.size and is_enough_for(stock, picks) and any at, listed in choices[lamp] {
    listed == picks
      and every tried in choices[lamp][..at] { leaves_short(tried, choices, later, stock) }
  }
}

proof fn every_choice_falls_short(choices: Choices, others: [Int], lamp: Int, stock: Stock) {
  require 0 <= lamp < choices.size
  require every picks in choices[lamp] { leaves_short(picks, choices, others, stock) }

  claim falls_short(choices, others + [lamp], stock)
}

// The stacks that aren't in stock leave the later lamps short too.
proof fn first_in_stock_is_first(choices: Choices, lamp: Int, later: [Int], stock: Stock, at: Int) {
  require 0 <= lamp < choices.size

  spec stacks = choices[lamp].filter(picks => is_enough_for(stock, picks))

  require 0 <= at < stacks.size
  require every tried in stacks[..at] { leaves_short(tried, choices, later, stock) }

  claim is_first_affordable(stacks[at], choices, lamp, later, stock)
}

spec fn matches_each(
  rival: [Picks],
  matched: [Int],
  gels: [Gel],
  lamps: [Kelvin],
  goal: Goal,
) -> Bool {
  every lamp in matched {
    0 <= lamp < rival.size and lamp < lamps.size and is_match(rival[lamp], gels, lamps[lamp], goal)
  }
}

// No rival with the `earlier` lamps' stacks has a better stack for the next lamp.
spec fn is_unbeaten(
  picks: Picks,
  earlier: [Outcome],
  matched: [Int],
  gels: [Gel],
  stock: Stock,
  lamps: [Kelvin],
  goal: Goal,
) -> Bool {
  earlier.size < lamps.size and every rival: List<Picks> {
    if is_rival(rival, lamps, stock)
        and matches_each(rival, matched, gels, lamps, goal)
        and has_same_stacks(rival, earlier) {
      not beats(rival[earlier.size], picks, gels, lamps[earlier.size], goal)
    }
  }
}

proof fn no_rival_matches_next(
  earlier: [Outcome],
  choices: Choices,
  matched: [Int],
  gels: [Gel],
  stock: Stock,
  lamps: [Kelvin],
  goal: Goal,
) {
  require are_best_choices(choices, gels, lamps, goal) and earlier.size < lamps.size
  require rises_within(matched, 0, lamps.size)
  require every at, outcome in earlier { (outcome is :matched(_)) == matched.has(at) }
  require not matched.has(earlier.size) and is_taken_or_short(earlier.size, matched, choices, stock)

  claim cannot_match_next(earlier, gels, stock, lamps, goal)

  lamp = earlier.size
  to_match = matched.filter(other => other < lamp) + [lamp]
  prove rises_within(to_match, 0, lamps.size)
  prove every rival: List<Picks> {
    if is_rival(rival, lamps, stock)
        and matches_all(rival, earlier, gels, lamps, goal)
        and is_match(rival[lamp], gels, lamps[lamp], goal) {
      supplies(rival, choices, to_match, stock)
    }
  } by {
    prove matches_each(rival, to_match, gels, lamps, goal)
    rival_supplies(rival, to_match, 0, choices, gels, stock, lamps, goal)
  }
}

// A rival supplies any lamps from `low` on that it matches, with no more than its sheets from
// there.
proof fn rival_supplies(
  rival: List<Picks>,
  some_lamps: [Int],
  low: Int,
  choices: Choices,
  gels: [Gel],
  stock: Stock,
  lamps: [Kelvin],
  goal: Goal,
) {
  require are_best_choices(choices, gels, lamps, goal) and is_rival(rival, lamps, stock)
  require 0 <= low <= lamps.size and rises_within(some_lamps, low, lamps.size)
  require matches_each(rival, some_lamps, gels, lamps, goal)

  claim supplies(rival, choices, some_lamps, stock)
  claim every gel in 0..stock.size {
    sheets_used(rival, some_lamps, gel) <= rival[low..].sum(picks => picks.count_of(gel))
  }

  prove every gel in 0..stock.size {
    sheets_used(rival, some_lamps, gel) <= rival[low..].sum(picks => picks.count_of(gel))
  } by {
    some_use_no_more(rival, some_lamps, low, rival.size, gel)
  }
}

proof fn some_use_no_more(rival: [Picks], some_lamps: [Int], low: Int, high: Int, gel: Int) {
  require 0 <= low <= high <= rival.size and rises_within(some_lamps, low, high)

  claim sheets_used(rival, some_lamps, gel) <= rival[low..high].sum(picks => picks.count_of(gel))

  if some_lamps.last() is some(last) {
    some_use_no_more(rival, some_lamps[..some_lamps.size - 1], low, last, gel)
  }
}

proof fn same_stacks_take_as_much(rival: [Picks], earlier: [Outcome], gel: Int) {
  require has_same_stacks(rival, earlier)

  claim sheets_taken(earlier, gel) <= rival[..earlier.size].sum(picks => picks.count_of(gel))

  if earlier.size > 0 {
    same_stacks_take_as_much(rival, earlier[..earlier.size - 1], gel)
  }
}

// A rival's stack has a stand-in among the choices, which the stock that's left can afford. So that
// one wasn't passed over, and comes no sooner than the one that was taken.
proof fn first_affordable_is_unbeaten(
  picks: Picks,
  earlier: [Outcome],
  left: Stock,
  choices: Choices,
  matched: [Int],
  gels: [Gel],
  stock: Stock,
  lamps: [Kelvin],
  goal: Goal,
) {
  require are_best_choices(choices, gels, lamps, goal) and adds_up(earlier, left, stock)
  require rises_within(matched, 0, lamps.size) and matched.has(earlier.size)
  require is_first_affordable(
    picks,
    choices,
    earlier.size,
    matched.filter(later => later > earlier.size),
    left,
  )

  claim is_unbeaten(picks, earlier, matched, gels, stock, lamps, goal)

  lamp = earlier.size
  others = matched.filter(later => later > lamp)
  prove every rival: List<Picks> {
    if is_rival(rival, lamps, stock)
        and matches_each(rival, matched, gels, lamps, goal)
        and has_same_stacks(rival, earlier) {
      not beats(rival[lamp], picks, gels, lamps[lamp], goal)
    }
  } by {
    rival_supplies(rival, others, lamp + 1, choices, gels, stock, lamps, goal)
    if choices[lamp].find_where(
      listed => is_part_of(listed, rival[lamp])
        and not beats(rival[lamp], listed, gels, lamps[lamp], goal)
    ) is some(at) {
      stand_in = choices[lamp][at]
      part_is_affordable(stand_in, rival, earlier, left, choices, others, stock, lamps)

      // Only stacks that leave the others short were passed over.
      prove not leaves_short(stand_in, choices, others, left)
      prove not beats(stand_in, picks, gels, lamps[lamp], goal)
    }
  }
}

proof fn part_is_affordable(
  part: Picks,
  rival: List<Picks>,
  earlier: [Outcome],
  left: Stock,
  choices: Choices,
  others: [Int],
  stock: Stock,
  lamps: [Kelvin],
) {
  require is_rival(rival, lamps, stock)
    and has_same_stacks(rival, earlier)
    and adds_up(earlier, left, stock)
  require earlier.size < rival.size and is_part_of(part, rival[earlier.size])
  require supplies(rival, choices, others, stock)
  require every gel in 0..stock.size {
    sheets_used(rival, others, gel) <= rival[earlier.size + 1..].sum(picks => picks.count_of(gel))
  }

  claim supplies_beside(part, rival, choices, others, left)

  prove every gel, sheets in left {
    if sheets is some(rest) { part.count_of(gel) + sheets_used(rival, others, gel) <= rest }
  } by {
    same_stacks_take_as_much(rival, earlier, gel)
  }
}
