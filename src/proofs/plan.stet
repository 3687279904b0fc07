// Why no rival plan matches more lamps, or gives one a better stack.
part of plan

spec fn are_best_choices(choices: Choices, gels: [Gel], lamps: [Kelvin], goal: Goal) -> Bool {
  choices.size == lamps.size
    and every at, stacks in choices { are_best_stacks(stacks, gels, lamps[at], goal) }
}

spec fn rises_within(lamps: [Int], low: Int, high: Int) -> Bool {
  every i, lamp in lamps {
    low <= lamp < high and every j in 0..i { lamps[j] < lamp }
  }
}

spec fn choices_of(lamps: [Int], choices: Choices) -> [[Picks]] {
  lamps.map(lamp => choices.get(lamp) else [])
}

spec fn is_taken_or_short(lamp: Int, matched: [Int], choices: Choices, stock: Stock) -> Bool {
  matched.has(lamp)
    or is_short(choices_of(matched.filter(earlier => earlier < lamp) + [lamp], choices), stock)
}

// The stack is in stock, and with any that's ranked above it, the stock is short for the `later`
// lamps.
spec fn is_first_affordable(picks: Picks, ranked: [Picks], later: [[Picks]], stock: Stock) -> Bool {
  is_enough_for(stock, picks) and any at, listed in ranked {
    listed == picks and every tried in ranked[..at] { is_short(later + [[tried]], stock) }
  }
}

// The stock is short too with a stack that it doesn't have.
proof fn first_in_stock_is_first(ranked: [Picks], later: [[Picks]], stock: Stock, at: Int) {
  spec stacks = ranked.filter(picks => is_enough_for(stock, picks))

  require 0 <= at < stacks.size
  require every tried in stacks[..at] { is_short(later + [[tried]], stock) }

  claim is_first_affordable(stacks[at], ranked, later, stock)

  prove every tried in ranked {
    if not is_enough_for(stock, tried) { is_short(later + [[tried]], stock) }
  }
}

spec fn matches_each(
  rival: [Picks],
  matched: [Int],
  gels: [Gel],
  lamps: [Kelvin],
  goal: Goal,
) -> Bool {
  every lamp in matched {
    0 <= lamp < rival.size and lamp < lamps.size and is_match(rival[lamp], gels, lamps[lamp], goal)
  }
}

// No rival with the `earlier` lamps' stacks has a better stack for the next lamp.
spec fn is_unbeaten(
  picks: Picks,
  earlier: [Outcome],
  matched: [Int],
  gels: [Gel],
  stock: Stock,
  lamps: [Kelvin],
  goal: Goal,
) -> Bool {
  earlier.size < lamps.size and every rival: List<Picks> {
    if is_rival(rival, lamps, stock)
        and matches_each(rival, matched, gels, lamps, goal)
        and has_same_stacks(rival, earlier) {
      not beats(rival[earlier.size], picks, gels, lamps[earlier.size], goal)
    }
  }
}

proof fn no_rival_matches_next(
  earlier: [Outcome],
  choices: Choices,
  matched: [Int],
  gels: [Gel],
  stock: Stock,
  lamps: [Kelvin],
  goal: Goal,
) {
  require are_best_choices(choices, gels, lamps, goal) and earlier.size < lamps.size
  require rises_within(matched, 0, lamps.size) and gels.size <= Size.max_items()
  require every at, outcome in earlier { (outcome is :matched(_)) == matched.has(at) }
  require not matched.has(earlier.size) and is_taken_or_short(earlier.size, matched, choices, stock)

  claim cannot_match_next(earlier, gels, stock, lamps, goal)

  lamp = earlier.size
  to_match = matched.filter(other => other < lamp) + [lamp]
  prove every rival: List<Picks> {
    if is_rival(rival, lamps, stock)
        and matches_all(rival, earlier, gels, lamps, goal)
        and is_match(rival[lamp], gels, lamps[lamp], goal) {
      not is_short(choices_of(to_match, choices), stock)
    }
  } by {
    rival_supplies(rival, to_match, 0, choices, gels, stock, lamps, goal)
  }
}

// One of a lamp's choices that's part of the rival's stack for it.
spec fn part_for(lamp: Int, rival: [Picks], choices: Choices) -> Picks {
  (choices.get(lamp) else []).first_where(picks => is_part_of(picks, rival.get(lamp) else []))
    else []
}

spec fn parts_for(lamps: [Int], rival: [Picks], choices: Choices) -> [Picks] {
  lamps.map(lamp => part_for(lamp, rival, choices))
}

// Parts of a rival's stacks supply any lamps from `low` on that it matches, with no more than its
// sheets from there.
proof fn rival_supplies(
  rival: List<Picks>,
  some_lamps: [Int],
  low: Int,
  choices: Choices,
  gels: [Gel],
  stock: Stock,
  lamps: [Kelvin],
  goal: Goal,
) {
  require are_best_choices(choices, gels, lamps, goal) and is_rival(rival, lamps, stock)
  require 0 <= low <= lamps.size and rises_within(some_lamps, low, lamps.size)
  require matches_each(rival, some_lamps, gels, lamps, goal) and gels.size <= Size.max_items()

  claim is_supply(parts_for(some_lamps, rival, choices), choices_of(some_lamps, choices), stock)
  claim every gel in 0..stock.size {
    sheets_in(parts_for(some_lamps, rival, choices), gel)
      <= rival[low..].sum(picks => picks.count_of(gel))
  }

  prove every gel in 0..stock.size {
    sheets_in(parts_for(some_lamps, rival, choices), gel)
      <= rival[low..].sum(picks => picks.count_of(gel))
  } by {
    some_use_no_more(rival, some_lamps, choices, low, rival.size, gel)
  }
}

proof fn some_use_no_more(
  rival: [Picks],
  some_lamps: [Int],
  choices: Choices,
  low: Int,
  high: Int,
  gel: Int,
) {
  require 0 <= low <= high <= rival.size and rises_within(some_lamps, low, high)

  claim sheets_in(parts_for(some_lamps, rival, choices), gel)
    <= rival[low..high].sum(picks => picks.count_of(gel))

  if some_lamps.last() is some(last) {
    some_use_no_more(rival, some_lamps[..some_lamps.size - 1], choices, low, last, gel)
  }
}

proof fn same_stacks_take_as_much(rival: [Picks], earlier: [Outcome], gel: Int) {
  require has_same_stacks(rival, earlier)

  claim sheets_taken(earlier, gel) <= rival[..earlier.size].sum(picks => picks.count_of(gel))

  if earlier.size > 0 {
    same_stacks_take_as_much(rival, earlier[..earlier.size - 1], gel)
  }
}

// A rival's stack has a stand-in among the choices, which the stock that's left can afford. So that
// one wasn't passed over, and comes no sooner than the one that was taken.
proof fn first_affordable_is_unbeaten(
  picks: Picks,
  earlier: [Outcome],
  left: Stock,
  choices: Choices,
  matched: [Int],
  gels: [Gel],
  stock: Stock,
  lamps: [Kelvin],
  goal: Goal,
) {
  require are_best_choices(choices, gels, lamps, goal) and adds_up(earlier, left, stock)
  require rises_within(matched, 0, lamps.size) and matched.has(earlier.size)
  require gels.size <= Size.max_items()
  require is_first_affordable(
    picks,
    choices[earlier.size],
    choices_of(matched.filter(later => later > earlier.size), choices),
    left,
  )

  claim is_unbeaten(picks, earlier, matched, gels, stock, lamps, goal)

  lamp = earlier.size
  others = matched.filter(later => later > lamp)
  prove rises_within(others, lamp + 1, lamps.size)
  prove every rival: List<Picks> {
    if is_rival(rival, lamps, stock)
        and matches_each(rival, matched, gels, lamps, goal)
        and has_same_stacks(rival, earlier) {
      not beats(rival[lamp], picks, gels, lamps[lamp], goal)
    }
  } by {
    rival_supplies(rival, others, lamp + 1, choices, gels, stock, lamps, goal)
    if choices[lamp].find_where(
      listed => is_part_of(listed, rival[lamp])
        and not beats(rival[lamp], listed, gels, lamps[lamp], goal)
    ) is some(at) {
      stand_in = choices[lamp][at]
      parts = parts_for(others, rival, choices)
      part_is_affordable(
        stand_in,
        parts,
        choices_of(others, choices),
        rival,
        earlier,
        left,
        stock,
        lamps,
      )

      // Only stacks that leave the others short were passed over.
      prove not is_short(choices_of(others, choices) + [[stand_in]], left)
      prove not beats(stand_in, picks, gels, lamps[lamp], goal)
    }
  }
}

// What's left has this part of the rival's next stack, beside the `parts` for the `later` lamps.
proof fn part_is_affordable(
  part: Picks,
  parts: [Picks],
  later: [[Picks]],
  rival: List<Picks>,
  earlier: [Outcome],
  left: Stock,
  stock: Stock,
  lamps: [Kelvin],
) {
  require is_rival(rival, lamps, stock)
    and has_same_stacks(rival, earlier)
    and adds_up(earlier, left, stock)
  require earlier.size < rival.size and is_part_of(part, rival[earlier.size])
  require is_supply(parts, later, stock)
  require every gel in 0..stock.size {
    sheets_in(parts, gel) <= rival[earlier.size + 1..].sum(picks => picks.count_of(gel))
  }

  claim not is_short(later + [[part]], left)

  prove every gel, sheets in left {
    if sheets is some(rest) { sheets_in(parts + [part], gel) <= rest }
  } by {
    same_stacks_take_as_much(rival, earlier, gel)
  }

  taken = Taken { stacks: parts + [part] }
  prove is_supply(taken.stacks, later + [[part]], left)
}
