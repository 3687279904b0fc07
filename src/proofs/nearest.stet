// What the search's invariants mean, and its lemmas.
part of nearest

spec fn is_in_range(lamp: Kelvin, total: Int) -> Bool {
  Int.min_value() <= total <= Int.max_value() and temperature.shifted(lamp, total) is not none
}

spec fn ranks_no_lower(a: Int, b: Int, routes: Routes, needed: Int) -> Bool {
  routes.has(a)
    and routes.has(b)
    and ((a - needed).abs() < (b - needed).abs()
      or ((a - needed).abs() == (b - needed).abs() and routes[a] <= routes[b]))
}

spec fn is_ever_further_and_thinner(totals: [Int], routes: Routes, needed: Int) -> Bool {
  every i in 0..totals.size {
    every j in i + 1..totals.size {
      (totals[i] - needed).abs() < (totals[j] - needed).abs()
        and (routes.get(totals[i]) else 0) > (routes.get(totals[j]) else 0)
    }
  }
}

// The candidate is true to itself, and is the brightest that's as near and as thin as `total`.
spec fn is_best_candidate(
  found: Candidate,
  gels: [Gel],
  routes: Routes,
  lamp: Kelvin,
  needed: Int,
  total: Int,
) -> Bool {
  is_cut_from(found.stack, gels)
    and routes.get(total) == found.stack.size
    and is_in_range(lamp, shift_of(found.stack))
    and temperature.shifted(lamp, shift_of(found.stack)) == found.kelvin
    and found.miss == shift_of(found.stack) - needed
    and found.miss.abs() == (total - needed).abs()
    and every tied, fewest in routes {
      if is_in_range(lamp, tied)
          and (tied - needed).abs() == found.miss.abs()
          and fewest == found.stack.size {
        outshines_all(light_of(found.stack), gels, tied, fewest)
      }
    }
}

spec fn is_alternative(other: [Gel], gels: [Gel], total: Int, sheets: Int) -> Bool {
  can_replace(gels, other) and shift_of(other) == total and other.size == sheets
}

spec fn outshines_all(light: Int, gels: [Gel], total: Int, sheets: Int) -> Bool {
  every other: List<Gel> {
    if is_alternative(other, gels, total, sheets) { light_of(other) <= light }
  }
}

// Some pile can be finished with `left` more sheets, and then pass at least this much light.
spec fn can_equal(piles: Piles, gels: [Gel], left: Int, light: Int) -> Bool {
  any rest: List<Gel> { is_finished_by(rest, piles, gels, left, light) }
}

spec fn is_finished_by(rest: [Gel], piles: Piles, gels: [Gel], left: Int, light: Int) -> Bool {
  can_replace(gels, rest)
    and rest.size == left
    and piles.has(shift_of(rest))
    and light <= piles[shift_of(rest)].light.value() * light_of(rest)
}

// A stack that's the thinnest for its total has a sheet without which it still is.
spec fn is_followed(routes: Routes, gels: [Gel]) -> Bool {
  every sheets: List<Gel> {
    if can_replace(gels, sheets)
        and routes.get(shift_of(sheets)) == sheets.size
        and sheets.size > 0 {
      any gel in sheets { routes.get(shift_of(sheets) - gel.shift) == sheets.size - 1 }
    }
  }
}

spec fn is_within(routes: Routes, window: Window) -> Bool {
  every total, _ in routes { window.low <= total <= window.high }
}

spec fn is_pile(pile: Pile, gels: [Gel], shift: Int, sheets: Int) -> Bool {
  (every at in pile.picks { 0 <= at < gels.size })
    and pile.picks.size == sheets
    and shift_of(stack_of(pile.picks, gels)) == shift
    and pile.light.value() == light_of(stack_of(pile.picks, gels))
}

// The pile is one of `piles` with one more gel.
spec fn is_on_top(pile: Pile, rest: Int, piles: Piles, gels: [Gel]) -> Bool {
  pile.picks.last() is some(at)
    and 0 <= at < gels.size
    and piles.get(rest + gels[at].shift) is some(under)
    and pile.picks == under.picks + [at]
    and pile.light.value() == under.light.value() * gels[at].transmission.units
}

// For each gel that may go on the pile, `thicker` has a pile that's as bright as that would be.
spec fn is_tried(
  thicker: Piles,
  from: Int,
  pile: Pile,
  gels: [Gel],
  routes: Routes,
  left: Int,
) -> Bool {
  every gel in gels {
    if routes.get(from - gel.shift) == left {
      thicker.has(from - gel.shift)
        and thicker[from - gel.shift].light.value() >= pile.light.value() * gel.transmission.units
    }
  }
}

spec fn is_as_good(gel: Gel, other: Gel) -> Bool {
  gel.shift == other.shift and gel.transmission.units >= other.transmission.units
}

spec fn can_replace(gels: [Gel], stack: [Gel]) -> Bool {
  every other in stack {
    any gel in gels { is_as_good(gel, other) }
  }
}

spec fn is_wide_enough(window: Window, gels: [Gel]) -> Bool {
  window.low <= 0 <= window.high and every gel in gels {
    window.low <= -gel.shift.abs() and gel.shift.abs() <= window.high
  }
}

// Taking some gel off a route gives a route with one sheet fewer, until the total is 0.
spec fn leads_back(routes: Routes, gels: [Gel]) -> Bool {
  routes.has(0) and routes[0] == 0 and every total, fewest in routes {
    total == 0 or (fewest > 0 and any gel in gels { routes.get(total - gel.shift) == fewest - 1 })
  }
}

// Each total in the window that's one gel beyond `from` has a route with at most one more sheet.
spec fn is_explored(routes: Routes, from: Int, gels: [Gel], window: Window) -> Bool {
  routes.has(from) and every gel in gels {
    if window.low <= from + gel.shift <= window.high {
      routes.has(from + gel.shift) and routes[from + gel.shift] <= routes[from] + 1
    }
  }
}

// The old routes keep their counts of sheets, and the new ones have `sheets` and are listed.
spec fn has_grown(
  before: Routes,
  after: Routes,
  listed_before: [Int],
  listed: [Int],
  sheets: Int,
) -> Bool {
  (every total, fewest in before { after.has(total) and after[total] == fewest })
    and (every total, fewest in after {
      before.has(total) or (fewest == sheets and listed.has(total))
    })
    and (every total in listed_before { listed.has(total) })
    and (every total in listed {
      listed_before.has(total) or (after.has(total) and after[total] == sheets)
    })
}

// Every stack that ends in the window has a route with no more sheets. It has a gel with the same
// sign as its total, and what's left without that gel ends in the window too.
proof fn has_route(gels: [Gel], window: Window, routes: Routes, stack: [Gel]) {
  require is_wide_enough(window, gels) and leads_back(routes, gels)
  require every from, _ in routes { is_explored(routes, from, gels, window) }
  require can_replace(gels, stack) and window.low <= shift_of(stack) <= window.high

  claim routes.has(shift_of(stack)) and routes[shift_of(stack)] <= stack.size

  total = shift_of(stack)
  if stack.find_where(gel => (gel.shift > 0 and total > 0) or (gel.shift < 0 and total < 0))
      is some(at) {
    has_route(gels, window, routes, stack.without(at))
  }
}

proof fn thinnest_stacks_follow_routes(gels: [Gel], window: Window, routes: Routes) {
  require is_wide_enough(window, gels) and leads_back(routes, gels) and is_within(routes, window)
  require every from, _ in routes { is_explored(routes, from, gels, window) }

  claim is_followed(routes, gels)

  prove every sheets: List<Gel> {
    if can_replace(gels, sheets)
        and routes.get(shift_of(sheets)) == sheets.size
        and sheets.size > 0 {
      any gel in sheets { routes.get(shift_of(sheets) - gel.shift) == sheets.size - 1 }
    }
  } by {
    has_last_sheet(gels, window, routes, sheets)
  }
}

proof fn has_last_sheet(gels: [Gel], window: Window, routes: Routes, sheets: [Gel]) {
  require is_wide_enough(window, gels) and leads_back(routes, gels) and is_within(routes, window)
  require every from, _ in routes { is_explored(routes, from, gels, window) }
  require can_replace(gels, sheets)
    and routes.get(shift_of(sheets)) == sheets.size
    and sheets.size > 0

  claim any gel in sheets { routes.get(shift_of(sheets) - gel.shift) == sheets.size - 1 }

  total = shift_of(sheets)
  if sheets.find_where(gel => (gel.shift > 0 and total > 0) or (gel.shift < 0 and total < 0))
      is some(at) {
    has_route(gels, window, routes, sheets.without(at))
    prove routes.get(total - sheets[at].shift) == sheets.size - 1
  }
}

proof fn pile_grows(pile: Pile, rest: Int, piles: Piles, gels: [Gel], total: Int, sheets: Int) {
  require every from, under in piles { is_pile(under, gels, total - from, sheets - 1) }
  require is_on_top(pile, rest, piles, gels)

  claim is_pile(pile, gels, total - rest, sheets)

  gel = gels[pile.picks[pile.picks.size - 1]]
  under = stack_of(piles[rest + gel.shift].picks, gels)
  prove stack_of(pile.picks, gels) == under + [gel]
}

proof fn can_still_equal(
  piles: Piles,
  thicker: Piles,
  gels: [Gel],
  routes: Routes,
  left: Int,
  light: Int,
) {
  require is_followed(routes, gels) and left >= 0 and can_equal(piles, gels, left + 1, light)
  require every from, pile in piles {
    routes.get(from) == left + 1
      and pile.light.value() >= 0
      and is_tried(thicker, from, pile, gels, routes, left)
  }

  claim can_equal(thicker, gels, left, light)

  prove every rest: List<Gel> {
    if is_finished_by(rest, piles, gels, left + 1, light) { can_equal(thicker, gels, left, light) }
  } by {
    from = shift_of(rest)
    if rest.find_where(gel => routes.get(from - gel.shift) == left) is some(at)
        and gels.first_where(gel => is_as_good(gel, rest[at])) is some(choice) {
      stack.light_without(rest, at)
      (under, on_top) = (piles[from].light.value(), thicker[from - choice.shift].light.value())
      prove under * rest[at].transmission.units <= on_top
      mul_monotonic(under * rest[at].transmission.units, on_top, light_of(rest.without(at)))

      // With that sheet moved to the pile, the others still finish it.
      prove is_finished_by(rest.without(at), thicker, gels, left, light)
    }
  }
}
