// Finds the stacks that bring a lamp nearest a target.
//
// A stack's color depends only on its total shift, so the search finds the fewest sheets for each
// total, and only builds stacks for the totals that it lists.
part proofs/nearest

import big
import ./stack {
  Gel, Picks, is_cut_from, kelvin_through, light_of, shift_of, stack_of, strongest_first,
}
import ./temperature { InRange, Kelvin, to_mireds }

// A stack and its result, which is `miss` mireds warmer than the target.
pub data Candidate { stack: List<Gel>, kelvin: InRange, miss: Int }

// The fewest sheets that reach each total shift.
type Routes = Map<Int, Int>

// A stack that's being built, and the product of its transmissions' units. That's exact, since
// floats can't tell the light of close or very dark stacks apart.
data Pile { picks: Picks, light: big.Integer }

// Equally thick piles, by the shift that each has yet to make.
type Piles = Map<Int, Pile>

// The totals that the search visits.
data Window { low: Int, high: Int }

fn Window.has(self, total: Int) -> Bool { @low <= total <= @high }

// Returns the nearest stack, and then each one that's the nearest with fewer sheets than the one
// before. A gel may be used any number of times. It's empty if no stack's result is in range.
pub fn nearest_stacks(gels: [Gel], lamp: Kelvin, target: InRange) -> List<Candidate> {
  spec needed = to_mireds(target) - to_mireds(lamp)

  // Each candidate is a stack of these gels, and does what it says.
  claim every found in result {
    is_cut_from(found.stack, gels)
      and temperature.shifted(lamp, shift_of(found.stack)) == found.kelvin
      and found.miss == shift_of(found.stack) - needed
  }

  // Whatever stack gives a result in range, some candidate is as near, with no more sheets.
  claim every other: List<Gel> {
    if is_cut_from(other, gels) and kelvin_through(lamp, other) is not none {
      any found in result {
        found.stack.size <= other.size and found.miss.abs() <= (shift_of(other) - needed).abs()
      }
    }
  }

  // Each candidate is nearer and thicker than those after it. So the first is the nearest of all,
  // and none is needless.
  claim every i in 0..result.size {
    every j in i + 1..result.size {
      result[i].miss.abs() < result[j].miss.abs() and result[i].stack.size > result[j].stack.size
    }
  }

  // No stack that's as near as a candidate, and as thick, passes more light.
  claim every found in result {
    every other: List<Gel> {
      if is_cut_from(other, gels)
          and kelvin_through(lamp, other) is not none
          and other.size == found.stack.size
          and (shift_of(other) - needed).abs() == found.miss.abs() {
        light_of(other) <= light_of(found.stack)
      }
    }
  }

  useful = brightest_of_each_shift(gels)
  window = window_for(useful, lamp)
  routes = find_routes(useful, window)
  needed_shift = to_mireds(target) - to_mireds(lamp)
  totals = totals_to_list(routes, lamp, needed_shift)
  proof thinnest_stacks_follow_routes(useful, window, routes)

  var candidates = List<Candidate>()
  for at, total in totals {
    invariant candidates.size == at and every i in 0..at {
      is_best_candidate(candidates[i], useful, routes, lamp, needed_shift, totals[i])
    }

    candidates.push(best_candidate(useful, routes, lamp, needed_shift, total))
  }

  prove every other: List<Gel> {
    if is_cut_from(other, gels) and kelvin_through(lamp, other) is not none {
      can_replace(useful, other)
        and routes.has(shift_of(other))
        and routes[shift_of(other)] <= other.size
    }
  } by {
    has_route(useful, window, routes, other)
  }

  prove every listed in totals {
    every total, fewest in routes {
      if is_in_range(lamp, total)
          and (total - needed_shift).abs() == (listed - needed_shift).abs() {
        fewest >= routes[listed]
      }
    }
  }

  candidates
}

// The nearest total that's in range, and then each one that's the nearest with fewer sheets.
fn totals_to_list(routes: Routes, lamp: Kelvin, needed: Int) -> List<Int> {
  claim every listed in result { routes.has(listed) and is_in_range(lamp, listed) }
  claim is_ever_further_and_thinner(result, routes, needed)
  claim every total, fewest in routes {
    if is_in_range(lamp, total) {
      any listed in result {
        routes[listed] <= fewest and (listed - needed).abs() <= (total - needed).abs()
      }
    }
  }

  var totals = routes.keys().filter(total => temperature.shifted(lamp, total) is not none)
  totals.sort_by(total => ((total - needed).abs(), routes[total]))

  prove every total in totals { routes.has(total) and is_in_range(lamp, total) }
  prove every i in 0..totals.size {
    every j in i..totals.size { ranks_no_lower(totals[i], totals[j], routes, needed) }
  }

  var kept = List<Int>()
  for at, total in totals {
    invariant every listed in kept { routes.has(listed) and is_in_range(lamp, listed) }
    invariant is_ever_further_and_thinner(kept, routes, needed)
    invariant every listed in kept {
      every later in at..totals.size { ranks_no_lower(listed, totals[later], routes, needed) }
    }

    invariant every done in totals[..at] {
      any listed in kept {
        routes[listed] <= routes[done] and (listed - needed).abs() <= (done - needed).abs()
      }
    }

    if kept.last() is some(nearer) and routes[nearer] <= routes[total] { continue }
    kept.push(total)
  }

  kept
}

// Of gels with one shift, only the one that passes the most light is ever worth using.
fn brightest_of_each_shift(gels: [Gel]) -> List<Gel> {
  claim is_cut_from(result, gels) and can_replace(result, gels)

  var by_shift = Map<Int, Gel>()
  for at, gel in gels {
    invariant every shift, kept in by_shift { gels.has(kept) and kept.shift == shift }
    invariant every done in gels[..at] {
      by_shift.has(done.shift) and is_as_good(by_shift[done.shift], done)
    }

    if by_shift.get(gel.shift) is some(kept) and kept.transmission >= gel.transmission { continue }
    by_shift[gel.shift] = gel
  }

  by_shift.values()
}

// Covers every total whose result is in range, and the strongest gel's shift to each side of 0. A
// stack that ends in such a window can always be put in an order that never leaves it.
fn window_for(gels: [Gel], lamp: Kelvin) -> Window {
  claim is_wide_enough(result, gels)
  claim result.low <= 50 - to_mireds(lamp) and 1_000 - to_mireds(lamp) <= result.high

  var strongest = 0
  for gel in gels { strongest = max(strongest, gel.shift.abs()) }
  Window {
    low: min(-strongest, to_mireds(temperature.highest_kelvin) - to_mireds(lamp)),
    high: max(strongest, to_mireds(temperature.lowest_kelvin) - to_mireds(lamp)),
  }
}

// Searches breadth first, so each total is reached with the fewest sheets.
fn find_routes(gels: [Gel], window: Window) -> Routes {
  proved require window.has(0)

  claim leads_back(result, gels) and is_within(result, window)
  claim every from, _ in result { is_explored(result, from, gels, window) }

  var routes = Routes(), frontier: List<Int> = [0], sheets = 0
  routes[0] = 0
  while not frontier.is_empty() {
    invariant sheets >= 0 and leads_back(routes, gels) and is_within(routes, window)
    invariant every total in frontier { routes.has(total) and routes[total] == sheets }
    invariant every total, fewest in routes {
      fewest <= sheets and (frontier.has(total) or is_explored(routes, total, gels, window))
    }

    sheets += 1
    var next = List<Int>()
    for at, from in frontier {
      invariant leads_back(routes, gels) and is_within(routes, window)
      invariant every total in frontier { routes.has(total) and routes[total] == sheets - 1 }
      invariant every total in next { routes.has(total) and routes[total] == sheets }
      invariant every total, fewest in routes {
        fewest <= sheets
          and (frontier[at..].has(total)
            or next.has(total)
            or is_explored(routes, total, gels, window))
      }

      extend_route(edit routes, edit next, from, gels, window)
    }

    frontier = next
  }

  routes
}

// Tries each gel on top of the route to `from`, and adds the totals that are new to `found`.
fn extend_route(
  edit routes: Routes,
  edit found: List<Int>,
  from: Int,
  gels: [Gel],
  window: Window,
) {
  proved require routes.has(from) and leads_back(routes, gels) and is_within(routes, window)
  proved require every _, fewest in routes { fewest <= routes[from] + 1 }

  claim is_within(routes, window)
  claim leads_back(routes, gels) and is_explored(routes, from, gels, window)
  claim every total, _ in old routes {
    if is_explored(old routes, total, gels, window) { is_explored(routes, total, gels, window) }
  }

  claim has_grown(old routes, routes, old found, found, (old routes)[from] + 1)

  sheets = routes[from] + 1
  for at, gel in gels {
    invariant leads_back(routes, gels) and is_explored(routes, from, gels[..at], window)
    invariant has_grown(old routes, routes, old found, found, sheets) and is_within(routes, window)

    total = from + gel.shift
    if window.has(total) and not routes.has(total) {
      routes[total] = sheets
      found.push(total)
    }
  }
}

// The stack for a total, or for the one that's as far on the target's other side, if that's in
// range, takes as few sheets and passes more light.
fn best_candidate(gels: [Gel], routes: Routes, lamp: Kelvin, needed: Int, total: Int) -> Candidate {
  proved require routes.has(total) and leads_back(routes, gels) and is_followed(routes, gels)
  proved require is_in_range(lamp, total)

  claim is_best_candidate(result, gels, routes, lamp, needed, total)

  var best = brightest(gels, routes, total), reached = total
  mirror = 2 * needed - total
  if mirror != total
      and routes.get(mirror) == routes[total]
      and temperature.shifted(lamp, mirror) is not none {
    rival = brightest(gels, routes, mirror)
    if rival.light.compare(best.light) > 0 {
      best = rival
      reached = mirror
    }
  }

  kelvin = temperature.shifted(lamp, reached) else panic("only totals in range were kept")
  Candidate { stack: strongest_first(best.picks, gels), kelvin, miss: reached - needed }
}

// Of the thinnest stacks with this total, the one that passes the most light. It works back from
// the total a sheet at a time, so the long exact products are only made for the stacks in question.
fn brightest(gels: [Gel], routes: Routes, total: Int) -> Pile {
  proved require routes.has(total) and leads_back(routes, gels) and is_followed(routes, gels)

  claim is_pile(result, gels, total, routes[total])
  claim outshines_all(result.light.value(), gels, total, routes[total])

  var piles = Piles(), left = routes[total]
  piles[total] = Pile { picks: [], light: big.Integer.from_int(1) }
  prove every other: List<Gel> {
    if is_alternative(other, gels, total, left) { can_equal(piles, gels, left, light_of(other)) }
  } by {
    prove is_finished_by(other, piles, gels, left, light_of(other))
  }

  while left > 0 {
    invariant left >= 0 and piles.size > 0
    invariant every rest, pile in piles {
      routes.get(rest) == left and is_pile(pile, gels, total - rest, routes[total] - left)
    }

    invariant every other: List<Gel> {
      if is_alternative(other, gels, total, routes[total]) {
        can_equal(piles, gels, left, light_of(other))
      }
    }

    left -= 1
    thicker = add_sheet(piles, gels, routes, left)
    prove every rest, pile in thicker {
      is_pile(pile, gels, total - rest, routes[total] - left)
    } by {
      pile_grows(pile, rest, piles, gels, total, routes[total] - left)
    }

    prove every other: List<Gel> {
      if is_alternative(other, gels, total, routes[total]) {
        can_equal(thicker, gels, left, light_of(other))
      }
    } by {
      can_still_equal(piles, thicker, gels, routes, left, light_of(other))
    }

    piles = thicker
  }

  piles[0]
}

// Puts each gel on each pile, if the rest of the shift can then be made with `left` sheets, and
// keeps the brightest pile for each rest.
fn add_sheet(piles: Piles, gels: [Gel], routes: Routes, left: Int) -> Piles {
  claim every rest, pile in result {
    routes.get(rest) == left and is_on_top(pile, rest, piles, gels)
  }

  claim every from, pile in piles { is_tried(result, from, pile, gels, routes, left) }

  var thicker = Piles()
  for from, pile in piles {
    spec before = thicker
    for at, gel in gels {
      invariant every rest, kept in before {
        thicker.has(rest) and thicker[rest].light.value() >= kept.light.value()
      }

      invariant is_tried(thicker, from, pile, gels[..at], routes, left)

      rest = from - gel.shift
      if routes.get(rest) != left { continue }

      light = pile.light.mul_int(gel.transmission.units)
      if thicker.get(rest) is some(known) and known.light.compare(light) >= 0 { continue }
      thicker[rest] = Pile { picks: pile.picks + [at], light }
    }
  }

  thicker
}
