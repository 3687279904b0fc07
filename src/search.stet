// Finds the stacks that bring a lamp nearest a target.
//
// A stack's color depends only on its total shift, so the search keeps one best way to reach each
// total, and never lists the stacks themselves.
import ./stack { Gel, kelvin_through }
import ./temperature { InRange, Kelvin, to_mireds }

// A stack and its result, which is `miss` mireds warmer than the target.
pub data Match { stack: List<Gel>, kelvin: InRange, miss: Int }

// The best way to reach a total shift. `last` is the position in the gel list of its last sheet.
// `light` is its approximate transmission, which only breaks ties.
data Route { sheets: Int, last: Int, light: F64 }

// The totals that the search visits.
data Window { low: Int, high: Int }

fn Window.has(self, total: Int) -> Bool { @low <= total <= @high }

spec fn shift_of(stack: [Gel]) -> Int { stack.sum(gel => gel.shift) }

spec fn is_cut_from(stack: [Gel], gels: [Gel]) -> Bool {
  every gel in stack { gels.has(gel) }
}

// Returns the nearest stack, and then each one that's the nearest with fewer sheets than the one
// before. A gel may be used any number of times. It's empty if no stack's result is in range.
pub fn nearest_stacks(gels: [Gel], lamp: Kelvin, target: InRange) -> List<Match> {
  spec needed = to_mireds(target) - to_mireds(lamp)

  // Each match is a stack of these gels, and does what it says.
  claim every found in result {
    is_cut_from(found.stack, gels)
      and temperature.shifted(lamp, shift_of(found.stack)) == found.kelvin
      and found.miss == shift_of(found.stack) - needed
  }

  // Whatever stack gives a result in range, some match is as near, with no more sheets.
  claim every other: List<Gel> {
    if is_cut_from(other, gels) and kelvin_through(lamp, other) is not none {
      any found in result {
        found.stack.size <= other.size and found.miss.abs() <= (shift_of(other) - needed).abs()
      }
    }
  }

  // So the first is the nearest of all.
  claim every found in result { result[0].miss.abs() <= found.miss.abs() }

  window = window_for(gels, lamp)
  routes = find_routes(gels, window)
  wanted = to_mireds(target) - to_mireds(lamp)
  var totals = routes.keys().filter(total => temperature.shifted(lamp, total) is not none)

  // Sorts are stable, so the first one breaks the second's ties.
  totals.sort_by(total => -routes[total].light)
  totals.sort_by(total => ((total - wanted).abs(), routes[total].sheets))

  prove every i in 0..totals.size {
    every j in i..totals.size { (totals[i] - wanted).abs() <= (totals[j] - wanted).abs() }
  }

  var matches = List<Match>()
  for at, total in totals {
    invariant every found in matches {
      is_cut_from(found.stack, gels)
        and temperature.shifted(lamp, shift_of(found.stack)) == found.kelvin
        and found.miss == shift_of(found.stack) - wanted
    }

    invariant every found in matches { matches[0].miss.abs() <= found.miss.abs() }
    invariant every found in matches {
      every later in at..totals.size { found.miss.abs() <= (totals[later] - wanted).abs() }
    }

    invariant every done in totals[..at] {
      any found in matches {
        found.stack.size <= routes[done].sheets and found.miss.abs() <= (done - wanted).abs()
      }
    }

    if matches.last() is some(nearer) and nearer.stack.size <= routes[total].sheets { continue }

    kelvin = temperature.shifted(lamp, total) else panic("only totals in range were kept")
    matches.push(Match { stack: stack_for(gels, routes, total), kelvin, miss: total - wanted })
  }

  prove every other: List<Gel> {
    if is_cut_from(other, gels) and kelvin_through(lamp, other) is not none {
      totals.has(shift_of(other)) and routes[shift_of(other)].sheets <= other.size
    }
  } by {
    has_route(gels, window, routes, other)
  }

  matches
}

// Covers every total whose result is in range, and the strongest gel's shift to each side of 0. A
// stack that ends in such a window can always be put in an order that never leaves it.
fn window_for(gels: [Gel], lamp: Kelvin) -> Window {
  claim is_wide_enough(result, gels)
  claim result.low <= 50 - to_mireds(lamp) and 1_000 - to_mireds(lamp) <= result.high

  var strongest = 0
  for gel in gels { strongest = max(strongest, gel.shift.abs()) }
  Window {
    low: min(-strongest, to_mireds(temperature.highest_kelvin) - to_mireds(lamp)),
    high: max(strongest, to_mireds(temperature.lowest_kelvin) - to_mireds(lamp)),
  }
}

// Searches breadth first, so each total is reached with the fewest sheets.
fn find_routes(gels: [Gel], window: Window) -> Map<Int, Route> {
  claim leads_back(result, gels)
  claim every from, _ in result { is_explored(result, from, gels, window) }

  var routes = Map<Int, Route>(), frontier: List<Int> = [0], sheets = 0
  routes[0] = Route { sheets: 0, last: 0, light: 1 }
  while not frontier.is_empty() {
    invariant sheets >= 0 and leads_back(routes, gels)
    invariant every total in frontier { routes.has(total) and routes[total].sheets == sheets }
    invariant every total, route in routes {
      route.sheets <= sheets and (frontier.has(total) or is_explored(routes, total, gels, window))
    }

    sheets += 1
    var next = List<Int>()
    for at, from in frontier {
      invariant leads_back(routes, gels)
      invariant every total in frontier { routes.has(total) and routes[total].sheets == sheets - 1 }
      invariant every total in next { routes.has(total) and routes[total].sheets == sheets }
      invariant every total, route in routes {
        route.sheets <= sheets
          and (frontier[at..].has(total)
            or next.has(total)
            or is_explored(routes, total, gels, window))
      }

      extend_route(edit routes, edit next, from, gels, window)
    }

    frontier = next
  }

  routes
}

// Tries each gel on top of the route to `from`, and adds the totals that are new to `found`.
fn extend_route(
  edit routes: Map<Int, Route>,
  edit found: List<Int>,
  from: Int,
  gels: [Gel],
  window: Window,
) {
  proved require routes.has(from) and leads_back(routes, gels)
  proved require every _, route in routes { route.sheets <= routes[from].sheets + 1 }

  claim leads_back(routes, gels) and is_explored(routes, from, gels, window)
  claim every total, _ in old routes {
    if is_explored(old routes, total, gels, window) { is_explored(routes, total, gels, window) }
  }

  claim has_grown(old routes, routes, old found, found, (old routes)[from].sheets + 1)

  sheets = routes[from].sheets + 1
  light = routes[from].light
  for last, gel in gels {
    invariant leads_back(routes, gels) and is_explored(routes, from, gels[..last], window)
    invariant has_grown(old routes, routes, old found, found, sheets)

    total = from + gel.shift
    if not window.has(total) { continue }

    route = Route { sheets, last, light: light * F64(gel.transmission) }
    if routes.get(total) is some(known) {
      if known.sheets == sheets and known.light < route.light { routes[total] = route }
    } else {
      routes[total] = route
      found.push(total)
    }
  }
}

// Follows a total's route back to 0, and returns its gels, with the strongest first.
fn stack_for(gels: [Gel], routes: Map<Int, Route>, total: Int) -> List<Gel> {
  proved require routes.has(total) and leads_back(routes, gels)

  claim is_cut_from(result, gels) and shift_of(result) == total
  claim result.size == routes[total].sheets

  var stack = List<Gel>(), rest = total
  while rest != 0 {
    invariant routes.has(rest) and stack.size + routes[rest].sheets == routes[total].sheets
    invariant is_cut_from(stack, gels) and shift_of(stack) + rest == total

    gel = gels[routes[rest].last]
    stack.push(gel)
    rest -= gel.shift
  }

  stack.sort_by(gel => -gel.shift.abs())
  stack
}

// The rest is for proofs.

spec fn is_wide_enough(window: Window, gels: [Gel]) -> Bool {
  window.low <= 0 <= window.high and every gel in gels {
    window.low <= -gel.shift.abs() and gel.shift.abs() <= window.high
  }
}

// Taking off a route's last sheet gives a route with one sheet fewer, until the total is 0.
spec fn leads_back(routes: Map<Int, Route>, gels: [Gel]) -> Bool {
  routes.has(0) and routes[0].sheets == 0 and every total, route in routes {
    total == 0
      or (route.sheets > 0
        and 0 <= route.last < gels.size
        and routes.has(total - gels[route.last].shift)
        and routes[total - gels[route.last].shift].sheets == route.sheets - 1)
  }
}

// Each total in the window that's one gel beyond `from` has a route with at most one more sheet.
spec fn is_explored(routes: Map<Int, Route>, from: Int, gels: [Gel], window: Window) -> Bool {
  routes.has(from) and every gel in gels {
    if window.low <= from + gel.shift <= window.high {
      routes.has(from + gel.shift) and routes[from + gel.shift].sheets <= routes[from].sheets + 1
    }
  }
}

// The old routes keep their counts of sheets, and the new ones have `sheets` and are listed.
spec fn has_grown(
  before: Map<Int, Route>,
  after: Map<Int, Route>,
  listed_before: [Int],
  listed: [Int],
  sheets: Int,
) -> Bool {
  (every total, route in before { after.has(total) and after[total].sheets == route.sheets })
    and (every total, route in after {
      before.has(total) or (route.sheets == sheets and listed.has(total))
    })
    and (every total in listed_before { listed.has(total) })
    and (every total in listed {
      listed_before.has(total) or (after.has(total) and after[total].sheets == sheets)
    })
}

// Every stack that ends in the window has a route with no more sheets. It has a gel with the same
// sign as its total, and what's left without that gel ends in the window too.
proof fn has_route(gels: [Gel], window: Window, routes: Map<Int, Route>, stack: [Gel]) {
  require is_wide_enough(window, gels) and leads_back(routes, gels)
  require every from, _ in routes { is_explored(routes, from, gels, window) }
  require is_cut_from(stack, gels) and window.low <= shift_of(stack) <= window.high

  claim routes.has(shift_of(stack)) and routes[shift_of(stack)].sheets <= stack.size

  total = shift_of(stack)
  if stack.find_where(gel => (gel.shift > 0 and total > 0) or (gel.shift < 0 and total < 0))
      is some(at) {
    has_route(gels, window, routes, stack.without(at))
  }
}
