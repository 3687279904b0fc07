// Finds the stacks that bring a lamp nearest a target.
//
// A stack's color depends only on its total shift, so the search keeps one best way to reach each
// total, and never lists the stacks themselves.
import ./stack { Gel }
import ./temperature { InRange, Kelvin, to_mireds }

// A stack and its result, which is `miss` mireds warmer than the target.
pub data Match { stack: List<Gel>, kelvin: InRange, miss: Int }

// The best way to reach a total shift. `last` is the position in the gel list of its last sheet.
// `light` is its approximate transmission, which only breaks ties.
data Route { sheets: Int, last: Int, light: F64 }

// The totals that the search visits.
data Window { low: Int, high: Int }

fn Window.has(self, total: Int) -> Bool { @low <= total <= @high }

// Returns the nearest stack, and then each one that's the nearest with fewer sheets than the one
// before. A gel may be used any number of times. It's empty if no stack's result is in range.
pub fn nearest_stacks(gels: [Gel], lamp: Kelvin, target: InRange) -> List<Match> {
  routes = find_routes(gels, window_for(gels, lamp))
  wanted = to_mireds(target) - to_mireds(lamp)
  var totals = routes.keys().filter(total => temperature.shifted(lamp, total) is not none)
  totals.sort_by(total => ((total - wanted).abs(), routes[total].sheets, -routes[total].light))

  var matches = List<Match>()
  for total in totals {
    if matches.last() is some(nearer) and nearer.stack.size <= routes[total].sheets { continue }

    kelvin = temperature.shifted(lamp, total) else panic("only totals in range were kept")
    matches.push(Match { stack: stack_for(gels, routes, total), kelvin, miss: total - wanted })
  }

  matches
}

// Covers every total whose result is in range, and the strongest gel's shift to each side of 0. A
// stack that ends in such a window can always be put in an order that never leaves it.
fn window_for(gels: [Gel], lamp: Kelvin) -> Window {
  var strongest = 0
  for gel in gels { strongest = max(strongest, gel.shift.abs()) }
  Window {
    low: min(-strongest, to_mireds(temperature.highest_kelvin) - to_mireds(lamp)),
    high: max(strongest, to_mireds(temperature.lowest_kelvin) - to_mireds(lamp)),
  }
}

// Searches breadth first, so each total is reached with the fewest sheets.
fn find_routes(gels: [Gel], window: Window) -> Map<Int, Route> {
  var routes = Map<Int, Route>(), frontier: List<Int> = [0], sheets = 0
  routes[0] = Route { sheets: 0, last: 0, light: 1 }
  while not frontier.is_empty() {
    sheets += 1
    var next = List<Int>()
    for from in frontier {
      light = routes[from].light
      for last, gel in gels {
        total = from + gel.shift
        if not window.has(total) { continue }

        route = Route { sheets, last, light: light * F64(gel.transmission) }
        if routes.get(total) is some(known) {
          if known.sheets == sheets and known.light < route.light { routes[total] = route }
        } else {
          routes[total] = route
          next.push(total)
        }
      }
    }

    frontier = next
  }

  routes
}

// Follows a total's route back to 0, and returns its gels in the order of the gel list.
fn stack_for(gels: [Gel], routes: Map<Int, Route>, total: Int) -> List<Gel> {
  var positions = List<Int>(), rest = total
  while rest != 0 {
    last = routes[rest].last
    positions.push(last)
    rest -= gels[last].shift
  }

  positions.sort()
  positions.map(at => gels[at])
}
