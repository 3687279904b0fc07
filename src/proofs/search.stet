// What the search's invariants mean, and its lemmas.
part of search

spec fn stack_of(pile: Pile, gels: [Gel]) -> [Gel] {
  pile.picks.map(at => gels.get(at) else Gel { name: "", shift: 0, transmission: 0 })
}

spec fn is_pile(pile: Pile, gels: [Gel], shift: Int, sheets: Int) -> Bool {
  (every at in pile.picks { 0 <= at < gels.size })
    and pile.picks.size == sheets
    and shift_of(stack_of(pile, gels)) == shift
}

// The pile is one of `piles` with one more gel.
spec fn is_on_top(pile: Pile, rest: Int, piles: Piles, gels: [Gel]) -> Bool {
  pile.picks.last() is some(at)
    and 0 <= at < gels.size
    and piles.get(rest + gels[at].shift) is some(under)
    and pile.picks == under.picks + [at]
    and pile.light.value() == under.light.value() * gels[at].transmission.units
}

// For each gel that may go on the pile, `thicker` has a pile that's as bright as that would be.
spec fn is_tried(
  thicker: Piles,
  from: Int,
  pile: Pile,
  gels: [Gel],
  routes: Routes,
  left: Int,
) -> Bool {
  every gel in gels {
    if routes.get(from - gel.shift) == left {
      thicker.has(from - gel.shift)
        and thicker[from - gel.shift].light.value() >= pile.light.value() * gel.transmission.units
    }
  }
}

spec fn is_as_good(gel: Gel, other: Gel) -> Bool {
  gel.shift == other.shift and gel.transmission.units >= other.transmission.units
}

spec fn can_replace(gels: [Gel], stack: [Gel]) -> Bool {
  every other in stack {
    any gel in gels { is_as_good(gel, other) }
  }
}

spec fn is_wide_enough(window: Window, gels: [Gel]) -> Bool {
  window.low <= 0 <= window.high and every gel in gels {
    window.low <= -gel.shift.abs() and gel.shift.abs() <= window.high
  }
}

// Taking some gel off a route gives a route with one sheet fewer, until the total is 0.
spec fn leads_back(routes: Routes, gels: [Gel]) -> Bool {
  routes.has(0) and routes[0] == 0 and every total, fewest in routes {
    total == 0 or (fewest > 0 and any gel in gels { routes.get(total - gel.shift) == fewest - 1 })
  }
}

// Each total in the window that's one gel beyond `from` has a route with at most one more sheet.
spec fn is_explored(routes: Routes, from: Int, gels: [Gel], window: Window) -> Bool {
  routes.has(from) and every gel in gels {
    if window.low <= from + gel.shift <= window.high {
      routes.has(from + gel.shift) and routes[from + gel.shift] <= routes[from] + 1
    }
  }
}

// The old routes keep their counts of sheets, and the new ones have `sheets` and are listed.
spec fn has_grown(
  before: Routes,
  after: Routes,
  listed_before: [Int],
  listed: [Int],
  sheets: Int,
) -> Bool {
  (every total, fewest in before { after.has(total) and after[total] == fewest })
    and (every total, fewest in after {
      before.has(total) or (fewest == sheets and listed.has(total))
    })
    and (every total in listed_before { listed.has(total) })
    and (every total in listed {
      listed_before.has(total) or (after.has(total) and after[total] == sheets)
    })
}

// Every stack that ends in the window has a route with no more sheets. It has a gel with the same
// sign as its total, and what's left without that gel ends in the window too.
proof fn has_route(gels: [Gel], window: Window, routes: Routes, stack: [Gel]) {
  require is_wide_enough(window, gels) and leads_back(routes, gels)
  require every from, _ in routes { is_explored(routes, from, gels, window) }
  require can_replace(gels, stack) and window.low <= shift_of(stack) <= window.high

  claim routes.has(shift_of(stack)) and routes[shift_of(stack)] <= stack.size

  total = shift_of(stack)
  if stack.find_where(gel => (gel.shift > 0 and total > 0) or (gel.shift < 0 and total < 0))
      is some(at) {
    has_route(gels, window, routes, stack.without(at))
  }
}
