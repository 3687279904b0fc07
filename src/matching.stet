// Which stacks match one lamp of a plan, and which of them are better.
import big
import ./stack { Gel, all_light }
import ./stock { Picks }
import ./temperature { InRange, Kelvin, to_mireds }

pub const most_sheets = 4

pub type Tolerance = Int where 0 <= it <= 50
pub type Thickness = Int where 0 <= it <= most_sheets

// A stack may miss the target by `within` mireds, and have up to `sheets` sheets.
pub data Goal { target: InRange, within: Tolerance, sheets: Thickness }

// The stacks that match a lamp, best first. It leaves out those that would match without one of
// their sheets, since the thinner stack is better and takes less from the stock.
pub fn best_stacks(gels: [Gel], lamp: Kelvin, goal: Goal) -> List<Picks> {
  var ranked = stacks_on_top_of([], gels, lamp, goal).map(picks => rank(picks, gels, lamp, goal))
  ranked.sort_with(is_better)
  ranked.map(each => each.picks)
}

// Adds sheets in the order of the list, so that each stack is built just once.
fn stacks_on_top_of(base: Picks, gels: [Gel], lamp: Kelvin, goal: Goal) -> List<Picks> {
  var found = List<Picks>()
  if matches(base, gels, lamp, goal) and not has_spare_sheet(base, gels, lamp, goal) {
    found.push(base)
  }

  if base.size < goal.sheets {
    for at in (base.last() else 0)..gels.size {
      found.append(stacks_on_top_of(copy base + [at], gels, lamp, goal))
    }
  }

  found
}

fn matches(picks: [Int], gels: [Gel], lamp: Kelvin, goal: Goal) -> Bool {
  shift = picks.sum(at => gels[at].shift)
  miss(lamp, shift, goal.target).abs() <= goal.within
    and temperature.shifted(lamp, shift) is not none
    and picks.all(at => gels[at].transmission > 0)
}

fn has_spare_sheet(picks: [Int], gels: [Gel], lamp: Kelvin, goal: Goal) -> Bool {
  for spare in 0..picks.size {
    if matches(picks[..spare] + picks[spare + 1..], gels, lamp, goal) { return true }
  }

  false
}

// How many mireds warmer than the target a shift leaves a lamp.
pub fn miss(lamp: Kelvin, shift: Int, target: InRange) -> Int {
  to_mireds(lamp) + shift - to_mireds(target)
}

// A stack, with what it's ranked by. The light is exact, since floats would break true ties.
data Ranked { picks: Picks, light: big.Integer, distance: Int }

fn rank(picks: Picks, gels: [Gel], lamp: Kelvin, goal: Goal) -> Ranked {
  // Clear sheets make every stack equally thick, which puts their light in the same units.
  var light = big.Integer.from_int(all_light).pow(most_sheets - picks.size)
  for at in picks { light = light.mul_int(gels[at].transmission.units) }

  shift = picks.sum(at => gels[at].shift)
  Ranked { picks, light, distance: miss(lamp, shift, goal.target).abs() }
}

// Picks are in the list's order. So of two stacks that are equally thick, the one whose picks sort
// first has more sheets of the earliest gel on which they differ.
fn is_better(a: Ranked, b: Ranked) -> Bool {
  brighter = a.light.compare(b.light)
  if brighter != 0 { return brighter > 0 }

  (a.picks.size, a.distance, a.picks[..]) < (b.picks.size, b.distance, b.picks[..])
}
