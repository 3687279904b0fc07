// Which stacks match one lamp of a plan, and which of them are better.
part proofs/matching

import big
import ./stack { Gel, Picks, all_light, light_of, shift_of, stack_of }
import ./stock { is_part_of }
import ./temperature { InRange, Kelvin, to_mireds }

pub const most_sheets = 4

pub type Tolerance = Int where 0 <= it <= 50
pub type Thickness = Int where 0 <= it <= most_sheets

// A stack may miss the target by `within` mireds, and have up to `sheets` sheets.
pub data Goal { target: InRange, within: Tolerance, sheets: Thickness }

spec fn distance_of(picks: [Int], gels: [Gel], lamp: Kelvin, goal: Goal) -> Int {
  (shift_of(stack_of(picks, gels)) - (to_mireds(goal.target) - to_mireds(lamp))).abs()
}

// The share of the light that a stack of up to four sheets passes, in units of 10^-72.
spec fn brightness_of(picks: [Int], gels: [Gel]) -> Int {
  light_of(stack_of(picks, gels)) * big.power(all_light, 4 - picks.size)
}

// A stack's order changes nothing, so each is written in just one way.
pub spec fn is_match(picks: [Int], gels: [Gel], lamp: Kelvin, goal: Goal) -> Bool {
  is_in_list_order(picks, gels)
    and picks.size <= goal.sheets
    and distance_of(picks, gels, lamp, goal) <= goal.within
    and temperature.shifted(lamp, shift_of(stack_of(picks, gels))) is not none
    and every gel in stack_of(picks, gels) { gel.transmission > 0 }
}

spec fn is_in_list_order(picks: [Int], gels: [Gel]) -> Bool {
  every i, at in picks {
    0 <= at < gels.size and every j in 0..i { picks[j] <= at }
  }
}

// More light, then fewer sheets, then the smaller miss, then the gels that are listed first.
pub spec fn beats(a: [Int], b: [Int], gels: [Gel], lamp: Kelvin, goal: Goal) -> Bool {
  if brightness_of(a, gels) != brightness_of(b, gels) {
    brightness_of(a, gels) > brightness_of(b, gels)
  } else if a.size != b.size {
    a.size < b.size
  } else if distance_of(a, gels, lamp, goal) != distance_of(b, gels, lamp, goal) {
    distance_of(a, gels, lamp, goal) < distance_of(b, gels, lamp, goal)
  } else {
    a < b
  }
}

// Each stack matches, none beats an earlier one, and every match has a part among them that it
// doesn't beat.
pub spec fn are_best_stacks(stacks: [Picks], gels: [Gel], lamp: Kelvin, goal: Goal) -> Bool {
  (every picks in stacks { is_match(picks, gels, lamp, goal) })
    and (every i in 0..stacks.size {
      every j in 0..i { not beats(stacks[i], stacks[j], gels, lamp, goal) }
    })
    and every other: Picks {
      if is_match(other, gels, lamp, goal) { has_stand_in(stacks, other, gels, lamp, goal) }
    }
}

pub spec fn has_stand_in(
  stacks: [Picks],
  other: [Int],
  gels: [Gel],
  lamp: Kelvin,
  goal: Goal,
) -> Bool {
  any picks in stacks {
    is_part_of(picks, other) and not beats(other, picks, gels, lamp, goal)
  }
}

// The stacks that match a lamp, best first. It leaves out those that would match without one of
// their sheets, since the thinner stack is better and takes less from the stock.
pub fn best_stacks(gels: [Gel], lamp: Kelvin, goal: Goal) -> List<Picks> {
  claim are_best_stacks(result, gels, lamp, goal)

  found = stacks_on_top_of([], gels, lamp, goal)
  best = best_first(found, gels, lamp, goal)
  prove every other: Picks {
    if is_match(other, gels, lamp, goal) { has_stand_in(best, other, gels, lamp, goal) }
  } by {
    stand_in_is_found(best, other, gels, lamp, goal)
  }

  best
}

// Adds sheets in the order of the list, so that each stack is built just once.
fn stacks_on_top_of(base: Picks, gels: [Gel], lamp: Kelvin, goal: Goal) -> List<Picks> {
  proved require is_in_list_order(base, gels) and base.size <= goal.sheets

  claim every picks in result { is_match(picks, gels, lamp, goal) }
  claim every other: Picks {
    if is_lean_match(other, gels, lamp, goal) and base.is_prefix_of(other) { result.has(other) }
  }

  var found = List<Picks>()
  if matches(base, gels, lamp, goal) and not has_spare_sheet(base, gels, lamp, goal) {
    found.push(base)
  }

  if base.size < goal.sheets {
    for at in (base.last() else 0)..gels.size {
      invariant every other: Picks {
        if is_lean_match(other, gels, lamp, goal)
            and base.is_prefix_of(other)
            and (other.size == base.size or other[base.size] < at) {
          found.has(other)
        }
      }

      found.append(stacks_on_top_of(copy base + [at], gels, lamp, goal))
    }
  }

  found
}

fn matches(picks: [Int], gels: [Gel], lamp: Kelvin, goal: Goal) -> Bool {
  proved require is_in_list_order(picks, gels) and picks.size <= goal.sheets

  claim result == is_match(picks, gels, lamp, goal)

  shift = picks.sum(at => gels[at].shift)
  miss(lamp, shift, goal.target).abs() <= goal.within
    and temperature.shifted(lamp, shift) is not none
    and picks.all(at => gels[at].transmission > 0)
}

fn has_spare_sheet(picks: [Int], gels: [Gel], lamp: Kelvin, goal: Goal) -> Bool {
  proved require is_in_list_order(picks, gels) and picks.size <= goal.sheets

  claim result == any spare in 0..picks.size { is_match(picks.without(spare), gels, lamp, goal) }

  for spare in 0..picks.size {
    if matches(picks[..spare] + picks[spare + 1..], gels, lamp, goal) { return true }
  }

  false
}

// How many mireds warmer than the target a shift leaves a lamp.
pub fn miss(lamp: Kelvin, shift: Int, target: InRange) -> Int {
  to_mireds(lamp) + shift - to_mireds(target)
}

fn best_first(stacks: [Picks], gels: [Gel], lamp: Kelvin, goal: Goal) -> List<Picks> {
  proved require every picks in stacks { is_match(picks, gels, lamp, goal) }

  claim every picks in stacks { result.has(picks) }
  claim every picks in result { stacks.has(picks) }
  claim every i in 0..result.size {
    every j in 0..i { not beats(result[i], result[j], gels, lamp, goal) }
  }

  unsorted = stacks.map(picks => rank(picks, gels, lamp, goal))
  prove every i, each in unsorted {
    each.picks == stacks[i] and is_ranked(each, gels, lamp, goal)
  }

  ranked = sorted(unsorted)
  prove every each in ranked { stacks.has(each.picks) and is_ranked(each, gels, lamp, goal) }
  ranked.map(each => each.picks)
}

fn sorted(unsorted: [Ranked]) -> List<Ranked> {
  claim is_permutation(result, unsorted)
  claim every i in 0..result.size {
    every j in 0..i { not precedes(result[i], result[j]) }
  }

  var ranked = copy unsorted
  proof precedes_is_an_order(ranked)
  ranked.sort_with(is_better)
  ranked
}

// A stack, with what it's ranked by. The light is exact, since floats would break true ties.
data Ranked { picks: Picks, light: big.Integer, distance: Int }

fn rank(picks: Picks, gels: [Gel], lamp: Kelvin, goal: Goal) -> Ranked {
  proved require is_match(picks, gels, lamp, goal)

  claim result.picks == picks and is_ranked(result, gels, lamp, goal)

  // Clear sheets make every stack equally thick, which puts their light in the same units.
  var light = big.Integer.from_int(all_light).pow(most_sheets - picks.size)
  for done, at in picks {
    invariant light.value()
      == light_of(stack_of(picks[..done], gels)) * big.power(all_light, 4 - picks.size)

    light = light.mul_int(gels[at].transmission.units)
  }

  shift = picks.sum(at => gels[at].shift)
  Ranked { picks, light, distance: miss(lamp, shift, goal.target).abs() }
}

// Picks are in the list's order. So of two stacks that are equally thick, the one whose picks sort
// first has more sheets of the earliest gel on which they differ.
fn is_better(a: Ranked, b: Ranked) -> Bool {
  claim result == precedes(a, b)

  brighter = a.light.compare(b.light)
  if brighter != 0 { return brighter > 0 }

  (a.picks.size, a.distance, a.picks[..]) < (b.picks.size, b.distance, b.picks[..])
}
