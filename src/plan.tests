import ./helpers { gel, model_result, nearest_reciprocal, thousandths }
import ./matching { Thickness, Tolerance }

// 5,000 K needs a shift of 50 to reach this, and 4,444 K needs 25.
const to_4000 = Goal { target: 4_000, within: 0, sheets: 3 }

test "a lamp gives up its best stack if a later one needs it" {
  gels = [gel("", 25, 0.9), gel("", 50, 0.5)]
  expect make(gels, [2, 1], [5_000], to_4000) == Plan { outcomes: [:matched([0, 0])], left: [0, 1] }
  expect make(gels, [2, 1], [5_000, 4_444], to_4000)
    == Plan { outcomes: [:matched([1]), :matched([0])], left: [1, 0] }
}

test "a lamp is never left out for the sake of later ones" {
  expect make([gel("", 25, 0.9)], [2], [5_000, 4_444, 4_444], to_4000).outcomes
    == [:matched([0, 0]), :unmatched(:out_of_stock), :unmatched(:out_of_stock)]
}

test "an unmatched lamp takes nothing from those after it" {
  expect make([gel("", 25, 0.9)], [1], [5_000, 9_000, 4_444, 4_000], to_4000) == Plan {
    outcomes: [:unmatched(:out_of_stock), :unmatched(:no_match), :matched([0]), :matched([])],
    left: [0],
  }
}

test "a roll never runs out" {
  expect make([gel("", 25, 0.9)], [none], List.filled(12, Kelvin(5_000)), to_4000)
    == Plan { outcomes: List.filled(12, Outcome.matched([0, 0])), left: [none] }
}

// The slow model follows the rules in NOTES.md, and tries every plan. It counts a stack's sheets of
// each gel, and its transmissions are in tenths.
data ModelGel { shift: Int, tenths: Int, stock: Int? }

type Counts = List<Int>

fn every_stack(gel_count: Int, sheets: Int) -> List<Counts> {
  if gel_count == 0 { return [[]] }

  List
    .filled_by(sheets + 1, n => every_stack(gel_count - 1, sheets - n).map(rest => rest + [n]))
    .flat_map(stacks => stacks)
}

// The smaller rank is the better stack, and one that doesn't match has none.
fn model_rank(counts: Counts, gels: [ModelGel], lamp: Int, goal: Goal) -> List<Int>? {
  var shift = 0, light = 10.pow(4 - counts.sum())
  for at, count in counts {
    shift += count * gels[at].shift
    light *= gels[at].tenths.pow(count)
  }

  distance = (nearest_reciprocal(lamp) + shift - nearest_reciprocal(goal.target)).abs()
  if light == 0 or distance > goal.within or model_result(lamp, shift) is none { return none }

  [-light, counts.sum(), distance] + counts.map(count => -count)
}

// What these stacks leave of each gel, which is negative if they take too much, and 0 for a roll.
fn balances(stacks: [Counts], gels: [ModelGel]) -> List<Int> {
  List.filled_by(gels.size, at => {
    gels[at].stock.map(sheets => sheets - stacks.sum(counts => counts[at])) else 0
  })
}

// Builds every plan that's in stock a lamp at a time, best first. Of those that leave the same
// stock, only the first can lead to the best, and the rest would take minutes.
fn first_plan(ranked: [List<Counts>], gels: [ModelGel]) -> List<Counts>? {
  var plans: List<List<Counts>> = [[]]
  for stacks in ranked {
    var by_balances = Map<List<Int>, List<Counts>>()
    for taken in plans {
      for counts in stacks {
        longer = copy taken + [counts]
        left = balances(longer, gels)
        if left.all(sheets => sheets >= 0) and not by_balances.has(left) {
          by_balances[left] = longer
        }
      }
    }

    plans = by_balances.values()
  }

  plans.first()
}

fn model_plan(gels: [ModelGel], lamps: [Kelvin], goal: Goal) -> Plan {
  var outcomes = List<Outcome>(), ranked = List<List<Counts>>(), matched = List<Int>()
  for at, lamp in lamps {
    stacks = every_stack(gels.size, goal.sheets)
      .filter(counts => model_rank(counts, gels, lamp, goal) is not none)
      .sorted_by(counts => model_rank(counts, gels, lamp, goal) else [])

    outcomes.push(:unmatched(if stacks.is_empty() { :no_match } else { :out_of_stock }))
    if first_plan(ranked + [stacks], gels) is not none {
      ranked.push(stacks)
      matched.push(at)
    }
  }

  best = first_plan(ranked, gels) else panic("there was a plan")
  for at, counts in best {
    picks = List.filled_by(gels.size, one => List.filled(counts[one], one)).flat_map(part => part)
    outcomes[matched[at]] = :matched(picks)
  }

  left = List.filled_by(gels.size, at => {
    gels[at].stock.map(sheets => stock.Sheets(sheets - best.sum(counts => counts[at])))
  })

  Plan { outcomes, left }
}

fn expect_as_modeled(drawn: [ModelGel], lamps: [Kelvin], goal: Goal) {
  gels = drawn.map(one => gel("", one.shift, thousandths(100 * one.tenths)))
  sheets = drawn.map(one => one.stock.map(count => stock.Sheets(count)))
  expect make(gels, sheets, lamps, goal) == model_plan(drawn, lamps, goal)
}

type Step = Int where -3 <= it <= 5
type Tenths = Int where 0 <= it <= 10

// 4 stands for a roll.
type Supply = Int where 0 <= it <= 4

fn model_gels(drawn: [(Step, Tenths, Supply)], mireds_per_step: Int) -> List<ModelGel> {
  drawn.map(((step, tenths, sheets)) => ModelGel {
    shift: step * mireds_per_step,
    tenths,
    stock: if sheets == 4 { none } else { sheets },
  })
}

// Shifts that are drawn freely seldom match. These often do, so that stacks tie and lamps compete.
test "a plan is the one that trying every plan finds" (
  drawn: [(Step, Tenths, Supply); 5],
  needs: [Step; 5],
  sheets: Thickness,
) {
  lamps = needs.map(step => Kelvin(1_000_000 / (240 - 10 * step)))
  for within in [0, 10] {
    expect_as_modeled(model_gels(drawn, 10), lamps, Goal { target: 4_000, within, sheets })
  }
}

test "so it is at each end of the range, with lamps beyond it" (
  drawn: [(Step, Tenths, Supply); 3],
  offsets: [i8; 3],
  within: Tolerance,
  sheets: Thickness,
) {
  for (target, kelvin_per_offset) in [(1_000, 1), (20_000, 100)] {
    lamps = offsets.map(offset => Kelvin(target + Int(offset) * kelvin_per_offset))
    expect_as_modeled(model_gels(drawn, 7), lamps, Goal { target, within, sheets })
  }
}
