// Why no stack is lost by leaving out those with a sheet to spare.
part of matching

spec fn is_lean_match(picks: [Int], gels: [Gel], lamp: Kelvin, goal: Goal) -> Bool {
  is_match(picks, gels, lamp, goal)
    and every spare in 0..picks.size { not is_match(picks.without(spare), gels, lamp, goal) }
}

spec fn is_ranked(ranked: Ranked, gels: [Gel], lamp: Kelvin, goal: Goal) -> Bool {
  ranked.light.value() == brightness_of(ranked.picks, gels)
    and ranked.distance == distance_of(ranked.picks, gels, lamp, goal)
}

proof fn stand_in_is_found(stacks: [Picks], other: [Int], gels: [Gel], lamp: Kelvin, goal: Goal) {
  require every lean: Picks {
    if is_lean_match(lean, gels, lamp, goal) { stacks.has(lean) }
  }

  require is_match(other, gels, lamp, goal)
  decreases other.size

  claim has_stand_in(stacks, other, gels, lamp, goal)

  if range_list(0, other.size).first_where(at => is_match(other.without(at), gels, lamp, goal))
      is some(spare) {
    stand_in_is_found(stacks, other.without(spare), gels, lamp, goal)
    thinner_is_as_bright(other, spare, gels)
  } else {
    // With no sheet to spare, the stack is listed, and stands in for itself.
    prove is_lean_match(other, gels, lamp, goal)
    prove stacks.has(other)
  }
}

proof fn thinner_is_as_bright(picks: [Int], spare: Int, gels: [Gel]) {
  require 0 <= spare < picks.size <= 4

  claim brightness_of(picks.without(spare), gels) >= brightness_of(picks, gels)

  stack.light_without(stack_of(picks, gels), spare)
  prove stack_of(picks.without(spare), gels) == stack_of(picks, gels).without(spare)
}

spec fn precedes(a: Ranked, b: Ranked) -> Bool {
  if a.light.value() != b.light.value() {
    a.light.value() > b.light.value()
  } else if a.picks.size != b.picks.size {
    a.picks.size < b.picks.size
  } else if a.distance != b.distance {
    a.distance < b.distance
  } else {
    a.picks < b.picks
  }
}

proof fn precedes_is_an_order(ranked: [Ranked]) {
  claim is_strict_weak_order(ranked, (a, b) => precedes(a, b))
}
