import ./helpers { gel }

fn names(gels: [Gel], lamp: Kelvin, goal: Goal) -> List<Text> {
  best_stacks(gels, lamp, goal).map(picks => picks.map(at => gels[at].name).join(""))
}

// From 5,000 K to 4,000 K is a shift of 50.
fn warming(gels: [Gel], within: Tolerance = 5, sheets: Thickness = 3) -> List<Text> {
  names(gels, 5_000, Goal { target: 4_000, within, sheets })
}

test "a stack may miss by the tolerance either way, and no more" {
  gels = [gel("a", 44), gel("b", 45), gel("c", 55), gel("d", 56)]
  expect warming(gels) == ["b", "c"]
  expect warming(gels, within: 4).is_empty()
}

test "a stack may have as many sheets as the limit, and no more" {
  expect warming([gel("a", 12)], sheets: 4) == ["aaaa"]
  expect warming([gel("a", 12)], sheets: 3).is_empty()
  expect warming([gel("a", 50)], sheets: 0).is_empty()
}

test "the bare lamp is a stack too" {
  expect warming([], within: 50, sheets: 0) == [""]
  expect warming([gel("a", 50, 1)], within: 50) == [""]
}

test "a stack has to pass some light" {
  expect warming([gel("a", 50, 0), gel("b", 50, 0.000000000000000001)]) == ["b"]
}

test "the result has to be in range, though the lamp and the steps on the way needn't" {
  goal = Goal { target: 20_000, within: 10, sheets: 2 }
  expect names([gel("a", 9), gel("b", 10)], 25_000, goal) == ["b", "aa"]
  expect names([gel("a", 0), gel("b", 2)], 20_100, goal) == ["b"]
  expect warming([gel("a", -5_000), gel("b", 5_050)]) == ["ab"]
}

test "a stack with a sheet to spare is left out, wherever that gel is listed" {
  expect warming([gel("n", 0, 1), gel("a", 50), gel("m", 1, 1)]) == ["a"]
}

test "more light comes first, then fewer sheets, then the smaller miss" {
  gels = [gel("a", 53, 0.64), gel("b", 48, 0.64), gel("c", 25, 0.8), gel("d", 55, 0.65)]
  expect warming(gels) == ["d", "b", "a", "cc"]
}

test "the last tie goes to more sheets of the earliest gel on which stacks differ" {
  expect warming([gel("a", 51), gel("b", 49)]) == ["a", "b"]
  expect warming([gel("a", 17), gel("b", 17)]) == ["aaa", "aab", "abb", "bbb"]
  expect warming([gel("a", 10), gel("b", 25), gel("c", 40)], within: 0) == ["ac", "bb"]
}

test "light is compared exactly, even where floats can't tell" {
  // 0.34 × 0.69 is 0.2346.
  pair = [gel("a", 15, 0.34), gel("b", 35, 0.69)]
  expect warming(pair + [gel("c", 50, 0.2346)], within: 0) == ["c", "ab"]
  expect warming(pair + [gel("c", 50, 0.234599999999999999)], within: 0) == ["ab", "c"]
}
