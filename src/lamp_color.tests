const published: [(InRange, F32, F32)] = [
  (1_000, 0.6528, 0.3445),
  (2_000, 0.5267, 0.4133),
  (2_856, 0.4476, 0.4074),
  (6_500, 0.3135, 0.3237),
  (10_000, 0.2807, 0.2884),
  (20_000, 0.2565, 0.2577),
]

test "matches the published colors of a black body" {
  for (kelvin, x, y) in published {
    found = chromaticity(kelvin)
    expect (found.x - x).abs() < 0.001 and (found.y - y).abs() < 0.001
  }
}

test "tungsten is orange, daylight is white and a clear sky is blue" {
  (tungsten, daylight, sky) = (of(3_200), of(6_500), of(20_000))
  expect tungsten.r > tungsten.g > tungsten.b
  expect min(daylight.r, min(daylight.g, daylight.b)) > 0.9
  expect sky.b > sky.g > sky.r
}

test "every temperature fits the screen, and a higher one is never redder" {
  for kelvin in 1_000..=20_000 {
    color = of(kelvin)
    expect [color.r, color.g, color.b].all(level => 0 <= level <= 1)
    if kelvin >= 1_010 {
      expect color.b / color.r >= of(kelvin - 10).b / of(kelvin - 10).r
    }
  }
}
