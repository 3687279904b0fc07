import ./helpers { gel, row_of }

test "a result that's out of range makes no row" {
  expect Row.of(5_600, [gel("Full CTB", -137)]) is none
}

test "a lamp that loses characters has the same number in its caption and in the list" {
  red = gel("Rød", 64)
  shown = Sheet([row_of(3_200, [red, red], "key"), row_of(3_200, [red], "фон")])
  expect shown.rows.map(row => row.name) == ["key", "2: фон"]
  expect shown.lost_names == [`lamp 2, "фон"`, `the gel "Rød"`]
}
