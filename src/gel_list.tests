const headings = "name,shift,transmission\n"

test "reads gels in their order" {
  expect parse("{headings}Warm,+159,0.55\nCool,-137,.34\n").gels() == [
    Gel { name: "Warm", shift: 159, transmission: 0.55 },
    Gel { name: "Cool", shift: -137, transmission: 0.34 },
  ]

  expect parse(headings).gels().is_empty()
}

test "reads what a spreadsheet saves" {
  text = "\u{feff}Shift, Name ,Maker,TRANSMISSION\r\n 26 ,\"Straw, pale\",Lee, 1\r\n,,,\r\n\r\n"
  expect parse(text).gels() == [Gel { name: "Straw, pale", shift: 26, transmission: 1 }]
}

test "an empty row is ignored, above the headings too" {
  row = each(" ", "\t", ",", ",,", ",,,")
  expect parse("{row}\n{headings}a,1,0.5\n{row}\nb,2,0.5\n").gels().size == 2
}

test "other columns are ignored, even if they share a heading" {
  expect parse("name,Lee,size,Rosco,Size,shift,transmission\na,201,48,3202,24,1,0.5").gels()
    == [Gel { name: "a", shift: 1, transmission: 0.5 }]
}

test "finds a gel by its whole name, in any case" {
  list = parse("{headings}Full CTB,-137,0.34\n")
  expect list.find(" full ctb")?.shift == -137
  expect list.find("Full") is none
}

test "a transmission is from 0 to 1" {
  expect parse("{headings}a,0,{each("0", "1", "0.333333333333333")}").gels().size == 1
  expect parse("{headings}a,0,{each("1.000001", "-0.1", "55", "55%", "NaN", "")}") fails BadList {
    line: 2,
    ..,
  }
}

test "a shift is whole mireds" {
  expect parse("{headings}a,{each("1000000", "-1000000")},1").gels().size == 1
  expect parse("{headings}a,{each("12.5", "", "warm", "1000001", "-1000001")},1") fails BadList {
    line: 2,
    ..,
  }
}

test "a name is needed, and can't be used twice" {
  expect parse("{headings} ,1,1") fails BadList { line: 2, reason: "the gel has no name" }
  expect parse("{headings}Café,1,1\n\nCAFÉ,2,1") fails BadList {
    line: 4,
    reason: "\"CAFÉ\" is already in the list",
  }
}

test "missing headings and broken rows are refused" {
  expect parse(each("", "a,1,0.5\n", "name,shift\na,1\n")) fails BadList { line: 1, .. }
  expect parse("{headings}{each("a,1", "a,1,0,5", "\"a,1,1")}") fails BadList { line: 2, .. }
}

test "a damaged list is read or refused, and never crashes" (position: u8, new_byte: u8) {
  var bytes = copy "{headings}\"a, b\",-137,0.34\nc,+26,1\n".bytes
  bytes[Int(position) % bytes.size] = new_byte
  _ = parse(bytes.utf8_lossy()) catch BadList(_) { return }
}
