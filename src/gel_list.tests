const headings = "name,shift,transmission\n"

test "reads gels in their order" {
  expect parse("{headings}Warm,+159,0.55\nCool,-137,.34\n").gels() == [
    Gel { name: "Warm", shift: 159, transmission: 0.55 },
    Gel { name: "Cool", shift: -137, transmission: 0.34 },
  ]

  expect parse(headings).gels().is_empty()
}

test "reads what a spreadsheet saves" {
  text = "\u{feff}Shift, Name ,Maker,TRANSMISSION\r\n 26 ,\"Straw, pale\",Lee, 1\r\n,,,\r\n\r\n"
  expect parse(text).gels() == [Gel { name: "Straw, pale", shift: 26, transmission: 1 }]
}

test "an empty row is ignored, above the headings too" {
  row = each(" ", "\t", ",", ",,", ",,,")
  expect parse("{row}\n{headings}a,1,0.5\n{row}\nb,2,0.5\n").gels().size == 2
}

test "other columns are ignored, even if they share a heading" {
  expect parse("name,Lee,size,Rosco,Size,shift,transmission\na,201,48,3202,24,1,0.5").gels()
    == [Gel { name: "a", shift: 1, transmission: 0.5 }]
}

test "finds a gel by its whole name, in any case" {
  list = parse("{headings}Full CTB,-137,0.34\n")
  expect list.find(" full ctb")?.shift == -137
  expect list.find("Full") is none
}

test "a transmission is from 0 to 1" {
  expect parse("{headings}a,0,{each("0", "1", "0.333333333333333")}").gels().size == 1
  expect parse("{headings}a,0,{each("1.000001", "-0.1", "55", "55%", "NaN", "")}") fails BadList {
    line: 2,
    ..,
  }
}

test "a shift is whole mireds" {
  expect parse("{headings}a,{each("1000000", "-1000000")},1").gels().size == 1
  expect parse("{headings}a,{each("12.5", "", "warm", "1000001", "-1000001")},1") fails BadList {
    line: 2,
    ..,
  }
}

test "a name is needed, and can't be used twice" {
  expect parse("{headings} ,1,1") fails BadList { line: 2, reason: "the gel has no name" }
  expect parse("{headings}Café,1,1\n\nCAFÉ,2,1") fails BadList {
    line: 4,
    reason: "\"CAFÉ\" is already in the list",
  }
}

test "missing headings and broken rows are refused" {
  expect parse(each("", "a,1,0.5\n", "name,shift\na,1\n")) fails BadList { line: 1, .. }
  expect parse("{headings}{each("a,1", "a,1,0,5", "\"a,1,1")}") fails BadList { line: 2, .. }
}

test "a damaged list is read or refused, and never crashes" (position: u8, new_byte: u8) {
  var bytes = copy "{headings}\"a, b\",-137,0.34\nc,+26,1\n".bytes
  bytes[Int(position) % bytes.size] = new_byte
  _ = parse(bytes.utf8_lossy()) catch BadList(_) { return }
}

table Heading  | text: Str      | cell: Str {
  name         | "Name"         | "a"
  shift        | "Shift"        | "-26"
  transmission | "Transmission" | "0.5"
  note         | "note"         | "7"
  loud_note    | " NOTE"        | "0.25"
  untitled     | ""             | "b"
  space        | " "            | ""
}

// Each Bool is a cell, which is empty or holds a space.
fn empty_rows(rows: [List<Bool>]) -> Text {
  rows.map(row => "{row.map(has_space => if has_space { " " } else { "" }).join(",")}\n").join("")
}

test "only the three columns and the rows that hold something decide what's read" (
  others: List<(Heading, u8)>,
  above: List<List<Bool>>,
  between: List<List<Bool>>,
  below: List<List<Bool>>,
) {
  var layout: List<Heading> = [:name, :shift, :transmission]
  for (heading, at) in others.first_items(4) { layout.insert(Int(at) % (layout.size + 1), heading) }
  top = empty_rows(above) + layout.map(column => column.text).join(",") + "\n" + empty_rows(between)
  row = layout.map(column => column.cell).join(",")

  // There's no telling which of two columns is meant.
  if layout.count(column => column is :name | :shift | :transmission) > 3 {
    expect parse(top + row) fails BadList { line: above.size + 1, .. }
    return
  }

  expect parse("{top}{row}\n{empty_rows(below)}").gels()
    == [Gel { name: "a", shift: -26, transmission: 0.5 }]

  // A cell too many or too few may have moved the others, as a decimal comma does.
  for faulty in ["{row},5", layout[1..].map(column => column.cell).join(",")] {
    expect parse(top + faulty) fails BadList { line: above.size + between.size + 2, .. }
  }
}

const stock_headings = "name,shift,transmission,stock\n"

test "stock is whole sheets, and a blank cell or no column is a roll" {
  text = " STOCK,name,shift,transmission\n0,a,1,1\n,b,1,1\n,,,\n 12 ,c,1,1\n ,d,1,1\n"
  expect parse(text, reads_stock: true).stock == [0, none, 12, none]
  expect parse("{headings}a,1,1\n", reads_stock: true).stock == [none]
}

test "any other stock is refused, but only if stock is read" {
  text = "{stock_headings}a,1,1,2\nb,1,1,{each("-1", "1.5", "2.0", "1e3", "plenty", "roll")}\n"
  expect parse(text, reads_stock: true) fails BadList { line: 3, .. }
  expect parse(text).gels().size == 2
}

test "a second stock column is refused, but only if stock is read" {
  text = "\nname,Stock,shift,transmission,stock\na,1,1,1,1\n"
  expect parse(text, reads_stock: true) fails BadList {
    line: 2,
    reason: "two columns are headed \"stock\"",
  }

  expect parse(text).gels().size == 1
}

test "the first faulty line is named, whichever cell is at fault" {
  rows = each("a,1,1,x\nb,x,1,1", "a,x,1,1\nb,1,1,x", "a,1,1\nb,1,1,x")
  expect parse(stock_headings + rows, reads_stock: true) fails BadList { line: 2, .. }
}
