// The user's own gels, read from CSV.
import csv
import unicode
import ./stack { Fraction, Gel, Shift, Transmission }
import ./stock { Sheets, Stock }

// The gels in the order of their file, by the keys of their names.
pub type GelList {
  by_name: Map<Text, Gel>,
  pub readonly stock: Stock,
  // If there's no stock column, the headings of the ignored ones, since it may be among them.
  pub readonly unread_headings: List<Text>,
}

pub data BadList { line: Int, reason: Text }

// Where a row has each of a gel's cells, and how many cells it has in all.
data Columns { name: Int, shift: Int, transmission: Int, stock: Int?, count: Int }

// Without `reads_stock`, that column is ignored like any other, and each gel is an endless roll.
pub fn parse(text: Str, reads_stock: Bool = false) -> GelList {
  read_rows(text, reads_stock) catch csv.ParseError(e) {
    fail BadList { line: e.line, reason: "{e.kind.message()}" }
  }
}

fn read_rows(text: Str, reads_stock: Bool) -> GelList {
  // csv.named_reader would refuse some of the rows and columns that are to be ignored.
  var reader = csv.reader(text, ','), by_name = Map<Text, Gel>(), stock: Stock = []
  if not next_filled_row(edit reader) { fail missing_headings(1) }

  columns = read_headings(reader.row, reader.line, reads_stock)
  unread_headings: List<Text> = if reads_stock and columns.stock is none {
    other_headings(reader.row, columns)
  } else {
    []
  }

  while next_filled_row(edit reader) {
    gel = read_gel(reader.row, columns, reader.line)
    key = unicode.name_key(gel.name)
    if by_name.has(key) {
      fail BadList { line: reader.line, reason: "\"{gel.name}\" is already in the list" }
    }

    by_name[key] = gel
    stock.push(read_stock(reader.row, columns, reader.line))
  }

  GelList { by_name, stock, unread_headings }
}

// A spreadsheet saves an empty row as commas.
fn next_filled_row(edit reader: csv.Reader) -> Bool {
  while reader.next() {
    if not reader.row.all(cell => cell.is_blank()) { return true }
  }

  false
}

fn missing_headings(line: Int) -> BadList {
  BadList { line, reason: "expected the headings name,shift,transmission" }
}

fn read_headings(row: [Text], line: Int, reads_stock: Bool) -> Columns {
  headings = row.map(heading => unicode.name_key(heading))
  Columns {
    name: find_column(headings, "name", line) else fail missing_headings(line),
    shift: find_column(headings, "shift", line) else fail missing_headings(line),
    transmission: find_column(headings, "transmission", line) else fail missing_headings(line),
    stock: if reads_stock { find_column(headings, "stock", line) } else { none },
    count: headings.size,
  }
}

fn find_column(headings: [Text], heading: Str, line: Int) -> Int? {
  at = try headings.find(heading)
  if headings[at + 1..].has(heading) {
    fail BadList { line, reason: "two columns are headed \"{heading}\"" }
  }

  at
}

// Leaves out the blank ones.
fn other_headings(row: [Text], columns: Columns) -> List<Text> {
  var others = List<Text>()
  for at, cell in row {
    heading = unicode.trim(cell)
    is_read = [columns.name, columns.shift, columns.transmission].has(at)
    if not is_read and not heading.is_empty() { others.push(heading) }
  }

  others
}

fn read_gel(row: [Text], columns: Columns, line: Int) -> Gel {
  if row.size != columns.count { fail csv.ParseError { line, kind: :wrong_cell_count } }

  cells = row.map(cell => Text(unicode.trim(cell)))
  name = cells[columns.name]
  if name.is_empty() { fail BadList { line, reason: "the gel has no name" } }

  shift = read_shift(cells[columns.shift])
    else fail BadList { line, reason: "the shift has to be whole mireds, within a million of 0" }

  transmission = read_transmission(cells[columns.transmission]) else fail BadList {
    line,
    reason: "the transmission has to be a number from 0 to 1, with at most 18 decimals",
  }

  Gel { name, shift, transmission }
}

fn read_shift(text: Str) -> Shift? { Shift.of(try text.to_int()) }

fn read_transmission(text: Str) -> Transmission? { Transmission.of(try Fraction.read(text)) }

// Returns none for an endless roll.
fn read_stock(row: [Text], columns: Columns, line: Int) -> Sheets? {
  cell = unicode.trim(row[try columns.stock])
  if cell.is_empty() { return none }

  read_sheets(cell) else fail BadList {
    line,
    reason: "the stock has to be whole sheets from 0, or blank for a roll",
  }
}

fn read_sheets(text: Str) -> Sheets? { Sheets.of(try text.to_int()) }

pub fn GelList.gels(self) -> List<Gel> { @by_name.values() }

pub fn GelList.find(self, name: Str) -> Gel? { @by_name.get(unicode.name_key(name)) }
