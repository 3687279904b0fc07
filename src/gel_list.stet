// The user's own gels, read from CSV.
import csv
import unicode
import ./stack { Fraction, Gel, Shift, Transmission }

// The gels in the order of their file, by the keys of their names.
pub type GelList { by_name: Map<Text, Gel> }

pub data BadList { line: Int, reason: Text }

const columns = ["name", "shift", "transmission"]

pub fn parse(text: Str) -> GelList {
  read_rows(text) catch csv.ParseError(e) {
    fail BadList { line: e.line, reason: "{e.kind.message()}" }
  }
}

fn read_rows(text: Str) -> GelList {
  var reader = csv.named_reader(text, ','), by_name = Map<Text, Gel>()
  reader.rename_columns(name => unicode.name_key(name))
  if not columns.all(column => reader.names.has(column)) {
    fail BadList { line: 1, reason: "expected the headings {columns.join(",")}" }
  }

  while reader.next() {
    // A spreadsheet saves an empty row as commas.
    if reader.row.all(cell => cell.is_blank()) { continue }

    gel = read_gel(reader)
    key = unicode.name_key(gel.name)
    if by_name.has(key) {
      fail BadList { line: reader.line, reason: "\"{gel.name}\" is already in the list" }
    }

    by_name[key] = gel
  }

  GelList { by_name }
}

fn read_gel(reader: csv.Reader) -> Gel {
  line = reader.line
  name = cell(reader, "name")
  if name.is_empty() { fail BadList { line, reason: "the gel has no name" } }

  shift = read_shift(cell(reader, "shift"))
    else fail BadList { line, reason: "the shift has to be whole mireds, within a million of 0" }

  transmission = read_transmission(cell(reader, "transmission")) else fail BadList {
    line,
    reason: "the transmission has to be a number from 0 to 1, with at most 18 decimals",
  }

  Gel { name, shift, transmission }
}

fn cell(reader: csv.Reader, column: Str) -> Str {
  unicode.trim(reader.get(column) else panic("the headings were checked"))
}

fn read_shift(text: Str) -> Shift? { Shift.of(try text.to_int()) }

fn read_transmission(text: Str) -> Transmission? { Transmission.of(try Fraction.read(text)) }

pub fn GelList.gels(self) -> List<Gel> { @by_name.values() }

pub fn GelList.find(self, name: Str) -> Gel? { @by_name.get(unicode.name_key(name)) }
