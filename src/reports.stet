// The text that each command prints.
import unicode
import ./figures { percent, signed }
import ./stack { Gel }

pub fn gel_table(gels: [Gel]) -> Text {
  var rows: List<List<Text>> = [["Gel", "Shift", "Passes"]]
  for gel in gels {
    rows.push([gel.name, signed(gel.shift), percent(F64(gel.transmission))])
  }

  unicode.format_table(rows, [:left, :right, :right])
}
