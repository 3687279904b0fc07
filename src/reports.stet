// The text that each command prints.
import unicode
import ./figures { kelvin, percent, signed }
import ./stack { Gel, share_passed, total_shift }
import ./temperature { InRange, Kelvin, to_mireds }

fn passes(gels: [Gel]) -> Text { percent(share_passed(gels).to_float()) }

pub fn gel_table(gels: [Gel]) -> Text {
  var rows: List<List<Text>> = [["Gel", "Shift", "Passes"]]
  for gel in gels { rows.push([gel.name, signed(gel.shift), passes([gel])]) }
  unicode.format_table(rows, [:left, :right, :right])
}

// The sum as a student would write it, from the lamp down to the result.
pub fn correction(lamp: Kelvin, gels: [Gel], corrected: InRange) -> Text {
  var rows: List<List<Text>> = [["", "Kelvin", "Mireds", "Passes"]]
  rows.push(["Lamp", kelvin(lamp), "{to_mireds(lamp)}"])
  for gel in gels {
    rows.push(["  {gel.name}", "", signed(gel.shift), passes([gel])])
  }

  rows.push(["Result", kelvin(corrected), "{to_mireds(lamp) + total_shift(gels)}", passes(gels)])
  unicode.format_table(rows, [:left, :right, :right, :right])
}
