// The text that each command prints.
import unicode
import ./figures { kelvin, measured, percent, signed, written }
import ./light { Amount, Throw }
import ./search { Match }
import ./stack { Gel, share_passed, total_shift }
import ./temperature { InRange, Kelvin, to_mireds }

fn passes(gels: [Gel]) -> Text { percent(share_passed(gels)) }

pub fn gel_table(gels: [Gel]) -> Text {
  var rows: List<List<Text>> = [["Gel", "Shift", "Passes"]]
  for gel in gels { rows.push([gel.name, signed(gel.shift), passes([gel])]) }
  unicode.format_table(rows, [:left, :right, :right])
}

// The sum as a student would write it, from the lamp down to the result.
pub fn correction(lamp: Kelvin, gels: [Gel], corrected: InRange) -> Text {
  var rows: List<List<Text>> = [["", "Kelvin", "Mireds", "Passes"]]
  rows.push(["Lamp", kelvin(lamp), "{to_mireds(lamp)}"])
  for gel in gels {
    rows.push(["  {gel.name}", "", signed(gel.shift), passes([gel])])
  }

  rows.push(["Result", kelvin(corrected), "{to_mireds(lamp) + total_shift(gels)}", passes(gels)])
  unicode.format_table(rows, [:left, :right, :right, :right])
}

// Names a stack's gels, and counts the sheets of a gel that's repeated.
pub fn stack_name(gels: [Gel]) -> Text {
  if gels.is_empty() { return "no gels" }

  var sheets = Map<Text, Int>()
  for gel in gels { sheets.increment(gel.name) }
  sheets.map((name, count) => if count == 1 { "{name}" } else { "{count} x {name}" }).join(", ")
}

// The thinnest stack comes first, since the very nearest may take too many sheets to be of use.
pub fn match_table(lamp: Kelvin, target: InRange, matches: [Match]) -> Text {
  var rows: List<List<Text>> = [["Sheets", "Result", "Shift", "Miss", "Passes", "Stack"]]
  for found in reverse matches {
    rows.push([
      "{found.stack.size}",
      kelvin(found.kelvin),
      signed(total_shift(found.stack)),
      signed(found.miss),
      passes(found.stack),
      stack_name(found.stack),
    ])
  }

  wanted = signed(to_mireds(target) - to_mireds(lamp))
  "{kelvin(lamp)} to {kelvin(target)} takes a shift of {wanted} mireds. The last stack is nearest.\n"
    + unicode.format_table(rows, [:right, :right, :right, :right, :right, :left])
}

// The same output in each unit, from the bare lamp and through its gels.
pub fn light_table(amounts: [Amount], throw: Throw?, gels: [Gel]) -> Text {
  share = share_passed(gels)
  var rows: List<List<Text>> = [["", "Bare"]]
  for amount in amounts { rows.push([amount.unit.label, measured(amount.value)]) }

  var heading = describe_throw(throw)
  if not gels.is_empty() {
    heading += "The gels ({stack_name(gels)}) pass {percent(share)} of the light.\n"
    rows[0].push("Gelled")
    for at, amount in amounts { rows[at + 1].push(written(share.of_amount(amount.value))) }
  }

  heading + unicode.format_table(rows, [:left, :right, :right])
}

fn describe_throw(throw: Throw?) -> Text {
  Throw { meters, beam } =
    throw else return "Give a --distance to convert between lumens and lux.\n"
  if beam == 360 {
    "At {measured(meters)} m, shining in all directions. For a spot or a flood, give its --beam.\n"
  } else {
    "At {measured(meters)} m, in a beam of {measured(beam)} degrees.\n"
  }
}
