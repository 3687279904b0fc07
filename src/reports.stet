// The text that each command prints.
import printf
import unicode
import ./figures { kelvin, measured, percent, signed, stops, written }
import ./light { Amount, Throw }
import ./matching { Goal }
import ./plan { Lamp, Outcome, Plan }
import ./nearest
import ./stack {
  Gel, is_cut_from, kelvin_through, share_passed, shift_of, strongest_first, total_shift,
}
import ./temperature { InRange, Kelvin, to_mireds }

fn passes(gels: [Gel]) -> Text { percent(share_passed(gels)) }

pub fn gel_table(gels: [Gel]) -> Text {
  var rows: List<List<Text>> = [["Gel", "Shift", "Passes"]]
  for gel in gels { rows.push([gel.name, signed(gel.shift), passes([gel])]) }
  unicode.format_table(rows, [:left, :right, :right])
}

// The sum as a student would write it, from the lamp down to the result.
pub fn correction(lamp: Kelvin, gels: [Gel], corrected: InRange) -> Text {
  var rows: List<List<Text>> = [["", "Kelvin", "Mireds", "Passes"]]
  rows.push(["Lamp", kelvin(lamp), "{to_mireds(lamp)}"])
  for gel in gels {
    rows.push(["  {gel.name}", "", signed(gel.shift), passes([gel])])
  }

  rows.push(["Result", kelvin(corrected), "{to_mireds(lamp) + total_shift(gels)}", passes(gels)])
  unicode.format_table(rows, [:left, :right, :right, :right])
}

// Names a stack's gels, and counts the sheets of a gel that's repeated.
pub fn stack_name(gels: [Gel]) -> Text {
  if gels.is_empty() { return "no gels" }

  count_sheets(gels)
    .map((name, count) => if count == 1 { "{name}" } else { "{count} x {name}" })
    .join(", ")
}

fn count_sheets(gels: [Gel]) -> Map<Text, Int> {
  claim every gel in gels { result.has(gel.name) }
  claim every name, count in result { count > 0 and count == gels.count(gel => gel.name == name) }

  var sheets = Map<Text, Int>()
  for at, gel in gels {
    invariant every done in gels[..at] { sheets.has(done.name) }
    invariant every name, count in sheets {
      count > 0 and count == gels[..at].count(done => done.name == name)
    }

    sheets.increment(gel.name)
  }

  sheets
}

// What `nearest` prints, or none if no stack's result is in range.
pub fn nearest_table(gels: [Gel], lamp: Kelvin, target: InRange) -> Text? {
  claim (result is none) == nearest_rows(gels, lamp, target).is_empty()
  claim if result is some(text) {
    text.ends_with(lay_out_nearest(nearest_rows(gels, lamp, target)))
  }

  rows = nearest_rows(gels, lamp, target)
  if rows.is_empty() { return none }

  needed = signed(to_mireds(target) - to_mireds(lamp))
  "{kelvin(lamp)} to {kelvin(target)} takes a shift of {needed} mireds. The last stack is nearest.\n"
    + lay_out_nearest(rows)
}

data NearestRow { sheets: Text, kelvin: Text, shift: Text, miss: Text, passes: Text, stack: Text }

fn lay_out_nearest(rows: [NearestRow]) -> Text {
  var cells: List<List<Text>> = [["Sheets", "Result", "Shift", "Miss", "Passes", "Stack"]]
  for row in rows {
    cells.push([row.sheets, row.kelvin, row.shift, row.miss, row.passes, row.stack])
  }

  unicode.format_table(cells, [:right, :right, :right, :right, :right, :left])
}

// The thinnest stack comes first, since the very nearest may take too many sheets to be of use.
fn nearest_rows(gels: [Gel], lamp: Kelvin, target: InRange) -> List<NearestRow> {
  spec candidates = nearest.nearest_stacks(gels, lamp, target)
  spec needed = to_mireds(target) - to_mireds(lamp)

  // There's a row for each of the search's stacks, and all of its columns are that stack's.
  claim result.size == candidates.size
  claim every at, row in result {
    describes_nearest(row, candidates[candidates.size - 1 - at].stack, lamp, needed)
  }

  // No stack of these gels comes nearer than the one in the last row.
  claim every other: List<Gel> {
    if is_cut_from(other, gels) and kelvin_through(lamp, other) is not none {
      result.last() is some(row)
        and describes_nearest(row, candidates[0].stack, lamp, needed)
        and is_cut_from(candidates[0].stack, gels)
        and (shift_of(candidates[0].stack) - needed).abs() <= (shift_of(other) - needed).abs()
    }
  }

  nearest.nearest_stacks(gels, lamp, target).reversed().map(found => NearestRow {
    sheets: "{found.stack.size}",
    kelvin: kelvin(found.kelvin),
    shift: signed(total_shift(found.stack)),
    miss: signed(found.miss),
    passes: passes(found.stack),
    stack: stack_name(found.stack),
  })
}

// Works each column out from the stack alone, and takes nothing from the search.
spec fn describes_nearest(row: NearestRow, gels: [Gel], lamp: Kelvin, needed: Int) -> Bool {
  row.stack == stack_name(gels)
    and row.sheets.bytes == signed_decimal(gels.size)
    and kelvin_through(lamp, gels) is some(corrected)
    and row.kelvin == kelvin(corrected)
    and row.shift == signed(shift_of(gels))
    and row.miss == signed(shift_of(gels) - needed)
    and row.passes == percent(share_passed(gels))
}

// What `plan` prints.
pub fn plan_tables(gels: [Gel], lamps: [Lamp], goal: Goal, chosen: Plan) -> Text {
  "Target {kelvin(goal.target)}, miss at most {goal.within}, sheets at most {goal.sheets}.\n"
    + lamp_table(gels, lamps, goal.target, chosen.outcomes)
    + stock_table(gels, chosen)
}

fn lamp_table(gels: [Gel], lamps: [Lamp], target: InRange, outcomes: [Outcome]) -> Text {
  var rows: List<List<Text>> = [["Lamp", "Bare", "Result", "Miss", "Passes", "Stops", "Stack"]]
  for at, lamp in lamps {
    row = lamp_row(gels, lamp.kelvin, target, outcomes[at])
    rows.push([
      lamp.name,
      kelvin(lamp.kelvin),
      row.kelvin,
      row.miss,
      row.passes,
      row.stops,
      row.stack,
    ])
  }

  unicode.format_table(rows, [:left, :right, :right, :right, :right, :right, :left])
}

pub data LampRow {
  kelvin: Text = "-",
  miss: Text = "-",
  passes: Text = "-",
  stops: Text = "-",
  stack: Text,
}

pub fn lamp_row(gels: [Gel], lamp: Kelvin, target: InRange, outcome: Outcome) -> LampRow {
  // The figures are the ones that `through` works out for the stack that the row names.
  claim if outcome is :matched(picks) {
    describes_lamp(result, strongest_first(picks, gels), lamp, to_mireds(target) - to_mireds(lamp))
  }

  match outcome {
    :matched(picks) => {
      stacked = strongest_first(picks, gels)
      LampRow {
        kelvin: kelvin(kelvin_through(lamp, stacked) else panic("a match's result is in range")),
        miss: signed(matching.miss(lamp, total_shift(stacked), target)),
        passes: passes(stacked),
        stops: stops(share_passed(stacked)),
        stack: stack_name(stacked),
      }
    }
    :unmatched(reason) => LampRow { stack: reason.label }
  }
}

spec fn describes_lamp(row: LampRow, gels: [Gel], lamp: Kelvin, needed: Int) -> Bool {
  row.stack == stack_name(gels)
    and kelvin_through(lamp, gels) is some(corrected)
    and row.kelvin == kelvin(corrected)
    and row.miss == signed(shift_of(gels) - needed)
    and row.passes == percent(share_passed(gels))
    and row.stops == stops(share_passed(gels))
}

// The gels that a plan uses, below a blank line, or nothing if it uses none.
fn stock_table(gels: [Gel], chosen: Plan) -> Text {
  var rows: List<List<Text>> = [["Gel", "Sheets", "Left"]]
  for at, gel in gels {
    used = chosen.sheets_of(at)
    left = if chosen.left[at] is some(sheets) { "{sheets}" } else { "roll" }
    if used > 0 { rows.push([gel.name, "{used}", left]) }
  }

  if rows.size == 1 { "" } else { "\n" + unicode.format_table(rows, [:left, :right, :right]) }
}

// The same output in each unit, from the bare lamp and through its gels.
pub fn light_table(amounts: [Amount], throw: Throw?, gels: [Gel]) -> Text {
  share = share_passed(gels)
  var rows: List<List<Text>> = [["", "Bare"]]
  for amount in amounts { rows.push([amount.unit.label, measured(amount.value)]) }

  var heading = describe_throw(throw)
  if not gels.is_empty() {
    names = printf.replace_control_chars(stack_name(gels))
    heading += "The gels ({names}) pass {percent(share)} of the light.\n"
    rows[0].push("Gelled")
    for at, amount in amounts { rows[at + 1].push(written(share.of_amount(amount.value))) }
  }

  heading + unicode.format_table(rows, [:left, :right, :right])
}

fn describe_throw(throw: Throw?) -> Text {
  Throw { meters, beam } =
    throw else return "Give a --distance to convert between lumens and lux.\n"
  if beam == 360 {
    "At {measured(meters)} m, shining in all directions. For a spot or a flood, give its --beam.\n"
  } else {
    "At {measured(meters)} m, in a beam of {measured(beam)} degrees.\n"
  }
}
