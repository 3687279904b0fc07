// What a sheet of before-and-after swatches shows in each lamp's row. drawing.stet draws it.
import ./figures
import ./font
import ./plan { Lamp, Outcome, Reason }
import ./reports
import ./stack { Gel, kelvin_through, share_passed, strongest_first }
import ./temperature { InRange, Kelvin, LampKelvin }

pub type Row {
  pub readonly name: Text,
  pub readonly before: LampKelvin,
  pub readonly gels: List<Gel>,
  pub readonly after: Kelvin,
  pub readonly why_unmatched: Reason? = none,
}
  // Unless it's unmatched, a lamp has its true result, which is in range.
  claim if @why_unmatched is none {
    kelvin_through(@before, @gels) is some(corrected) and corrected == @after
  }
  // An unmatched lamp burns as it is.
  claim if @why_unmatched is not none { @gels.is_empty() and @after == @before }

// Returns none if the result is out of range.
pub fn Row.of(lamp: LampKelvin, take gels: List<Gel>, name: Str = "Bare lamp") -> Row? {
  claim (result is none) == (kelvin_through(lamp, old gels) is none)
  claim if result is some(row) {
    row.name == name and row.before == lamp and row.gels == old gels
  }

  after = try kelvin_through(lamp, gels)
  Row { name, before: lamp, gels, after }
}

// A row for each lamp of a plan.
pub fn plan_rows(gels: [Gel], lamps: [Lamp], outcomes: [Outcome]) -> List<Row> {
  claim result.size == lamps.size and every at, row in result {
    row.name == lamps[at].name
      and row.before == lamps[at].kelvin
      and row == planned_row(gels, row.name, row.before, outcomes[at])
  }

  var rows = List<Row>()
  for at, lamp in lamps {
    rows.push(planned_row(gels, lamp.name, lamp.kelvin, outcomes[at]))
  }

  rows
}

fn planned_row(gels: [Gel], name: Str, lamp: LampKelvin, outcome: Outcome) -> Row {
  claim result.name == name and result.before == lamp
  claim (result.why_unmatched is none) == (outcome is :matched(_))
  claim every target: InRange {
    if reports.lamp_row(gels, lamp, target, outcome) returns printed {
      shows_same_as(result, printed)
    }
  }

  match outcome {
    :matched(picks) => {
      Row.of(lamp, strongest_first(picks, gels), name) else panic("a match's result is in range")
    }
    :unmatched(reason) => Row { name, before: lamp, gels: [], after: lamp, why_unmatched: reason }
  }
}

// The sheet's row has the printed row's stack, result and percentage, or its reason for having
// none.
spec fn shows_same_as(row: Row, printed: reports.LampRow) -> Bool {
  if row.why_unmatched is some(reason) { return printed.stack == reason.label }

  printed.stack == reports.stack_name(row.gels)
    and printed.kelvin == figures.kelvin(row.after)
    and printed.passes == figures.percent(share_passed(row.gels))
}

// The rows as they're drawn, and a description of each name that loses characters in the drawing:
// first the lamps', and then each gel's once.
pub type Sheet { pub readonly rows: List<Row>, pub readonly lost_names: List<Text> }

pub fn Sheet.new(rows: [Row]) -> Sheet {
  var shown = copy rows, lost_names = List<Text>(), gel_names = Set<Text>()
  for at, edit row in shown {
    for gel in row.gels { gel_names.add(gel.name) }
    if font.loses_characters(row.name) {
      // Such names may look alike, so they get their position in front.
      position = at + 1
      lost_names.push("lamp {position}, \"{row.name}\"")
      row.name = "{position}: {row.name}"
    }
  }

  for name in gel_names {
    if font.loses_characters(name) { lost_names.push("the gel \"{name}\"") }
  }

  Sheet { rows: shown, lost_names }
}
