// The command line, and all of the program's input and output.
import cli
import csv
import io
import system
import ./figures
import ./gel_list { GelList }
import ./light
import ./matching { Goal, Thickness, Tolerance }
import ./plan
import ./reports
import ./sheet
import ./stack { Gel }
import ./temperature { InRange, Kelvin, LampKelvin }

// Works out what color-correction gels do to a lamp.
data Options {
  gels: cli.File?,  // your gel list, as CSV (default: gels.csv)
  command: Command,
}

type Command =
  | list                                              // print the gel list
  | through(kelvin: Text, gel: GelNames)              // show what a lamp becomes through gels
  | nearest(kelvin: Text, target: Text)               // find the stack that comes nearest a target
  | light(amount: Text, gel: GelNames, ThrowOptions)  // convert an output: 5000lm, 800lux or 75fc
  // save before-and-after swatches. A row is a lamp and its gels: "3200,Full CTB,1/8 CTO"
  | sheet(row: Rows, SheetOptions)
  // share your stock among lamps, most important first. A lamp is KELVIN or NAME=KELVIN
  | plan(target: Text, lamp: Lamps, PlanOptions)

// A name such as -green mustn't be taken for an option and its value.
type GelNames = List<cli.AnyText>

// Nor must a lamp such as -green=3200.
type Lamps = List<cli.AnyText> where 1 <= it.size <= 12

type Rows = List<Text> where it.size > 0

data PlanOptions {
  within: Tolerance = 5,  // how far a lamp may miss the target
  sheets: Thickness = 3,  // the most sheets on one lamp
  out: cli.File?,         // also save the plan's swatches in this PPM file
}

data SheetOptions {
  out: cli.File,  // the PPM file to save
}

data ThrowOptions {
  distance: Text?,       // from the lamp to the subject, such as 3m or 10ft
  beam: light.Degrees?,  // the beam's whole angle (default: 360, a bare bulb)
} where beam is none or distance is not none, "--beam needs a --distance"

Options is cli.Cli { gels as "-g --gels FILE", command as "COMMAND" }

PlanOptions is cli.Cli {
  within as "--within MIREDS", sheets as "--sheets N", out as "-o --out FILE"
}

SheetOptions is cli.Cli { out as "-o --out FILE" }

ThrowOptions is cli.Cli {
  distance as "-d --distance LENGTH", beam as "-b --beam DEGREES"
}

table Problem  | exit_code: u8 {
  out_of_range | 1
  bad_input    | 2
  watts        | 2
  output_lost  | 3
}

// A plan that leaves a lamp out is still an answer, so it isn't a Problem.
const unmatched_exit_code: u8 = 4

type Failure { problem: Problem, message: Text }

fn bad_input(message: Str) -> Failure { Failure { problem: :bad_input, message } }

fn read_gel_list(path: Path, reads_stock: Bool = false) -> GelList {
  text = io.read_text(path) catch e { fail bad_input("can't read the gel list: {e}") }
  gel_list.parse(text, reads_stock) catch e {
    fail bad_input("line {e.line} of the gel list: {e.reason}")
  }
}

fn texts_of(names: GelNames) -> List<Text> { names.map(name => name.text()) }

fn find_gels(list: GelList, names: [Text]) -> List<Gel> {
  names.map(name => list.find(name) else fail bad_input("\"{name}\" isn't in the gel list"))
}

fn not_kelvin(text: Str) -> Failure {
  bad_input("\"{text}\" isn't a temperature in whole kelvin, such as 3200")
}

fn given_as_watts(argument: Str) -> Failure {
  message = "\"{argument}\" is below {figures.kelvin(temperature.lowest_lamp_kelvin)}. "
    + "A lamp is given by its color temperature in kelvin, not by its watts."
  Failure { problem: :watts, message }
}

fn read_target(text: Str) -> Kelvin { temperature.read_kelvin(text) else fail not_kelvin(text) }

// If the temperature is only part of an argument, a message about watts quotes the whole one.
fn read_lamp_temperature(text: Str, part_of: Str? = none) -> LampKelvin {
  temperature.read_lamp_kelvin(text) catch mistake {
    match mistake {
      :watts => fail given_as_watts(part_of else text)
      :not_kelvin => fail not_kelvin(text)
    }
  }
}

fn out_of_range(subject: Str) -> Failure {
  lowest = figures.kelvin(temperature.lowest_kelvin)
  highest = figures.kelvin(temperature.highest_kelvin)
  Failure { problem: :out_of_range, message: "{subject} is outside {lowest} to {highest}" }
}

fn target_in_range(wanted: Kelvin) -> InRange {
  InRange.of(wanted) else fail out_of_range("the target of {figures.kelvin(wanted)}")
}

fn result_out_of_range(lamp: Kelvin, gels: [Gel]) -> Failure {
  out_of_range("{figures.kelvin(lamp)} shifted by {figures.signed(stack.total_shift(gels))} mireds")
}

fn print(text: Str) {
  claim if succeeds { io.printed() == text.bytes }

  io.with_stdout(add => add(text)) catch e {
    fail Failure { problem: :output_lost, message: "the output is incomplete: {e}" }
  }
}

fn warn(message: Str) { Log.line("mired: {system.unquoted_line(message)}") }

fn show_correction(list: GelList, lamp: LampKelvin, names: [Text]) {
  gels = find_gels(list, names)
  corrected = stack.kelvin_through(lamp, gels) else fail result_out_of_range(lamp, gels)
  print(reports.correction(lamp, gels, corrected))
}

fn show_nearest(list: GelList, lamp: LampKelvin, wanted: Kelvin) {
  claim if succeeds {
    InRange.of(wanted) is some(target)
      and reports.match_table(list.gels(), lamp, target) is some(answer)
      and io.printed() == answer.bytes
  }

  target = target_in_range(wanted)
  answer = reports.match_table(list.gels(), lamp, target)
    else fail out_of_range("{figures.kelvin(lamp)} through any of these gels")
  print(answer)
}

fn read_named_lamps(texts: [Text]) -> List<plan.Lamp> {
  var lamps = List<plan.Lamp>()
  for at, text in texts {
    if is_mistyped_option(text) { fail bad_input("unknown option {text.cut('=').0}") }

    (name, kelvin) = match text.cut_last('=') {
      (before, some(after)) => (Text(before), after)
      (_, none) => ("{at + 1}", text[..])
    }

    if name.is_empty() { fail bad_input("\"{text}\" has no name before its =") }
    lamps.push(plan.Lamp { name, kelvin: read_lamp_temperature(kelvin, part_of: text) })
  }

  lamps
}

// cli.AnyText takes --target=3200 as an operand, which would be a lamp of 3,200 K.
fn is_mistyped_option(operand: Str) -> Bool {
  operand.starts_with("--")
    and Env.args().first_where(arg => arg == operand or arg == "--") is some(first)
    and first != "--"
}

spec fn goal_of(wanted: Kelvin, within: Tolerance, sheets: Thickness) -> Goal? {
  Goal { target: try InRange.of(wanted), within, sheets }
}

fn plan_for(list: GelList, lamps: [plan.Lamp], goal: Goal) -> plan.Plan {
  plan.make(list.gels(), list.stock, lamps.map(lamp => lamp.kelvin), goal)
}

fn warn_of_unread_stock(list: GelList) {
  if list.unread_headings.is_empty() { return }

  quoted = list.unread_headings.map(heading => "\"{heading}\"").join(", ")
  warn(
    "ignoring {quoted} in the gel list. "
      + "Without a \"stock\" column, every gel is taken as an endless roll."
  )
}

// Returns the exit code.
fn show_plan(
  list_path: Path,
  list: GelList,
  wanted: Kelvin,
  lamps: [plan.Lamp],
  options: PlanOptions,
) -> u8 {
  // One plan is both printed and saved, and --out has no part in making it.
  claim before print(text) {
    goal_of(wanted, options.within, options.sheets) is some(asked)
      and text == reports.plan_tables(list.gels(), lamps, asked, plan_for(list, lamps, asked))
  }

  claim before save_sheet(_, saved, _) {
    goal_of(wanted, options.within, options.sheets) is some(asked)
      and saved == sheet.plan_rows(list.gels(), lamps, plan_for(list, lamps, asked).outcomes)
  }

  // A sheet is saved only if it's asked for, and then no plan is printed without it.
  claim if options.out is none { save_sheet never called }
  claim before print(_) { options.out is none or save_sheet returned _ }
  claim if succeeds { print returned _ }

  // Only a failed save keeps a plan from being printed, and --out has no part in the exit code.
  claim goal_of(wanted, options.within, options.sheets) is none
    or save_sheet failed _
    or print called

  claim if succeeds {
    goal_of(wanted, options.within, options.sheets) is some(asked)
      and result == if plan_for(list, lamps, asked).is_complete() { 0 } else { 4 }
  }

  goal = Goal { target: target_in_range(wanted), within: options.within, sheets: options.sheets }
  warn_of_unread_stock(list)
  chosen = plan_for(list, lamps, goal)
  if options.out is some(file) {
    save_sheet(list_path, sheet.plan_rows(list.gels(), lamps, chosen.outcomes), file.path())
  }

  print(reports.plan_tables(list.gels(), lamps, goal, chosen))
  if chosen.is_complete() { 0 } else { unmatched_exit_code }
}

fn read_throw(options: ThrowOptions) -> light.Throw? {
  distance = try options.distance
  meters = light.read_meters(distance)
    else fail bad_input("\"{distance}\" isn't a distance above 0, such as 3m or 10ft")
  light.Throw { meters, beam: options.beam else 360 }
}

fn show_light(output: Str, throw: light.Throw?, gels: [Gel]) {
  amount = light.read_amount(output)
    else fail bad_input("\"{output}\" isn't an amount of light, such as 5000lm, 800lux or 75fc")
  amounts = light.conversions(amount, throw) catch _ {
    fail bad_input("those numbers are too large or too small to convert")
  }

  print(reports.light_table(amounts, throw, gels))
}

// A row is one line of CSV, so that a name with a comma can be quoted as it is in the gel list.
fn cells_of_row(text: Str) -> List<Text>? {
  [cells] = (csv.rows(text, ',') catch _ { return none }) else return none
  cells
}

// Watts in any row are reported ahead of all else. Otherwise it's the first row's mistake.
fn read_sheet_rows(list: GelList, texts: [Text]) -> List<sheet.Row> {
  var rows = List<sheet.Row>(), mistakes = List<Failure>()
  for text in texts {
    row = read_sheet_row(list, text) catch mistake {
      if mistake.problem is :watts { fail mistake }
      mistakes.push(mistake)
      continue
    }

    rows.push(row)
  }

  if mistakes.first() is some(first) { fail first }
  rows
}

fn read_sheet_row(list: GelList, text: Str) -> sheet.Row {
  cells = cells_of_row(text)
    else fail bad_input("\"{text}\" isn't a lamp and its gels, such as \"3200,Full CTB\"")
  kelvin = read_lamp_temperature(cells[0], part_of: text)
  gels = find_gels(list, cells[1..])
  lamp = InRange.of(kelvin) else fail out_of_range("the lamp of {figures.kelvin(kelvin)}")
  sheet.Row.of(lamp, gels) else fail result_out_of_range(lamp, gels)
}

fn save_sheet(list_path: Path, rows: [sheet.Row], out: Path) {
  // Nothing is saved over the gel list.
  claim before io.save_or_print(saved, _) {
    saved is some(path) and io.is_same_file(list_path, path) returned false
  }

  claim io.save_or_print.calls.size <= 1

  {
    if io.is_same_file(list_path, out) { fail bad_input("--out would overwrite the gel list") }
    io.save_or_print(out, add => sheet.write_ppm(rows, add))
  } catch io.Error(e) {
    fail Failure { problem: :output_lost, message: "can't save the sheet: {e}" }
  }

  for name in sheet.lost_names(rows) {
    warn("the sheet has ? for characters that it can't draw in {name}")
  }
}

// Returns the exit code.
fn run(options: Options) -> u8 {
  list_path: Path = if options.gels is some(file) { file.path() } else { "gels.csv" }
  match options.command {
    :list => print(reports.gel_table(read_gel_list(list_path).gels()))
    :through(lamp, names) => {
      show_correction(read_gel_list(list_path), read_lamp_temperature(lamp), texts_of(names))
    }
    :nearest(lamp, target) => {
      show_nearest(read_gel_list(list_path), read_lamp_temperature(lamp), read_target(target))
    }
    :plan(target, lamps, planning) => {
      list = read_gel_list(list_path, reads_stock: true)
      return show_plan(
        list_path,
        list,
        read_target(target),
        read_named_lamps(texts_of(lamps)),
        planning,
      )
    }
    :light(output, names, throw) => {
      // A plain conversion doesn't need a gel list.
      gels: List<Gel> = if names.is_empty() {
        []
      } else {
        find_gels(read_gel_list(list_path), texts_of(names))
      }

      show_light(output, read_throw(throw), gels)
    }
    :sheet(rows, saving) => {
      list = read_gel_list(list_path)
      save_sheet(list_path, read_sheet_rows(list, rows), saving.out.path())
    }
  }

  0
}

// The only file that's ever changed is a sheet, by one save that's whole or not at all.
claim never uses files except [files.read, io.save_or_print]
claim never uses io.save_or_print except [save_sheet]

fn main() -> u8 {
  options = cli.read<Options>("mired") catch e { return cli.report(e) }
  run(options) catch e {
    io.report(e.problem.exit_code, "mired: {system.unquoted_line(e.message)}")
  }
}
