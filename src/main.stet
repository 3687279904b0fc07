// The commands, and all that the program reads from files, prints and saves.
import cli
import io
import system
import ./arguments
import ./drawing
import ./failure { Failure, bad_input, out_of_range, result_out_of_range }
import ./figures
import ./gel_list { GelList }
import ./light
import ./matching { Goal, Thickness, Tolerance }
import ./plan
import ./reports
import ./sheet
import ./stack { Gel }
import ./temperature { InRange, Kelvin, LampKelvin }

// Works out what color-correction gels do to a lamp.
data Options {
  gels: cli.File?,  // your gel list, as CSV (default: gels.csv)
  command: Command,
}

type Command =
  | list                                              // print the gel list
  | through(kelvin: Text, gel: GelNames)              // show what a lamp becomes through gels
  | nearest(kelvin: Text, target: Text)               // find the stack that comes nearest a target
  | light(amount: Text, gel: GelNames, ThrowOptions)  // convert an output: 5000lm, 800lux or 75fc
  // save before-and-after swatches. A row is a lamp and its gels: "3200,Full CTB,1/8 CTO"
  | sheet(row: Rows, SheetOptions)
  // share your stock among lamps, most important first. A lamp is KELVIN or NAME=KELVIN
  | plan(target: Text, lamp: Lamps, PlanOptions)

// A name such as -green mustn't be taken for an option and its value.
type GelNames = List<cli.AnyText>

// Nor must a lamp such as -green=3200.
type Lamps = List<cli.AnyText> where 1 <= it.size <= 12

type Rows = List<Text> where it.size > 0

data PlanOptions {
  within: Tolerance = 5,  // how far a lamp may miss the target
  sheets: Thickness = 3,  // the most sheets on one lamp
  out: cli.File?,         // also save the plan's swatches in this PPM file
}

data SheetOptions {
  out: cli.File,  // the PPM file to save
}

data ThrowOptions {
  distance: Text?,       // from the lamp to the subject, such as 3m or 10ft
  beam: light.Degrees?,  // the beam's whole angle (default: 360, a bare bulb)
} where beam is none or distance is not none, "--beam needs a --distance"

Options is cli.Cli { gels as "-g --gels FILE", command as "COMMAND" }

PlanOptions is cli.Cli {
  within as "--within MIREDS", sheets as "--sheets N", out as "-o --out FILE"
}

SheetOptions is cli.Cli { out as "-o --out FILE" }

ThrowOptions is cli.Cli {
  distance as "-d --distance LENGTH", beam as "-b --beam DEGREES"
}

// A plan that leaves a lamp out is still an answer, so it isn't a Problem.
const unmatched_exit_code: u8 = 4

// The only file that's ever changed is a sheet, by one save that's whole or not at all.
claim never uses files except [files.read, io.save_or_print]
claim never uses io.save_or_print except [save_sheet]

fn main() -> u8 {
  options = cli.read<Options>("mired") catch e { return cli.report(e) }
  run(options) catch e {
    io.report(e.problem.exit_code, "mired: {system.unquoted_line(e.message)}")
  }
}

// Returns the exit code. Each command reads its inputs from the top down, and reports the first
// mistake that it meets.
fn run(options: Options) -> u8 {
  list_path: Path = if options.gels is some(file) { file.path() } else { "gels.csv" }
  match options.command {
    :list => print(reports.gel_table(read_gel_list(list_path).gels()))
    :through(lamp_text, names) => {
      list = read_gel_list(list_path)
      lamp = arguments.read_lamp_temperature(lamp_text)
      gels = arguments.find_gels(list, texts_of(names))
      show_correction(lamp, gels)
    }
    :nearest(lamp_text, target_text) => {
      list = read_gel_list(list_path)
      lamp = arguments.read_lamp_temperature(lamp_text)
      target = arguments.read_target(target_text)
      show_nearest(list, lamp, target)
    }
    :plan(target_text, lamp_texts, planning) => {
      list = read_gel_list(list_path, reads_stock: true)
      target = arguments.read_target(target_text)
      lamps = arguments.read_named_lamps(texts_of(lamp_texts))
      return show_plan(list_path, list, target, lamps, planning)
    }
    :light(amount_text, names, throwing) => {
      // A plain conversion doesn't need a gel list.
      gels: List<Gel> = if names.is_empty() {
        []
      } else {
        arguments.find_gels(read_gel_list(list_path), texts_of(names))
      }

      throw = throwing.distance.map(distance => arguments.read_throw(distance, throwing.beam))
      amount = arguments.read_light_amount(amount_text)
      show_light(amount, throw, gels)
    }
    :sheet(row_texts, saving) => {
      list = read_gel_list(list_path)
      rows = arguments.read_sheet_rows(list, row_texts)
      save_sheet(list_path, rows, saving.out.path())
    }
  }

  0
}

fn texts_of(operands: [cli.AnyText]) -> List<Text> { operands.map(operand => operand.text()) }

fn show_correction(lamp: LampKelvin, gels: [Gel]) {
  corrected = stack.kelvin_through(lamp, gels) else fail result_out_of_range(lamp, gels)
  print(reports.correction(lamp, gels, corrected))
}

// This comes after all the reading, so that any other mistake is reported first.
fn target_in_range(target: Kelvin) -> InRange {
  InRange.of(target) else fail out_of_range("the target of {figures.kelvin(target)}")
}

fn show_nearest(list: GelList, lamp: LampKelvin, target: Kelvin) {
  claim if succeeds {
    InRange.of(target) is some(in_range)
      and reports.nearest_table(list.gels(), lamp, in_range) is some(answer)
      and io.printed() == answer.bytes
  }

  answer = reports.nearest_table(list.gels(), lamp, target_in_range(target))
    else fail out_of_range("{figures.kelvin(lamp)} through any of these gels")
  print(answer)
}

spec fn goal_of(target: Kelvin, within: Tolerance, sheets: Thickness) -> Goal? {
  Goal { target: try InRange.of(target), within, sheets }
}

fn plan_for(list: GelList, lamps: [plan.Lamp], goal: Goal) -> plan.Plan {
  plan.make(list.gels(), list.stock, lamps.map(lamp => lamp.kelvin), goal)
}

// Returns the exit code.
fn show_plan(
  list_path: Path,
  list: GelList,
  target: Kelvin,
  lamps: [plan.Lamp],
  options: PlanOptions,
) -> u8 {
  // One plan is both printed and saved, and --out has no part in making it.
  claim before print(text) {
    goal_of(target, options.within, options.sheets) is some(asked)
      and text == reports.plan_tables(list.gels(), lamps, asked, plan_for(list, lamps, asked))
  }

  claim before save_sheet(_, saved, _) {
    goal_of(target, options.within, options.sheets) is some(asked)
      and saved == sheet.plan_rows(list.gels(), lamps, plan_for(list, lamps, asked).outcomes)
  }

  // A sheet is saved only if it's asked for, and then no plan is printed without it.
  claim if options.out is none { save_sheet never called }
  claim before print(_) { options.out is none or save_sheet returned _ }
  claim if succeeds { print returned _ }

  // Only a failed save keeps a plan from being printed, and --out has no part in the exit code.
  claim goal_of(target, options.within, options.sheets) is none
    or save_sheet failed _
    or print called

  claim if succeeds {
    goal_of(target, options.within, options.sheets) is some(asked)
      and result == if plan_for(list, lamps, asked).is_complete() { 0 } else { 4 }
  }

  goal = Goal { target: target_in_range(target), within: options.within, sheets: options.sheets }
  warn_of_unread_stock(list)
  chosen = plan_for(list, lamps, goal)
  if options.out is some(file) {
    save_sheet(list_path, sheet.plan_rows(list.gels(), lamps, chosen.outcomes), file.path())
  }

  print(reports.plan_tables(list.gels(), lamps, goal, chosen))
  if chosen.is_complete() { 0 } else { unmatched_exit_code }
}

fn show_light(amount: light.Amount, throw: light.Throw?, gels: [Gel]) {
  amounts = light.conversions(amount, throw) catch _ {
    fail bad_input("those numbers are too large or too small to convert")
  }

  print(reports.light_table(amounts, throw, gels))
}

fn read_gel_list(path: Path, reads_stock: Bool = false) -> GelList {
  text = io.read_text(path) catch e { fail bad_input("can't read the gel list: {e}") }
  gel_list.parse(text, reads_stock) catch e {
    fail bad_input("line {e.line} of the gel list: {e.reason}")
  }
}

fn print(text: Str) {
  claim if succeeds { io.printed() == text.bytes }

  io.with_stdout(add => add(text)) catch e {
    fail Failure { problem: :output_lost, message: "the output is incomplete: {e}" }
  }
}

fn warn(message: Str) { Log.line("mired: {system.unquoted_line(message)}") }

fn warn_of_unread_stock(list: GelList) {
  if list.unread_headings.is_empty() { return }

  quoted = list.unread_headings.map(heading => "\"{heading}\"").join(", ")
  warn(
    "ignoring {quoted} in the gel list. "
      + "Without a \"stock\" column, every gel is taken as an endless roll."
  )
}

fn save_sheet(list_path: Path, rows: [sheet.Row], out: Path) {
  // Nothing is saved over the gel list.
  claim before io.save_or_print(saved, _) {
    saved is some(path) and io.is_same_file(list_path, path) returned false
  }

  claim io.save_or_print.calls.size <= 1

  to_draw = sheet.Sheet(rows)
  {
    if io.is_same_file(list_path, out) { fail bad_input("--out would overwrite the gel list") }
    io.save_or_print(out, add => drawing.write_ppm(to_draw, add))
  } catch io.Error(e) {
    fail Failure { problem: :output_lost, message: "can't save the sheet: {e}" }
  }

  for name in to_draw.lost_names {
    warn("the sheet has ? for characters that it can't draw in {name}")
  }
}
