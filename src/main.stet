// The command line, and all of the program's input and output.
import cli
import io
import system
import ./figures
import ./gel_list { GelList }
import ./light
import ./reports
import ./search
import ./stack { Gel }
import ./temperature { InRange, Kelvin }

// Works out what color-correction gels do to a lamp.
data Options {
  gels: cli.File?,  // your gel list, as CSV (default: gels.csv)
  command: Command,
}

type Command =
  | list  // print the gel list
  | through(kelvin: Text, gel: List<Text>)  // show what a lamp becomes through gels
  | nearest(kelvin: Text, target: Text)  // find the stack that comes nearest a target
  | light(amount: Text, gel: List<Text>, ThrowOptions)  // convert an output: 5000lm, 800lux or 75fc

data ThrowOptions {
  distance: Text?,       // from the lamp to the subject, such as 3m or 10ft
  beam: light.Degrees?,  // the beam's whole angle (default: 360, a bare bulb)
} where beam is none or distance is not none, "--beam needs a --distance"

Options is cli.Cli { gels as "-g --gels FILE", command as "COMMAND" }

ThrowOptions is cli.Cli {
  distance as "-d --distance LENGTH", beam as "-b --beam DEGREES"
}

table Problem  | exit_code: u8 {
  out_of_range | 1
  bad_input    | 2
  output_lost  | 3
}

type Failure { problem: Problem, message: Text }

fn bad_input(message: Str) -> Failure { Failure { problem: :bad_input, message } }

fn read_gel_list(path: Path) -> GelList {
  text = io.read_text(path) catch e { fail bad_input("can't read the gel list: {e}") }
  gel_list.parse(text) catch e { fail bad_input("line {e.line} of the gel list: {e.reason}") }
}

fn find_gels(list: GelList, names: [Text]) -> List<Gel> {
  names.map(name => list.find(name) else fail bad_input("\"{name}\" isn't in the gel list"))
}

fn read_kelvin(text: Str) -> Kelvin {
  temperature.read_kelvin(text)
    else fail bad_input("\"{text}\" isn't a temperature in whole kelvin, such as 3200")
}

fn out_of_range(subject: Str) -> Failure {
  lowest = figures.kelvin(temperature.lowest_kelvin)
  highest = figures.kelvin(temperature.highest_kelvin)
  Failure { problem: :out_of_range, message: "{subject} is outside {lowest} to {highest}" }
}

fn correct(lamp: Kelvin, gels: [Gel]) -> InRange {
  stack.kelvin_through(lamp, gels) else {
    shift = figures.signed(stack.total_shift(gels))
    fail out_of_range("{figures.kelvin(lamp)} shifted by {shift} mireds")
  }
}

fn print(text: Str) {
  io.with_stdout(add => add(text)) catch e {
    fail Failure { problem: :output_lost, message: "the output is incomplete: {e}" }
  }
}

fn show_correction(list: GelList, lamp: Kelvin, names: [Text]) {
  gels = find_gels(list, names)
  print(reports.correction(lamp, gels, correct(lamp, gels)))
}

fn show_nearest(list: GelList, lamp: Kelvin, wanted: Kelvin) {
  target = InRange.of(wanted) else fail out_of_range("the target of {figures.kelvin(wanted)}")
  matches = search.nearest_stacks(list.gels(), lamp, target)
  if matches.is_empty() {
    fail out_of_range("{figures.kelvin(lamp)} through any of these gels")
  }

  print(reports.match_table(lamp, target, matches))
}

fn read_throw(options: ThrowOptions) -> light.Throw? {
  distance = try options.distance
  meters = light.read_meters(distance)
    else fail bad_input("\"{distance}\" isn't a distance above 0, such as 3m or 10ft")
  light.Throw { meters, beam: options.beam else 360 }
}

fn show_light(output: Str, throw: light.Throw?, gels: [Gel]) {
  amount = light.read_amount(output)
    else fail bad_input("\"{output}\" isn't an amount of light, such as 5000lm, 800lux or 75fc")
  amounts = light.conversions(amount, throw) catch _ {
    fail bad_input("those numbers are too large or too small to convert")
  }

  print(reports.light_table(amounts, throw, gels))
}

fn run(options: Options) {
  list_path: Path = if options.gels is some(file) { file.path() } else { "gels.csv" }
  match options.command {
    :list => print(reports.gel_table(read_gel_list(list_path).gels()))
    :through(lamp, names) => show_correction(read_gel_list(list_path), read_kelvin(lamp), names)
    :nearest(lamp, target) => {
      show_nearest(read_gel_list(list_path), read_kelvin(lamp), read_kelvin(target))
    }
    :light(output, names, throw) => {
      // A plain conversion doesn't need a gel list.
      gels: List<Gel> = if names.is_empty() {
        []
      } else {
        find_gels(read_gel_list(list_path), names)
      }

      show_light(output, read_throw(throw), gels)
    }
  }
}

fn main() -> u8 {
  options = cli.read<Options>("mired") catch e { return cli.report(e) }
  run(options) catch e {
    return io.report(e.problem.exit_code, "mired: {system.unquoted_line(e.message)}")
  }

  0
}
