// The command line, and all of the program's input and output.
import cli
import io
import system
import ./gel_list { GelList }
import ./reports

// Works out what color-correction gels do to a lamp.
data Options {
  gels: cli.File?,  // your gel list, as CSV (default: gels.csv)
  command: Command,
}

type Command =
  | list  // print the gel list

Options is cli.Cli { gels as "-g --gels FILE", command as "COMMAND" }

table Problem | exit_code: u8 {
  bad_input   | 2
  output_lost | 3
}

type Failure { problem: Problem, message: Text }

fn bad_input(message: Str) -> Failure { Failure { problem: :bad_input, message } }

fn read_gel_list(path: Path) -> GelList {
  text = io.read_text(path) catch e { fail bad_input("can't read the gel list: {e}") }
  gel_list.parse(text) catch e { fail bad_input("line {e.line} of the gel list: {e.reason}") }
}

fn print(text: Str) {
  io.with_stdout(add => add(text)) catch e {
    fail Failure { problem: :output_lost, message: "the output is incomplete: {e}" }
  }
}

fn run(options: Options) {
  list_path: Path = if options.gels is some(file) { file.path() } else { "gels.csv" }
  match options.command {
    :list => print(reports.gel_table(read_gel_list(list_path).gels()))
  }
}

fn main() -> u8 {
  options = cli.read<Options>("mired") catch e { return cli.report(e) }
  run(options) catch e {
    return io.report(e.problem.exit_code, "mired: {system.unquoted_line(e.message)}")
  }

  0
}
