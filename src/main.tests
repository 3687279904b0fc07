// The tests that span commands, and the helpers for those of each command, which are in commands/.
import server/scenarios { CommandResult, read_file_bytes, run_command, write_file }
import ./helpers { nearest_reciprocal }

pub const five_gels = """
  name,shift,transmission
  Full CTB,-137,0.34
  1/4 CTB,-35,0.69
  1/8 CTO,+26,0.85
  Full CTO,+159,0.55
  ND,0,0.5
  """

pub const sample_gels = """
  name,shift,transmission
  Full CTB,-137,0.34
  3/4 CTB,-112,0.45
  1/2 CTB,-78,0.55
  1/4 CTB,-35,0.69
  1/8 CTB,-18,0.81
  1/8 CTO,+26,0.85
  1/4 CTO,+64,0.79
  1/2 CTO,+109,0.71
  3/4 CTO,+124,0.61
  Full CTO,+159,0.55
  ND 0.3,0,0.5
  ND 0.6,0,0.25
  """

// Runs the scene on a simulated machine that has the real program and these files.
pub fn with_files(files: [(Str, [u8])], scene: fn()) {
  scenarios.run(main, autostart: false, files: files, scene)
}

pub fn with_gels(list: Str, scene: fn()) { with_files([("gels.csv", list)], scene) }

pub fn printed(lines: Str) -> CommandResult { CommandResult { stdout: "{lines}\n" } }

pub fn failed(exit_code: u8, message: Str) -> CommandResult {
  CommandResult { exit_code, stderr: "mired: {message}\n" }
}

pub fn partly_planned(lines: Str) -> CommandResult {
  CommandResult { ..printed(lines), exit_code: 4 }
}

pub fn refused_as_watts(typed: Str) -> CommandResult {
  failed(
    2,
    "\"{typed}\" is below 100 K. A lamp is given by its color temperature in kelvin, not by its watts.",
  )
}

pub fn lost_name_warning(subject: Str) -> Text {
  "mired: the sheet has ? for characters that it can't draw in {subject}\n"
}

test "a missing or faulty gel list is reported" with scenarios {
  with_gels(five_gels, () => {
    expect run_command("list --gels mine.csv")
      == failed(2, `can't read the gel list: "mine.csv": no such file or folder`)

    write_file("mine.csv", "name,shift,transmission\nHalf,1.5,1\n")
    expect run_command("list --gels mine.csv") == failed(
      2,
      "line 2 of the gel list: the shift has to be whole mireds, within a million of 0",
    )
  })
}

test "a gel list that isn't UTF-8 is refused" with scenarios {
  // Windows-1252 has ½ as this byte.
  with_files(
    [("gels.csv", concat(["name,shift,transmission\n", [0xbd], " CTB,-78,0.55\n"]))],
    () => {
      expect run_command("list")
        == failed(2, `can't read the gel list: "gels.csv": it isn't UTF-8 text`)
    },
  )
}

test "of several mistakes, each command reports the one that it reads first" with scenarios {
  no_list = failed(2, `can't read the gel list: "x": no such file or folder`)
  no_kelvin = failed(2, `"warm" isn't a temperature in whole kelvin, such as 3200`)
  no_gel = failed(2, `"Pink" isn't in the gel list`)
  with_gels(five_gels, () => {
    for command in ["through 2K", "nearest 2K 1", "plan warm 2K", "light 1 ND", "sheet 2K -o s"] {
      expect run_command("{command} -g x") == no_list
    }

    expect run_command("through warm Pink") == no_kelvin
    expect run_command("nearest 2K warm") == refused_as_watts("2K")
    expect run_command("plan warm 2K") == no_kelvin
    expect run_command("plan 999 warm 2K") == no_kelvin
    expect run_command("light 1 Pink -d 0m") == no_gel
    expect run_command("light 1 -d 0m")
      == failed(2, `"0m" isn't a distance above 0, such as 3m or 10ft`)
    expect run_command("sheet warm,Pink -o s") == no_kelvin
    expect run_command("sheet 25000,Pink -o gels.csv") == no_gel
  })
}

test "a lamp's watts aren't taken as kelvin, and nor is a guess at an option" with scenarios {
  with_gels(sample_gels, () => {
    expect run_command("plan 5600 3200 -w=3") == refused_as_watts("-w=3")
    expect run_command("nearest 2K 5600") == refused_as_watts("2K")
    expect run_command("through 2.5K") == refused_as_watts("2.5K")

    // A target isn't a lamp.
    for command in ["nearest 5600 2K", "plan 2K 5600"] {
      expect run_command(command) == failed(1, "the target of 2 K is outside 1,000 K to 20,000 K")
    }
  })
}

// Lamps on both sides of the limit.
type NearLimit = Int where -1 <= it <= 120

test "every command refuses a lamp just when it's below 100 K, whatever its gels" (drawn: NearLimit)
    with scenarios {
  (kelvin, unit) = each((drawn, ""), (drawn, "K"), (99, "k"), (100, ""))
  lamp = "{kelvin}{unit}"

  // This gel brings the lamp to 5,000 K.
  shift = 200 - nearest_reciprocal(max(kelvin, 1))
  with_gels("name,shift,transmission\nFix,{shift},0.5\n", () => {
    commands: [(Text, Text, u8)] = [
      ("through {lamp} Fix", lamp, 0),
      ("nearest {lamp} 5000", lamp, 0),
      ("plan 5000 5000 {lamp}", lamp, 0),
      ("plan 999 key={lamp} -o s.ppm", "key={lamp}", 1),
      ("sheet -o s.ppm -- 3200 {lamp},Fix", "{lamp},Fix", 1),
      ("sheet -o s.ppm -- 25000 {lamp}", lamp, 1),
    ]
    for (command, typed, usual_exit_code) in commands {
      answer = run_command(command)
      if kelvin < 100 {
        expect answer == refused_as_watts(typed)
      } else {
        expect answer.exit_code == usual_exit_code
      }
    }

    expect read_file_bytes("s.ppm") is none
  })
}

test "a gel whose name starts with a dash is counted or refused, and never dropped" with scenarios {
  command = each("light 100lux", "through 3200")
  with_gels("name,shift,transmission\n-green,0,0.5\n-1/2 G,0,0.5\n-Red,0,0.5\n", () => {
    // This could be the gel, or -g with the file "reen".
    refused = run_command("{command} -green --gels gels.csv")
    expect refused.exit_code == 2 and refused.stdout == "" and refused.stderr.contains("--")

    for gel in ["-- -green", "'-1/2 G'", "-Red"] {
      expect run_command("{command} {gel}").stdout.contains(" 50%")
    }
  })
}

test "no command prints a name's control characters" with scenarios {
  name = "Red\u{1b}[2J\u{202e}"
  command = each(
    "list",
    "through 5000 '{name}'",
    "nearest 5000 4000",
    "light 1lux '{name}'",
    "plan 4000 5000",
    "plan 4000 '{name}=4000'",
  )
  with_gels("name,shift,transmission\n{name},50,0.5\n", () => {
    expect run_command(command).stdout.contains("Red\u{fffd}[2J\u{fffd}")
  })
}
