// These tests run the real main on a simulated machine.
import server/scenarios {
  CommandResult, check_all_or_nothing, check_concurrent, read_file, read_file_bytes, run_command,
  write_file,
}
import ./commands/drawn {
  DrawnGels, DrawnStack, cells_of, csv_of, lamp_needing, number_in, sheets_named,
}
import ./helpers { nearest_reciprocal, ppm_of, row_of }

pub const five_gels = """
  name,shift,transmission
  Full CTB,-137,0.34
  1/4 CTB,-35,0.69
  1/8 CTO,+26,0.85
  Full CTO,+159,0.55
  ND,0,0.5
  """

pub const sample_gels = """
  name,shift,transmission
  Full CTB,-137,0.34
  3/4 CTB,-112,0.45
  1/2 CTB,-78,0.55
  1/4 CTB,-35,0.69
  1/8 CTB,-18,0.81
  1/8 CTO,+26,0.85
  1/4 CTO,+64,0.79
  1/2 CTO,+109,0.71
  3/4 CTO,+124,0.61
  Full CTO,+159,0.55
  ND 0.3,0,0.5
  ND 0.6,0,0.25
  """

pub const stocked_gels = """
  name,shift,transmission,stock
  Full CTB,-137,0.34,1
  3/4 CTB,-112,0.45,1
  1/2 CTB,-78,0.55,0
  1/4 CTB,-35,0.69,
  1/8 CTB,-18,0.81,1
  1/8 CTO,+26,0.85,2
  1/4 CTO,+64,0.79,0
  1/2 CTO,+109,0.71,1
  3/4 CTO,+124,0.61,0
  Full CTO,+159,0.55,0
  ND 0.3,0,0.5,
  ND 0.6,0,0.25,
  """

// Runs the scene on a machine that has the program, and this list in gels.csv.
pub fn with_gels(list: Str, scene: fn()) {
  scenarios.run(main, autostart: false, files: [("gels.csv", list)], scene)
}

pub fn printed(lines: Str) -> CommandResult { CommandResult { stdout: "{lines}\n" } }

pub fn failed(exit_code: u8, message: Str) -> CommandResult {
  CommandResult { exit_code, stderr: "mired: {message}\n" }
}

test "a missing or faulty gel list is reported" with scenarios {
  with_gels(five_gels, () => {
    expect run_command("list --gels mine.csv")
      == failed(2, `can't read the gel list: "mine.csv": no such file or folder`)

    write_file("mine.csv", "name,shift,transmission\nHalf,1.5,1\n")
    expect run_command("list --gels mine.csv") == failed(
      2,
      "line 2 of the gel list: the shift has to be whole mireds, within a million of 0",
    )
  })
}

pub fn partly_planned(lines: Str) -> CommandResult {
  CommandResult { ..printed(lines), exit_code: 4 }
}

pub fn refused_as_watts(typed: Str) -> CommandResult {
  failed(
    2,
    "\"{typed}\" is below 100 K. A lamp is given by its color temperature in kelvin, not by its watts.",
  )
}

test "a lamp's watts aren't taken as kelvin, and nor is a guess at an option" with scenarios {
  with_gels(sample_gels, () => {
    expect run_command("plan 5600 3200 -w=3") == refused_as_watts("-w=3")
    expect run_command("nearest 2K 5600") == refused_as_watts("2K")
    expect run_command("through 2.5K") == refused_as_watts("2.5K")

    // A target isn't a lamp.
    for command in ["nearest 5600 2K", "plan 2K 5600"] {
      expect run_command(command) == failed(1, "the target of 2 K is outside 1,000 K to 20,000 K")
    }
  })
}

// Lamps on both sides of the limit.
type NearLimit = Int where -1 <= it <= 120

test "every command refuses a lamp just when it's below 100 K, whatever its gels" (drawn: NearLimit)
    with scenarios {
  (kelvin, unit) = each((drawn, ""), (drawn, "K"), (99, "k"), (100, ""))
  lamp = "{kelvin}{unit}"

  // This gel brings the lamp to 5,000 K.
  shift = 200 - nearest_reciprocal(max(kelvin, 1))
  with_gels("name,shift,transmission\nFix,{shift},0.5\n", () => {
    commands: [(Text, Text, u8)] = [
      ("through {lamp} Fix", lamp, 0),
      ("nearest {lamp} 5000", lamp, 0),
      ("plan 5000 5000 {lamp}", lamp, 0),
      ("plan 999 key={lamp} -o s.ppm", "key={lamp}", 1),
      ("sheet -o s.ppm -- 3200 {lamp},Fix", "{lamp},Fix", 1),
      ("sheet -o s.ppm -- 25000 {lamp}", lamp, 1),
    ]
    for (command, typed, usual_exit_code) in commands {
      answer = run_command(command)
      if kelvin < 100 {
        expect answer == refused_as_watts(typed)
      } else {
        expect answer.exit_code == usual_exit_code
      }
    }

    expect read_file_bytes("s.ppm") is none
  })
}

test "a gel whose name starts with a dash is counted or refused, and never dropped" with scenarios {
  command = each("light 100lux", "through 3200")
  with_gels("name,shift,transmission\n-green,0,0.5\n-1/2 G,0,0.5\n-Red,0,0.5\n", () => {
    // This could be the gel, or -g with the file "reen".
    refused = run_command("{command} -green --gels gels.csv")
    expect refused.exit_code == 2 and refused.stdout == "" and refused.stderr.contains("--")

    for gel in ["-- -green", "'-1/2 G'", "-Red"] {
      expect run_command("{command} {gel}").stdout.contains(" 50%")
    }
  })
}

test "no command prints a name's control characters" with scenarios {
  name = "Red\u{1b}[2J\u{202e}"
  command = each(
    "list",
    "through 5000 '{name}'",
    "nearest 5000 4000",
    "light 1lux '{name}'",
    "plan 4000 5000",
    "plan 4000 '{name}=4000'",
  )
  with_gels("name,shift,transmission\n{name},50,0.5\n", () => {
    expect run_command(command).stdout.contains("Red\u{fffd}[2J\u{fffd}")
  })
}

test "sheet saves a row for each lamp, in order" with scenarios {
  straw = Gel { name: "Straw, pale", shift: 26, transmission: 0.85 }
  expected = ppm_of([row_of(5_600, [straw, straw]), row_of(3_200, [])])
  with_gels("name,shift,transmission\n\"Straw, pale\",26,0.85", () => {
    expect run_command(`sheet '5600K,"Straw, pale","straw, pale"' 3200 -o s.ppm`)
      == CommandResult {}
    expect read_file_bytes("s.ppm") == expected
  })
}

test "one refused row leaves the old sheet alone" with scenarios {
  with_gels(five_gels, () => {
    write_file("s.ppm", "old")
    expect run_command("sheet 3200,ND '5600,Full CTB' -o s.ppm")
      == failed(1, "5,600 K shifted by -137 mireds is outside 1,000 K to 20,000 K")
    expect run_command("sheet 3200,ND '25000,Full CTO' -o s.ppm")
      == failed(1, "the lamp of 25,000 K is outside 1,000 K to 20,000 K")
    expect run_command("sheet 3200,ND 3200,Pink -o s.ppm")
      == failed(2, `"Pink" isn't in the gel list`)
    expect run_command("sheet 3200,ND '' -o s.ppm")
      == failed(2, `"" isn't a lamp and its gels, such as "3200,Full CTB"`)
    expect run_command(`sheet 3200,ND '3200,"ND' -o s.ppm`)
      == failed(2, `"3200,"ND" isn't a lamp and its gels, such as "3200,Full CTB"`)
    expect run_command("sheet -o s.ppm").exit_code == 2
    expect read_file("s.ppm") == "old"
  })
}

test "a sheet isn't saved over the gel list" with scenarios {
  with_gels(five_gels, () => {
    expect run_command("sheet 3200,ND -o ./gels.csv")
      == failed(2, "--out would overwrite the gel list")
    expect read_file("gels.csv") == five_gels

    write_file("mine.csv", five_gels)
    expect run_command("sheet 3200,ND -g mine.csv -o mine.csv")
      == failed(2, "--out would overwrite the gel list")
    expect read_file("mine.csv") == five_gels
  })
}

test "a sheet that can't be saved is reported" with scenarios {
  with_gels(five_gels, () => {
    expect run_command("sheet 3200,ND -o nowhere/s.ppm")
      == failed(3, `can't save the sheet: "nowhere/s.ppm": no such file or folder`)
  })
}

test "whatever fails, the file holds the old sheet or the new one" with scenarios {
  with_gels(five_gels, () => {
    write_file("s.ppm", "old")
    check_all_or_nothing("sheet 3200,ND -o s.ppm")
  })
}

test "two sheets that are saved to one file at once aren't mixed" with scenarios {
  with_gels(five_gels, () => check_concurrent("sheet 3200,ND -o s.ppm", "sheet 5600 -o s.ppm"))
}

// A row of a plan's sheet, from the names of the sample's gels.
fn sample_row(name: Str, lamp: Kelvin, stacked: [Text]) -> sheet.Row {
  list = gel_list.parse(sample_gels, false) catch _ { panic("the sample is a gel list") }
  row_of(lamp, stacked.map(gel => list.find(gel) else panic("not in the sample")), name)
}

fn unmatched_row(name: Str, lamp: Kelvin, outcome: plan.Outcome) -> sheet.Row {
  sheet.plan_rows([], [plan.Lamp { name, kelvin: lamp }], [outcome])[0]
}

test "plan saves a row for each lamp, and prints the plan" with scenarios {
  with_gels(stocked_gels, () => {
    expect run_command("plan 5600 key=3200 fill=4300 --out set.ppm") == printed("""
      Target 5,600 K, miss at most 5, sheets at most 3.
      Lamp     Bare   Result  Miss  Passes  Stops  Stack
      key   3,200 K  5,682 K    -3     34%    1.6  Full CTB
      fill  4,300 K  5,556 K    +1  55.89%    0.8  1/4 CTB, 1/8 CTB

      Gel       Sheets  Left
      Full CTB       1     0
      1/4 CTB        1  roll
      1/8 CTB        1     0
      """)
    expect read_file_bytes("set.ppm") == ppm_of([
      sample_row("key", 3_200, ["Full CTB"]),
      sample_row("fill", 4_300, ["1/4 CTB", "1/8 CTB"]),
    ])
  })
}

test "plan replaces an old sheet, and labels a lamp with no name by its number" with scenarios {
  window = "the big window behind the sofa, camera left"
  with_gels(sample_gels, () => {
    write_file("set.ppm", "an old sheet\n")
    expect run_command("plan 3200 '{window}=5600' 3200 fill=4300 -o set.ppm") == printed("""
      Target 3,200 K, miss at most 5, sheets at most 3.
      Lamp                                            Bare   Result  Miss  Passes  Stops  Stack
      the big window behind the sofa, camera left  5,600 K  3,185 K    +1  60.35%    0.7  1/2 CTO, 1/8 CTO
      2                                            3,200 K  3,200 K     0    100%    0.0  no gels
      fill                                         4,300 K  3,215 K    -2  61.41%    0.7  3 x 1/8 CTO

      Gel      Sheets  Left
      1/8 CTO       4  roll
      1/2 CTO       1  roll
      """)
    expect read_file_bytes("set.ppm") == ppm_of([
      sample_row(window, 5_600, ["1/2 CTO", "1/8 CTO"]),
      sample_row("2", 3_200, []),
      sample_row("fill", 4_300, ["1/8 CTO", "1/8 CTO", "1/8 CTO"]),
    ])
  })
}

test "plan saves its sheet even if it leaves lamps unmatched" with scenarios {
  with_gels(stocked_gels, () => {
    expect run_command("plan 5600 key=3200 back=3200 side=3200 candle=1200 --out set.ppm")
      == partly_planned("""
        Target 5,600 K, miss at most 5, sheets at most 3.
        Lamp       Bare   Result  Miss  Passes  Stops  Stack
        key     3,200 K  5,464 K    +4  36.45%    1.5  3/4 CTB, 1/8 CTB
        back    3,200 K  5,682 K    -3     34%    1.6  Full CTB
        side    3,200 K        -     -       -      -  out of stock
        candle  1,200 K        -     -       -      -  no match

        Gel       Sheets  Left
        Full CTB       1     0
        3/4 CTB        1     0
        1/8 CTB        1     0
        """)
    expect read_file_bytes("set.ppm") == ppm_of([
      sample_row("key", 3_200, ["3/4 CTB", "1/8 CTB"]),
      sample_row("back", 3_200, ["Full CTB"]),
      unmatched_row("side", 3_200, :out_of_stock),
      unmatched_row("candle", 1_200, :no_match),
    ])
  })
}

test "a plan's rows are the ones that sheet draws, but for their names" with scenarios {
  with_gels(sample_gels, () => {
    expect run_command("plan 3200 'Bare lamp=5600' 'Bare lamp=3200' -o plan.ppm").exit_code == 0
    expect run_command("sheet '5600,1/2 CTO,1/8 CTO' 3200 -o sheet.ppm").exit_code == 0
    expect read_file_bytes("plan.ppm") is some(saved) and read_file_bytes("sheet.ppm") == saved
  })
}

test "plan takes --out among its other options" with scenarios {
  files: [(Str, [u8])] = [("truck.csv", sample_gels), ("looks/notes.txt", "day 2\n")]
  scenarios.run(main, autostart: false, files: files, () => {
    options = "--within 10 --out 'looks/day 2.ppm' --sheets 1"
    expect run_command("--gels truck.csv plan 4300 key=3200 tube=4100 {options}") == printed("""
      Target 4,300 K, miss at most 10, sheets at most 1.
      Lamp     Bare   Result  Miss  Passes  Stops  Stack
      key   3,200 K  4,255 K    +2     55%    0.9  1/2 CTB
      tube  4,100 K  4,425 K    -7     81%    0.3  1/8 CTB

      Gel      Sheets  Left
      1/2 CTB       1  roll
      1/8 CTB       1  roll
      """)
    expect read_file_bytes("looks/day 2.ppm")
      == ppm_of([sample_row("key", 3_200, ["1/2 CTB"]), sample_row("tube", 4_100, ["1/8 CTB"])])
  })
}

test "plan prints nothing if its sheet can't be saved" with scenarios {
  with_gels(sample_gels, () => {
    expect run_command("plan 5600 key=3200 candle=1200 --out missing/set.ppm")
      == failed(3, `can't save the sheet: "missing/set.ppm": no such file or folder`)
  })
}

test "a plan that's refused saves nothing" with scenarios {
  with_gels(sample_gels, () => {
    expect run_command("plan 900 key=3200 --out set.ppm")
      == failed(1, "the target of 900 K is outside 1,000 K to 20,000 K")
    expect run_command("plan 5600 key=warm --out set.ppm")
      == failed(2, `"warm" isn't a temperature in whole kelvin, such as 3200`)
    expect run_command("plan 5600 key=3200 --out set.ppm --sheets 5").exit_code == 2
    expect run_command("plan 5600 key=3200 --out set.ppm --gels mine.csv").exit_code == 2
    expect read_file_bytes("set.ppm") is none
  })
}

test "a lamp that's out of range costs neither the plan nor its sheet" with scenarios {
  with_gels(sample_gels, () => {
    write_file("set.ppm", "old")
    expect run_command("plan 5600 sky=25000 ember=900 100 key=3200 -o set.ppm")
      == partly_planned("""
        Target 5,600 K, miss at most 5, sheets at most 3.
        Lamp       Bare   Result  Miss  Passes  Stops  Stack
        sky    25,000 K  5,714 K    -4  60.35%    0.7  1/2 CTO, 1/8 CTO
        ember     900 K        -     -       -      -  no match
        3         100 K        -     -       -      -  no match
        key     3,200 K  5,464 K    +4  36.45%    1.5  3/4 CTB, 1/8 CTB

        Gel      Sheets  Left
        3/4 CTB       1  roll
        1/8 CTB       1  roll
        1/8 CTO       1  roll
        1/2 CTO       1  roll
        """)
    expect read_file_bytes("set.ppm") == ppm_of([
      sample_row("sky", 25_000, ["1/2 CTO", "1/8 CTO"]),
      unmatched_row("ember", 900, :no_match),
      unmatched_row("3", 100, :no_match),
      sample_row("key", 3_200, ["3/4 CTB", "1/8 CTB"]),
    ])
  })
}

fn lost_name_warning(subject: Str) -> Text {
  "mired: the sheet has ? for characters that it can't draw in {subject}\n"
}

test "lamps whose names can't be drawn are numbered, and listed" with scenarios {
  with_gels(sample_gels, () => {
    answer = run_command("plan 5600 Nia’s=4300 ключ=3200 фонъ=3200 --out set.ppm")
    expect answer.stderr
      == lost_name_warning(`lamp 2, "ключ"`) + lost_name_warning(`lamp 3, "фонъ"`)
    expect CommandResult { ..answer, stderr: "" } == printed("""
      Target 5,600 K, miss at most 5, sheets at most 3.
      Lamp      Bare   Result  Miss  Passes  Stops  Stack
      Nia’s  4,300 K  5,556 K    +1  55.89%    0.8  1/4 CTB, 1/8 CTB
      ключ   3,200 K  5,464 K    +4  36.45%    1.5  3/4 CTB, 1/8 CTB
      фонъ   3,200 K  5,464 K    +4  36.45%    1.5  3/4 CTB, 1/8 CTB

      Gel      Sheets  Left
      3/4 CTB       2  roll
      1/4 CTB       1  roll
      1/8 CTB       3  roll
      """)
    expect read_file_bytes("set.ppm") == ppm_of([
      sample_row("Nia's", 4_300, ["1/4 CTB", "1/8 CTB"]),
      sample_row("2: ????", 3_200, ["3/4 CTB", "1/8 CTB"]),
      sample_row("3: ????", 3_200, ["3/4 CTB", "1/8 CTB"]),
    ])
  })
}

// A part of a name, and the plain text that has to be drawn for it.
table Piece    | typed: Str    | drawn: Str | is_lost: Bool {
  word         | "Key"         | "KEY"      | false
  question     | "?"           | "?"        | false
  accents      | "ée\u{301}"   | "EE"       | false
  fraction     | "x½x"         | "X1/2X"    | false
  apostrophes  | "‘’‚‛ʼ"       | "'''''"    | false
  quotes       | "“”„\u{201f}" | `""""`     | false
  dashes       | "–—"          | "--"       | false
  russian      | "фон"         | "???"      | true
  danish       | "ø"           | "?"        | true
  sign         | "*"           | "?"        | true
  lone_accent  | "´"           | "?"        | true
  korean_vowel | "ㅏ"          | "?"        | true
}

type Name = List<Piece> where 1 <= it.size <= 3

fn typed(name: Name) -> Text { name.map(piece => piece.typed).join("") }

fn as_drawn(name: Name) -> Text { name.map(piece => piece.drawn).join("") }

fn is_lost(name: Name) -> Bool { name.any(piece => piece.is_lost) }

test "each name on a sheet is drawn in full, or else listed, with its number if it's a lamp's" (
  lamps: [Name; 3],
  gel_name: Name,
) with scenarios {
  gel = Gel { name: as_drawn(gel_name), shift: -137, transmission: 0.34 }
  gel_warning = if is_lost(gel_name) {
    lost_name_warning("the gel \"{typed(gel_name)}\"")
  } else {
    ""
  }

  var rows = List<sheet.Row>(), lamp_warnings = ""
  for at, name in lamps {
    number = if is_lost(name) { "{at + 1}: " } else { "" }
    rows.push(row_of(3_200, [gel], number + as_drawn(name)))
    if is_lost(name) {
      lamp_warnings += lost_name_warning("lamp {at + 1}, \"{typed(name)}\"")
    }
  }

  with_gels("name,shift,transmission\n{typed(gel_name)},-137,0.34\nне нужен,0,0.5\n", () => {
    command = "plan 5600 {lamps.map(name => "'{typed(name)}=3200'").join(" ")}"
    plain = run_command(command)
    expect plain.exit_code == 0 and plain.stderr == ""
    expect run_command("{command} -o s.ppm")
      == CommandResult { ..plain, stderr: lamp_warnings + gel_warning }
    expect read_file_bytes("s.ppm") == ppm_of(rows)

    row = "'2000,{typed(gel_name)},{typed(gel_name)}'"
    expect run_command("sheet {row} {row} -o s.ppm") == CommandResult { stderr: gel_warning }
    expect read_file_bytes("s.ppm") == ppm_of(List.filled(2, row_of(2_000, [gel, gel])))

    // Nothing is listed for a sheet that wasn't saved.
    for unsaved in [command, "sheet {row}"] {
      expect run_command("{unsaved} -o missing/s.ppm")
        == failed(3, `can't save the sheet: "missing/s.ppm": no such file or folder`)
    }
  })
}

test "a plan's sheet isn't saved over the gel list" with scenarios {
  with_gels(five_gels, () => {
    expect run_command("plan 5600 3200 -o ./gels.csv")
      == failed(2, "--out would overwrite the gel list")
    expect read_file("gels.csv") == five_gels

    write_file("mine.csv", five_gels)
    expect run_command("plan 5600 3200 -g mine.csv -o mine.csv")
      == failed(2, "--out would overwrite the gel list")
    expect read_file("mine.csv") == five_gels
  })
}

test "a lamp whose name starts with -o isn't taken for a file to save" with scenarios {
  with_gels(five_gels, () => {
    expect run_command("plan 3200 3200 -overhead=3200").exit_code == 2
    expect run_command("plan 3200 -- -overhead=3200").stdout.contains("\n-overhead  3,200 K")
    expect read_file_bytes("verhead=3200") is none
  })
}

test "whatever fails, the file holds the old sheet or the plan's" with scenarios {
  with_gels(five_gels, () => {
    write_file("s.ppm", "old")
    check_all_or_nothing("plan 5600 3200 -o s.ppm")
  })
}

test "two plans that are saved to one file at once aren't mixed" with scenarios {
  with_gels(five_gels, () => check_concurrent("plan 5600 3200 -o s.ppm", "plan 3200 5600 -o s.ppm"))
}

type Few = Int where 0 <= it <= 3

test "a plan is the same with a sheet, and the sheet shows what's printed" (
  drawn: DrawnGels,
  in_stock: [Few; 3],
  target: InRange,
  stacks: [DrawnStack; 3],
) with scenarios {
  list = csv_of(drawn, in_stock.map(sheets => Int(sheets)))
  lamps = stacks.map(stacked => lamp_needing(stacked.first_items(3), drawn, target))
  with_gels(list, () => {
    command = "plan {target} key={target} {lamps.map(lamp => "{lamp}").join(" ")}"
    answer = run_command("{command} -o s.ppm")
    expect answer == run_command(command)

    listed = (gel_list.parse(list, false) catch _ { panic("a gel list") }).gels()
    rows = answer.stdout.lines()[2..3 + lamps.size].map(line => {
      cells = cells_of(line)
      (name, lamp) = (cells[0], number_in(cells[1]))
      if cells[6] == "out of stock" { return unmatched_row(name, lamp, :out_of_stock) }
      if cells[6] == "no match" { return unmatched_row(name, lamp, :no_match) }

      row_of(lamp, sheets_named(cells[6]).map(at => listed[at]), name)
    })

    expect read_file_bytes("s.ppm") == ppm_of(rows)
  })
}
