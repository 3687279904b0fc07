// The sheet that `plan --out` saves.
import server/scenarios {
  CommandResult, check_all_or_nothing, check_concurrent, read_file, read_file_bytes, run_command,
  write_file,
}
import ../gel_list
import ../helpers { ppm_of, row_of }
import ../main {
  failed, five_gels, lost_name_warning, partly_planned, printed, sample_gels, with_files, with_gels,
}
import ../plan { Lamp, Reason }
import ../sheet { Row, plan_rows }
import ../stack { Gel }
import ../temperature { InRange, Kelvin }
import ./drawn { DrawnGels, DrawnStack, cells_of, csv_of, lamp_needing, number_in, sheets_named }

// A row of a plan's sheet, from the names of the sample's gels.
fn sample_row(name: Str, lamp: Kelvin, stacked: [Text]) -> Row {
  list = gel_list.parse(sample_gels, false) catch _ { panic("the sample is a gel list") }
  row_of(lamp, stacked.map(gel => list.find(gel) else panic("not in the sample")), name)
}

fn unmatched_row(name: Str, lamp: Kelvin, reason: Reason) -> Row {
  plan_rows([], [Lamp { name, kelvin: lamp }], [:unmatched(reason)])[0]
}

const stocked_gels = """
  name,shift,transmission,stock
  Full CTB,-137,0.34,1
  3/4 CTB,-112,0.45,1
  1/2 CTB,-78,0.55,0
  1/4 CTB,-35,0.69,
  1/8 CTB,-18,0.81,1
  1/8 CTO,+26,0.85,2
  1/4 CTO,+64,0.79,0
  1/2 CTO,+109,0.71,1
  3/4 CTO,+124,0.61,0
  Full CTO,+159,0.55,0
  ND 0.3,0,0.5,
  ND 0.6,0,0.25,
  """

test "plan saves a row for each lamp, and prints the plan" with scenarios {
  with_gels(stocked_gels, () => {
    expect run_command("plan 5600 key=3200 fill=4300 --out set.ppm") == printed("""
      Target 5,600 K, miss at most 5, sheets at most 3.
      Lamp     Bare   Result  Miss  Passes  Stops  Stack
      key   3,200 K  5,682 K    -3     34%    1.6  Full CTB
      fill  4,300 K  5,556 K    +1  55.89%    0.8  1/4 CTB, 1/8 CTB

      Gel       Sheets  Left
      Full CTB       1     0
      1/4 CTB        1  roll
      1/8 CTB        1     0
      """)
    expect read_file_bytes("set.ppm") == ppm_of([
      sample_row("key", 3_200, ["Full CTB"]),
      sample_row("fill", 4_300, ["1/4 CTB", "1/8 CTB"]),
    ])
  })
}

test "plan replaces an old sheet, and labels a lamp with no name by its number" with scenarios {
  window = "the big window behind the sofa, camera left"
  with_gels(sample_gels, () => {
    write_file("set.ppm", "an old sheet\n")
    expect run_command("plan 3200 '{window}=5600' 3200 fill=4300 -o set.ppm") == printed("""
      Target 3,200 K, miss at most 5, sheets at most 3.
      Lamp                                            Bare   Result  Miss  Passes  Stops  Stack
      the big window behind the sofa, camera left  5,600 K  3,185 K    +1  60.35%    0.7  1/2 CTO, 1/8 CTO
      2                                            3,200 K  3,200 K     0    100%    0.0  no gels
      fill                                         4,300 K  3,215 K    -2  61.41%    0.7  3 x 1/8 CTO

      Gel      Sheets  Left
      1/8 CTO       4  roll
      1/2 CTO       1  roll
      """)
    expect read_file_bytes("set.ppm") == ppm_of([
      sample_row(window, 5_600, ["1/2 CTO", "1/8 CTO"]),
      sample_row("2", 3_200, []),
      sample_row("fill", 4_300, ["1/8 CTO", "1/8 CTO", "1/8 CTO"]),
    ])
  })
}

test "plan saves its sheet even if it leaves lamps unmatched" with scenarios {
  with_gels(stocked_gels, () => {
    expect run_command("plan 5600 key=3200 back=3200 side=3200 candle=1200 --out set.ppm")
      == partly_planned("""
        Target 5,600 K, miss at most 5, sheets at most 3.
        Lamp       Bare   Result  Miss  Passes  Stops  Stack
        key     3,200 K  5,464 K    +4  36.45%    1.5  3/4 CTB, 1/8 CTB
        back    3,200 K  5,682 K    -3     34%    1.6  Full CTB
        side    3,200 K        -     -       -      -  out of stock
        candle  1,200 K        -     -       -      -  no match

        Gel       Sheets  Left
        Full CTB       1     0
        3/4 CTB        1     0
        1/8 CTB        1     0
        """)
    expect read_file_bytes("set.ppm") == ppm_of([
      sample_row("key", 3_200, ["3/4 CTB", "1/8 CTB"]),
      sample_row("back", 3_200, ["Full CTB"]),
      unmatched_row("side", 3_200, :out_of_stock),
      unmatched_row("candle", 1_200, :no_match),
    ])
  })
}

test "a lamp that's out of range costs neither the plan nor its sheet" with scenarios {
  with_gels(sample_gels, () => {
    write_file("set.ppm", "old")
    expect run_command("plan 5600 sky=25000 ember=900 100 key=3200 -o set.ppm")
      == partly_planned("""
        Target 5,600 K, miss at most 5, sheets at most 3.
        Lamp       Bare   Result  Miss  Passes  Stops  Stack
        sky    25,000 K  5,714 K    -4  60.35%    0.7  1/2 CTO, 1/8 CTO
        ember     900 K        -     -       -      -  no match
        3         100 K        -     -       -      -  no match
        key     3,200 K  5,464 K    +4  36.45%    1.5  3/4 CTB, 1/8 CTB

        Gel      Sheets  Left
        3/4 CTB       1  roll
        1/8 CTB       1  roll
        1/8 CTO       1  roll
        1/2 CTO       1  roll
        """)
    expect read_file_bytes("set.ppm") == ppm_of([
      sample_row("sky", 25_000, ["1/2 CTO", "1/8 CTO"]),
      unmatched_row("ember", 900, :no_match),
      unmatched_row("3", 100, :no_match),
      sample_row("key", 3_200, ["3/4 CTB", "1/8 CTB"]),
    ])
  })
}

test "a plan's rows are the ones that sheet draws, but for their names" with scenarios {
  with_gels(sample_gels, () => {
    expect run_command("plan 3200 'Bare lamp=5600' 'Bare lamp=3200' -o plan.ppm").exit_code == 0
    expect run_command("sheet '5600,1/2 CTO,1/8 CTO' 3200 -o sheet.ppm").exit_code == 0
    expect read_file_bytes("plan.ppm") is some(saved) and read_file_bytes("sheet.ppm") == saved
  })
}

type Few = Int where 0 <= it <= 3

test "a plan is the same with a sheet, and the sheet shows what's printed" (
  drawn: DrawnGels,
  in_stock: [Few; 3],
  target: InRange,
  stacks: [DrawnStack; 3],
) with scenarios {
  list = csv_of(drawn, in_stock.map(sheets => Int(sheets)))
  lamps = stacks.map(stacked => lamp_needing(stacked.first_items(3), drawn, target))
  with_gels(list, () => {
    command = "plan {target} key={target} {lamps.map(lamp => "{lamp}").join(" ")}"
    answer = run_command("{command} -o s.ppm")
    expect answer == run_command(command)

    listed = (gel_list.parse(list, false) catch _ { panic("a gel list") }).gels()
    rows = answer.stdout.lines()[2..3 + lamps.size].map(line => {
      cells = cells_of(line)
      (name, lamp) = (cells[0], number_in(cells[1]))
      if cells[6] == "out of stock" { return unmatched_row(name, lamp, :out_of_stock) }
      if cells[6] == "no match" { return unmatched_row(name, lamp, :no_match) }

      row_of(lamp, sheets_named(cells[6]).map(at => listed[at]), name)
    })

    expect read_file_bytes("s.ppm") == ppm_of(rows)
  })
}

test "plan takes --out among its other options" with scenarios {
  with_files([("truck.csv", sample_gels), ("looks/notes.txt", "day 2\n")], () => {
    options = "--within 10 --out 'looks/day 2.ppm' --sheets 1"
    expect run_command("--gels truck.csv plan 4300 key=3200 tube=4100 {options}") == printed("""
      Target 4,300 K, miss at most 10, sheets at most 1.
      Lamp     Bare   Result  Miss  Passes  Stops  Stack
      key   3,200 K  4,255 K    +2     55%    0.9  1/2 CTB
      tube  4,100 K  4,425 K    -7     81%    0.3  1/8 CTB

      Gel      Sheets  Left
      1/2 CTB       1  roll
      1/8 CTB       1  roll
      """)
    expect read_file_bytes("looks/day 2.ppm")
      == ppm_of([sample_row("key", 3_200, ["1/2 CTB"]), sample_row("tube", 4_100, ["1/8 CTB"])])
  })
}

test "a lamp whose name starts with -o isn't taken for a file to save" with scenarios {
  with_gels(five_gels, () => {
    expect run_command("plan 3200 3200 -overhead=3200").exit_code == 2
    expect run_command("plan 3200 -- -overhead=3200").stdout.contains("\n-overhead  3,200 K")
    expect read_file_bytes("verhead=3200") is none
  })
}

test "plan prints nothing if its sheet can't be saved" with scenarios {
  with_gels(sample_gels, () => {
    expect run_command("plan 5600 key=3200 candle=1200 --out missing/set.ppm")
      == failed(3, `can't save the sheet: "missing/set.ppm": no such file or folder`)
  })
}

test "a plan that's refused saves nothing" with scenarios {
  with_gels(sample_gels, () => {
    expect run_command("plan 900 key=3200 --out set.ppm")
      == failed(1, "the target of 900 K is outside 1,000 K to 20,000 K")
    expect run_command("plan 5600 key=warm --out set.ppm")
      == failed(2, `"warm" isn't a temperature in whole kelvin, such as 3200`)
    expect run_command("plan 5600 key=3200 --out set.ppm --sheets 5").exit_code == 2
    expect run_command("plan 5600 key=3200 --out set.ppm --gels mine.csv").exit_code == 2
    expect read_file_bytes("set.ppm") is none
  })
}

test "a plan's sheet isn't saved over the gel list" with scenarios {
  with_gels(five_gels, () => {
    expect run_command("plan 5600 3200 -o ./gels.csv")
      == failed(2, "--out would overwrite the gel list")
    expect read_file("gels.csv") == five_gels

    write_file("mine.csv", five_gels)
    expect run_command("plan 5600 3200 -g mine.csv -o mine.csv")
      == failed(2, "--out would overwrite the gel list")
    expect read_file("mine.csv") == five_gels
  })
}

test "whatever fails, the file holds the old sheet or the plan's" with scenarios {
  with_gels(five_gels, () => {
    write_file("s.ppm", "old")
    check_all_or_nothing("plan 5600 3200 -o s.ppm")
  })
}

test "two plans that are saved to one file at once aren't mixed" with scenarios {
  with_gels(five_gels, () => check_concurrent("plan 5600 3200 -o s.ppm", "plan 3200 5600 -o s.ppm"))
}

test "lamps whose names can't be drawn are numbered, and listed" with scenarios {
  with_gels(sample_gels, () => {
    answer = run_command("plan 5600 Nia’s=4300 ключ=3200 фонъ=3200 --out set.ppm")
    expect answer.stderr
      == lost_name_warning(`lamp 2, "ключ"`) + lost_name_warning(`lamp 3, "фонъ"`)
    expect CommandResult { ..answer, stderr: "" } == printed("""
      Target 5,600 K, miss at most 5, sheets at most 3.
      Lamp      Bare   Result  Miss  Passes  Stops  Stack
      Nia’s  4,300 K  5,556 K    +1  55.89%    0.8  1/4 CTB, 1/8 CTB
      ключ   3,200 K  5,464 K    +4  36.45%    1.5  3/4 CTB, 1/8 CTB
      фонъ   3,200 K  5,464 K    +4  36.45%    1.5  3/4 CTB, 1/8 CTB

      Gel      Sheets  Left
      3/4 CTB       2  roll
      1/4 CTB       1  roll
      1/8 CTB       3  roll
      """)
    expect read_file_bytes("set.ppm") == ppm_of([
      sample_row("Nia's", 4_300, ["1/4 CTB", "1/8 CTB"]),
      sample_row("2: ????", 3_200, ["3/4 CTB", "1/8 CTB"]),
      sample_row("3: ????", 3_200, ["3/4 CTB", "1/8 CTB"]),
    ])
  })
}

// A part of a name, and the plain text that has to be drawn for it.
table Piece    | typed: Str    | drawn: Str | is_lost: Bool {
  word         | "Key"         | "KEY"      | false
  question     | "?"           | "?"        | false
  accents      | "ée\u{301}"   | "EE"       | false
  fraction     | "x½x"         | "X1/2X"    | false
  apostrophes  | "‘’‚‛ʼ"       | "'''''"    | false
  quotes       | "“”„\u{201f}" | `""""`     | false
  dashes       | "–—"          | "--"       | false
  russian      | "фон"         | "???"      | true
  danish       | "ø"           | "?"        | true
  sign         | "*"           | "?"        | true
  lone_accent  | "´"           | "?"        | true
  korean_vowel | "ㅏ"          | "?"        | true
}

type Name = List<Piece> where 1 <= it.size <= 3

fn typed(name: Name) -> Text { name.map(piece => piece.typed).join("") }

fn as_drawn(name: Name) -> Text { name.map(piece => piece.drawn).join("") }

fn is_lost(name: Name) -> Bool { name.any(piece => piece.is_lost) }

test "each name on a sheet is drawn in full, or else listed, with its number if it's a lamp's" (
  lamps: [Name; 3],
  gel_name: Name,
) with scenarios {
  gel = Gel { name: as_drawn(gel_name), shift: -137, transmission: 0.34 }
  gel_warning = if is_lost(gel_name) {
    lost_name_warning("the gel \"{typed(gel_name)}\"")
  } else {
    ""
  }

  var rows = List<Row>(), lamp_warnings = ""
  for at, name in lamps {
    number = if is_lost(name) { "{at + 1}: " } else { "" }
    rows.push(row_of(3_200, [gel], number + as_drawn(name)))
    if is_lost(name) {
      lamp_warnings += lost_name_warning("lamp {at + 1}, \"{typed(name)}\"")
    }
  }

  with_gels("name,shift,transmission\n{typed(gel_name)},-137,0.34\nне нужен,0,0.5\n", () => {
    command = "plan 5600 {lamps.map(name => "'{typed(name)}=3200'").join(" ")}"
    plain = run_command(command)
    expect plain.exit_code == 0 and plain.stderr == ""
    expect run_command("{command} -o s.ppm")
      == CommandResult { ..plain, stderr: lamp_warnings + gel_warning }
    expect read_file_bytes("s.ppm") == ppm_of(rows)

    row = "'2000,{typed(gel_name)},{typed(gel_name)}'"
    expect run_command("sheet {row} {row} -o s.ppm") == CommandResult { stderr: gel_warning }
    expect read_file_bytes("s.ppm") == ppm_of(List.filled(2, row_of(2_000, [gel, gel])))

    // Nothing is listed for a sheet that wasn't saved.
    for unsaved in [command, "sheet {row}"] {
      expect run_command("{unsaved} -o missing/s.ppm")
        == failed(3, `can't save the sheet: "missing/s.ppm": no such file or folder`)
    }
  })
}
