// What `plan` prints. Its `--out` is tested in plan_out.tests.
import server/scenarios { CommandResult, run_command }
import ../helpers { nearest_reciprocal }
import ../main { failed, five_gels, partly_planned, printed, sample_gels, with_gels }
import ../temperature { InRange }
import ./drawn {
  DrawnGels, DrawnStack, cells_of, csv_of, gel_names, lamp_needing, number_in, sheets_named,
}

test "plan gives each lamp its brightest stack that's near enough" with scenarios {
  with_gels(sample_gels, () => {
    expect run_command("plan 3200 window=5600 fill=4300K 3200") == printed("""
      Target 3,200 K, miss at most 5, sheets at most 3.
      Lamp       Bare   Result  Miss  Passes  Stops  Stack
      window  5,600 K  3,185 K    +1  60.35%    0.7  1/2 CTO, 1/8 CTO
      fill    4,300 K  3,215 K    -2  61.41%    0.7  3 x 1/8 CTO
      3       3,200 K  3,200 K     0    100%    0.0  no gels

      Gel      Sheets  Left
      1/8 CTO       4  roll
      1/2 CTO       1  roll
      """)
  })
}

test "plan dims a lamp whose best stack a later one needs" with scenarios {
  list = """
    name,shift,transmission,stock
    Full CTB,-137,0.34,1
    3/4 CTB,-112,0.45,1
    1/2 CTB,-78,0.55,0
    1/4 CTB,-35,0.69,
    1/8 CTB,-18,0.81,1
    """

  with_gels(list, () => {
    expect run_command("plan 5600 key=3200 fill=4300") == printed("""
      Target 5,600 K, miss at most 5, sheets at most 3.
      Lamp     Bare   Result  Miss  Passes  Stops  Stack
      key   3,200 K  5,682 K    -3     34%    1.6  Full CTB
      fill  4,300 K  5,556 K    +1  55.89%    0.8  1/4 CTB, 1/8 CTB

      Gel       Sheets  Left
      Full CTB       1     0
      1/4 CTB        1  roll
      1/8 CTB        1     0
      """)
  })
}

test "plan says why a lamp is unmatched, and exits with 4" with scenarios {
  list = """
    name,shift,transmission,stock
    Full CTB,-137,0.34,1
    3/4 CTB,-112,0.45,0
    1/2 CTB,-78,0.55,2
    1/4 CTB,-35,0.69,0
    1/8 CTB,-18,0.81,0
    """

  with_gels(list, () => {
    expect run_command("plan 5600 key=3200 back=3200 sky=9000 side=3900") == partly_planned("""
      Target 5,600 K, miss at most 5, sheets at most 3.
      Lamp     Bare   Result  Miss  Passes  Stops  Stack
      key   3,200 K  5,682 K    -3     34%    1.6  Full CTB
      back  3,200 K        -     -       -      -  out of stock
      sky   9,000 K        -     -       -      -  no match
      side  3,900 K  5,618 K    -1     55%    0.9  1/2 CTB

      Gel       Sheets  Left
      Full CTB       1     0
      1/2 CTB        1     1
      """)
  })
}

test "plan takes a tolerance and a limit on sheets" with scenarios {
  with_gels(sample_gels, () => {
    expect run_command("plan 3200 5600 4300 3000 --within 0 --sheets 4") == partly_planned("""
      Target 3,200 K, miss at most 0, sheets at most 4.
      Lamp     Bare   Result  Miss  Passes  Stops  Stack
      1     5,600 K        -     -       -      -  no match
      2     4,300 K  3,195 K     0  24.69%    2.0  3/4 CTO, 2 x 1/4 CTB, 1/8 CTO
      3     3,000 K  3,195 K     0  16.62%    2.6  Full CTB, 1/2 CTO, 1/8 CTO, 1/8 CTB

      Gel       Sheets  Left
      Full CTB       1  roll
      1/4 CTB        2  roll
      1/8 CTB        1  roll
      1/8 CTO        2  roll
      1/2 CTO        1  roll
      3/4 CTO        1  roll
      """)
  })
}

test "plan breaks ties, and uses no gel that passes no light" with scenarios {
  list = """
    name,shift,transmission,stock
    Blackwrap,+50,0,
    Half,+25,0.8,
    Over,+53,0.64,1
    Straw,+51,0.64,1
    Amber,+49,0.64,1
    """

  with_gels(list, () => {
    expect run_command("plan 4000 5000 5000 5000 5000") == printed("""
      Target 4,000 K, miss at most 5, sheets at most 3.
      Lamp     Bare   Result  Miss  Passes  Stops  Stack
      1     5,000 K  3,984 K    +1     64%    0.6  Straw
      2     5,000 K  4,016 K    -1     64%    0.6  Amber
      3     5,000 K  3,953 K    +3     64%    0.6  Over
      4     5,000 K  4,000 K     0     64%    0.6  2 x Half

      Gel    Sheets  Left
      Half        2  roll
      Over        1     0
      Straw       1     0
      Amber       1     0
      """)
  })
}

test "plan takes lamps that are out of range, but gives no such result" with scenarios {
  list = """
    name,shift,transmission
    Tint,+2,0.9
    1/8 CTO,+26,0.85
    """

  with_gels(list, () => {
    expect run_command("plan 20000 sky=25000 haze=20100 20000 void=100000 --within 10 --sheets 1")
      == partly_planned("""
        Target 20,000 K, miss at most 10, sheets at most 1.
        Lamp       Bare    Result  Miss  Passes  Stops  Stack
        sky    25,000 K         -     -       -      -  no match
        haze   20,100 K  19,231 K    +2     90%    0.2  Tint
        3      20,000 K  20,000 K     0    100%    0.0  no gels
        void  100,000 K         -     -       -      -  no match

        Gel   Sheets  Left
        Tint       1  roll
        """)
  })
}

test "a plan that uses no gels has no second table" with scenarios {
  with_gels(five_gels, () => {
    expect run_command("plan 3200 a=b=3200 5600 --within 50 --sheets 0") == partly_planned("""
      Target 3,200 K, miss at most 50, sheets at most 0.
      Lamp     Bare   Result  Miss  Passes  Stops  Stack
      a=b   3,200 K  3,200 K     0    100%    0.0  no gels
      2     5,600 K        -     -       -      -  no match
      """)
  })
}

test "plan names equally strong gels in the list's order" with scenarios {
  with_gels("name,shift,transmission,stock\nc,7,1,1\nb,100,1,1\na,100,1,1\n", () => {
    expect run_command("plan 2457 5000").stdout.contains("  b, a, c\n")
  })
}

test "each row of plan is what through gives, and the second table adds them up" (
  drawn: DrawnGels,
  target: InRange,
  stacks: [DrawnStack; 3],
) with scenarios {
  lamps = stacks.map(stacked => lamp_needing(stacked.first_items(4), drawn, target))
  with_gels(csv_of(drawn), () => {
    answer = run_command("plan {target} {lamps.map(lamp => "{lamp}").join(" ")} --sheets 4")
    rows = answer.stdout.lines().map(line => cells_of(line))
    var used = List<Int>(), exit_code: u8 = 0
    for at, lamp in lamps {
      row = rows[2 + at]
      expect row[..2].map(cell => number_in(cell)) == [at + 1, lamp]
      if row[6] == "no match" {
        exit_code = 4
        continue
      }

      sheets = sheets_named(row[6])
      used.extend(sheets)
      through = run_command("through {lamp} {sheets.map(sheet => gel_names[sheet]).join(" ")}")
      last = cells_of(through.stdout.lines().last() else "")
      expect row[2] == last[1] and row[4] == last[3]
      expect number_in(row[3]) == number_in(last[2]) - nearest_reciprocal(target)
    }

    expect answer.exit_code == exit_code
    totals: List<List<Text>> =
      List.filled_by(3, at => [gel_names[at], "{used.count(sheet => sheet == at)}", "roll"])
    expect rows[min(7, rows.size)..] == totals.filter(total => total[1] != "0")
  })
}

test "plan refuses what it can't read, before a target that's out of range" with scenarios {
  with_gels(five_gels, () => {
    expect run_command("plan 999 3200")
      == failed(1, "the target of 999 K is outside 1,000 K to 20,000 K")
    expect run_command("plan 999 =3200") == failed(2, `"=3200" has no name before its =`)
    expect run_command("plan 5600{" 5600".repeat(12)}").exit_code == 0

    bad_lamps = ["", " 5600".repeat(13), "key=", "key=0", "key", "3200=key", "3200.5"]
    bad_options = ["within 51", "within -1", "within 1.5", "sheets 5", "sheets -1", "sheets"]
    for arguments in bad_lamps + bad_options.map(option => "3200 --{option}") {
      for target in [5_600, 999] {
        refused = run_command("plan {target} {arguments}")
        expect refused.exit_code == 2 and refused.stdout == "" and refused.stderr != ""
      }
    }
  })
}

test "a lamp is never taken for an option, nor a mistyped option for a lamp" with scenarios {
  with_gels(five_gels, () => {
    expect run_command("plan 3200 3200 -green=3200 --gels gels.csv").exit_code == 2
    expect run_command("plan 3200 3200 --sheet=2") == failed(2, "unknown option --sheet")
    expect run_command("plan 3200 --sheet=2 -- 3200") == failed(2, "unknown option --sheet")
    for (before, name) in [("", "-1/2"), ("--", "-green"), ("--", "--sheet")] {
      expect run_command("plan 3200 {before} {name}=3200").stdout.contains("\n{name}  3,200 K")
    }
  })
}

test "only plan refuses a faulty stock" with scenarios {
  list = "name,shift,transmission,stock\nFull CTB,-137,0.34,2\n1/8 CTO,+26,0.85,plenty\n"
  with_gels(list, () => {
    expect run_command("plan 5600 3200") == failed(
      2,
      "line 3 of the gel list: the stock has to be whole sheets from 0, or blank for a roll",
    )

    expect run_command("through 3200 'Full CTB' '1/8 CTO'") == printed("""
                   Kelvin  Mireds  Passes
      Lamp        3,200 K     313
        Full CTB             -137     34%
        1/8 CTO               +26     85%
      Result      4,950 K     202   28.9%
      """)
    for other in ["list", "nearest 3200 5600", "light 1lux 'Full CTB'", "sheet 3200 -o s.ppm"] {
      expect run_command(other).exit_code == 0
    }
  })
}

fn no_stock_warning(quoted_headings: Str) -> Text {
  "mired: ignoring {quoted_headings} in the gel list. "
    + "Without a \"stock\" column, every gel is taken as an endless roll.\n"
}

test "plan warns of a stock that's under another heading" with scenarios {
  with_gels("name,shift,transmission,in stock\nFull CTB,-137,0.34,1\n", () => {
    plan_of_rolls = printed("""
      Target 5,600 K, miss at most 5, sheets at most 3.
      Lamp     Bare   Result  Miss  Passes  Stops  Stack
      1     3,200 K  5,682 K    -3     34%    1.6  Full CTB
      2     3,200 K  5,682 K    -3     34%    1.6  Full CTB

      Gel       Sheets  Left
      Full CTB       2  roll
      """)
    expect run_command("plan 5600 3200 3200")
      == CommandResult { ..plan_of_rolls, stderr: no_stock_warning(`"in stock"`) }
  })
}

// `quoted` is how a warning shows the heading, if it does.
table ExtraColumn | heading: Str      | quoted: Str? {
  stock           | " STOCK"          | none
  untitled        | ""                | none
  blank           | " \u{a0}"         | none
  stocks          | "Stocks "         | `"Stocks"`
  russian         | "запас"           | `"запас"`
  comma           | `"sheets, whole"` | `"sheets, whole"`
  two_lines       | "\"on\nhand\""    | `"on\x0ahand"`
}

type ExtraColumns = List<ExtraColumn> where it.size <= 4

test "plan reads the stock, or else names every column that it could be in" (drawn: ExtraColumns)
    with scenarios {
  var columns = List<ExtraColumn>()
  for column in drawn {
    if column is not :stock or not columns.has(:stock) { columns.push(column) }
  }

  has_stock = columns.has(:stock)
  ignored = columns.filter_map(column => column.quoted).join(", ")
  list = "{columns.map(column => "{column.heading},").join("")}Name,shift,transmission\n"
    + "{"1,".repeat(columns.size)}CTB,-137,0.34\n"

  with_gels(list, () => {
    planned = run_command("plan 5600 3200 3200")
    expect planned.exit_code == if has_stock { 4 } else { 0 }
    expect planned.stderr == if has_stock or ignored == "" { "" } else { no_stock_warning(ignored) }

    other =
      each("list", "through 3200 CTB", "nearest 3200 5600", "light 1lux CTB", "sheet 3200 -o s")
    expect run_command(other).stderr == ""
  })
}
