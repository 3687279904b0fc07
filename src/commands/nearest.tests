import server/scenarios { run_command, write_file }
import ../helpers { KelvinNearRange, model_result, nearest_reciprocal }
import ../main { failed, five_gels, printed, sample_gels, with_gels }
import ../temperature { InRange }
import ./drawn { DrawnGels, cells_of, csv_of, number_in, sheets_named, shows_light }

test "nearest shows each stack that comes nearer than a thinner one" with scenarios {
  with_gels(five_gels, () => {
    write_file("two.csv", "name,shift,transmission\nWarm,40,0.5\nCool,-15,0.8\n")
    expect run_command("nearest 5000 4000 -g two.csv") == printed("""
      5,000 K to 4,000 K takes a shift of +50 mireds. The last stack is nearest.
      Sheets   Result  Shift  Miss  Passes  Stack
           0  5,000 K      0   -50    100%  no gels
           1  4,167 K    +40   -10     50%  Warm
           4  4,000 K    +50     0     16%  2 x Warm, 2 x Cool
      """)
  })
}

test "nearest ignores the stock, and a thicker stack may pass more light" with scenarios {
  lines = sample_gels.lines()
  none_in_stock = "{lines[0]},stock\n" + lines[1..].map(line => "{line},0\n").join("")
  with_gels(none_in_stock, () => {
    expect run_command("nearest 3400 3200") == printed("""
      3,400 K to 3,200 K takes a shift of +19 mireds. The last stack is nearest.
      Sheets   Result  Shift  Miss  Passes  Stack
           0  3,400 K      0   -19    100%  no gels
           1  3,125 K    +26    +7     85%  1/8 CTO
           2  3,165 K    +22    +3   18.7%  Full CTO, Full CTB
           3  3,215 K    +17    -2  49.85%  1/4 CTB, 2 x 1/8 CTO
           4  3,195 K    +19     0  20.04%  3/4 CTO, 3 x 1/4 CTB
      """)
  })
}

test "nearest refuses a target, or a best result, that's out of range" with scenarios {
  with_gels(five_gels, () => {
    expect run_command("nearest 3200 20001")
      == failed(1, "the target of 20,001 K is outside 1,000 K to 20,000 K")

    write_file("cool.csv", "name,shift,transmission\nCool,-15,0.8\n")
    expect run_command("nearest 25000 5600 -g cool.csv")
      == failed(1, "25,000 K through any of these gels is outside 1,000 K to 20,000 K")
  })
}

// Every total that a stack can have, out to far beyond any that's in range.
fn plain_totals(drawn: DrawnGels) -> Set<Int> {
  var totals = Set.of([0]), waiting: List<Int> = [0]
  while waiting.pop() is some(total) {
    for (shift, _) in drawn {
      if (total + shift).abs() <= 2_000 and not totals.has(total + shift) {
        totals.add(total + shift)
        waiting.push(total + shift)
      }
    }
  }

  totals
}

test "each row of nearest is true of the stack that it names, and the last is nearest" (
  drawn: DrawnGels,
  lamp: KelvinNearRange,
  target: InRange,
) with scenarios {
  needed = nearest_reciprocal(target) - nearest_reciprocal(lamp)
  in_range = plain_totals(drawn).filter(total => model_result(lamp, total) is not none)
  least_miss = in_range.map(total => (total - needed).abs()).min()
  with_gels(csv_of(drawn), () => {
    answer = run_command("nearest {lamp} {target}")
    expect answer.exit_code == if least_miss is none { 1 } else { 0 }
    if least_miss is none { return }

    lines = answer.stdout.lines()
    expect number_in(lines[0].words().get(9) else "") == needed
    expect cells_of(lines[1]) == ["Sheets", "Result", "Shift", "Miss", "Passes", "Stack"]
    rows = lines[2..].map(line => cells_of(line))
    for at, row in rows {
      sheets = sheets_named(row[5])
      shift = sheets.sum(sheet => drawn[sheet].0)
      expect row[..4].map(cell => number_in(cell))
        == [sheets.size, model_result(lamp, shift) else 0, shift, shift - needed]
      expect shows_light(row[4], 100, drawn, sheets)
      if at > 0 {
        expect number_in(rows[at - 1][0]) < sheets.size
        expect number_in(rows[at - 1][3]).abs() > (shift - needed).abs()
      }
    }

    expect number_in(rows[rows.size - 1][3]).abs() == least_miss
  })
}
