import server/scenarios { run_command }
import ../helpers { KelvinNearRange, model_result, nearest_reciprocal }
import ../main { failed, five_gels, printed, refused_as_watts, sample_gels, with_gels }
import ./drawn { DrawnGels, DrawnStack, cells_of, csv_of, gel_names, number_in, shows_light }

test "through shows the sum and its result" with scenarios {
  with_gels(five_gels, () => {
    expect run_command("through 3200K 'full ctb' '1/8 CTO' ND") == printed("""
                   Kelvin  Mireds  Passes
      Lamp        3,200 K     313
        Full CTB             -137     34%
        1/8 CTO               +26     85%
        ND                      0     50%
      Result      4,950 K     202  14.45%
      """)
  })
}

test "through refuses a result that's out of range" with scenarios {
  with_gels(five_gels, () => {
    expect run_command("through 3200 'Full CTB' 'Full CTB'")
      == failed(1, "3,200 K shifted by -274 mireds is outside 1,000 K to 20,000 K")
    expect run_command("through 1100 'Full CTO'")
      == failed(1, "1,100 K shifted by +159 mireds is outside 1,000 K to 20,000 K")
  })
}

test "through refuses a result that's a single mired out of range" with scenarios {
  with_gels(sample_gels, () => {
    expect run_command("through 5600 '3/4 CTB' '1/8 CTB'")
      == failed(1, "5,600 K shifted by -130 mireds is outside 1,000 K to 20,000 K")
  })
}

test "through reports an unknown gel or a bad temperature" with scenarios {
  with_gels(five_gels, () => {
    expect run_command("through 3200 Full CTB") == failed(2, `"Full" isn't in the gel list`)
    expect run_command("through 0 ND") == refused_as_watts("0")
    expect run_command("through 3200.5 ND")
      == failed(2, `"3200.5" isn't a temperature in whole kelvin, such as 3200`)
  })
}

test "through prints each gel's own line, and their result" (
  drawn: DrawnGels,
  lamp: KelvinNearRange,
  stacked: DrawnStack,
) with scenarios {
  sheets = stacked.map(at => Int(at))
  shift = sheets.sum(at => drawn[at].0)
  with_gels(csv_of(drawn), () => {
    answer = run_command("through {lamp} {sheets.map(at => gel_names[at]).join(" ")}")
    expected = model_result(lamp, shift)
    expect answer.exit_code == if expected is none { 1 } else { 0 }
    if expected is none { return }

    rows = answer.stdout.lines().map(line => cells_of(line))
    expect rows.size == sheets.size + 3
    expect rows[1][1..].map(cell => number_in(cell)) == [lamp, nearest_reciprocal(lamp)]
    for at, row in rows[2..rows.size - 1] {
      expect row[0] == gel_names[sheets[at]] and number_in(row[1]) == drawn[sheets[at]].0
      expect row[2] == "{drawn[sheets[at]].1}%"
    }

    last = rows[rows.size - 1]
    expect number_in(last[1]) == expected and number_in(last[2]) == nearest_reciprocal(lamp) + shift
    expect shows_light(last[3], 100, drawn, sheets)
  })
}
