import math
import server/scenarios { run_command }
import ../main { failed, five_gels, printed, sample_gels, with_gels }
import ./drawn { DrawnGels, DrawnStack, cells_of, csv_of, gel_names, shows_light }

test "light counts what the gels take away" with scenarios {
  with_gels(five_gels, () => {
    expect run_command("light 5000lm ND 'Full CTB' ND --distance 10ft --beam 120") == printed("""
      At 3.048 m, in a beam of 120 degrees.
      The gels (2 x ND, Full CTB) pass 8.5% of the light.
                     Bare  Gelled
      Lumens         5000     425
      Lux           171.3   14.56
      Foot-candles  15.92   1.353
      """)
  })
}

test "light finds a gel in any case, and names it as the list does" with scenarios {
  with_gels(sample_gels, () => {
    expect run_command("light 12000lm 'nd 0.3' '1/2 CTO' --distance 15ft --beam 30") == printed("""
      At 4.572 m, in a beam of 30 degrees.
      The gels (ND 0.3, 1/2 CTO) pass 35.5% of the light.
                     Bare  Gelled
      Lumens        12000    4260
      Lux            2681   951.9
      Foot-candles  249.1   88.43
      """)
  })
}

test "light needs no gel list, and says what it assumed or left out" with scenarios {
  with_gels(five_gels, () => {
    expect run_command("light 100fc -g missing.csv") == printed("""
      Give a --distance to convert between lumens and lux.
                    Bare
      Lux           1076
      Foot-candles   100
      """)
    expect run_command("light 100lux -d 2m") == printed("""
      At 2 m, shining in all directions. For a spot or a flood, give its --beam.
                    Bare
      Lumens        5027
      Lux            100
      Foot-candles  9.29
      """)
  })
}

test "light reports numbers that it can't use" with scenarios {
  with_gels(five_gels, () => {
    expect run_command("light 5000")
      == failed(2, `"5000" isn't an amount of light, such as 5000lm, 800lux or 75fc`)
    expect run_command("light 1lm -d 0m")
      == failed(2, `"0m" isn't a distance above 0, such as 3m or 10ft`)
    expect run_command("light 1e308fc")
      == failed(2, "those numbers are too large or too small to convert")

    for options in ["-b 40", "-d 1m -b 0", "-d 1m -b 361", "-d 1m -b nan"] {
      refused = run_command("light 1lm {options}")
      expect refused.exit_code == 2 and refused.stdout == "" and refused.stderr.contains("--beam")
    }
  })
}

test "light takes the gels' share of each unit" (drawn: DrawnGels, stacked: DrawnStack, amount: u16)
    with scenarios {
  sheets = stacked.map(at => Int(at))
  lux = F64(amount) + 0.5

  // A beam of 120 degrees lights 4π square meters at two meters.
  bare = [("Lumens", lux * 4 * math.pi), ("Lux", lux), ("Foot-candles", lux * 0.09290304)]
  with_gels(csv_of(drawn), () => {
    answer = run_command("light {lux}lux {sheets.map(at => gel_names[at]).join(" ")} -d 2m -b 120")
    lines = answer.stdout.lines()
    expect lines.size == 6
    (_, some(rest)) = lines[1].cut_text(") pass ") else panic("no percentage")
    expect shows_light(rest.trim_suffix(" of the light."), 100, drawn, sheets)
    for at, (label, value) in bare {
      row = cells_of(lines[3 + at])
      expect row[0] == label
      expect shows_light(row[1], value, drawn, []) and shows_light(row[2], value, drawn, sheets)
    }
  })
}
