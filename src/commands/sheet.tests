import crc
import server/scenarios {
  CommandResult, check_all_or_nothing, check_concurrent, read_file, read_file_bytes, run_command,
  write_file,
}
import ../helpers { ppm_of, row_of }
import ../main {
  failed, five_gels, lost_name_warning, refused_as_watts, sample_gels, with_files, with_gels,
}
import ../stack { Gel }

test "sheet saves a row for each lamp, in order" with scenarios {
  straw = Gel { name: "Straw, pale", shift: 26, transmission: 0.85 }
  expected = ppm_of([row_of(5_600, [straw, straw]), row_of(3_200, [])])
  with_gels("name,shift,transmission\n\"Straw, pale\",26,0.85", () => {
    expect run_command(`sheet '5600K,"Straw, pale","straw, pale"' 3200 -o s.ppm`)
      == CommandResult {}
    expect read_file_bytes("s.ppm") == expected
  })
}

// The other tests compare a file with what the program's own code draws.
test "a sheet has exactly these bytes, and its gel that lost a letter is listed" with scenarios {
  with_gels("name,shift,transmission\n\"Straw, pale\",26,0.85\nRød,64,0.79\n", () => {
    expect run_command(`sheet '5600,"Straw, pale",Rød' 3200 --out set.ppm`)
      == CommandResult { stderr: lost_name_warning(`the gel "Rød"`) }
    expect read_file_bytes("set.ppm") is some(saved) and crc.crc32(0, saved) == 0x89ec440a
  })
}

test "one refused row leaves the old sheet alone" with scenarios {
  with_gels(five_gels, () => {
    write_file("s.ppm", "old")
    expect run_command("sheet 3200,ND '5600,Full CTB' -o s.ppm")
      == failed(1, "5,600 K shifted by -137 mireds is outside 1,000 K to 20,000 K")
    expect run_command("sheet 3200,ND '25000,Full CTO' -o s.ppm")
      == failed(1, "the lamp of 25,000 K is outside 1,000 K to 20,000 K")
    expect run_command("sheet 3200,ND 3200,Pink -o s.ppm")
      == failed(2, `"Pink" isn't in the gel list`)
    expect run_command("sheet 3200,ND '' -o s.ppm")
      == failed(2, `"" isn't a lamp and its gels, such as "3200,Full CTB"`)
    expect run_command(`sheet 3200,ND '3200,"ND' -o s.ppm`)
      == failed(2, `"3200,"ND" isn't a lamp and its gels, such as "3200,Full CTB"`)
    expect run_command("sheet -o s.ppm").exit_code == 2
    expect read_file("s.ppm") == "old"
  })
}

test "watts in any row are reported first, and otherwise the first row's mistake" with scenarios {
  with_gels(sample_gels, () => {
    expect run_command("sheet '25000,Full CTO' 3200,Pink '2K,Full CTB' --out set.ppm")
      == refused_as_watts("2K,Full CTB")
    expect run_command("sheet '' warm 2K 3K --out set.ppm") == refused_as_watts("2K")
    expect run_command("sheet '25000,Full CTO' 3200,Pink --out set.ppm")
      == failed(1, "the lamp of 25,000 K is outside 1,000 K to 20,000 K")
    expect read_file_bytes("set.ppm") is none and read_file("gels.csv") == sample_gels
  })
}

test "a sheet isn't saved over the gel list" with scenarios {
  with_gels(five_gels, () => {
    expect run_command("sheet 3200,ND -o ./gels.csv")
      == failed(2, "--out would overwrite the gel list")
    expect read_file("gels.csv") == five_gels

    write_file("mine.csv", five_gels)
    expect run_command("sheet 3200,ND -g mine.csv -o mine.csv")
      == failed(2, "--out would overwrite the gel list")
    expect read_file("mine.csv") == five_gels
  })
}

test "nor over a list that's named before the command, by another path" with scenarios {
  with_files([("truck.csv", sample_gels)], () => {
    expect run_command("--gels truck.csv sheet '3200,Full CTB' --out ./truck.csv")
      == failed(2, "--out would overwrite the gel list")
    expect read_file("truck.csv") == sample_gels
  })
}

test "a sheet that can't be saved is reported" with scenarios {
  with_gels(five_gels, () => {
    expect run_command("sheet 3200,ND -o nowhere/s.ppm")
      == failed(3, `can't save the sheet: "nowhere/s.ppm": no such file or folder`)
  })
}

test "whatever fails, the file holds the old sheet or the new one" with scenarios {
  with_gels(five_gels, () => {
    write_file("s.ppm", "old")
    check_all_or_nothing("sheet 3200,ND -o s.ppm")
  })
}

test "two sheets that are saved to one file at once aren't mixed" with scenarios {
  with_gels(five_gels, () => check_concurrent("sheet 3200,ND -o s.ppm", "sheet 5600 -o s.ppm"))
}
