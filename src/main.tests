// These tests run the real main on a simulated machine.
import random
import server/scenarios { CommandResult, read_file, read_file_bytes, run_command, write_file }
import ./command {
  awards, awards_index, draw, draw_wide, example_export, expect_refused, finance_columns,
  finance_export, refusal, with_tool,
}
import ./plain/export as plain_export

test "a bad budget is refused" with scenarios {
  with_tool(() => {
    expect draw("", input: "Award,Amount\nOpera,-1\n")
      == refusal(1, "line 2: a negative amount has no area to draw")
    expect draw("", input: "Award,Amount\n") == refusal(1, "the budget has no money to draw")
    expect draw("", input: "Award,Amount\n\"Opera,1\n")
      == refusal(1, "a quote isn't closed, on line 2")
    write_file("latin.csv", [u8(0xe9)])
    expect draw("latin.csv") == refusal(1, "the budget isn't UTF-8")
    expect draw("x") == refusal(2, "\"x\": no such file or folder")
    expect read_file_bytes("map.png") is none
  })
}

test "invisible characters don't split a faculty" with scenarios {
  with_tool(() => {
    rows = "Science\u{200b},A,500\nScience,B,400\nSci\u{ad}ence,C,300\n"
    expect draw_wide("", "Faculty,Award,Amount\n{rows}").0 == [
      "0,,total,,1200.00,3,0,0,600,200,",
      "1,0,group,Science,1200.00,3,0,0,600,200,name and amount",
      "2,1,award,Science / A,500.00,1,0,0,250,200,name and amount",
      "3,1,award,Science / B,400.00,1,250,0,200,200,name and amount",
      "4,1,award,Science / C,300.00,1,450,0,150,200,name and amount",
    ]
  })
}

test "odd spaces don't split a faculty, and an invisible group is blank" with scenarios {
  with_tool(() => {
    rows = "Law\u{a0}School,Legal  aid,500\nLaw \u{200b} School,Courts,400\n"
      + "\u{200b},,\n\u{2060} \u{200d},Reserve,300\n"
    expect draw_wide("", "Faculty,Award,Amount\n{rows}").0 == [
      "0,,total,,1200.00,3,0,0,600,200,",
      "1,0,group,Law School,900.00,2,0,0,450,200,name and amount",
      "2,1,award,Law School / Legal  aid,500.00,1,0,0,250,200,name and amount",
      "3,1,award,Law School / Courts,400.00,1,250,0,200,200,name and amount",
      "4,0,award,Reserve,300.00,1,450,0,150,200,name and amount",
    ]
  })
}

test "an award whose name is invisible is refused" with scenarios {
  with_tool(() => {
    name = each("\u{200b}", "\u{2061}")
    expect draw("", input: "Faculty,Award,Amount\nScience,A,500\nScience,{name},400\n")
      == refusal(1, "line 3: the award has no name")
  })
}

test "an option that's out of range is refused" with scenarios {
  with_tool(() => {
    for option in ["--width 0", "--height 16385", "--min-area 0"] {
      expect run_command("in.csv -o map.png {option}").exit_code == 2
    }
  })
}

test "the index begins with a byte-order mark if the budget does" with scenarios {
  marked = "\u{feff}Award,Amount\nÉtude,500\n"
  expected = "\u{feff}id,parent,kind,path,amount,awards,x,y,width,height,label\n"
    + "0,,total,,500.00,1,0,0,600,200,\n1,0,award,Étude,500.00,1,0,0,600,200,name and amount\n"
  (file, input) = each(("budget.csv", ""), ("", marked))
  command = "{file} --out map.png --width 600 --height 200"
  with_tool(() => {
    write_file("budget.csv", marked)
    expect run_command(command, input: input) == CommandResult { stdout: expected }
    expect run_command("{command} --index map.csv", input: input) == CommandResult {}
    expect read_file("map.csv") == expected
  })
}

test "the index says how each tile was labeled" with scenarios {
  with_tool(() => {
    input = "Award,Amount\nOpera,4\nLens,3.99\n物理,3.98\nAstrophysics,3.97\n"
    rows = run_command("-o map.png --width 144 --height 30", input: input).stdout
    expect rows.lines()[2..].map(row => copy row.cut_last(',').1)
      == ["name and amount", "name and amount", "not in font", "no room"]
    expect run_command("-o map.png --width 144 --height 20", input: input).stdout.lines()[2]
      == "1,0,award,Opera,4.00,1,0,0,36,20,name"
  })
}

test "a million cells aren't labeled as 106" with scenarios {
  with_tool(() => {
    expect draw_wide("", "Award,Amount\n10⁶ cells,500\nCO₂ capture,400\n¹⁴C dating,300\n").0 == [
      "0,,total,,1200.00,3,0,0,600,200,",
      "1,0,award,10⁶ cells,500.00,1,0,0,250,200,not in font",
      "2,0,award,CO₂ capture,400.00,1,250,0,200,200,name and amount",
      "3,0,award,¹⁴C dating,300.00,1,450,0,150,200,name and amount",
    ]
  })
}

const number_for_name =
  "the award's name is only a number, so choose the columns with --name and --amount"

test "an amount that's split at its comma isn't drawn as an award called 300" with scenarios {
  with_tool(() => {
    input = "Faculty,Department,Award,Amount\nScience,Physics,Lasers,500\n"
      + "Science,Dean fund,300,000\n"
    expect_refused("", input, 1, "line 3: {number_for_name}")
  })
}

test "the years after the amounts aren't added up" with scenarios {
  with_tool(() => {
    input = "Faculty,Award,Amount,Year\nScience,Lasers,\"£500,000.00\",2026\n"
      + "Science,Optics,£ 100,2027\n"
    expect_refused("--currency £", input, 1, "line 2: {number_for_name}")
  })
}

test "with --name, awards can go by reference numbers" with scenarios {
  with_tool(() => {
    export = "Ref,Amount,Year\n204826,500,2026\n1.2,400,2026\n300,300,2027\n"
    (rows, log) = draw_wide("--name Ref --amount Amount", export)
    expect log == ""
      and rows == [
        "0,,total,,1200.00,3,0,0,600,200,",
        "1,0,award,204826,500.00,1,0,0,250,200,name and amount",
        "2,0,award,1.2,400.00,1,250,0,200,200,name and amount",
        "3,0,award,300,300.00,1,450,0,150,200,name and amount",
      ]
  })
}

test "an export is drawn without its rejected bids and its totals" with scenarios {
  with_tool(() => {
    only = "--only Faculty=Science --only 'Faculty=Law School'"
    skip = "--skip Status=Rejected --skip Status= --skip Status=Withdrawn"
    (rows, log) = draw_wide("{finance_columns} {only} {skip}", finance_export)
    expect log == "kept 3 of 6 rows\n--skip Status=Withdrawn matches no row\n"
      and rows == [
        "0,,total,,3600.00,3,0,0,600,200,",
        "1,0,group,Science,2700.00,2,0,0,450,200,name and amount",
        "2,1,group,Science / Physics,2700.00,2,0,0,450,200,name and amount",
        "3,2,award,Science / Physics / Sensors,1500.00,1,0,0,250,200,name and amount",
        "4,2,award,Science / Physics / Lasers,1200.00,1,250,0,200,200,name and amount",
        "5,0,group,Law School,900.00,1,450,0,150,200,name and amount",
        "6,5,award,Law School / Courts,900.00,1,450,0,150,200,name and amount",
      ]
  })
}

test "a row has to match in every column, by a cell's whole text" with scenarios {
  with_tool(() => {
    options =
      "--only Faculty=Science --only Department=Chemistry --skip Award=Total --skip Award=E=mc2"
    export = "Faculty,Department,Award,Amount\nScience,Chemistry,Total synthesis,900\n"
      + "Science,Physics,B,400\nArts,Chemistry,C,-1\nScience,Chemistry,D,300\n"
      + "Science,Chemistry,E=mc2,50\nScience,Chemistry,Total,1250\n"
    (rows, log) = draw_wide(options, export)
    expect log == "kept 2 of 6 rows\n"
      and rows == [
        "0,,total,,1200.00,2,0,0,600,200,",
        "1,0,group,Science,1200.00,2,0,0,600,200,name and amount",
        "2,1,group,Science / Chemistry,1200.00,2,0,0,600,200,name and amount",
        "3,2,award,Science / Chemistry / Total synthesis,900.00,1,0,0,450,200,name and amount",
        "4,2,award,Science / Chemistry / D,300.00,1,450,0,150,200,name and amount",
      ]
  })
}

test "the examples in the README" with scenarios {
  (options, total, count) = each(
    (
      "--group Faculty --group Department --skip Status=Rejected --skip Title=Total",
      ",4331450.00,5,0,0,600,200,",
      5,
    ),
    (
      "--group Funder --only Department=Chemistry --only Status=Active --only Status=Closed "
        + "--title 'Chemistry by funder'",
      "Chemistry by funder,1511450.00,3,0,0,600,200,name and amount",
      3,
    ),
  )
  with_tool(() => {
    (rows, log) =
      draw_wide("--currency £ --name Title --amount Value {options}", example_export.utf8_lossy())
    expect (rows[0], log) == ("0,,total,{total}", "kept {count} of 8 rows\n")
  })
}

test "a typing slip doesn't lose a faculty" with scenarios {
  with_tool(() => {
    options = "{finance_columns} --only 'Faculty=Law School' --only Faculty=Sceince"
    expect_refused(options, finance_export, 1, "no row matches --only \"Faculty=Sceince\"")
  })
}

test "neither a curly apostrophe nor an invisible mark splits a funder" with scenarios {
  with_tool(() => {
    export = "Funder,Award,Amount\nKing's,Dean’s fund,500\nKing’s\u{fe0f},B,400\nTrust,D,700\n"
      + "\u{61c}King‘s\u{2061},C,300\n"
    (rows, log) = draw_wide("--only \"Funder=King{each("'", "’")}s\"", export)
    expect log == "kept 3 of 4 rows\n"
      and rows == [
        "0,,total,,1200.00,3,0,0,600,200,",
        "1,0,group,King's,1200.00,3,0,0,600,200,name and amount",
        "2,1,award,King's / Dean’s fund,500.00,1,0,0,250,200,name and amount",
        "3,1,award,King's / B,400.00,1,250,0,200,200,name and amount",
        "4,1,award,King's / C,300.00,1,450,0,150,200,name and amount",
      ]
  })
}

test "a slip in --skip doesn't double the total without a word" with scenarios {
  with_tool(() => {
    options = "{finance_columns} --skip Status=Rejected --skip Title=total"
    (rows, log) = draw_wide(options, example_export.utf8_lossy())
    expect rows[0] == "0,,total,,8662900.00,7,0,0,600,200,"
    expect log == "kept 7 of 8 rows\n--skip Title=total matches no row\n"
  })
}

test "a number can be skipped, and a --skip in the wrong case is reported" with scenarios {
  with_tool(() => {
    export = "Award,Amount\n2027 fund,500\n2026,50\n2026/27,400\nReserve,300\n"
    (rows, log) = draw_wide("--skip Award=2026 --skip Award=reserve", export)
    expect log == "kept 3 of 4 rows\n--skip Award=reserve matches no row\n"
      and rows == [
        "0,,total,,1200.00,3,0,0,600,200,",
        "1,0,award,2027 fund,500.00,1,0,0,250,200,name and amount",
        "2,0,award,2026/27,400.00,1,250,0,200,200,name and amount",
        "3,0,award,Reserve,300.00,1,450,0,150,200,name and amount",
      ]
  })
}

test "each --skip is reported just if it matches no row, kept or not" (seed: u32) with scenarios {
  var rng = random.new(seed)
  header: List<Text> = ["Unit", "Status", "Year", "Award", "Amount"]
  values = ["", "Old", "old", " Old\u{a0}", "On  hold", "On hold", "a=b", "Status"]
  var rows: List<List<Text>> = [["Arts", "New", "2027", "Opera", "1"]]
  for _ in 0..rng.below(5) {
    (status, year) = (values[rng.below(values.size)], values[rng.below(values.size)])
    rows.insert(rng.below(rows.size + 1), [
      ["Arts", "Law"][rng.below(2)],
      status,
      year,
      "Mime",
      "1",
    ])
  }

  var choices = Choices {}, options = "--name Award --amount Amount", warnings = ""
  if rng.below(2) == 0 {
    choices.only.push(Condition { heading: "Unit", value: "Arts" })
    options.add(" --only Unit=Arts")
  }

  for _ in 0..1 + rng.below(5) {
    (heading, value) = (["Status", " Status", "Year"][rng.below(3)], values[rng.below(values.size)])
    choices.skip.push(Condition { heading, value })
    options.add(" --skip '{heading}={value}'")
    if not rows.any(row => plain_export.matches(Condition { heading, value }, header, row)) {
      warnings.add("--skip {heading}={value} matches no row\n")
    }
  }

  export = "{header.join(",")}\n,,,,\n{rows.map(row => row.join(",")).join("\n")}"
  kept = rows.count(row => plain_export.is_kept(choices, header, row))
  with_tool(() => {
    outcome = draw(options, input: export)
    expect (outcome.exit_code, outcome.stderr) == (0, "kept {kept} of {rows.size} rows\n{warnings}")
  })
}

test "a --skip that has a line break is still reported on one line" with scenarios {
  with_tool(() => {
    expect draw("in.csv --skip 'Award=Grand\ntotal'").stderr
      == "kept 3 of 3 rows\n--skip Award=Grand\\x0atotal matches no row\n"
  })
}

test "a condition needs an equals sign, and the heading of one column" with scenarios {
  with_tool(() => {
    (option, export) = (each("--only", "--skip"), "Unit,Unit,,Award,Amount\nA,B,,Opera,1\n")
    for text in ["Award", "=A"] {
      expect_refused("{option} {text}", export, 2, "{option} takes NAME=VALUE (see --help)")
    }

    expect_refused("{option} ' =A'", export, 2, "the heading \" \" is blank")
    expect_refused("{option} unit=A", export, 2, "the heading \"unit\" matches no column")
    expect_refused(
      "{option} Unit=A",
      export,
      2,
      "the heading \"Unit\" matches more than one column",
    )
  })
}

test "the rows are only counted aloud, and a --skip reported, if the run succeeds" with scenarios {
  with_tool(() => {
    expect draw("in.csv --skip Faculty=Law") == CommandResult {
      stdout: awards_index,
      stderr: "kept 3 of 3 rows\n--skip Faculty=Law matches no row\n",
    }

    expect run_command("in.csv -o no/map.png --width 9 --height 9 --skip Faculty=Law")
      == refusal(3, "\"no/map.png\": no such file or folder")
  })
}

test "a blank title is refused, before the budget is read" with scenarios {
  with_tool(() => {
    for title in ["", " \u{200b}", "\u{a0}\u{200d}", "\u{2061}\u{3164}"] {
      expect_refused("--title Draft --title '{title}'", awards, 2, "--title is blank")
      expect_refused("--title '{title}' missing.csv", "", 2, "--title is blank")
    }
  })
}

test "the last title is tidied, and is the path of the total alone" with scenarios {
  with_tool(() => {
    expect draw("in.csv --title '' --title ' E\u{301}tudes\u{a0}\n2027\u{200b} '").stdout
      == awards_index.replace(",,400.00,3,0,0,40,20,", ",Études 2027,400.00,3,0,0,40,20,no room")
  })
}

test "a title's apostrophes are straightened" with scenarios {
  with_tool(() => {
    expect draw("in.csv --title 'King’s\u{fe0f}'") == draw("in.csv --title \"King's\"")
  })
}

test "a title fills in the total's path and label" with scenarios {
  (option, total) = each(
    ("--title 'Awards 2026/27'", "0,,total,Awards 2026/27,1200.00,3,0,0,600,200,name and amount"),
    ("", "0,,total,,1200.00,3,0,0,600,200,"),
  )
  with_tool(() => {
    (rows, log) = draw_wide(option, "Award,Amount\nA,500\nB,400\nC,300\n")
    expect log == "" and rows[0] == total
    expect rows[1..] == [
      "1,0,award,A,500.00,1,0,0,250,200,name and amount",
      "2,0,award,B,400.00,1,250,0,200,200,name and amount",
      "3,0,award,C,300.00,1,450,0,150,200,name and amount",
    ]
  })
}

test "a part of an export can have a title" with scenarios {
  with_tool(() => {
    options = "--title Chemistry --group Funder --name Title --amount Value --currency £ "
      + "--only Department=Chemistry"
    export = "Title,Value,Funder,Department\nReserve,\"£9,000.00\",,Chemistry\n"
      + "Lasers,\"£4,000.00\",Trust,Physics\nCatalysts,\"£3,000.00\",Trust,Chemistry\n"
    (rows, log) = draw_wide(options, export)
    expect log == "kept 2 of 3 rows\n"
      and rows == [
        "0,,total,Chemistry,12000.00,2,0,0,600,200,name and amount",
        "1,0,award,Reserve,9000.00,1,0,0,450,200,name and amount",
        "2,0,group,Trust,3000.00,1,450,0,150,200,name and amount",
        "3,2,award,Trust / Catalysts,3000.00,1,450,0,150,200,name and amount",
      ]

    // So the total that's drawn has no currency sign, and no money from the other row.
    from_export = read_file_bytes("map.png")
    by_hand = "Funder,Award,Amount\n,Reserve,9000\nTrust,Catalysts,3000\n"
    _ = draw_wide("--title Chemistry", by_hand)
    expect from_export is not none and read_file_bytes("map.png") == from_export
  })
}

test "a title is written as any path is" with scenarios {
  (options, total) = each(
    (
      "--title Draft --title ' E\u{301}tudes\u{a0} 2027\u{200b} '",
      "0,,total,Études 2027,1200.50,1,0,0,600,200,name and amount",
    ),
    (
      `--title 'Physics, "active" only'`,
      `0,,total,"Physics, ""active"" only",1200.50,1,0,0,600,200,name and amount`,
    ),
    (
      "--title '+5% scenario'",
      `"0","","total","'+5% scenario","1200.50","1","0","0","600","200","name and amount"`,
    ),
  )
  with_tool(() => {
    expect draw_wide(options, "Award,Amount\nSensors,1200.50\n").0
      == [total, "1,0,award,Sensors,1200.50,1,0,0,600,200,name and amount"]
  })
}

test "a title that the font can't draw truly is only in the index" with scenarios {
  title = each("Physics 物理", "10⁶ cells")
  with_tool(() => {
    rows = draw_wide("", awards).0
    untitled = read_file_bytes("map.png")
    expect draw_wide("--title '{title}'", awards).0
      == ["0,,total,{title},400.00,3,0,0,600,200,not in font"] + rows[1..]
    expect read_file_bytes("map.png") == untitled
  })
}

test "a title that isn't in the font doesn't vanish without a word" with scenarios {
  with_tool(() => {
    (rows, log) = draw_wide("--title 'Awards ≥ 1m'", "Award,Amount\nA,500\nB,400\nC,300\n")
    expect log == "the title was left out: not in font\n"
      and rows == [
        "0,,total,Awards ≥ 1m,1200.00,3,0,0,600,200,not in font",
        "1,0,award,A,500.00,1,0,0,250,200,name and amount",
        "2,0,award,B,400.00,1,250,0,200,200,name and amount",
        "3,0,award,C,300.00,1,450,0,150,200,name and amount",
      ]
  })
}

test "nor does one that has no room" with scenarios {
  with_tool(() => {
    command = "--out map.png --width 200 --height 10 --title Awards"
    outcome = run_command(command, input: "Award,Amount\nSensors,1200.50\n")
    expect (outcome.exit_code, outcome.stderr) == (0, "the title was left out: no room\n")
    expect outcome.stdout.lines()[1..] == [
      "0,,total,Awards,1200.50,1,0,0,200,10,no room",
      "1,0,award,Sensors,1200.50,1,0,0,200,10,no room",
    ]
  })
}

test "a run warns just if a --skip matched no row, or it left out a title or its total"
    with scenarios {
  warnings = Map<Text, Text>.of_pairs([
    ("", ""),
    ("name and amount", ""),
    ("name", "the title's total was left out: no room\n"),
    ("no room", "the title was left out: no room\n"),
    ("not in font", "the title was left out: not in font\n"),
  ])
  (skip, about_rows) = each(
    ("", ""),
    ("--skip Award=Lens", "kept 2 of 3 rows\n"),
    ("--skip Award=lens", "kept 3 of 3 rows\n--skip Award=lens matches no row\n"),
  )
  with_tool(() => {
    var seen = Set<Text>()
    for title in ["", "--title Awards", "--title 'All of the awards'", "--title 10⁶"] {
      for (width, height) in [(9, 40), (40, 15), (40, 16), (40, 28), (200, 16)] {
        outcome = draw("in.csv --width {width} --height {height} {title} {skip}")
        label = outcome.stdout.lines()[1].split(',').list()[10]
        expect (outcome.exit_code, outcome.stderr) == (0, about_rows + warnings[label])
        seen.add(label)
      }
    }

    expect seen.size == warnings.size
  })
}

test "a run that fails doesn't warn about its title" with scenarios {
  with_tool(() => {
    expect draw("in.csv --title ≥ --index no/map.csv") == draw("in.csv --index no/map.csv")
  })
}

test "one Greek letter doesn't lose a label" with scenarios {
  with_tool(() => {
    input = "Award,Amount\nTGF-β and ΔF508,500\n5 × 5 \u{b5}m,400\n10⁻⁶ torr,300\n"
    (rows, log) = draw_wide("--title 'Awards · 2027'", input)
    expect log == ""
      and rows == [
        "0,,total,Awards · 2027,1200.00,3,0,0,600,200,name and amount",
        "1,0,award,TGF-β and ΔF508,500.00,1,0,0,250,200,name and amount",
        "2,0,award,5 × 5 \u{b5}m,400.00,1,250,0,200,200,name and amount",
        "3,0,award,10⁻⁶ torr,300.00,1,450,0,150,200,not in font",
      ]
  })
}

test "the help has --title" with scenarios {
  with_tool(() => { expect run_command("--help").stdout.contains("--title TEXT") })
}

test "small awards are pooled, and listed under their pool with the largest first" with scenarios {
  with_tool(() => {
    input = "Faculty,Award,Amount\n,Stamps,0\nArts,Dance,40.01\n,Opera,300\n,Travel,299.99\n"
      + ",Lasers,500\nArts,Mime,60\n"
    expect draw_wide("--min-area 30000", input).0 == [
      "0,,total,,1200.00,6,0,0,600,200,",
      "1,0,award,Lasers,500.00,1,0,0,250,200,name and amount",
      "2,0,pool,4 small awards,400.00,4,250,0,200,200,name and amount",
      ",2,pooled,Travel,299.99,1,,,,,",
      ",2,pooled,Arts / Mime,60.00,1,,,,,",
      ",2,pooled,Arts / Dance,40.01,1,,,,,",
      ",2,pooled,Stamps,0.00,1,,,,,",
      "3,0,award,Opera,300.00,1,450,0,150,200,name and amount",
    ]
  })
}

test "equal awards are drawn in the order of their rows, and before an equal group" with scenarios {
  with_tool(() => {
    input = "Faculty,Award,Amount\nArts,Trip,200\n,Reserve,400\nArts,Trip,200\n,Prize,400\n"
    expect draw_wide("", input).0 == [
      "0,,total,,1200.00,4,0,0,600,200,",
      "1,0,award,Reserve,400.00,1,0,0,200,200,name and amount",
      "2,0,award,Prize,400.00,1,200,0,200,200,name and amount",
      "3,0,group,Arts,400.00,2,400,0,200,200,name and amount",
      "4,3,award,Arts / Trip,200.00,1,400,0,200,100,name and amount",
      "5,3,award,Arts / Trip,200.00,1,400,100,200,100,name and amount",
    ]
  })
}

test "a title loses its total, with a warning, if only its words fit" with scenarios {
  with_tool(() => {
    command = "--out map.png --width 50 --height 16 --title Awards"
    outcome = run_command(command, input: "Award,Amount\nSensors,1200.50\n")
    expect (outcome.exit_code, outcome.stderr) == (0, "the title's total was left out: no room\n")
    expect outcome.stdout.lines()[1..] == [
      "0,,total,Awards,1200.50,1,0,0,50,16,name",
      "1,0,award,Sensors,1200.50,1,0,0,50,16,no room",
    ]
  })
}

test "a --skip isn't reported if it matches only a row that's left out anyway" with scenarios {
  with_tool(() => {
    export = "Faculty,Award,Amount\nScience,Lasers,900\nArts,Total,TBC\nScience,Optics,300\n"
    options = "--only Faculty=Science --skip Award=Total --skip Award=Reserve"
    (rows, log) = draw_wide(options, export)
    expect log == "kept 2 of 3 rows\n--skip Award=Reserve matches no row\n"
      and rows == [
        "0,,total,,1200.00,2,0,0,600,200,",
        "1,0,group,Science,1200.00,2,0,0,600,200,name and amount",
        "2,1,award,Science / Lasers,900.00,1,0,0,450,200,name and amount",
        "3,1,award,Science / Optics,300.00,1,450,0,150,200,name and amount",
      ]
  })
}

test "the first of two mistakes is reported, with its line in the file" with scenarios {
  with_tool(() => {
    input = "Faculty,Department,Award,Amount\nScience,Physics,\"Lasers,\nphase two\",500\n\n"
      + ",Chemistry,Catalysts,400\nArts,Music,Refund,-1\n"
    expect_refused("", input, 1, "line 5: a group is blank, but one inside it isn't")
  })
}
