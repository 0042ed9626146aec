import random
import server/scenarios { CommandResult, run_command }
import ./choices { Choices }
import ./command {
  awards_index, draw, draw_wide, example_export, finance_columns, refusal, with_tool,
}
import ./plain/export as plain_export

test "a run warns just if a --skip matched no row, or it left out a title or its total"
    with scenarios {
  warnings = Map<Text, Text>.of_pairs([
    ("", ""),
    ("name and amount", ""),
    ("name", "the title's total was left out: no room\n"),
    ("no room", "the title was left out: no room\n"),
    ("not in font", "the title was left out: not in font\n"),
  ])
  (skip, about_rows) = each(
    ("", ""),
    ("--skip Award=Lens", "kept 2 of 3 rows\n"),
    ("--skip Award=lens", "kept 3 of 3 rows\n--skip Award=lens matches no row\n"),
  )
  with_tool(() => {
    var seen = Set<Text>()
    for title in ["", "--title Awards", "--title 'All of the awards'", "--title 10⁶"] {
      for (width, height) in [(9, 40), (40, 15), (40, 16), (40, 28), (200, 16)] {
        outcome = draw("in.csv --width {width} --height {height} {title} {skip}")
        label = outcome.stdout.lines()[1].split(',').list()[10]
        expect (outcome.exit_code, outcome.stderr) == (0, about_rows + warnings[label])
        seen.add(label)
      }
    }

    expect seen.size == warnings.size
  })
}

test "the rows are only counted aloud, and a --skip reported, if the run succeeds" with scenarios {
  with_tool(() => {
    expect draw("in.csv --skip Faculty=Law") == CommandResult {
      stdout: awards_index,
      stderr: "kept 3 of 3 rows\n--skip Faculty=Law matches no row\n",
    }

    expect run_command("in.csv -o no/map.png --width 9 --height 9 --skip Faculty=Law")
      == refusal(3, "\"no/map.png\": no such file or folder")
  })
}

test "a run that fails doesn't warn about its title" with scenarios {
  with_tool(() => {
    expect draw("in.csv --title ≥ --index no/map.csv") == draw("in.csv --index no/map.csv")
  })
}

// A --skip that matches no row

test "each --skip is reported just if it matches no row, kept or not" (seed: u32) with scenarios {
  var rng = random.new(seed)
  header: List<Text> = ["Unit", "Status", "Year", "Award", "Amount"]
  values = ["", "Old", "old", " Old\u{a0}", "On  hold", "On hold", "a=b", "Status"]
  var rows: List<List<Text>> = [["Arts", "New", "2027", "Opera", "1"]]
  for _ in 0..rng.below(5) {
    (status, year) = (values[rng.below(values.size)], values[rng.below(values.size)])
    rows.insert(rng.below(rows.size + 1), [
      ["Arts", "Law"][rng.below(2)],
      status,
      year,
      "Mime",
      "1",
    ])
  }

  var choices = Choices {}, options = "--name Award --amount Amount", warnings = ""
  if rng.below(2) == 0 {
    choices.only.push(Condition { heading: "Unit", value: "Arts" })
    options.add(" --only Unit=Arts")
  }

  for _ in 0..1 + rng.below(5) {
    (heading, value) = (["Status", " Status", "Year"][rng.below(3)], values[rng.below(values.size)])
    choices.skip.push(Condition { heading, value })
    options.add(" --skip '{heading}={value}'")
    if not rows.any(row => plain_export.matches(Condition { heading, value }, header, row)) {
      warnings.add("--skip {heading}={value} matches no row\n")
    }
  }

  export = "{header.join(",")}\n,,,,\n{rows.map(row => row.join(",")).join("\n")}"
  kept = rows.count(row => plain_export.is_kept(choices, header, row))
  with_tool(() => {
    outcome = draw(options, input: export)
    expect (outcome.exit_code, outcome.stderr) == (0, "kept {kept} of {rows.size} rows\n{warnings}")
  })
}

test "a --skip that matches no row is reported, and leaves nothing out" with scenarios {
  with_tool(() => {
    options = "{finance_columns} --skip Status=Rejected --skip Title=total"
    (rows, log) = draw_wide(options, example_export.utf8_lossy())
    expect rows[0] == "0,,total,,8662900.00,7,0,0,600,200,"
    expect log == "kept 7 of 8 rows\n--skip Title=total matches no row\n"
  })
}

test "a number can be skipped, and a --skip in the wrong case is reported" with scenarios {
  with_tool(() => {
    export = "Award,Amount\n2027 fund,500\n2026,50\n2026/27,400\nReserve,300\n"
    (rows, log) = draw_wide("--skip Award=2026 --skip Award=reserve", export)
    expect log == "kept 3 of 4 rows\n--skip Award=reserve matches no row\n"
      and rows == [
        "0,,total,,1200.00,3,0,0,600,200,",
        "1,0,award,2027 fund,500.00,1,0,0,250,200,name and amount",
        "2,0,award,2026/27,400.00,1,250,0,200,200,name and amount",
        "3,0,award,Reserve,300.00,1,450,0,150,200,name and amount",
      ]
  })
}

test "a --skip isn't reported if it matches only a row that's left out anyway" with scenarios {
  with_tool(() => {
    export = "Faculty,Award,Amount\nScience,Lasers,900\nArts,Total,TBC\nScience,Optics,300\n"
    options = "--only Faculty=Science --skip Award=Total --skip Award=Reserve"
    (rows, log) = draw_wide(options, export)
    expect log == "kept 2 of 3 rows\n--skip Award=Reserve matches no row\n"
      and rows == [
        "0,,total,,1200.00,2,0,0,600,200,",
        "1,0,group,Science,1200.00,2,0,0,600,200,name and amount",
        "2,1,award,Science / Lasers,900.00,1,0,0,450,200,name and amount",
        "3,1,award,Science / Optics,300.00,1,450,0,150,200,name and amount",
      ]
  })
}

test "a --skip that has a line break is reported on one line" with scenarios {
  with_tool(() => {
    expect draw("in.csv --skip 'Award=Grand\ntotal'").stderr
      == "kept 3 of 3 rows\n--skip Award=Grand\\x0atotal matches no row\n"
  })
}

// A title that doesn't appear in full

test "a title that isn't in the font is left out, with a warning" with scenarios {
  with_tool(() => {
    (rows, log) = draw_wide("--title 'Awards ≥ 1m'", "Award,Amount\nA,500\nB,400\nC,300\n")
    expect log == "the title was left out: not in font\n"
      and rows == [
        "0,,total,Awards ≥ 1m,1200.00,3,0,0,600,200,not in font",
        "1,0,award,A,500.00,1,0,0,250,200,name and amount",
        "2,0,award,B,400.00,1,250,0,200,200,name and amount",
        "3,0,award,C,300.00,1,450,0,150,200,name and amount",
      ]
  })
}

test "a title that has no room is left out, with a warning" with scenarios {
  with_tool(() => {
    command = "--out map.png --width 200 --height 10 --title Awards"
    outcome = run_command(command, input: "Award,Amount\nSensors,1200.50\n")
    expect (outcome.exit_code, outcome.stderr) == (0, "the title was left out: no room\n")
    expect outcome.stdout.lines()[1..] == [
      "0,,total,Awards,1200.50,1,0,0,200,10,no room",
      "1,0,award,Sensors,1200.50,1,0,0,200,10,no room",
    ]
  })
}

test "a title loses its total, with a warning, if only its words fit" with scenarios {
  with_tool(() => {
    command = "--out map.png --width 50 --height 16 --title Awards"
    outcome = run_command(command, input: "Award,Amount\nSensors,1200.50\n")
    expect (outcome.exit_code, outcome.stderr) == (0, "the title's total was left out: no room\n")
    expect outcome.stdout.lines()[1..] == [
      "0,,total,Awards,1200.50,1,0,0,50,16,name",
      "1,0,award,Sensors,1200.50,1,0,0,50,16,no room",
    ]
  })
}
