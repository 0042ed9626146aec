// The --title option, and the title's row in the index. labels.tests has where it's drawn.
import server/scenarios { read_file_bytes, run_command }
import ./command { awards, awards_index, draw, draw_wide, expect_refused, with_tool }

test "the help has --title" with scenarios {
  with_tool(() => { expect run_command("--help").stdout.contains("--title TEXT") })
}

test "a blank title is refused, before the budget is read" with scenarios {
  with_tool(() => {
    for title in ["", " \u{200b}", "\u{a0}\u{200d}", "\u{2061}\u{3164}"] {
      expect_refused("--title Draft --title '{title}'", awards, 2, "--title is blank")
      expect_refused("--title '{title}' missing.csv", "", 2, "--title is blank")
    }
  })
}

test "the last title is tidied, and is the path of the total alone" with scenarios {
  with_tool(() => {
    expect draw("in.csv --title '' --title ' E\u{301}tudes\u{a0}\n2027\u{200b} '").stdout
      == awards_index.replace(",,400.00,3,0,0,40,20,", ",Études 2027,400.00,3,0,0,40,20,no room")
  })
}

test "a title's apostrophes are straightened" with scenarios {
  with_tool(() => {
    expect draw("in.csv --title 'King’s\u{fe0f}'") == draw("in.csv --title \"King's\"")
  })
}

test "a title fills in the total's path and label" with scenarios {
  (option, total) = each(
    ("--title 'Awards 2026/27'", "0,,total,Awards 2026/27,1200.00,3,0,0,600,200,name and amount"),
    ("", "0,,total,,1200.00,3,0,0,600,200,"),
  )
  with_tool(() => {
    (rows, log) = draw_wide(option, "Award,Amount\nA,500\nB,400\nC,300\n")
    expect log == "" and rows[0] == total
    expect rows[1..] == [
      "1,0,award,A,500.00,1,0,0,250,200,name and amount",
      "2,0,award,B,400.00,1,250,0,200,200,name and amount",
      "3,0,award,C,300.00,1,450,0,150,200,name and amount",
    ]
  })
}

test "a title is written as any path is" with scenarios {
  (options, total) = each(
    (
      "--title Draft --title ' E\u{301}tudes\u{a0} 2027\u{200b} '",
      "0,,total,Études 2027,1200.50,1,0,0,600,200,name and amount",
    ),
    (
      `--title 'Physics, "active" only'`,
      `0,,total,"Physics, ""active"" only",1200.50,1,0,0,600,200,name and amount`,
    ),
    (
      "--title '+5% scenario'",
      `"0","","total","'+5% scenario","1200.50","1","0","0","600","200","name and amount"`,
    ),
  )
  with_tool(() => {
    expect draw_wide(options, "Award,Amount\nSensors,1200.50\n").0
      == [total, "1,0,award,Sensors,1200.50,1,0,0,600,200,name and amount"]
  })
}

test "a part of an export can have a title" with scenarios {
  with_tool(() => {
    options = "--title Chemistry --group Funder --name Title --amount Value --currency £ "
      + "--only Department=Chemistry"
    export = "Title,Value,Funder,Department\nReserve,\"£9,000.00\",,Chemistry\n"
      + "Lasers,\"£4,000.00\",Trust,Physics\nCatalysts,\"£3,000.00\",Trust,Chemistry\n"
    (rows, log) = draw_wide(options, export)
    expect log == "kept 2 of 3 rows\n"
      and rows == [
        "0,,total,Chemistry,12000.00,2,0,0,600,200,name and amount",
        "1,0,award,Reserve,9000.00,1,0,0,450,200,name and amount",
        "2,0,group,Trust,3000.00,1,450,0,150,200,name and amount",
        "3,2,award,Trust / Catalysts,3000.00,1,450,0,150,200,name and amount",
      ]

    // So the total that's drawn has no currency sign, and no money from the other row.
    from_export = read_file_bytes("map.png")
    by_hand = "Funder,Award,Amount\n,Reserve,9000\nTrust,Catalysts,3000\n"
    _ = draw_wide("--title Chemistry", by_hand)
    expect from_export is not none and read_file_bytes("map.png") == from_export
  })
}

test "a title that the font can't draw truly is only in the index" with scenarios {
  title = each("Physics 物理", "10⁶ cells")
  with_tool(() => {
    rows = draw_wide("", awards).0
    untitled = read_file_bytes("map.png")
    expect draw_wide("--title '{title}'", awards).0
      == ["0,,total,{title},400.00,3,0,0,600,200,not in font"] + rows[1..]
    expect read_file_bytes("map.png") == untitled
  })
}
