// These tests run the real main on a simulated machine.
import server/scenarios { CommandResult, read_file, read_file_bytes, run_command, write_file }
import ./command { awards, draw, draw_wide, example_export, expect_refused, refusal, with_tool }

test "a bad budget is refused" with scenarios {
  with_tool(() => {
    expect draw("", input: "Award,Amount\nOpera,-1\n")
      == refusal(1, "line 2: a negative amount has no area to draw")
    expect draw("", input: "Award,Amount\n") == refusal(1, "the budget has no money to draw")
    expect draw("", input: "Award,Amount\n\"Opera,1\n")
      == refusal(1, "a quote isn't closed, on line 2")
    write_file("latin.csv", [u8(0xe9)])
    expect draw("latin.csv") == refusal(1, "the budget isn't UTF-8")
    expect draw("x") == refusal(2, "\"x\": no such file or folder")
    expect read_file_bytes("map.png") is none
  })
}

test "an option that's out of range is refused" with scenarios {
  with_tool(() => {
    for option in ["--width 0", "--height 16385", "--min-area 0"] {
      expect run_command("in.csv -o map.png {option}").exit_code == 2
    }
  })
}

test "the index begins with a byte-order mark if the budget does" with scenarios {
  marked = "\u{feff}Award,Amount\nÉtude,500\n"
  expected = "\u{feff}id,parent,kind,path,amount,awards,x,y,width,height,label\n"
    + "0,,total,,500.00,1,0,0,600,200,\n1,0,award,Étude,500.00,1,0,0,600,200,name and amount\n"
  (file, input) = each(("budget.csv", ""), ("", marked))
  command = "{file} --out map.png --width 600 --height 200"
  with_tool(() => {
    write_file("budget.csv", marked)
    expect run_command(command, input: input) == CommandResult { stdout: expected }
    expect run_command("{command} --index map.csv", input: input) == CommandResult {}
    expect read_file("map.csv") == expected
  })
}

test "the index says how each tile was labeled" with scenarios {
  with_tool(() => {
    input = "Award,Amount\nOpera,4\nLens,3.99\n物理,3.98\nAstrophysics,3.97\n"
    rows = run_command("-o map.png --width 144 --height 30", input: input).stdout
    expect rows.lines()[2..].map(row => copy row.cut_last(',').1)
      == ["name and amount", "name and amount", "not in font", "no room"]
    expect run_command("-o map.png --width 144 --height 20", input: input).stdout.lines()[2]
      == "1,0,award,Opera,4.00,1,0,0,36,20,name"
  })
}

test "a million cells aren't labeled as 106" with scenarios {
  with_tool(() => {
    expect draw_wide("", "Award,Amount\n10⁶ cells,500\nCO₂ capture,400\n¹⁴C dating,300\n").0 == [
      "0,,total,,1200.00,3,0,0,600,200,",
      "1,0,award,10⁶ cells,500.00,1,0,0,250,200,not in font",
      "2,0,award,CO₂ capture,400.00,1,250,0,200,200,name and amount",
      "3,0,award,¹⁴C dating,300.00,1,450,0,150,200,name and amount",
    ]
  })
}

test "the examples in the README" with scenarios {
  (options, total, count) = each(
    (
      "--group Faculty --group Department --skip Status=Rejected --skip Title=Total",
      ",4331450.00,5,0,0,600,200,",
      5,
    ),
    (
      "--group Funder --only Department=Chemistry --only Status=Active --only Status=Closed "
        + "--title 'Chemistry by funder'",
      "Chemistry by funder,1511450.00,3,0,0,600,200,name and amount",
      3,
    ),
  )
  with_tool(() => {
    (rows, log) =
      draw_wide("--currency £ --name Title --amount Value {options}", example_export.utf8_lossy())
    expect (rows[0], log) == ("0,,total,{total}", "kept {count} of 8 rows\n")
  })
}

test "one Greek letter doesn't lose a label" with scenarios {
  with_tool(() => {
    input = "Award,Amount\nTGF-β and ΔF508,500\n5 × 5 \u{b5}m,400\n10⁻⁶ torr,300\n"
    (rows, log) = draw_wide("--title 'Awards · 2027'", input)
    expect log == ""
      and rows == [
        "0,,total,Awards · 2027,1200.00,3,0,0,600,200,name and amount",
        "1,0,award,TGF-β and ΔF508,500.00,1,0,0,250,200,name and amount",
        "2,0,award,5 × 5 \u{b5}m,400.00,1,250,0,200,200,name and amount",
        "3,0,award,10⁻⁶ torr,300.00,1,450,0,150,200,not in font",
      ]
  })
}

test "small awards are pooled, and listed under their pool with the largest first" with scenarios {
  with_tool(() => {
    input = "Faculty,Award,Amount\n,Stamps,0\nArts,Dance,40.01\n,Opera,300\n,Travel,299.99\n"
      + ",Lasers,500\nArts,Mime,60\n"
    expect draw_wide("--min-area 30000", input).0 == [
      "0,,total,,1200.00,6,0,0,600,200,",
      "1,0,award,Lasers,500.00,1,0,0,250,200,name and amount",
      "2,0,pool,4 small awards,400.00,4,250,0,200,200,name and amount",
      ",2,pooled,Travel,299.99,1,,,,,",
      ",2,pooled,Arts / Mime,60.00,1,,,,,",
      ",2,pooled,Arts / Dance,40.01,1,,,,,",
      ",2,pooled,Stamps,0.00,1,,,,,",
      "3,0,award,Opera,300.00,1,450,0,150,200,name and amount",
    ]
  })
}

test "the first of two mistakes is reported, with its line in the file" with scenarios {
  with_tool(() => {
    input = "Faculty,Department,Award,Amount\nScience,Physics,\"Lasers,\nphase two\",500\n\n"
      + ",Chemistry,Catalysts,400\nArts,Music,Refund,-1\n"
    expect_refused("", input, 1, "line 5: a group is blank, but one inside it isn't")
  })
}
