// These tests run the real main on a simulated machine.
import server/scenarios { CommandResult, read_file, read_file_bytes, run_command, write_file }

const awards = "Faculty,Award,Amount\nArts,Opera,100\nScience,Laser,200\nScience,Lens,100\n"

const awards_index = """
  id,parent,kind,path,amount,awards,x,y,width,height,label
  0,,total,,400.00,3,0,0,40,20,
  1,0,group,Science,300.00,2,0,0,30,20,no room
  2,1,award,Science / Laser,200.00,1,0,0,20,20,no room
  3,1,award,Science / Lens,100.00,1,20,0,10,20,no room
  4,0,group,Arts,100.00,1,30,0,10,20,no room
  5,4,award,Arts / Opera,100.00,1,30,0,10,20,no room

  """

fn with_tool(scene: fn()) {
  scenarios.run(main, autostart: false, files: [("in.csv", awards)], scene)
}

fn draw(arguments: Str, input: Str = "") -> CommandResult {
  run_command("-o map.png --width 40 --height 20 {arguments}", input: input)
}

fn refusal(exit_code: u8, message: Str) -> CommandResult {
  CommandResult { exit_code, stderr: "cushion-map: {message}\n" }
}

test "a budget comes from a file or from standard input" with scenarios {
  with_tool(() => {
    expect draw("in.csv") == CommandResult { stdout: awards_index }
    expect draw("", input: awards).stdout == awards_index
  })
}

test "a bad budget is refused" with scenarios {
  with_tool(() => {
    expect draw("", input: "Award,Amount\nOpera,-1\n")
      == refusal(1, "line 2: a negative amount has no area to draw")
    expect draw("", input: "Award,Amount\n") == refusal(1, "the budget has no money to draw")
    expect draw("", input: "Award,Amount\n\"Opera,1\n")
      == refusal(1, "a quote isn't closed, on line 2")
    write_file("latin.csv", [u8(0xe9)])
    expect draw("latin.csv") == refusal(1, "the budget isn't UTF-8")
    expect draw("x") == refusal(2, "\"x\": no such file or folder")
    expect read_file_bytes("map.png") is none
  })
}

test "an option that's out of range is refused" with scenarios {
  with_tool(() => {
    for option in ["--width 0", "--height 16385", "--min-area 0"] {
      expect run_command("in.csv -o map.png {option}").exit_code == 2
    }
  })
}

test "the picture and the index are saved" with scenarios {
  with_tool(() => {
    expect draw("in.csv --index map.csv") == CommandResult {}
    expect read_file("map.csv") == awards_index
    expect read_file_bytes("map.png") is some(png) and png[1..4] == "PNG".bytes
  })
}

test "no output overwrites the budget or the other output" with scenarios {
  with_tool(() => {
    expect run_command("in.csv -o ./in.csv") == refusal(2, "--out would overwrite the budget")
    expect draw("in.csv --index in.csv") == refusal(2, "--index would overwrite the budget")
    expect read_file("in.csv") == awards
    expect draw("in.csv --index ./map.png") == refusal(2, "--index would overwrite the picture")
    expect read_file_bytes("map.png") is some(png) and png[1..4] == "PNG".bytes
  })
}

test "an output that can't be written is reported" with scenarios {
  with_tool(() => {
    expect run_command("in.csv -o no/map.png --width 9 --height 9")
      == refusal(3, "\"no/map.png\": no such file or folder")
    expect draw("in.csv --index no/map.csv") == refusal(
      3,
      "the picture was written, but not its index: \"no/map.csv\": no such file or folder",
    )
  })
}

test "the index says how each tile was labeled" with scenarios {
  with_tool(() => {
    input = "Award,Amount\nOpera,4\nLens,3.99\n物理,3.98\nAstrophysics,3.97\n"
    rows = run_command("-o map.png --width 144 --height 30", input: input).stdout
    expect rows.lines()[2..].map(row => copy row.cut_last(',').1)
      == ["name and amount", "name and amount", "not in font", "no room"]
    expect run_command("-o map.png --width 144 --height 20", input: input).stdout.lines()[2]
      == "1,0,award,Opera,4.00,1,0,0,36,20,name"
  })
}
