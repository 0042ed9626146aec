// These tests run the real main on a simulated machine.
import server/scenarios { CommandResult, run_command, write_file }

const awards = "Faculty,Award,Amount\nArts,Opera,100\nScience,Laser,200\nScience,Lens,100\n"

const awards_index = """
  id,parent,kind,path,amount,awards,x,y,width,height
  0,,total,,400.00,3,0,0,40,20
  1,0,group,Science,300.00,2,0,0,30,20
  2,1,award,Science / Laser,200.00,1,0,0,20,20
  3,1,award,Science / Lens,100.00,1,20,0,10,20
  4,0,group,Arts,100.00,1,30,0,10,20
  5,4,award,Arts / Opera,100.00,1,30,0,10,20

  """

fn with_tool(scene: fn()) {
  scenarios.run(main, autostart: false, files: [("in.csv", awards)], scene)
}

fn refusal(exit_code: u8, message: Str) -> CommandResult {
  CommandResult { exit_code, stderr: "cushion-map: {message}\n" }
}

test "a budget comes from a file or from standard input" with scenarios {
  with_tool(() => {
    expect run_command("in.csv --width 40 --height 20") == CommandResult { stdout: awards_index }
    expect run_command("--width 40 --height 20", input: awards).stdout == awards_index
  })
}

test "a bad budget is refused" with scenarios {
  with_tool(() => {
    expect run_command("", input: "Award,Amount\nOpera,-1\n")
      == refusal(1, "line 2: a negative amount has no area to draw")
    expect run_command("", input: "Award,Amount\n") == refusal(1, "the budget has no money to draw")
    expect run_command("", input: "Award,Amount\n\"Opera,1\n")
      == refusal(1, "a quote isn't closed, on line 2")
    write_file("latin.csv", [u8(0xe9)])
    expect run_command("latin.csv") == refusal(1, "the budget isn't UTF-8")
    expect run_command("x") == refusal(2, "\"x\": no such file or folder")
  })
}

test "an option that's out of range is refused" with scenarios {
  with_tool(() => {
    for option in ["--width 0", "--height 16385", "--min-area 0"] {
      expect run_command("in.csv {option}").exit_code == 2
    }
  })
}
