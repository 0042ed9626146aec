// These tests run the real main on a simulated machine.
import server/scenarios { CommandResult, run_command, write_file }

const awards = "Faculty,Award,Amount\nArts,Opera,100\nScience,Laser,200\nScience,Lens,100\n"

fn with_tool(scene: fn()) {
  scenarios.run(main, autostart: false, files: [("in.csv", awards)], scene)
}

fn refusal(exit_code: u8, message: Str) -> CommandResult {
  CommandResult { exit_code, stderr: "cushion-map: {message}\n" }
}

test "a budget comes from a file or from standard input" with scenarios {
  with_tool(() => {
    expect run_command("in.csv") == CommandResult { stdout: "400.00 in 3 awards\n" }
    expect run_command("", input: awards) == run_command("in.csv")
  })
}

test "a bad budget is refused" with scenarios {
  with_tool(() => {
    expect run_command("", input: "Award,Amount\nOpera,-1\n")
      == refusal(1, "line 2: a negative amount has no area to draw")
    expect run_command("", input: "Award,Amount\n") == refusal(1, "the budget has no money to draw")
    expect run_command("", input: "Award,Amount\n\"Opera,1\n")
      == refusal(1, "a quote isn't closed, on line 2")
    write_file("latin.csv", [u8(0xe9)])
    expect run_command("latin.csv") == refusal(1, "the budget isn't UTF-8")
    expect run_command("x") == refusal(2, "\"x\": no such file or folder")
  })
}
