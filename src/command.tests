// Helpers and inputs for the tests that run the real main on a simulated machine.
import server/scenarios { CommandResult, read_file, read_file_bytes, run_command }
import ./main

pub const awards = "Faculty,Award,Amount\nArts,Opera,100\nScience,Laser,200\nScience,Lens,100\n"

pub const awards_index = """
  id,parent,kind,path,amount,awards,x,y,width,height,label
  0,,total,,400.00,3,0,0,40,20,
  1,0,group,Science,300.00,2,0,0,30,20,no room
  2,1,award,Science / Laser,200.00,1,0,0,20,20,no room
  3,1,award,Science / Lens,100.00,1,20,0,10,20,no room
  4,0,group,Arts,100.00,1,30,0,10,20,no room
  5,4,award,Arts / Opera,100.00,1,30,0,10,20,no room

  """

pub fn with_tool(scene: fn()) {
  scenarios.run(main.main, autostart: false, files: [("in.csv", awards)], scene)
}

pub fn draw(arguments: Str, input: Str = "") -> CommandResult {
  run_command("-o map.png --width 40 --height 20 {arguments}", input: input)
}

// Draws a picture that has room for labels. Returns the index's rows below its header, and what's
// on standard error.
pub fn draw_wide(options: Str, input: Str) -> (List<Text>, Text) {
  outcome = run_command("--out map.png --width 600 --height 200 {options}", input: input)
  expect outcome.exit_code == 0
  (outcome.stdout.lines()[1..].map(row => copy row), outcome.stderr)
}

pub fn refusal(exit_code: u8, message: Str) -> CommandResult {
  CommandResult { exit_code, stderr: "cushion-map: {message}\n" }
}

pub fn expect_refused(options: Str, input: Str, exit_code: u8, message: Str) {
  expect draw("--index map.csv {options}", input: input) == refusal(exit_code, message)
  expect read_file_bytes("map.png") is none and read_file("map.csv") is none
}

pub const example_export: [u8] = embed "../examples/export.csv"

pub const finance_export = "Ref,Value,Title,Department,Faculty,Status,2026/27\n"
  + "R1,\"£1,500.00\",Sensors,Physics,Science,Active,\n"
  + "R2,TBC,,Physics,Science,Rejected,\"see\nnote\"\n"
  + "R3,\"1,200\",Lasers,Physics,Science,Closed,7\n"
  + ",,,,,,\n"
  + "R4,£ 900,Courts,,Law\u{a0}School,Active,\n"
  + "R5,$400,Opera,Music,Arts,Active,\n"
  + "R6,\"£3,600.00\",Total,,Science,,\n"

pub const finance_columns =
  "--group Faculty --group Department --name Title --amount Value --currency £"
