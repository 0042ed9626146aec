// The command as a whole. Each rule's tests are beside its module, and use command.tests to run it.
import server/scenarios { run_command, write_file }
import ./command { draw_wide, example_export, with_tool }

const readme: [u8] = embed "../README.md"
const small_budget: [u8] = embed "../examples/small.csv"

fn indented(text: Str) -> Text { text.lines().map(line => "    {line}\n").join("") }

test "the README's first command prints the index that it shows" with scenarios {
  arguments = "examples/small.csv --out map.png --width 600 --height 200"
  with_tool(() => {
    write_file("examples/small.csv", small_budget)
    outcome = run_command(arguments)
    expect (outcome.exit_code, outcome.stderr) == (0, "")
    for shown in [small_budget.utf8_lossy(), "stet build\ntmp/main {arguments}", outcome.stdout] {
      expect readme.contains("\n\n{indented(shown)}\n")
    }
  })
}

test "an option that's out of range is refused" with scenarios {
  with_tool(() => {
    for option in ["--width 0", "--height 16385", "--min-area 0"] {
      expect run_command("in.csv -o map.png {option}").exit_code == 2
    }
  })
}

test "the README's two exports give the totals and the counts that it says" with scenarios {
  (options, total, count) = each(
    (
      "--group Faculty --group Department --skip Status=Rejected --skip Title=Total",
      ",4331450.00,5,0,0,600,200,",
      5,
    ),
    (
      "--group Funder --only Department=Chemistry --only Status=Active --only Status=Closed "
        + "--title 'Chemistry by funder'",
      "Chemistry by funder,1511450.00,3,0,0,600,200,name and amount",
      3,
    ),
  )
  with_tool(() => {
    (rows, log) =
      draw_wide("--currency £ --name Title --amount Value {options}", example_export.utf8_lossy())
    expect (rows[0], log) == ("0,,total,{total}", "kept {count} of 8 rows\n")
  })
}
