import sim
import server/scenarios { CommandResult, main_host, write_file }
import ./command { awards, awards_index, draw, with_tool }

// Two awards of one amount, with `gap` bytes between them.
fn two_awards(amount: Int, gap: Int) -> Text {
  "Award,Amount\nOpera,{amount}\n{" ".repeat(gap)}Mime,{amount}\n"
}

// Rewrites the budget in place, before one of the run's file operations. Returns none if the run
// makes fewer.
fn draw_while_saving(operation: Int, new_budget: Str) -> CommandResult? {
  (outcome, saved) = sim.pause_at_file_operation(
    operation,
    1m,
    () => draw("in.csv"),
    _ => {
      main_host().edit_disk(disk => {
        disk.time += 1_000_000_000
        disk.write_file("in.csv", new_budget)
      })
    },
  )

  if saved is none { none } else { outcome }
}

test "a budget comes from a file or from standard input" with scenarios {
  with_tool(() => {
    expect draw("in.csv") == CommandResult { stdout: awards_index }
    expect draw("", input: awards).stdout == awards_index
  })
}

test "a long budget that's saved between two chunks is read again" with scenarios {
  with_tool(() => {
    write_file("in.csv", two_awards(1, chunk_size))
    expect draw_while_saving(each(1..=10), two_awards(2, chunk_size)) is some(outcome)
      and outcome.stdout.lines()[1].split(',').list()[4] is "2.00" | "4.00"
  })
}

test "whenever a budget of any size is saved, the run draws the old one or the new" with scenarios {
  set_time_limit(120s)
  most_operations = 30  // A run makes fewer than this.
  gaps = [0, chunk_size * 3 / 4, chunk_size]
  (before, after) = (two_awards(1, gaps[each(0..3)]), two_awards(2, gaps[each(0..3)]))
  operation = each(1..=most_operations)
  with_tool(() => {
    write_file("in.csv", before)
    outcome = draw_while_saving(operation, after) else return
    expect operation < most_operations
    expect [1, 2].any(amount => outcome == draw("", input: two_awards(amount, 0)))
  })
}
