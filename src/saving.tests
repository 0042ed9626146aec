import server/scenarios {
  CommandResult, main_host, power_loss, read_file, read_file_bytes, run_command, write_file,
}
import ./command { awards, awards_index, draw, draw_wide, refusal, with_tool }

// Both outputs exist already, and hold "old".
fn with_old_outputs(core_count: Int, budget_text: Str, scene: fn()) {
  scenarios.run(
    main,
    autostart: false,
    settings: ["STET_CORES={core_count}"],
    files: [("in.csv", budget_text), ("map.png", "old"), ("map.csv", "old")],
    scene,
  )
}

fn file_names() -> List<Text> { main_host().edit_disk(disk => disk.files.keys().sorted()) }

// Runs a command that `with_faults` disturbs, and then cuts the power. Each output has to be old or
// whole, and the index is never newer than the picture.
fn expect_old_or_whole(width: Int, height: Int, with_faults: fn(fn())) -> CommandResult {
  size = "--width {width} --height {height}"
  expect run_command("in.csv -o new.png --index new.csv {size}") == CommandResult {}
  var outcome = CommandResult { exit_code: -1 }
  with_faults(() => {
    outcome = run_command("in.csv -o map.png --index map.csv {size}")
  })

  power_loss()

  has_new_picture = read_file_bytes("map.png") == read_file_bytes("new.png")
  has_new_index = read_file("map.csv") == read_file("new.csv")
  expect has_new_picture or read_file("map.png") == "old"
  expect if has_new_index { has_new_picture } else { read_file("map.csv") == "old" }
  expect has_new_index or outcome.exit_code != 0

  // The next run removes any drafts.
  expect run_command("in.csv -o map.png --index map.csv --width 1 --height 1") == CommandResult {}
  expect file_names() == ["in.csv", "map.csv", "map.png", "new.csv", "new.png"]
  outcome
}

test "the picture and the index are saved" with scenarios {
  with_tool(() => {
    expect draw("in.csv --index map.csv") == CommandResult {}
    expect read_file("map.csv") == awards_index
    expect read_file_bytes("map.png") is some(png) and png[1..4] == "PNG".bytes
  })
}

test "no output overwrites the budget or the other output" with scenarios {
  with_tool(() => {
    expect run_command("in.csv -o ./in.csv") == refusal(2, "--out would overwrite the budget")
    expect draw("in.csv --index in.csv") == refusal(2, "--index would overwrite the budget")
    expect read_file("in.csv") == awards
    expect draw("in.csv --index ./map.png") == refusal(2, "--index would overwrite the picture")
    expect read_file_bytes("map.png") is some(png) and png[1..4] == "PNG".bytes
  })
}

test "an index that would overwrite the budget is refused before anything is written"
    with scenarios {
  with_tool(() => {
    input = "Award,Amount\nSensors,1200.50\n"
    write_file("budget.csv", input)
    expect run_command("budget.csv --out map.png --width 600 --height 200 --index ./budget.csv")
      == refusal(2, "--index would overwrite the budget")
    expect read_file("budget.csv") == input and read_file_bytes("map.png") is none
    expect draw_wide("budget.csv", "").0 == [
      "0,,total,,1200.50,1,0,0,600,200,",
      "1,0,award,Sensors,1200.50,1,0,0,600,200,name and amount",
    ]
  })
}

test "an output that can't be written is reported" with scenarios {
  with_tool(() => {
    expect run_command("in.csv -o no/map.png --width 9 --height 9")
      == refusal(3, "\"no/map.png\": no such file or folder")
    expect draw("in.csv --index no/map.csv") == refusal(
      3,
      "the picture was written, but not its index: \"no/map.csv\": no such file or folder",
    )
  })
}

test "the picture is written whole even if its index can't be" with scenarios {
  with_tool(() => {
    (size, input) = ("--width 600 --height 200", "Award,Amount\nSensors,1200.50\n")
    expect run_command("--out map.png {size} --index missing/map.csv", input: input) == refusal(
      3,
      "the picture was written, but not its index: \"missing/map.csv\": no such file or folder",
    )
    expect run_command("--out whole.png {size}", input: input).exit_code == 0
    expect read_file_bytes("map.png") is some(png) and read_file_bytes("whole.png") == png
  })
}

// The picture is longer than `sync_step`, so the first sync is one that runs in the background.
test "a background sync that fails leaves the old picture, and no index" with scenarios {
  with_old_outputs(each(1, 4), awards, () => {
    main_host().edit_disk(disk => { disk.failing_syncs = 1 })
    expect run_command("in.csv -o map.png --width 16384 --height 400")
      == refusal(3, "\"map.png\": the system reported an error")
    expect read_file("map.png") == "old"
    expect file_names() == ["in.csv", "map.csv", "map.png"]
  })
}

test "each output is old or whole, whichever write or sync of a long index fails" with scenarios {
  set_time_limit(120s)
  most_changes = 26  // A run makes fewer than this.

  // Each row repeats the group's name, which makes the index long enough for a background sync.
  rows = "{"Arts".repeat(sync_step / 32)},Opera,1\n".repeat(8)
  with_old_outputs(4, "Faculty,Award,Amount\n{rows}", () => {
    spared = each(0..=most_changes)
    var has_failed = false
    outcome = expect_old_or_whole(9, 9, command => {
      main_host().edit_disk(disk => { disk.failing_changes = [spared] })
      command()
      has_failed = main_host().edit_disk(disk => disk.failing_changes.take().is_empty())
    })

    // A run goes on if it can't copy the old file's permissions, or can't begin the index early.
    expect outcome.exit_code == 0 or (has_failed and outcome.exit_code == 3)
    expect spared < most_changes or not has_failed
  })
}

test "each output is old or whole, wherever a run is killed or loses its power or its disk"
    with scenarios {
  set_time_limit(120s)

  // This is the smallest picture that's saved by two cores.
  with_old_outputs(each(1, 2), awards, () => {
    _ = expect_old_or_whole(1024, 512, command => simulate(() => command()))
  })
}
