import server/scenarios { run_command }
import ./budget { Budget }
import ./command { draw_wide, with_tool }
import ./samples { picture }

fn rows_for(awards: Str) -> List<Text> {
  Budget { root, names, .. } = samples.read_budget("Faculty,Department,Award,Amount\n{awards}")
  runs = layout.lay_out(root, picture(20, 10), 30)
  outcomes = labels.place(runs, names)
  var out = Buffer.new()
  Index.new(runs, outcomes, names, false).write_part(0, edit out)
  out.bytes().utf8_lossy().lines().map(line => copy line)
}

test "small awards are pooled, and listed under their pool with the largest first" with scenarios {
  with_tool(() => {
    input = "Faculty,Award,Amount\n,Stamps,0\nArts,Dance,40.01\n,Opera,300\n,Travel,299.99\n"
      + ",Lasers,500\nArts,Mime,60\n"
    expect draw_wide("--min-area 30000", input).0 == [
      "0,,total,,1200.00,6,0,0,600,200,",
      "1,0,award,Lasers,500.00,1,0,0,250,200,name and amount",
      "2,0,pool,4 small awards,400.00,4,250,0,200,200,name and amount",
      ",2,pooled,Travel,299.99,1,,,,,",
      ",2,pooled,Arts / Mime,60.00,1,,,,,",
      ",2,pooled,Arts / Dance,40.01,1,,,,,",
      ",2,pooled,Stamps,0.00,1,,,,,",
      "3,0,award,Opera,300.00,1,450,0,150,200,name and amount",
    ]
  })
}

test "each pooled award is listed under its pool, even from a group that was pooled whole" {
  expect rows_for(
    "Arts,,Opera,50\nArts,Dance,Tap,6\nArts,Dance,Jig,4\nArts,,Mime,0\nLaw,,Tort,40\n"
  )
    == [
      "0,,total,,100.00,5,0,0,20,10,",
      "1,0,group,Arts,60.00,4,0,0,12,10,no room",
      "2,1,award,Arts / Opera,50.00,1,0,0,10,10,no room",
      "3,1,pool,Arts / 3 small awards,10.00,3,10,0,2,10,no room",
      ",3,pooled,Arts / Dance / Tap,6.00,1,,,,,",
      ",3,pooled,Arts / Dance / Jig,4.00,1,,,,,",
      ",3,pooled,Arts / Mime,0.00,1,,,,,",
      "4,0,group,Law,40.00,1,12,0,8,10,no room",
      "5,4,award,Law / Tort,40.00,1,12,0,8,10,no room",
    ]
}

test "the index says how each tile was labeled" with scenarios {
  with_tool(() => {
    input = "Award,Amount\nOpera,4\nLens,3.99\n物理,3.98\nAstrophysics,3.97\n"
    rows = run_command("-o map.png --width 144 --height 30", input: input).stdout
    expect rows.lines()[2..].map(row => copy row.cut_last(',').1)
      == ["name and amount", "name and amount", "not in font", "no room"]
    expect run_command("-o map.png --width 144 --height 20", input: input).stdout.lines()[2]
      == "1,0,award,Opera,4.00,1,0,0,36,20,name"
  })
}

test "a name can't break a row or run as a formula" {
  expect rows_for(",,\"a, \"\"b\"\"\",1\n")[1]
    == "1,0,award,\"a, \"\"b\"\"\",1.00,1,0,0,20,10,no room"
  expect csv.rows(rows_for(",,=1+1,1\n")[1], ',')[0][3] == "'=1+1"
}

test "a long title doesn't cut the index into a part for each row" {
  input = "Award,Amount\n{"Opera,1\n".repeat(50)}"
  Budget { root, names, .. } = samples.read_budget(input).with_title("x".repeat(100_000))
  runs = layout.lay_out(root, picture(20, 10), 1)
  outcomes = labels.place(runs, names)
  expect Index.new(runs, outcomes, names, false).part_count() == 1
}
