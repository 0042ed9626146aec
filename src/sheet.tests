import server/scenarios { CommandResult, read_file, read_file_bytes, run_command, write_file }
import ./command { awards, draw, expect_refused, refusal, with_tool }
import ./samples { read_budget, read_rows, short_texts, tree_text }

fn outcome_of(take builder: Builder) -> Text {
  tree_text(builder.finish()) catch refusal { refusal.message() }
}

// The header comes in a chunk of its own, so the rows are read as a batch unless it gives up.
fn expect_batch_agrees(rows: Str) {
  header = "Group,Award,Amount"
  var fast = Builder.new(), slow = Builder.new()
  fast.add(scan(header.bytes, Choices {}))
  fast.add(scan("\n{rows}".bytes, Choices {}))
  slow.add_plainly("{header}\n{rows}")
  expect (rows, outcome_of(fast)) == (rows, outcome_of(slow))
}

// Mistakes

test "a bad budget is refused" with scenarios {
  with_tool(() => {
    expect draw("", input: "Award,Amount\nOpera,-1\n")
      == refusal(1, "line 2: a negative amount has no area to draw")
    expect draw("", input: "Award,Amount\n") == refusal(1, "the budget has no money to draw")
    expect draw("", input: "Award,Amount\n\"Opera,1\n")
      == refusal(1, "a quote isn't closed, on line 2")
    write_file("latin.csv", [u8(0xe9)])
    expect draw("latin.csv") == refusal(1, "the budget isn't UTF-8")
    expect draw("x") == refusal(2, "\"x\": no such file or folder")
    expect read_file_bytes("map.png") is none
  })
}

test "a row that can't be read exactly is refused, with its line" {
  for (row, problem) in [
    ("A,B,5", Problem.wrong_cell_count),
    ("A,B,C,1,200", :wrong_cell_count),
    ("A,B, ,5", :blank_name),
    (",B,C,5", :blank_group),
    ("A,B,C,", :bad_amount),
    ("A,B,C,\"1,200\"", :bad_amount),
    ("A,B,C,1.005", :doubtful_point),
    ("A,B,C,0.005", :bad_amount),
    ("A,B,C,99999999999999999999", :bad_amount),
    ("A,B,C,-0.01", :negative_amount),
    ("A,B,C,92233720368547758.07", :total_too_large),
  ] {
    expect read_rows("A,B,first,0.01\n{row}\n") fails Refusal(refusal)
      and refusal == :bad_row(3, problem)
  }
}

test "the first of two mistakes is reported, with its line in the file" with scenarios {
  with_tool(() => {
    input = "Faculty,Department,Award,Amount\nScience,Physics,\"Lasers,\nphase two\",500\n\n"
      + ",Chemistry,Catalysts,400\nArts,Music,Refund,-1\n"
    expect_refused("", input, 1, "line 5: a group is blank, but one inside it isn't")
  })
}

test "damaged input is read or refused, and never panics" (position: u8, new_byte: u8?) {
  var input = copy "F,D,A,Sum\nArts,Music,\"Op, era\",5.25\nArts,,Café,0\n".bytes
  at = Int(position) % input.size
  if new_byte is some(byte) { input[at] = byte } else { input.truncate(at) }
  whole = read_budget(input.utf8_lossy()) catch _ { return }
  expect whole.root.amount > 0
}

// Empty rows

test "an empty row above the header is ignored" {
  expect tree_text(read_budget(",\nAward,Amount\nPrize,2\n")) == " 2.00 (Prize 2.00)"
}

test "any kind of empty row can go anywhere, and changes nothing" {
  var rows: List<Text> = ["Group,Award,Amount", "Arts,Opera,2", "Arts,Mime,1"]
  rows.insert(each(0..=3), each("", " ", ",", ",,", ",,,,", "\"\",\t,\u{a0}", "\"\n\",,"))
  expect tree_text(read_budget(rows.join(each("\n", "\r\n")), each(1, 25, 1000)))
    == " 3.00 (Arts 3.00 (Opera 2.00, Mime 1.00))"
}

// The byte-order mark

test "U+FEFF is only a byte-order mark on the first line" {
  expect tree_text(read_budget("\u{feff}\"A\",Sum\n\u{feff}x,2\n\u{feff}y,1", each(1..30)))
    == " 3.00 (\u{feff}x 2.00, \u{feff}y 1.00)"
}

test "a budget has a byte-order mark just if that's its first character, wherever it's cut" {
  (mark, above) = (each("", "\u{feff}"), each("", "\n\u{feff}", " \u{feff}\n", "\"\n\u{feff}\"\n"))
  whole = read_budget("{mark}{above}Award,Amount\n\u{feff}a,1", each(1..30))
  expect whole.has_byte_order_mark == (mark != "")
}

test "the index begins with a byte-order mark if the budget does" with scenarios {
  marked = "\u{feff}Award,Amount\nÉtude,500\n"
  expected = "\u{feff}id,parent,kind,path,amount,awards,x,y,width,height,label\n"
    + "0,,total,,500.00,1,0,0,600,200,\n1,0,award,Étude,500.00,1,0,0,600,200,name and amount\n"
  (file, input) = each(("budget.csv", ""), ("", marked))
  command = "{file} --out map.png --width 600 --height 200"
  with_tool(() => {
    write_file("budget.csv", marked)
    expect run_command(command, input: input) == CommandResult { stdout: expected }
    expect run_command("{command} --index map.csv", input: input) == CommandResult {}
    expect read_file("map.csv") == expected
  })
}

// Chunks and batches

test "it doesn't matter where the input is cut" {
  input = "\u{feff}\nG,A,Sum\r\n\"x\n\",\"a\nb,c,1\nd,e,2\n\",1.50\r\n\u{feff}x,é,2\nx,\"\"\"\",3"
  expect tree_text(read_budget(input, each(1..70)))
    == " 6.50 (x 6.50 (\" 3.00, é 2.00, a\nb,c,1\nd,e,2 1.50))"
}

test "a batch splits every short text as the library does, in any cell" {
  set_time_limit(120s)
  (before, after) = each(("", ",a,1\n"), ("G,", ",1\n"), ("G,a,", "\n"), ("G,a,1\n", "\n"))
  first = each("1", "a")  // Only one makes an amount, and only the other a name.
  for text in short_texts([first, ",", "\"", "\n", "\r", " "], 0, 5) {
    expect_batch_agrees("{before}{text}{after}G,b,2\n")
  }
}

// A batch looks at 64 bytes at a time, in parts of 4,096.
test "any byte of a row can be at the edge of a block" {
  rows = "\"G,\n\",\"a \"\"b\"\",\r\nc\",\"1.50\"\r\nG, é ,2.00\r\n"
  for shift in 0..70 {
    for size in [1 + shift, 4096 - shift] { expect_batch_agrees("G,{"x".repeat(size)},1\n{rows}") }
  }
}

test "a row that's all separators or quotes fits in a batch's list of them" {
  expect_batch_agrees("G,a,1\n{each(",", "\n", "\"", "é").repeat(9000)},,\nG,b,2\n")
}
