import random
import ./samples {
  expect_outcome, read_budget, read_filtered, read_rows, short_texts, status, tree_text,
}
import ./spellings { any_spelling, dropped, joiners, some_of, spaces }

test "rows in any order become a tree, with the largest child first" {
  expect read_rows("Arts,Music,Opera,5\nScience,Physics,Laser,7.5\nArts,Drama,Mime,6\n")
    == " 18.50 (Arts 11.00 (Drama 6.00 (Mime 6.00), Music 5.00 (Opera 5.00)), "
      + "Science 7.50 (Physics 7.50 (Laser 7.50)))"
}

test "groups with equal amounts keep their order, after any such awards" {
  expect read_rows("A,,a,1\nB,,b,1\n,,c,1\n") == " 3.00 (c 1.00, A 1.00 (a 1.00), B 1.00 (b 1.00))"
}

test "equal awards keep their order, even if their group is spelled in two ways" {
  expect read_rows("A,,a,1\n\"A\",,b,1\nA,,c,1\n") == " 3.00 (A 3.00 (a 1.00, b 1.00, c 1.00))"
}

test "an award can sit at any level" {
  expect read_rows("Arts,,Prize,2\n,,Reserve,1\n") == " 3.00 (Reserve 1.00, Arts 2.00 (Prize 2.00))"
  expect tree_text(read_budget("Award,Amount\nPrize,2")) == " 2.00 (Prize 2.00)"
}

test "rows with the same names stay separate awards" {
  expect read_rows("Arts,,Trip,2\nArts,,Trip,2\n,,Arts,1\n")
    == " 5.00 (Arts 1.00, Arts 4.00 (Trip 2.00, Trip 2.00))"
}

test "departments with one name in two faculties stay separate" {
  expect read_rows("A,Office,x,2\nB,Office,y,1\n")
    == " 3.00 (A 2.00 (Office 2.00 (x 2.00)), B 1.00 (Office 1.00 (y 1.00)))"
}

test "spaces, empty rows and the encoding of an accent don't matter" {
  expect read_rows("Caf\u{e9},,a, 2 \r\n,,,\r\n\r\n Cafe\u{301}\u{a0},,\"b, c\",0\r\n")
    == " 2.00 (Café 2.00 (a 2.00, b, c 0.00))"
}

test "an empty row above the header is ignored" {
  expect tree_text(read_budget(",\nAward,Amount\nPrize,2\n")) == " 2.00 (Prize 2.00)"
}

test "any kind of empty row can go anywhere, and changes nothing" {
  var rows: List<Text> = ["Group,Award,Amount", "Arts,Opera,2", "Arts,Mime,1"]
  rows.insert(each(0..=3), each("", " ", ",", ",,", ",,,,", "\"\",\t,\u{a0}", "\"\n\",,"))
  expect tree_text(read_budget(rows.join(each("\n", "\r\n")), each(1, 25, 1000)))
    == " 3.00 (Arts 3.00 (Opera 2.00, Mime 1.00))"
}

test "however a group is spelled, it's one group that has all of its money" (seed: u32) {
  var rng = random.new(seed), rows = ""
  for award in ["a", "b", "c"] {
    faculty = any_spelling(edit rng, "King's Law School")
    rows.add("{faculty},{any_spelling(edit rng, "École de droit")},{award},1\n")
  }

  expect_outcome(
    rows,
    " 3.00 (King's Law School 3.00 (École de droit 3.00 (a 1.00, b 1.00, c 1.00)))",
  )
}

test "a cell that shows nothing is blank, in every rule about blanks" (seed: u32) {
  var rng = random.new(seed)
  blank = "\"{some_of(edit rng, dropped + joiners + spaces, at_least: 1)}\""
  expect_outcome("A,,a,1\n{blank},{blank},{blank},{blank}\n{blank}\n", " 1.00 (A 1.00 (a 1.00))")
  expect_outcome("A,{blank},a,1\n{blank},{blank},b,1\n", " 2.00 (b 1.00, A 1.00 (a 1.00))")
  expect_outcome("A,B,{blank},1\n", "line 2: the award has no name")
  expect_outcome("{blank},B,a,1\n", "line 2: a group is blank, but one inside it isn't")
  expect tree_text(read_budget("{blank},{blank}\nAward,Amount\na,1")) == " 1.00 (a 1.00)"
  expect read_budget("Award,{blank}\na,1") fails :bad_row(1, :no_header)
}

test "a joiner, a space or a character that isn't dropped still tells two groups apart" {
  other = "A{each("\u{200c}", "\u{200d}", " ", "'", "\u{2800}", "\u{fff9}")}B"
  expect_outcome("AB,,a,2\n{other},,b,1\n", " 3.00 (AB 2.00 (a 2.00), {other} 1.00 (b 1.00))")
}

test "an award's name keeps its inner spaces, its apostrophes and its invisible characters" {
  name = "{dropped}‘a’  b\u{a0}\nc{joiners}"
  expect_outcome(",,\" {name} \",1\n", " 1.00 ({name} 1.00)")
}

test "a row that can't be read exactly is refused, with its line" {
  for (row, problem) in [
    ("A,B,5", Problem.wrong_cell_count),
    ("A,B,C,1,200", :wrong_cell_count),
    ("A,B, ,5", :blank_name),
    (",B,C,5", :blank_group),
    ("A,B,C,", :bad_amount),
    ("A,B,C,\"1,200\"", :bad_amount),
    ("A,B,C,1.005", :doubtful_point),
    ("A,B,C,0.005", :bad_amount),
    ("A,B,C,99999999999999999999", :bad_amount),
    ("A,B,C,-0.01", :negative_amount),
    ("A,B,C,92233720368547758.07", :total_too_large),
  ] {
    expect read_rows("A,B,first,0.01\n{row}\n") fails Refusal(refusal)
      and refusal == :bad_row(3, problem)
  }
}

test "it doesn't matter where the input is cut" {
  input = "\u{feff}\nG,A,Sum\r\n\"x\n\",\"a\nb,c,1\nd,e,2\n\",1.50\r\n\u{feff}x,é,2\nx,\"\"\"\",3"
  expect tree_text(read_budget(input, each(1..70)))
    == " 6.50 (x 6.50 (\" 3.00, é 2.00, a\nb,c,1\nd,e,2 1.50))"
}

test "U+FEFF is only a byte-order mark on the first line" {
  expect tree_text(read_budget("\u{feff}\"A\",Sum\n\u{feff}x,2\n\u{feff}y,1", each(1..30)))
    == " 3.00 (\u{feff}x 2.00, \u{feff}y 1.00)"
}

test "a budget has a byte-order mark just if that's its first character, wherever it's cut" {
  (mark, above) = (each("", "\u{feff}"), each("", "\n\u{feff}", " \u{feff}\n", "\"\n\u{feff}\"\n"))
  whole = read_budget("{mark}{above}Award,Amount\n\u{feff}a,1", each(1..30))
  expect whole.has_byte_order_mark == (mark != "")
}

fn outcome_of(take builder: Builder) -> Text {
  tree_text(builder.finish()) catch refusal { refusal.message() }
}

// The header comes in a chunk of its own, so the rows are read as a batch unless it gives up.
fn expect_batch_agrees(rows: Str) {
  header = "Group,Award,Amount"
  var fast = Builder.new(), slow = Builder.new()
  fast.add(scan(header.bytes, Choices {}))
  fast.add(scan("\n{rows}".bytes, Choices {}))
  slow.add_plainly("{header}\n{rows}")
  expect (rows, outcome_of(fast)) == (rows, outcome_of(slow))
}

test "a batch splits every short text as the library does, in any cell" {
  set_time_limit(120s)
  (before, after) = each(("", ",a,1\n"), ("G,", ",1\n"), ("G,a,", "\n"), ("G,a,1\n", "\n"))
  first = each("1", "a")  // Only one makes an amount, and only the other a name.
  for text in short_texts([first, ",", "\"", "\n", "\r", " "], 0, 5) {
    expect_batch_agrees("{before}{text}{after}G,b,2\n")
  }
}

// A batch looks at 64 bytes at a time, in parts of 4,096.
test "any byte of a row can be at the edge of a block" {
  rows = "\"G,\n\",\"a \"\"b\"\",\r\nc\",\"1.50\"\r\nG, é ,2.00\r\n"
  for shift in 0..70 {
    for size in [1 + shift, 4096 - shift] { expect_batch_agrees("G,{"x".repeat(size)},1\n{rows}") }
  }
}

test "a row that's all separators or quotes fits in a batch's list of them" {
  expect_batch_agrees("G,a,1\n{each(",", "\n", "\"", "é").repeat(9000)},,\nG,b,2\n")
}

test "damaged input is read or refused, and never panics" (position: u8, new_byte: u8?) {
  var input = copy "F,D,A,Sum\nArts,Music,\"Op, era\",5.25\nArts,,Café,0\n".bytes
  at = Int(position) % input.size
  if new_byte is some(byte) { input[at] = byte } else { input.truncate(at) }
  whole = read_budget(input.utf8_lossy()) catch _ { return }
  expect whole.root.amount > 0
}

// A cell that has any mix of digits, points, commas, spaces and the sign.
fn any_number(edit rng: random.Rng, sign: Str) -> Text {
  var number = some_of(edit rng, "0123456789", at_least: 1)
  for _ in 0..rng.below(4) {
    number = some_of(edit rng, "09., {sign}") + number + some_of(edit rng, "09., {sign}")
  }

  if not number.has(',') and rng.below(2) == 0 { return number }
  "\"{some_of(edit rng, spaces)}{number}{some_of(edit rng, spaces)}\""
}

test "no award on any line is named by a number, unless its column was chosen" (seed: u32) {
  var rng = random.new(seed), choices = Choices {}
  sign = each("", "$", "£", "€")
  if sign != "" { choices.currency = sign }
  if rng.below(4) == 0 { choices.skip = [status("Old")] }

  var rows: List<Text> = List.filled(60, "New,Quantum sensors for ships,1200.50")
  line = 2 + rng.below(59)
  (rows[0], rows[line - 1]) = ("Status,Award,Amount", "New,{any_number(edit rng, sign)},2027")
  chosen = Choices { ..choices, columns: ["Award", "Amount"] }
  for chunk_size in [7, 100, 10_000] {
    expect read_budget(rows.join("\n"), chunk_size, chosen).root.award_count == 59
    expect read_budget(rows.join("\n"), chunk_size, choices) fails Refusal(refusal)
      and refusal.message().starts_with("line {line}: the award's name is only a number")
  }
}

test "a row that has another mistake too is refused for that one" {
  expect_outcome(",B,300,1\n", "line 2: {Problem.blank_group.message}")
  expect_outcome("A,300,1\n", "line 2: {Problem.wrong_cell_count.message}")
  expect_outcome("A,B,300,TBC\n", "line 2: {Problem.bad_amount.message}")
  expect_outcome("A,B,300,250.000\n", "line 2: {Problem.doubtful_point.message}")
  expect_outcome("A,B,300,-1\n", "line 2: {Problem.negative_amount.message}")
  expect_outcome(
    "A,B,C,92233720368547758.07\nA,B,300,1\n",
    "line 3: {Problem.total_too_large.message}",
  )
}

test "a number can still name a group, a column or a row that's left out" {
  expect_outcome("2026,1.2,a,1\n", " 1.00 (2026 1.00 (1.2 1.00 (a 1.00)))")
  expect tree_text(read_budget("2026,Amount\na,1\n")) == " 1.00 (a 1.00)"
  expect read_filtered("Old,300,1\n,b,2\n", skip: [status("Old")]) == " 2.00 (b 2.00)"
}
