import random
import server/scenarios
import ./choices { Choices }
import ./command { draw, draw_wide, expect_refused, refusal, with_tool }
import ./plain/sheet as plain_sheet
import ./problems { Problem }
import ./samples {
  expect_outcome, read_budget, read_filtered, read_rows, short_texts, status, tree_text,
}
import ./sheet { Refusal }
import ./spellings { any_spelling, dropped, joiners, some_of, spaces }

const number_for_name =
  "the award's name is only a number, so choose the columns with --name and --amount"

// A cell that has any mix of digits, points, commas, spaces and the sign.
fn any_number(edit rng: random.Rng, sign: Str) -> Text {
  var number = some_of(edit rng, "0123456789", at_least: 1)
  for _ in 0..rng.below(4) {
    number = some_of(edit rng, "09., {sign}") + number + some_of(edit rng, "09., {sign}")
  }

  if not number.has(',') and rng.below(2) == 0 { return number }
  "\"{some_of(edit rng, spaces)}{number}{some_of(edit rng, spaces)}\""
}

// Groups' names

test "however a group is spelled, it's one group that has all of its money" (seed: u32) {
  var rng = random.new(seed), rows = ""
  for award in ["a", "b", "c"] {
    faculty = any_spelling(edit rng, "King's Law School")
    rows.add("{faculty},{any_spelling(edit rng, "École de droit")},{award},1\n")
  }

  expect_outcome(
    rows,
    " 3.00 (King's Law School 3.00 (École de droit 3.00 (a 1.00, b 1.00, c 1.00)))",
  )
}

test "a group's name drops its invisible characters" with scenarios {
  with_tool(() => {
    rows = "Science\u{200b},A,500\nScience,B,400\nSci\u{ad}ence,C,300\n"
    expect draw_wide("", "Faculty,Award,Amount\n{rows}").0 == [
      "0,,total,,1200.00,3,0,0,600,200,",
      "1,0,group,Science,1200.00,3,0,0,600,200,name and amount",
      "2,1,award,Science / A,500.00,1,0,0,250,200,name and amount",
      "3,1,award,Science / B,400.00,1,250,0,200,200,name and amount",
      "4,1,award,Science / C,300.00,1,450,0,150,200,name and amount",
    ]
  })
}

test "a group's name has single plain spaces, and is blank if it's invisible" with scenarios {
  with_tool(() => {
    rows = "Law\u{a0}School,Legal  aid,500\nLaw \u{200b} School,Courts,400\n"
      + "\u{200b},,\n\u{2060} \u{200d},Reserve,300\n"
    expect draw_wide("", "Faculty,Award,Amount\n{rows}").0 == [
      "0,,total,,1200.00,3,0,0,600,200,",
      "1,0,group,Law School,900.00,2,0,0,450,200,name and amount",
      "2,1,award,Law School / Legal  aid,500.00,1,0,0,250,200,name and amount",
      "3,1,award,Law School / Courts,400.00,1,250,0,200,200,name and amount",
      "4,0,award,Reserve,300.00,1,450,0,150,200,name and amount",
    ]
  })
}

test "a group's name and an --only value have straight apostrophes and no invisible marks"
    with scenarios {
  with_tool(() => {
    export = "Funder,Award,Amount\nKing's,Dean’s fund,500\nKing’s\u{fe0f},B,400\nTrust,D,700\n"
      + "\u{61c}King‘s\u{2061},C,300\n"
    (rows, log) = draw_wide("--only \"Funder=King{each("'", "’")}s\"", export)
    expect log == "kept 3 of 4 rows\n"
      and rows == [
        "0,,total,,1200.00,3,0,0,600,200,",
        "1,0,group,King's,1200.00,3,0,0,600,200,name and amount",
        "2,1,award,King's / Dean’s fund,500.00,1,0,0,250,200,name and amount",
        "3,1,award,King's / B,400.00,1,250,0,200,200,name and amount",
        "4,1,award,King's / C,300.00,1,450,0,150,200,name and amount",
      ]
  })
}

test "a joiner, a space or a character that isn't dropped still tells two groups apart" {
  other = "A{each("\u{200c}", "\u{200d}", " ", "'", "\u{2800}", "\u{fff9}")}B"
  expect_outcome("AB,,a,2\n{other},,b,1\n", " 3.00 (AB 2.00 (a 2.00), {other} 1.00 (b 1.00))")
}

test "spaces, empty rows and the encoding of an accent don't matter" {
  expect read_rows("Caf\u{e9},,a, 2 \r\n,,,\r\n\r\n Cafe\u{301}\u{a0},,\"b, c\",0\r\n")
    == " 2.00 (Café 2.00 (a 2.00, b, c 0.00))"
}

test "every character is tidied, and counts as blank, as in the plain version" {
  set_time_limit(120s)
  for code in 0..0x11_0000 {
    character = Char.of(u32(code)) else continue
    expect (code, text("a{character}b")) == (code, plain_sheet.tidied("a{character}b"))
    expect (code, is_blank("{character}")) == (code, plain_sheet.tidied("{character}") == "")
  }
}

test "the shortcut for ASCII changes no name" {
  for code in 0..128 {
    for cell in short_texts(["a", " ", "{Char(u8(code))}"], 0, 4) {
      expect text(cell) == plain_sheet.tidied(cell)
    }
  }
}

// Blanks, and awards' names

test "a cell that shows nothing is blank, in every rule about blanks" (seed: u32) {
  var rng = random.new(seed)
  blank = "\"{some_of(edit rng, dropped + joiners + spaces, at_least: 1)}\""
  expect_outcome("A,,a,1\n{blank},{blank},{blank},{blank}\n{blank}\n", " 1.00 (A 1.00 (a 1.00))")
  expect_outcome("A,{blank},a,1\n{blank},{blank},b,1\n", " 2.00 (b 1.00, A 1.00 (a 1.00))")
  expect_outcome("A,B,{blank},1\n", "line 2: the award has no name")
  expect_outcome("{blank},B,a,1\n", "line 2: a group is blank, but one inside it isn't")
  expect tree_text(read_budget("{blank},{blank}\nAward,Amount\na,1")) == " 1.00 (a 1.00)"
  expect read_budget("Award,{blank}\na,1") fails :bad_row(1, :no_header)
}

test "an award whose name is invisible is refused" with scenarios {
  with_tool(() => {
    name = each("\u{200b}", "\u{2061}")
    expect draw("", input: "Faculty,Award,Amount\nScience,A,500\nScience,{name},400\n")
      == refusal(1, "line 3: the award has no name")
  })
}

test "an award's name keeps its inner spaces, its apostrophes and its invisible characters" {
  name = "{dropped}‘a’  b\u{a0}\nc{joiners}"
  expect_outcome(",,\" {name} \",1\n", " 1.00 ({name} 1.00)")
}

// Names that are only a number

test "no award on any line is named by a number, unless its column was chosen" (seed: u32) {
  var rng = random.new(seed), choices = Choices {}
  sign = each("", "$", "£", "€")
  if sign != "" { choices.currency = sign }
  if rng.below(4) == 0 { choices.skip = [status("Old")] }

  var rows: List<Text> = List.filled(60, "New,Quantum sensors for ships,1200.50")
  line = 2 + rng.below(59)
  (rows[0], rows[line - 1]) = ("Status,Award,Amount", "New,{any_number(edit rng, sign)},2027")
  chosen = Choices { ..choices, columns: ["Award", "Amount"] }
  for chunk_size in [7, 100, 10_000] {
    expect read_budget(rows.join("\n"), chunk_size, chosen).root.award_count == 59
    expect read_budget(rows.join("\n"), chunk_size, choices) fails Refusal(refusal)
      and refusal.message().starts_with("line {line}: the award's name is only a number")
  }
}

test "a name that's only a number is refused, as when an amount is split at its comma"
    with scenarios {
  with_tool(() => {
    input = "Faculty,Department,Award,Amount\nScience,Physics,Lasers,500\n"
      + "Science,Dean fund,300,000\n"
    expect_refused("", input, 1, "line 3: {number_for_name}")
  })
}

test "a name that's only a number is refused, even with a currency sign" with scenarios {
  with_tool(() => {
    input = "Faculty,Award,Amount,Year\nScience,Lasers,\"£500,000.00\",2026\n"
      + "Science,Optics,£ 100,2027\n"
    expect_refused("--currency £", input, 1, "line 2: {number_for_name}")
  })
}

test "with --name, awards can go by reference numbers" with scenarios {
  with_tool(() => {
    export = "Ref,Amount,Year\n204826,500,2026\n1.2,400,2026\n300,300,2027\n"
    (rows, log) = draw_wide("--name Ref --amount Amount", export)
    expect log == ""
      and rows == [
        "0,,total,,1200.00,3,0,0,600,200,",
        "1,0,award,204826,500.00,1,0,0,250,200,name and amount",
        "2,0,award,1.2,400.00,1,250,0,200,200,name and amount",
        "3,0,award,300,300.00,1,450,0,150,200,name and amount",
      ]
  })
}

test "a row that's named by a number is refused for any other mistake first" {
  expect_outcome(",B,300,1\n", "line 2: {Problem.blank_group.message}")
  expect_outcome("A,300,1\n", "line 2: {Problem.wrong_cell_count.message}")
  expect_outcome("A,B,300,TBC\n", "line 2: {Problem.bad_amount.message}")
  expect_outcome("A,B,300,250.000\n", "line 2: {Problem.doubtful_point.message}")
  expect_outcome("A,B,300,-1\n", "line 2: {Problem.negative_amount.message}")
  expect_outcome(
    "A,B,C,92233720368547758.07\nA,B,300,1\n",
    "line 3: {Problem.total_too_large.message}",
  )
}

test "a number can name a group, a column or a row that's left out" {
  expect_outcome("2026,1.2,a,1\n", " 1.00 (2026 1.00 (1.2 1.00 (a 1.00)))")
  expect tree_text(read_budget("2026,Amount\na,1\n")) == " 1.00 (a 1.00)"
  expect read_filtered("Old,300,1\n,b,2\n", skip: [status("Old")]) == " 2.00 (b 2.00)"
}
