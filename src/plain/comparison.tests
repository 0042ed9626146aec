// This folder has the plain version of the program, which is written to be read and not to be fast.
// The real one has to give the same pixels, the same index and the same refusals.
import csv
import random
import ../adler { Checksum }
import ../amounts { Money }
import ../budget { Budget }
import ../buffer { Buffer }
import ../canvas as fast_canvas
import ../choices { Choices }
import ../cushion as fast_cushion
import ../decoder { read_png }
import ../filter { Condition }
import ../index as fast_index
import ../labels as fast_labels
import ../layout as fast_layout
import ../picture as drawing { Picture }
import ../png
import ../rect { Rect, Side, max_side }
import ../samples { picture, read_budget, short_texts }
import ./canvas { Canvas }
import ./cushion
import ./export
import ./index
import ./labels
import ./layout
import ./lettering
import ./sheet

type Answer = drawn(index: Text, rgb: List<u8>) | refused(Text)

fn plain_answer(input: [u8], whole: Rect, min_area: Int, choices: Choices, title: Str) -> Answer {
  text = input.utf8() else return :refused("the budget isn't UTF-8")
  root = sheet.read(text, choices, title) catch e {
    return :refused(match e {
      sheet.BadRow(row) => "line {row.line}: {row.problem.message}"
      sheet.NothingToDraw(_) => "the budget has no money to draw"
      export.Complaint(complaint) => complaint.message
      csv.ParseError(error) => "{error}"
    })
  }

  tiles = layout.lay_out(root, whole, min_area)
  var canvas = Canvas.new(whole.width, whole.height), rows = List<u8>()
  cushion.paint(tiles, edit canvas)
  outcomes = labels.place(tiles)
  for outcome in outcomes {
    if outcome.label() is some(label) { lettering.draw(label, edit canvas) }
  }

  if text.starts_with("\u{feff}") { rows.extend("\u{feff}") }
  index.write(tiles, outcomes, row => rows.extend(row))
  :drawn(rows.utf8_lossy(), canvas.rgb())
}

fn fast_answer(
  input: [u8],
  whole: Rect,
  min_area: Int,
  band_height: Int,
  choices: Choices,
  title: Str,
) -> Answer {
  chunk_size = 1 + input.size / (1 + input.size % 7)
  untitled = read_budget(input, chunk_size, choices) catch refusal {
    return :refused(refusal.message())
  }

  Budget { root, names, has_byte_order_mark, .. } = untitled.with_title(title)
  runs = fast_layout.lay_out(root, whole, min_area)
  (stacks, outcomes) = (fast_cushion.stacks(runs), fast_labels.place(runs, names))
  var rows = Buffer.new(), file = Buffer.new(), checksum = Checksum.new()
  fast_rows = fast_index.Index.new(runs, outcomes, names, has_byte_order_mark, part_size: 2000)
  rows.add(fast_rows.header())
  for number in 0..fast_rows.part_count() { fast_rows.write_part(number, edit rows) }

  var canvas = fast_canvas.Canvas.new(picture(1, 1))
  file.add(png.start(whole.width, whole.height))
  bands = Picture.new(whole, band_height, stacks, outcomes)
  for number in 0..bands.band_count() {
    checksum = checksum.followed_by(bands.write_band(number, edit canvas, edit file))
  }

  file.add(png.end(checksum))
  :drawn(rows.bytes().utf8_lossy(), read_png(file.bytes(), whole.width, whole.height))
}

// Short bands cut through more of the tiles and the labels.
fn expect_same(
  input: [u8],
  width: Int,
  height: Int,
  min_area: Int = 36,
  band_height: Int = 13,
  choices: Choices = Choices {},
  title: Str = "",
) {
  whole = picture(width, height)
  expect fast_answer(input, whole, min_area, band_height, choices, title)
    == plain_answer(input, whole, min_area, choices, title)
}

const example: [u8] = embed "../../examples/awards.csv"

const words: List<Text> = [
  "a", "of", "I", "Deep", "sea", "Astrophysics", "large-scale", "children's", "(pilot)", "2027",
]

const odd_words: List<Text> = [
  " ",
  ",",
  ";",
  "\"",
  "\n",
  "\r\n",
  "\r",
  "\t",
  "=",
  "+",
  "-",
  "@",
  "'",
  "-1",
  "+44 20",
  "true",
  "\u{e9}",
  "e\u{301}",
  "\u{301}",
  "\u{a0}",
  "\u{feff}",
  "\u{200b}",
  "\u{200d}",
  "\u{ad}",
  "\u{61c}",
  "\u{fe0f}",
  "物",
  "CO₂",
  "’",
  "＝",
  "\u{0}",
  "\u{7f}",
  "\u{b}",
  "|",
  "\\",
  "%",
  "#",
]

const odd_amounts: List<Text> = [
  "0", "1", "1", "0.5", "007.10", "1e3", " 2 ", "+3", "\"4.25\"", "0.500", "1200.000",
]

fn one_of(edit rng: random.Rng, choices: [Text]) -> Text { choices[rng.below(choices.size)] }

fn any_name(edit rng: random.Rng) -> Text {
  var name = one_of(edit rng, words)
  for _ in 0..rng.below(if rng.below(20) == 0 { 80 } else { 4 }) {
    name = match rng.below(10) {
      0 => one_of(edit rng, odd_words) + name
      1 => name + one_of(edit rng, odd_words)
      else => "{name} {one_of(edit rng, words)}"
    }
  }

  needs_quotes = name.bytes.any(byte => byte is ',' | '"' | '\r' | '\n')
  if needs_quotes or rng.below(8) == 0 { "\"{name.replace("\"", "\"\"")}\"" } else { name }
}

// An award that's named by a number would get the whole budget refused.
fn any_award_name(edit rng: random.Rng) -> Text {
  loop {
    name = any_name(edit rng)
    if not sheet.is_number(name.trim_prefix("\"").trim_suffix("\""), "") { return name }
  }
}

fn any_amount(edit rng: random.Rng, digits: Int) -> Text {
  if rng.below(5) == 0 { return one_of(edit rng, odd_amounts) }
  "{rng.below(10.pow(digits + rng.below(3)))}.{rng.below(100).zero_pad(2)}"
}

// A valid budget with `levels` columns of groups.
fn any_sheet(edit rng: random.Rng, row_count: Int, levels: Int) -> List<u8> {
  digits = rng.below(12)
  var groups = List<Text>(), text = one_of(edit rng, ["", "", "\u{feff}", "\n\r\n", ", ,\n"])
  for _ in 0..1 + rng.below(4) { groups.push(any_name(edit rng)) }
  groups.extend(["Arts", " Arts", "Arts\u{200b}", "\"Arts\""].map(spelling => copy spelling))
  text.add("{"Group,".repeat(levels)}Award,Amount")
  for _ in 0..row_count {
    text.add(if rng.below(5) == 0 { one_of(edit rng, ["\r\n", "\n\n", "\n, ,\n"]) } else { "\n" })
    depth = if rng.below(4) == 0 { rng.below(levels + 1) } else { levels }
    for level in 0..levels {
      text.add(if level < depth { "{one_of(edit rng, groups)}," } else { "," })
    }

    text.add("{any_award_name(edit rng)},{any_amount(edit rng, digits)}")
  }

  text.add(one_of(edit rng, ["", "\n", "\r\n"]))
  text.into_bytes()
}

test "the versions agree on the example" { expect_same(example, 800, 450) }

test "the versions agree on generated budgets" (seed: u32) {
  var rng = random.new(seed)
  levels = rng.below(4)
  input = any_sheet(edit rng, 1 + seed % 50, levels)
  expect_same(input, 1 + rng.below(250), 1 + rng.below(150), 1 << rng.below(10))
}

test "the versions agree on ties, in a picture with a pixel or so for each child" {
  rows = "G,Award,Amount\nA,a,1\n,b,1\nB,c,{each(0..3)}\n,d,{each(0..3)}\n{each("", "C")},e,0\n"
  expect_same(rows, each(1..7), 1, each(1, 2))
}

test "the versions agree on long budgets" {
  levels = each(0..4)
  var rng = random.new(u32(levels))
  expect_same(any_sheet(edit rng, 2500, levels), 300, 200, 8)
}

test "the versions agree on deep budgets" (seed: u32) {
  var rng = random.new(seed)
  levels = 4 + rng.below(40)
  input = any_sheet(edit rng, 1 + seed % 30, levels)
  expect_same(input, 1 + rng.below(150), 1 + rng.below(300), 1 << rng.below(10), 1 + rng.below(150))
}

// Nothing may overflow, however lopsided the budget or the picture is.
test "the versions agree on the largest total, with extreme options" (seed: u32) {
  var rng = random.new(seed), rows = "G,G,Award,Amount\n", left = Int.max_value()
  for _ in 0..rng.below(30) {
    units = (left / 2) >> rng.below(if rng.below(2) == 0 { 4 } else { 64 })
    rows.add(
      "G{rng.below(3)},{one_of(edit rng, ["", "a", "b"])},{any_award_name(edit rng)},{Money.units(units)}\n"
    )
    left -= units
  }

  rows.add("{one_of(edit rng, [",", "G0,a"])},Rest,{Money.units(left)}\n")
  (width, height) =
    [(1, 1), (2, 1), (max_side, 1), (1, max_side), (2000, 16), (200, 100)][rng.below(6)]
  min_area = [1, 2, width * height, Int.max_value()][rng.below(4)]
  expect read_budget(rows).root.amount.units == Int.max_value()
  expect_same(rows, width, height, min_area)
}

// It has many pages of names, and groups with many series of awards.
test "the versions agree on a very long budget" {
  set_time_limit(120s)
  var rng = random.new(1)
  expect_same(any_sheet(edit rng, 30_000, each(1, 5)), 500, 400, 1)
}

// Above 2500 by 2500 pixels, letters can be twice as large.
test "the versions agree on a large picture" {
  set_time_limit(120s)
  (width, height) = each((2600, 2500), (max_side, 700))
  expect_same(example, width, height, band_height: drawing.band_height_for(picture(width, height)))
}

// The plain version can't paint the largest pictures, but it can label them.
test "the versions agree on the labels of a picture of any size" (
  seed: u32,
  width: Side,
  height: Side,
) {
  var rng = random.new(seed)
  levels = rng.below(4)
  input = if seed % 4 == 0 { copy example } else { any_sheet(edit rng, 1 + seed % 50, levels) }
  whole = picture(max_side + 1 - width, max_side + 1 - height)
  title = each("", "Awards by faculty and department, 2026/27")
  Budget { root, names, .. } = read_budget(input).with_title(title) catch :nothing_to_draw {
    return
  }

  runs = fast_layout.lay_out(root, whole, 36)
  var found = List<(Size, Rect, Int, List<List<u16>>)>()
  ids = fast_layout.first_ids(runs)
  for position, outcomes in fast_labels.place(runs, names) {
    for (at, outcome) in outcomes {
      label = outcome.label() else continue
      found.push((ids[position] + at, label.frame, label.scale, label.lines))
    }
  }

  plain_root = sheet.read(input.utf8_lossy(), title: title)
  var expected = List<(Size, Rect, Int, List<List<u16>>)>()
  for id, outcome in labels.place(layout.lay_out(plain_root, whole, 36)) {
    label = outcome.label() else continue
    expected.push((id, label.frame, label.scale, label.lines))
  }

  expect found.sorted_by(entry => entry.0) == expected
}

fn damage(edit rng: random.Rng, edit input: List<u8>) {
  for _ in 0..1 + rng.below(2) {
    at = rng.below(input.size)
    junk = one_of(edit rng, ["\"", ",", "\r", "\n", "-", ".", "0", "x", " ", "92233720368547758"])
    input.replace_range(at, at + rng.below(2), junk.into_bytes())
  }

  if rng.below(8) == 0 { input[rng.below(input.size)] = 0xe9 }
}

test "the versions agree on damaged budgets" (seed: u32) {
  var rng = random.new(seed)
  levels = rng.below(4)
  var input = any_sheet(edit rng, seed % 20, levels)
  damage(edit rng, edit input)
  expect_same(input, 20, 20)
}

const statuses: List<Text> = [
  "Active",
  "Active\u{a0}",
  "active",
  "On hold",
  "On  hold",
  "a=b",
  "",
  "\u{200d}",
]

const pounds: List<Text> = [
  "£75", "£ 0.5", "\"1,200\"", "\"£12,345,678.90\"", "\" £1,250.000\"", "1e3",
]

// An export with its columns in any order, and some choices that suit it. Its rejected rows hold
// what no kept row could.
fn any_export(edit rng: random.Rng, row_count: Int) -> (List<u8>, Choices) {
  var header: List<Text> = [
    "Faculty", "Unit", "Title", "2027", "Status", "Year", "", "Notes", "Notes",
  ]
  rng.shuffle(edit header)
  var text = one_of(edit rng, ["", "\u{feff}", ",\n"]) + header.join(",")
  for _ in 0..row_count {
    is_rejected = rng.below(5) == 0
    cells = header.map(heading => match heading {
      "Status" => if is_rejected { "Rejected" } else { one_of(edit rng, statuses) }
      _ if is_rejected => one_of(edit rng, ["", "TBC", "-1", "$5", "250.000"])
      "Faculty" => one_of(edit rng, ["Arts", " Arts", "Science", "Law"])
      "2027" => if rng.below(2) == 0 { one_of(edit rng, pounds) } else { any_amount(edit rng, 3) }
      "Year" => "{2025 + rng.below(3)}"
      else => any_name(edit rng)
    })

    text.add(one_of(edit rng, ["\n", "\r\n", "\n, ,\n"]) + cells.join(","))
  }

  var choices = Choices { columns: ["Title", "2027"], currency: "£" }
  for heading in ["Faculty", "Unit", "Year"] {
    if rng.below(2) == 0 {
      choices.columns.insert(rng.below(choices.columns.size - 1), heading)
    }
  }

  choices.skip.push(Condition { heading: "Status", value: "Rejected" })
  for (heading, value) in [
    ("Faculty", "Arts"),
    ("Status", "On hold"),
    (" Faculty", "Law "),
    ("Status", "Active"),
    ("Status", ""),
    ("Year", "2026"),
  ] {
    match rng.below(6) {
      0 | 1 => choices.only.push(Condition { heading, value })
      2 => choices.skip.push(Condition { heading, value })
      else => {}
    }
  }

  (text.into_bytes(), choices)
}

test "the versions agree on generated exports" (seed: u32) {
  var rng = random.new(seed)
  (input, choices) = any_export(edit rng, 20 + seed % 50)
  expect_same(input, 1 + rng.below(250), 1 + rng.below(150), choices: choices)
}

test "the versions agree on generated titles, for budgets and for exports" (seed: u32) {
  var rng = random.new(seed)
  (title, levels) = (any_name(edit rng), rng.below(4))
  (input, choices) = if rng.below(2) == 0 {
    (any_sheet(edit rng, 1 + seed % 50, levels), Choices {})
  } else {
    any_export(edit rng, 20 + seed % 50)
  }

  (width, height) = (1 + rng.below(400), 1 + rng.below(250))
  expect_same(input, width, height, 1 << rng.below(14), choices: choices, title: title)
}

test "the versions agree on damaged exports" (seed: u32) {
  var rng = random.new(seed)
  (whole, choices) = any_export(edit rng, seed % 20)
  var input = whole
  damage(edit rng, edit input)
  expect_same(input, 20, 20, choices: choices)
}

test "the versions agree on every short amount, with a currency" {
  symbols = ["£", "$", "1", "0", "250", ",", ".", " ", "+", "-", "e"]
  first = symbols[each(0..symbols.size)]
  choices = Choices { currency: "£" }
  for rest in short_texts(symbols, 0, 4) {
    input = "Award,Amount\nLens,1\nLaser,\"{first}{rest}\""
    found = read_budget(input, choices: choices).root.amount.units catch _ { 0 }
    expected = sheet.read(input, choices).amount.units catch _ { 0 }
    expect (input, found) == (input, expected)
  }
}

test "the versions agree on every short name that's nearly a number, in a batch and not" {
  symbols = [
    "0",
    "9",
    ".",
    ",",
    " ",
    "£",
    "$",
    "¢",
    "\t",
    "\u{a0}",
    "\u{200b}",
    "-",
    "/",
    "e",
    "５",
  ]
  choices = each(Choices {}, Choices { currency: "£" }, Choices { currency: "$" })
  for name in short_texts(symbols, 1, 3) {
    input = if name.has(',') { "A,Sum\n\"{name}\",1\n" } else { "A,Sum\n{name},1\n" }
    expected = sheet.read(input, choices).amount.units catch _ { 0 }
    for chunk_size in [1, input.size] {
      found = read_budget(input, chunk_size, choices).root.amount.units catch _ { 0 }
      expect (input, found) == (input, expected)
    }
  }
}

// Without these two, the comparison could be of little but refusals.
test "a long generated budget is drawn" {
  var rng = random.new(1)
  expect read_budget(any_sheet(edit rng, 2500, 2)).root.award_count == 2500
}

test "most generated exports are drawn" {
  var rng = random.new(1), drawn = 0
  for _ in 0..100 {
    (input, choices) = any_export(edit rng, 40)
    _ = read_budget(input, choices: choices) catch _ { continue }
    drawn += 1
  }

  expect drawn >= 75
}
