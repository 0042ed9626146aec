fn drawn(word: Str) -> List<Text> {
  columns = typeset(word) else panic("the font has these letters")
  List.filled_by(line_height, y => {
    columns.map(column => if (column >> y) & 1 == 1 { "#" } else { "." }).join("")
  })
}

test "letters are a pixel apart, and an accent is a pixel above its letter" {
  expect drawn("Éïçp") == [
    "..#................",
    ".#.................",
    "...................",
    "#####.#.#..........",
    "#..................",
    "#......#...###.###.",
    "####...#..#....#..#",
    "#......#..#....#..#",
    "#......#..#....#..#",
    "#####..#...###.###.",
    "............#..#...",
    "...........##..#...",
  ]
}

test "every printable ASCII character has a glyph of its own" {
  var seen = Set<List<Column>>()
  for code in 33..127 {
    columns = typeset("{Char(u8(code))}") else panic("{code} is missing")
    expect not seen.has(columns)
    seen.add(columns)
  }
}

test "each Greek letter, · and × has a glyph of its own, unless it looks the same in print" {
  (twins, originals) = ("ΑΒΕΖΗΙΚΜΝΟΡΤΥΧο\u{b5}", "ABEZHIKMNOPTYXo\u{3bc}")
  expect drawn(twins) == drawn(originals)

  var seen = Set<List<Text>>()
  for code in 33..=0x3c9 {
    character = Char.of(u32(code)) else panic("it's a character")
    if character is '!'..='~' | 'ß' | '·' | '×' | 'Α'..='Ρ' | 'Σ'..='Ω' | 'α'..='ω' {
      expect (character, seen.add(drawn("{character}")))
        == (character, not twins.contains("{character}"))
    }
  }
}

test "Greek letters sit on the same line as Latin ones, and take accents as they do" {
  expect drawn("aβ·Δ×\u{b5}ά") == [
    ".....................................",
    ".....................................",
    "..................................#..",
    "......##........#................#...",
    ".....#..#.......#...#...#............",
    ".##..#..#......#.#...#.#..#..#...##.#",
    "...#.###...#...#.#....#...#..#..#..#.",
    ".###.#..#.....#...#..#.#..#..#..#..#.",
    "#..#.#..#.....#...#.#...#.#..#..#..#.",
    ".###.###......#####.......###.#..##.#",
    ".....#....................#..........",
    ".....#....................#..........",
  ]
}

test "a power of ten isn't drawn" {
  expect typeset(each("10⁶", "10⁻⁶", "5×10⁶", "5×10⁻⁶\u{b5}m")) is none
}

test "no glyph reaches outside its line" {
  for _, glyph in glyphs { expect 0 < rows_of(glyph) < 1 << line_height }
}

test "European names can be drawn" {
  expect typeset(each("Łódź", "Ångström", "Dvořák", "Straße", "Søren’s", "Erdős", "CO₂", "Nuñez"))
    is not none
}

test "a word is never drawn with a part left out" {
  expect typeset(each("a物", "Жmega", "\u{301}a", "Ế", "a\u{7}")) is none
}

const digits_by_kind: List<Text> = ["0123456789", "⁰¹²³⁴⁵⁶⁷⁸⁹", "₀₁₂₃₄₅₆₇₈₉"]

test "two digits are drawn side by side just if they're of one kind" {
  (left, right) = (each(0..3), each(0..3))
  (before, after) = each(("", ""), ("É", "x"))
  for one in digits_by_kind[left].chars {
    for other in digits_by_kind[right].chars {
      // None of these takes up a place of its own.
      for hidden in ["", "\u{200b}", "\u{200d}\u{ad}", "\u{fe0f}", "\u{301}", "\u{323}\u{2062}"] {
        expect (typeset("{before}{one}{hidden}{other}{after}") is not none) == (left == right)
      }

      for between in ["x", "é", "-", "⁺", "ₓ", "ﬁ"] {
        expect typeset("{before}{one}{between}{other}{after}") is not none
      }
    }
  }
}

// This finds the other ways to write a digit, such as ５ and ⑩, and all that's drawn as nothing.
test "no character lets a superscript and a subscript be drawn as one number" {
  set_time_limit(120s)
  for code in 0..0x2_0000 {
    character = Char.of(u32(code)) else continue
    columns = typeset("{character}") else continue
    if columns.is_empty() or unicode.nfkd("{character}").to_u64() is not none {
      expect (code, typeset("²{character}₂")) == (code, none)
    }
  }
}

test "a digit that's part of another character has a kind too" {
  expect typeset(each("１０⁶", "⑩₂", "㎡5", "㎤₂", "㍹1")) is none
  expect typeset(each("１0", "5㎡", "₂㎦", "㎡²")) is not none
}

test "the shortcut for ASCII changes nothing" (word: Text) {
  expect typeset(word) == typeset_unicode(word)
}

test "any text is drawn within its line, or refused" (word: Text) {
  if typeset(word) is some(columns) { expect rows_of(columns) < 1 << line_height }
}
