fn drawn(word: Str) -> List<Text> {
  columns = typeset(word) else panic("the font has these letters")
  List.filled_by(line_height, y => {
    columns.map(column => if (column >> y) & 1 == 1 { "#" } else { "." }).join("")
  })
}

test "letters are a pixel apart, and an accent is a pixel above its letter" {
  expect drawn("Éïçp") == [
    "..#................",
    ".#.................",
    "...................",
    "#####.#.#..........",
    "#..................",
    "#......#...###.###.",
    "####...#..#....#..#",
    "#......#..#....#..#",
    "#......#..#....#..#",
    "#####..#...###.###.",
    "............#..#...",
    "...........##..#...",
  ]
}

test "every printable ASCII character has a glyph of its own" {
  var seen = Set<List<Column>>()
  for code in 33..127 {
    columns = typeset("{Char(u8(code))}") else panic("{code} is missing")
    expect not seen.has(columns)
    seen.add(columns)
  }
}

test "no glyph reaches outside its line" {
  for _, glyph in glyphs { expect 0 < rows_of(glyph) < 1 << line_height }
}

test "European names can be drawn" {
  expect typeset(each("Łódź", "Ångström", "Dvořák", "Straße", "Søren’s", "Erdős", "CO₂", "Nuñez"))
    is not none
}

test "a word is never drawn with a part left out" {
  expect typeset(each("a物", "Ωmega", "\u{301}a", "Ế", "a\u{7}")) is none
}

test "the shortcut for ASCII changes nothing" (word: Text) {
  expect typeset(word) == typeset_unicode(word)
}

test "any text is drawn within its line, or refused" (word: Text) {
  if typeset(word) is some(columns) { expect rows_of(columns) < 1 << line_height }
}
