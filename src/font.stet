// A small proportional font for Latin and Greek letters, which builds accented ones from their
// parts.
//
// font.txt has blocks of glyphs. A block's first line names its characters, and the rest draw them
// from the top of a capital down. An accent that goes above a letter is drawn in the first two
// rows.
import unicode

// A line has three rows for an accent and its gap, seven for a capital, and two for a descender.
pub const line_height = 12
const capital_top = 3
const baseline = 10

pub const space_width = 4

// One column of a line's pixels. The lowest bit is the top row.
pub type Column = u16

const sheet: [u8] = embed "font.txt"
const glyphs = read_glyphs(sheet.utf8_lossy())

fn read_glyphs(text: Str) -> Map<Char, List<Column>> {
  var found = Map<Char, List<Column>>()
  for block in text.split_text("\n\n") {
    lines = block.lines().map(line => line.words().list())
    for at, name in lines[0] {
      found[character_named(name)] = columns_of(lines[1..].map(row => row[at]))
    }
  }

  found
}

fn character_named(name: Str) -> Char {
  digits = name.strip_prefix("U+") else return name.char_list()[0]
  code = digits.parse_digits(16) else panic("a code point is in hex")
  Char.of(u32(code)) else panic("a code point is a character")
}

fn columns_of(rows: [Str]) -> List<Column> {
  var columns = List.filled(rows[0].size, Column(0))
  for y, row in rows {
    for x, mark in row.bytes {
      if mark == '#' { columns[x] |= Column(1) << (capital_top + y) }
    }
  }

  columns
}

// A space's is empty, as is that of any byte that isn't printable ASCII.
const ascii_glyphs: List<List<Column>> = List.filled_by(256, code => ascii_glyph(u8(code)))
const ascii_widths: List<u8> = ascii_glyphs.map(glyph => u8(glyph.size))

const printable = ascii_set_where(byte => byte is ' '..='~')

fn ascii_glyph(byte: u8) -> List<Column> {
  if byte is not '!'..='~' { return [] }
  glyphs.get(Char(byte)) else panic("the font has all of printable ASCII")
}

pub fn is_printable_ascii(text: [u8]) -> Bool {
  claim result == every byte in text { ' ' <= byte <= '~' }

  text.skip(0, printable) == text.size
}

pub fn ascii_width(byte: u8) -> u8 { ascii_widths[byte] }

// The width of a word of printable ASCII, which has a blank column between each two letters.
pub spec fn ascii_word_width(word: [u8]) -> Int { word.sum(byte => Int(ascii_width(byte)) + 1) - 1 }

// Returns a word's pixels, or none if the font can't draw all of it or would change a number in it.
pub fn typeset(word: Str) -> List<Column>? {
  claim if word.size > 0 and every byte in word.bytes { '!' <= byte <= '~' } {
    result is some(columns) and columns.size == ascii_word_width(word.bytes)
  }

  var width = 0
  for byte in word.bytes {
    if ascii_width(byte) == 0 { return typeset_unicode(word) }
    width += ascii_width(byte) + 1
  }

  var columns = List.filled(max(width - 1, 0), Column(0)), x: Size = 0
  for byte in word.bytes {
    columns[x..x + ascii_width(byte)].copy_from(ascii_glyphs[byte])
    x += ascii_width(byte) + 1
  }

  columns
}

// Gives the same answer as `typeset`, without its shortcut for ASCII.
pub fn typeset_unicode(word: Str) -> List<Column>? {
  if mixes_digits(word) { return none }

  var letters = List<List<Column>>(), previous = Char(' ')
  for character in unicode.nfkd(word).chars {
    if unicode.is_default_ignorable(character) { continue }
    glyph = try glyphs.get(character)
    if is_accent(character) {
      var letter = try letters.pop()
      if previous == 'i' and is_above(glyph) { letter = try glyphs.get('ı') }
      letters.push(try with_accent(letter, glyph))
    } else {
      letters.push(glyph)
    }

    previous = character
  }

  var columns = List<Column>()
  for at, letter in letters {
    if at > 0 { columns.push(0) }
    columns.extend(letter)
  }

  columns
}

type DigitKind = ordinary | superscript | subscript

// The kind of any digits that a character is drawn with. A unit such as ㎡ ends in a superscript.
table digit_kind(character: Char) -> DigitKind {
  '⁰' or '¹' or '²' or '³' or '⁴'..='⁹' => :superscript
  '㍸' or '㍹' or '㎟'..='㎦'           => :superscript
  '₀'..='₉'                             => :subscript
  else                                  => :ordinary
}

// Whether digits of two kinds would be side by side. The font draws every kind alike, so 10⁶ would
// read as 106. An accent or an invisible character doesn't keep them apart.
fn mixes_digits(word: Str) -> Bool {
  if word.char_list().all(each => digit_kind(each) is :ordinary) { return false }

  var last_digit: DigitKind? = none
  for character in word.chars {
    for part in unicode.nfkd("{character}").chars {
      if part.is_digit() {
        if last_digit is some(kind) and kind != digit_kind(character) { return true }
        last_digit = digit_kind(character)
      } else if not unicode.is_default_ignorable(part) and not is_accent(part) {
        last_digit = none
      }
    }
  }

  false
}

fn is_accent(character: Char) -> Bool { unicode.category(character) is :nonspacing_mark }

// Returns the rows that have any ink.
fn rows_of(glyph: [Column]) -> Column {
  var rows = Column(0)
  for column in glyph { rows |= column }
  rows
}

fn is_above(accent: [Column]) -> Bool { rows_of(accent) >> baseline == 0 }

// Returns none if the line has no room for the accent, as over another one or under a descender.
fn with_accent(letter: [Column], accent: [Column]) -> List<Column>? {
  var placed = copy accent
  if is_above(accent) {
    top = u64(rows_of(letter)).trailing_zeros()
    if top < capital_top { return none }
    for edit column in placed { column = (column >> capital_top) << (top - capital_top) }
  } else if rows_of(letter) >> baseline != 0 {
    return none
  }

  width = max(letter.size, accent.size)
  var columns = List.filled(width, Column(0))
  for x, column in letter { columns[(width - letter.size) / 2 + x] |= column }
  for x, column in placed { columns[(width - placed.size) / 2 + x] |= column }
  columns
}
