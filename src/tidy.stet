// Tidies the spelling of cells and options, and says which are blank or only a number.
import unicode
import ./amounts { Sign }

fn is_dropped(character: Char) -> Bool {
  unicode.is_default_ignorable(character) and not is_joiner(character)
}

// These are invisible, but some languages spell with them.
fn is_joiner(character: Char) -> Bool { character is '\u{200c}' | '\u{200d}' }

pub fn is_blank(cell: Str) -> Bool {
  for character in cell.chars {
    if not (character.is_space() or unicode.is_default_ignorable(character)) { return false }
  }

  true
}

// Tidies a group's name, a heading, a value to match or the title. Spellings that differ only in
// their kind of space or apostrophe, dropped characters or how an accent is encoded give the same
// text. It's empty if the cell is blank.
pub fn text(cell: Str) -> Text {
  if is_tidy_ascii(cell) { return cell }
  if is_blank(cell) { return "" }
  var spaced = ""
  spaced.reserve(cell.size)
  for character in cell.chars {
    if character.is_space() {
      if not spaced.ends_with(" ") { spaced.push(' ') }
    } else if character is '‘' | '’' {
      spaced.push('\'')
    } else if not is_dropped(character) {
      spaced.push_char(character)
    }
  }

  unicode.nfc(unicode.trim(spaced))
}

// Whether it's words of printable ASCII with one space between them, as most cells are.
fn is_tidy_ascii(cell: [u8]) -> Bool {
  var previous = u8(' ')
  for byte in cell {
    if byte is not '!'..='~' and (byte != ' ' or previous == ' ') { return false }
    previous = byte
  }

  previous != ' '
}

// An award's own name is only trimmed, and has its accents composed. Returns false, having added
// nothing to `out`, if the cell is blank.
pub inline fn add_award_name(cell: Str, edit out: List<u8>) -> Bool {
  name = unicode.trim(cell)
  if is_blank(name) { return false }
  if name.is_ascii() { out.extend(name) } else { out.extend(unicode.nfc(name)) }
  true
}

// It's empty if the cell is blank.
pub fn award_name(cell: Str) -> List<u8> {
  var name = List<u8>()
  _ = add_award_name(cell, edit name)
  name
}

// Whether an ASCII cell is sure to be an award's name as it stands, as most are.
pub inline fn is_tidy_award_name(ascii: [u8]) -> Bool {
  not ascii.is_empty() and ascii[0] > ' ' and ascii[ascii.size - 1] > ' '
}

const in_a_number = ascii_set("0123456789., ")

spec fn is_figure(text: [u8]) -> Bool {
  (any byte in text { '0' <= byte <= '9' })
    and every byte in text { byte is '0'..='9' | '.' | ',' | ' ' }
}

// Whether a trimmed name has a digit, and nothing but digits, points, commas, spaces and the sign.
pub inline fn is_number(name: [u8], sign: Sign?) -> Bool {
  claim if is_figure(name) { result }
  claim if sign is some(symbol) and name.strip_prefix(symbol) is some(rest) and is_figure(rest) {
    result
  }

  claim if result and sign is none { is_figure(name) }

  if name is [first, ..] and first.is_letter() { return false }  // This settles most names quickly.

  var at = name.skip(0, in_a_number)
  while sign is some(symbol) and name[at..].starts_with(symbol) {
    at = name.skip(at + symbol.size, in_a_number)
  }

  at == name.size and name.any(byte => byte.is_digit())
}
