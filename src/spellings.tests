// The many ways to spell what looks like one name, for the other modules' tests.
import random
import unicode

pub const dropped = "\u{ad}\u{200b}\u{200e}\u{200f}\u{202a}\u{202b}\u{202c}\u{202d}\u{202e}\u{2060}"
  + "\u{2066}\u{2067}\u{2068}\u{2069}\u{feff}\u{34f}\u{61c}\u{115f}\u{1160}\u{17b4}\u{180e}"
  + "\u{2061}\u{206a}\u{3164}\u{fe0f}\u{ffa0}\u{fff0}\u{1bca0}\u{1d173}\u{e0041}\u{e0fff}"

pub const joiners = "\u{200c}\u{200d}"
pub const spaces = " \t\n\r\u{b}\u{c}\u{85}\u{a0}\u{1680}\u{2003}\u{2007}\u{2028}\u{202f}\u{3000}"

pub fn some_of(edit rng: random.Rng, characters: Str, at_least: Int = 0) -> Text {
  choices = characters.char_list()
  var text = ""
  for _ in 0..at_least + rng.below(3) { text.push_char(choices[rng.below(choices.size)]) }
  text
}

// Any way to write a name that looks the same, as a quoted cell.
pub fn any_spelling(edit rng: random.Rng, name: Str) -> Text {
  (gaps, hidden) = (if rng.below(2) == 0 { " " } else { spaces }, rng.below(2) == 0)
  var cell = some_of(edit rng, gaps)
  letters = if rng.below(2) == 0 { unicode.nfd(name) } else { copy name }
  for character in letters.chars {
    if hidden { cell.add(some_of(edit rng, dropped)) }
    match character {
      ' ' => cell.add(some_of(edit rng, gaps, at_least: 1))
      '\'' => cell.add(["'", "‘", "’"][rng.below(3)])
      else => cell.push_char(character)
    }

    if hidden and character == ' ' { cell.add(some_of(edit rng, gaps + dropped)) }
  }

  "\"{cell}{some_of(edit rng, if hidden { gaps + dropped } else { copy gaps })}\""
}
