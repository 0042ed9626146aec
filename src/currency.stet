// Turns an amount such as £1,200.50 into the plain figure that a budget would have.
import unicode

pub type Sign = Text
  where is_sign(it.char_list()), "has to be one currency symbol, such as £, $ or €"

pub fn is_sign(text: [Char]) -> Bool {
  text is [symbol] and unicode.category(symbol) is :currency_symbol
}

const in_a_figure = ascii_set("0123456789.,+-eE")
const plus_or_exponent = ascii_set("+eE")

// Takes out the sign and the commas. Returns none if they're misused, or if there's another sign.
// What's left still has to be read as any amount is.
pub fn plain_figure(cell: Str, sign: Sign) -> Text? {
  written = unicode.trim(cell)
  figure = unicode.trim(written.trim_prefix(sign))
  if not figure.bytes.all(byte => in_a_figure.has(byte)) { return none }
  if not written.starts_with(sign) and not figure.has(',') { return figure }

  if figure.find_in(plus_or_exponent) is not none { return none }
  if figure.has(',') and not has_commas_between_thousands(figure) { return none }
  figure.replace(",", "")
}

fn has_commas_between_thousands(figure: [u8]) -> Bool {
  whole = figure[..figure.find_or_end('.')]
  if whole is not ['1'..='9', ..] or figure[whole.size..].has(',') { return false }
  for at, byte in whole {
    is_right = if (whole.size - at) % 4 == 0 { byte == ',' } else { byte.is_digit() }
    if not is_right { return false }
  }

  true
}
