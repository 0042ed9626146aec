// The rules for an amount, whether it's plain, as 1200.50 is, or has a currency, as £1,200.50 has.
import unicode
import ./problems { Problem }

pub type Money = Decimal(2)
pub type Amount = Money where it >= 0

pub type Sign = Text
  where is_sign(it.char_list()), "has to be one currency symbol, such as £, $ or €"

pub fn is_sign(text: [Char]) -> Bool {
  text is [symbol] and unicode.category(symbol) is :currency_symbol
}

// `sign` is that of --currency.
pub fn read(cell: Str, sign: Sign?) -> Amount {
  if sign is some(symbol) { read_with_currency(cell, symbol) } else { read_plain(cell) }
}

pub fn read_plain(cell: Str) -> Amount {
  claim if is_in_thousands(unicode.trim(cell)) { fails }

  figure = unicode.trim(cell)
  if may_mark_thousands(figure) { fail Problem.doubtful_point }
  money = Money.read(figure) else fail Problem.bad_amount
  Amount.of(money) else fail Problem.negative_amount
}

// Whether it's a whole number with one point, which marks its thousands, as in 250.000.
pub spec fn is_in_thousands(text: [u8]) -> Bool {
  any number in 1000..1_000_000 {
    text == fixed_point_text(number, 3) or text == ['+'] + fixed_point_text(number, 3)
  }
}

// 250.000 is a quarter of a million in much of Europe, and 250 elsewhere.
fn may_mark_thousands(figure: [u8]) -> Bool {
  (before, some(after)) = (figure.strip_prefix("+") else figure).cut('.') else return false
  before is ['1'..='9', ..]
    and before.size <= 3
    and after.size == 3
    and before.all(byte => byte.is_digit())
    and after.all(byte => byte.is_digit())
}

fn read_with_currency(cell: Str, sign: Sign) -> Amount {
  spec figure = unicode.trim(unicode.trim(cell).trim_prefix(sign))

  claim if is_in_thousands(figure) { fails }

  // Every currency sign but the dollar's is outside ASCII.
  claim if succeeds {
    every byte in figure.bytes { byte < 128 and byte != '$' }
  }

  read_plain(plain_figure(cell, sign) else fail Problem.bad_amount)
}

const in_a_figure = ascii_set("0123456789.,+-eE")
const plus_or_exponent = ascii_set("+eE")

// Takes out the sign and the commas. Returns none if they're misused, or if there's another sign.
// What's left still has to be read as any amount is.
fn plain_figure(cell: Str, sign: Sign) -> Text? {
  written = unicode.trim(cell)
  figure = unicode.trim(written.trim_prefix(sign))
  if not figure.bytes.all(byte => in_a_figure.has(byte)) { return none }
  if not written.starts_with(sign) and not figure.has(',') { return figure }

  if figure.find_in(plus_or_exponent) is not none { return none }
  if figure.has(',') and not has_commas_between_thousands(figure) { return none }
  figure.replace(",", "")
}

fn has_commas_between_thousands(figure: [u8]) -> Bool {
  whole = figure[..figure.find_or_end('.')]
  if whole is not ['1'..='9', ..] or figure[whole.size..].has(',') { return false }
  for at, byte in whole {
    is_right = if (whole.size - at) % 4 == 0 { byte == ',' } else { byte.is_digit() }
    if not is_right { return false }
  }

  true
}
