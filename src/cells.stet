// Writes the common kinds of CSV cell quickly, exactly as `csv.Writer.for_people` would. Each `put`
// returns where its text ends, and may write over `slack` bytes after that.
import masks
import ./amounts { Amount }
import ./lookup { block_of, look_up, slack, table_of }

// What some text needs, in a cell where it follows a space. Whatever a spreadsheet might take for a
// formula or a separator is `unusual`, and is left to the library.
pub type Quoting = bare | quoted | unusual

const comma: u8 = 1
const sign: u8 = 2
const alphanumeric: u8 = 3
const doubtful: u8 = 4

const classes: List<u8> = List.filled_by(256, byte => class_of(u8(byte)))

fn class_of(byte: u8) -> u8 {
  match byte {
    ',' => comma
    '+' | '-' => sign
    'a'..='z' | 'A'..='Z' | '0'..='9' => alphanumeric
    0..=31 | '"' | ';' | '=' | '@' => doubtful
    else => 0
  }
}

// Copies the first `size` bytes of `source`, which has to have `slack` more, and says what they
// need.
pub inline fn copy_text(source: [u8], size: Size, edit out: [u8]) -> Quoting {
  var commas = u64(0), doubts = u64(0), non_ascii = u64(0), carried = u64(0)
  for at in 0..size by 64 {
    block = block_of(source[at..at + 64])
    out[at..at + 64].copy_from(block)

    // A sign is harmless straight after a letter or a digit.
    (found, inside) = (look_up(table_of(classes), block), ~u64(0) >> max(at + 64 - size, 0))
    words = masks.bitmask_x64(k => found[k] == alphanumeric)
    loose_signs = masks.bitmask_x64(k => found[k] == sign) & ~((words <<% 1) | carried)
    carried = words >> 63
    doubts |= inside & (loose_signs | masks.bitmask_x64(k => found[k] == doubtful))
    commas |= inside & masks.bitmask_x64(k => found[k] == comma)
    non_ascii |= inside & masks.bitmask_x64(k => block[k] >= 128)
  }

  if doubts != 0 or (non_ascii != 0 and has_doubtful_char(source[..size])) { return :unusual }
  if commas != 0 { :quoted } else { :bare }
}

// These include the invisible characters, and the full-width forms of a formula's signs.
fn has_doubtful_char(bytes: [u8]) -> Bool {
  text = bytes.utf8() else panic("a cell is UTF-8")
  for character in text.chars {
    code = Int(character)
    if code >= 128 and (character.is_space() or code is 0x2000..=0x200f | 0xfe00..=0xffff) {
      return true
    }
  }

  false
}

pub inline fn put(bytes: [u8], edit out: [u8], at: Int) -> Int {
  out[at..at + bytes.size].copy_from(bytes)
  at + bytes.size
}

pub inline fn put_amount(amount: Amount, edit out: [u8], at: Int) -> Int {
  point = put_number(amount.units / 100, edit out, at)
  out.store_le32(point, u32('.') | ((four_digits[amount.units % 100] >> 16) << 8))
  point + 3
}

// The text of each number below 10,000, with the first digit in the lowest byte.
const four_digits: List<u32> =
  List.filled_by(10_000, number => number.zero_pad(4).bytes.load_le32(0))

pub inline fn put_number(number: Int, edit out: [u8], at: Int) -> Int {
  if not (0 <= number < 100_000_000) { return put_any_number(number, edit out, at) }
  digits = u64(four_digits[number / 10_000]) | (u64(four_digits[number % 10_000]) << 32)
  zeros = ((digits & 0x0f0f_0f0f_0f0f_0f0f) | (1 << 56)).trailing_zeros() / 8
  out.store_le64(at, digits >> (8 * zeros))
  at + 8 - zeros
}

fn put_any_number(number: Int, edit out: [u8], at: Int) -> Int { put("{number}", edit out, at) }
