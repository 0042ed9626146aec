// A Huffman code for bytes that are mostly near zero, as the differences in a smooth picture are.
//
// It's shaped so that vector code can find it in small tables. The 32 bytes from -16 to 15 have
// codes of up to 8 bits. The others have 12: a head of 8 bits that's chosen by the byte's upper
// half, and then a tail that's its lower half.

pub const end_of_block = 256
pub const max_length = 12

// The bits are in the order that they're sent, lowest first.
pub data Code { bits: u16, length: u8 where it <= max_length }

// These lengths use up every code, which decoders insist on. A cushion mostly darkens to the right
// and downward, so negative differences are the more common.
table length_for(difference: Int) -> Int {
  0             => 1
  -1            => 3
  -2 or 1       => 4
  -3            => 5
  -5 or -4 or 2 => 6
  -9..=-6 or 3  => 7
  -16..=15      => 8
  else          => 12
}

fn code_length(symbol: Int) -> Int {
  if symbol == end_of_block { 8 } else { length_for(i8.wrap(symbol)) }
}

pub const codes = canonical_codes()

fn canonical_codes() -> [Code; 257] {
  var found = [Code { bits: 0, length: 0 }; 257], next = 0
  for length in 1..=max_length {
    next *= 2
    for symbol in 0..=end_of_block {
      if code_length(symbol) != length { continue }
      found[symbol] = Code { bits: u16(reversed_bits(next, length)), length: u8(length) }
      next += 1
    }
  }

  found
}

pub fn reversed_bits(value: Int, length: Int) -> Int {
  var reversed = 0
  for at in 0..length { reversed = reversed * 2 + ((value >> at) & 1) }
  reversed
}

// A byte with a short code has a class of its own, below 32. The others share one with their head.
inline fn class_of(byte: u8) -> u8 { min(byte +% 16, 30 + ((byte +% 16) >> 4)) }

type Tables { lengths: [u8; 64], heads: [u8; 64], tails: [u8; 16] }

const tables = small_tables()

fn small_tables() -> Tables {
  var found = Tables { lengths: [0; 64], heads: [0; 64], tails: [0; 16] }
  for byte, code in codes[..256] {
    found.lengths[class_of(u8(byte))] = code.length
    found.heads[class_of(u8(byte))] = u8(code.bits & 255)
    if code.length == max_length { found.tails[byte % 16] = u8(code.bits >> 8) }
  }

  found
}

// The codes of 64 bytes, joined eight at a time. `high` has any bits after the first 64.
pub data Joined { low: [u64; 8], high: [u64; 8], lengths: [u64; 8] }

// Joins neighboring codes three times over. At each width, a code is split between a low lane and a
// high one, and two codes make one for lanes that are twice as wide.
pub inline fn encode_block(block: [u8]) -> Joined {
  require block.size == 64

  var classes = [u8(0); 64], low8 = [u8(0); 64], high8 = [u8(0); 64], lengths8 = [u8(0); 64]
  for k in 0..64 { classes[k] = class_of(block[k]) }
  for k in 0..64 { lengths8[k] = tables.lengths[classes[k] & 63] }
  for k in 0..64 { low8[k] = tables.heads[classes[k] & 63] }
  for k in 0..64 { high8[k] = tables.tails[block[k] & 15] }
  for k in 0..64 {
    high8[k] = if classes[k] < 32 { 0 } else { high8[k] }
  }

  var low16 = [u16(0); 32], high16 = [u16(0); 32], lengths16 = [u16(0); 32]
  for k in 0..32 {
    (low, high, lengths) =
      (low8.load_le16(2 * k), high8.load_le16(2 * k), lengths8.load_le16(2 * k))
    first = (low & 0xff) | (high <<% 8)
    second = (low >> 8) | (high & 0xff00)
    low16[k] = first | (second <<% Int(lengths & 15))
    high16[k] = second >> Int((0 -% lengths) & 15)
    lengths16[k] = (lengths & 0xff) + (lengths >> 8)
  }

  var low32 = [u32(0); 16], high32 = [u32(0); 16], lengths32 = [u32(0); 16]
  for k in 0..32 { low8.store_le16(2 * k, low16[k]) }
  for k in 0..32 { high8.store_le16(2 * k, high16[k]) }
  for k in 0..32 { lengths8.store_le16(2 * k, lengths16[k]) }
  for k in 0..16 {
    (low, high, lengths) =
      (low8.load_le32(4 * k), high8.load_le32(4 * k), lengths8.load_le32(4 * k))
    first = (low & 0xffff) | (high <<% 16)
    second = (low >> 16) | (high & 0xffff_0000)
    low32[k] = first | (second <<% Int(lengths & 31))
    high32[k] = second >> Int((0 -% lengths) & 31)
    lengths32[k] = (lengths & 0xffff) + (lengths >> 16)
  }

  var low64 = [u64(0); 8], high64 = [u64(0); 8], lengths64 = [u64(0); 8]
  for k in 0..16 { low8.store_le32(4 * k, low32[k]) }
  for k in 0..16 { high8.store_le32(4 * k, high32[k]) }
  for k in 0..16 { lengths8.store_le32(4 * k, lengths32[k]) }
  for k in 0..8 {
    (low, high, lengths) =
      (low8.load_le64(8 * k), high8.load_le64(8 * k), lengths8.load_le64(8 * k))
    first = (low & 0xffff_ffff) | (high <<% 32)
    second = (low >> 32) | (high & 0xffff_ffff_0000_0000)
    low64[k] = first | (second <<% Int(lengths & 63))
    high64[k] = second >> Int((0 -% lengths) & 63)
    lengths64[k] = (lengths & 0xffff_ffff) + (lengths >> 32)
  }

  Joined { low: low64, high: high64, lengths: lengths64 }
}
