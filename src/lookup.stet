// Looks up 64 bytes at once, in a `simd fn`.

pub type Block = [u8; 64]

// The spare items at the end of a buffer, which let its last ones be handled as a whole block.
pub const slack = 64

// 256 entries. One shuffle reads a quarter of them.
pub type Table = [Block; 4]

pub spec fn entry(quarters: Table, at: Int) -> u8 {
  require 0 <= at < 256

  quarters[at / 64][at % 64]
}

pub inline fn block_of(bytes: [u8]) -> Block {
  require bytes.size == 64
  claim every k in 0..64 { result[k] == bytes[k] }

  var block = [u8(0); 64]
  for k in 0..64 { block[k] = bytes[k] }
  block
}

pub inline fn table_of(entries: [u8]) -> Table {
  require entries.size == 256
  claim every at in 0..256 { entry(result, at) == entries[at] }

  var quarters = [[u8(0); 64]; 4]
  for number in 0..4 {
    quarters[number] = block_of(entries[64 * number..64 * number + 64])
  }

  quarters
}

pub inline fn look_up(quarters: Table, indexes: Block) -> Block {
  claim every k in 0..64 { result[k] == entry(quarters, indexes[k]) }

  var found = [[u8(0); 64]; 4]
  for number in 0..4 {
    invariant every done in 0..number, k in 0..64 {
      found[done][k] == quarters[done][indexes[k] % 64]
    }

    quarter = quarters[number]
    for k in 0..64 { found[number][k] = quarter[indexes[k] & 63] }
  }

  var chosen = found[0]
  for number in 1..4 {
    invariant every k in 0..64 { chosen[k] == found[min(indexes[k] / 64, number - 1)][k] }

    for k in 0..64 {
      chosen[k] = if indexes[k] >= u8(64 * number) { found[number][k] } else { chosen[k] }
    }
  }

  chosen
}
