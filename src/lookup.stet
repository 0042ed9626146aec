// Looks up 64 bytes at once, in a `simd fn`.

pub type Block = [u8; 64]

// A table of up to 64 bytes is read by one shuffle, so this reads each quarter, and then chooses.
pub inline fn look_up(entries: [u8], indexes: Block) -> Block {
  require entries.size == 256

  var found = [[u8(0); 64]; 4]
  for number in 0..4 {
    var quarter = [u8(0); 64]
    for k in 0..64 { quarter[k] = entries[64 * number + k] }
    for k in 0..64 { found[number][k] = quarter[indexes[k] & 63] }
  }

  var chosen = found[0]
  for number in 1..4 {
    for k in 0..64 {
      chosen[k] = if indexes[k] >= u8(64 * number) { found[number][k] } else { chosen[k] }
    }
  }

  chosen
}
