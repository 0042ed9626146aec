// Compresses bytes that are mostly near zero, as the differences in a smooth picture are.
//
// The output is a zlib stream (RFC 1950) of one DEFLATE block (RFC 1951). Its Huffman code is
// chosen in advance and it has no matches, so compressing a byte is one lookup and a shift.

const end_of_block = 256
const max_code_length = 12

type CodeLength = u8 where it <= max_code_length

// The bits are in the order that they're sent, lowest first.
type Code { bits: u16, length: CodeLength }

// The code's length by a byte's distance from zero, wrapping around. These lengths use up every
// code, which decoders insist on.
table length_at(distance: Int) -> CodeLength {
  0       => 1
  1       => 3
  2       => 5
  3       => 6
  4..=7   => 8
  8..=15  => 9
  16..=94 => 11
  else    => 12
}

fn code_length(symbol: Int) -> CodeLength {
  if symbol == end_of_block { max_code_length } else { length_at(min(symbol, 256 - symbol)) }
}

const codes = canonical_codes()

fn canonical_codes() -> [Code; 257] {
  var found = [Code { bits: 0, length: 0 }; 257], next = 0
  for length in 1..=max_code_length {
    next *= 2
    for symbol in 0..=end_of_block {
      if code_length(symbol) != length { continue }
      found[symbol] = Code { bits: u16(reversed_bits(next, length)), length: u8(length) }
      next += 1
    }
  }

  found
}

fn reversed_bits(value: Int, length: Int) -> Int {
  var reversed = 0
  for at in 0..length { reversed = reversed * 2 + ((value >> at) & 1) }
  reversed
}

pub type Compressor {
  pub readonly output: List<u8> = [],
  pending: u64 = 0,  // bits that don't make a whole byte yet
  pending_count: Int = 0,
  checksum: u32 = 1,
}

pub fn Compressor.new() -> Compressor {
  var stream = Compressor { output: [0x78, 0x01] }
  stream.put(0b101, 3)  // This is the last block, and it has its own codes.
  stream.put(0, 5)      // It has 257 symbols,
  stream.put(1, 5)      // two distances, which are never used,
  stream.put(15, 4)     // and 19 codes for code lengths.

  // The three codes for runs are left out, so each length from 0 to 15 is sent as four bits.
  for at in 0..19 {
    stream.put(if at < 3 { 0 } else { 4 }, 3)
  }

  for code in codes { stream.put(reversed_bits(code.length, 4), 4) }
  for _ in 0..2 { stream.put(reversed_bits(1, 4), 4) }
  stream
}

fn Compressor.put(edit self, bits: Int, count: Int) {
  @pending |= u64(bits) << @pending_count
  @pending_count += count
  while @pending_count >= 8 {
    @output.push(u8.wrap(@pending))
    @pending >>= 8
    @pending_count -= 8
  }
}

pub fn Compressor.add(edit self, bytes: [u8]) {
  @checksum = adler32(@checksum, bytes)

  // Four codes and the pending bits fit in a word, which is stored whole, without a branch.
  var end = @output.size, pending = @pending, count = @pending_count
  @output.grow_by(bytes.size * max_code_length / 8 + 9, 0)
  edit output = @output[..]
  whole_words = bytes.size / 4
  for word in 0..whole_words {
    for byte in bytes[4 * word..4 * word + 4] {
      pending |= u64(codes[byte].bits) <<% count
      count += codes[byte].length
    }

    output.store_le64(end, pending)
    end += count >> 3
    pending >>= count & 56
    count &= 7
  }

  @output.truncate(end)
  (@pending, @pending_count) = (pending, count)
  for byte in bytes[4 * whole_words..] { @put(codes[byte].bits, codes[byte].length) }
}

// Call this once the output so far has been written.
pub fn Compressor.clear_output(edit self) { @output.clear() }

// Returns the rest of the output.
pub fn Compressor.finish(take self) -> List<u8> {
  @put(codes[end_of_block].bits, codes[end_of_block].length)
  @put(0, (8 - @pending_count) % 8)
  @output.put_be32(@checksum)
  @output
}

simd fn adler32(checksum: u32, bytes: [u8]) -> u32 {
  var low = Int(checksum & 0xffff), high = Int(checksum >> 16)

  // A byte is added to `high` once for itself and for each byte after it. Blocks of this size keep
  // those sums within 32 bits, so they never wrap.
  for block in bytes.chunks(4096) {
    var sum = u32(0), weighted = u32(0)
    for at, byte in block {
      sum = sum +% u32(byte)
      weighted = weighted +% u32(byte) *% u32.wrap(block.size - at)
    }

    high = (high + low * block.size + weighted) % 65_521
    low = (low + sum) % 65_521
  }

  u32(high * 65_536 + low)
}
