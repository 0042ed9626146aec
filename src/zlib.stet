// Writes a zlib stream (RFC 1950) in parts that can be compressed separately.
//
// A stream is `start`, then any number of parts, and then `end`. Each part is a DEFLATE block
// (RFC 1951) with no matches, whose code is the one in huffman.stet.
import ./adler { Checksum }
import ./buffer { Buffer }
import ./huffman { codes, reversed_bits }

pub const start: [u8] = [0x78, 0x01]

// Returns an empty last block, and the checksum of all the parts.
pub fn end(checksum: Checksum) -> List<u8> { concat([[0x03, 0x00], checksum.value().be_bytes()]) }

// The bits that have been sent: `size` whole bytes, and then `count` that don't make one yet.
type Bits { size: Size = 0, pending: u64 = 0, count: Int where 0 <= it < 8 = 0 }

const max_put = 56

// Stores a whole word, so that it needs no branch. So `out` needs eight bytes to spare.
inline fn Bits.put(edit self, bits: u64, count: Int, edit out: [u8]) {
  require 0 <= count <= max_put

  (word, total) = (@pending | (bits <<% @count), @count + count)
  out.store_le64(@size, word)
  self = Bits { size: @size + (total >> 3), pending: word >> (total & 56), count: total & 7 }
}

const block_header = write_block_header()

fn write_block_header() -> (List<u8>, Bits) {
  var out = List.filled(200, u8(0)), bits = Bits {}
  bits.put(0b100, 3, edit out)  // This isn't the last block, and it has its own codes.
  bits.put(0, 5, edit out)      // It has 257 symbols,
  bits.put(1, 5, edit out)      // two distances, which are never used,
  bits.put(15, 4, edit out)     // and 19 codes for code lengths.

  // The three codes for runs are left out, so each length from 0 to 15 is sent as four bits.
  for at in 0..19 {
    bits.put(if at < 3 { 0 } else { 4 }, 3, edit out)
  }

  for code in codes { bits.put(u64(reversed_bits(code.length, 4)), 4, edit out) }
  for _ in 0..2 { bits.put(u64(reversed_bits(1, 4)), 4, edit out) }
  (copy out[..bits.size], bits)
}

pub type Part { bits: Bits, checksum: Checksum }

pub fn Part.begin(edit out: Buffer) -> Part {
  out.add(block_header.0)
  Part { bits: block_header.1, checksum: Checksum.new() }
}

pub fn Part.add(edit self, bytes: [u8], edit out: Buffer) {
  @checksum = @checksum.followed_by(adler.of(bytes))
  out.reserve(bytes.size * huffman.max_length / 8 + 17)
  @bits.size = 0
  if bytes.size >= 64 { @bits = put_blocks(@bits, bytes, edit out.spare()) }
  for byte in bytes[bytes.size / 64 * 64..] {
    @bits.put(codes[byte].bits, codes[byte].length, edit out.spare())
  }

  out.advance(@bits.size)
}

// Returns the checksum of the bytes that were added.
pub fn Part.finish(self, edit out: Buffer) -> Checksum {
  var bits = Bits { ..@bits, size: 0 }, last = [u8(0); 16]
  code = codes[huffman.end_of_block]
  bits.put(code.bits, code.length, edit last)

  // An empty stored block makes the part end at a whole byte.
  bits.put(0, 3, edit last)
  out.add(last[..bits.size + bits.count.ceil_div(8)])
  out.add([0, 0, 0xff, 0xff])
  @checksum
}

// Sends each whole block of 64 bytes, as eight joined codes. Each is shifted to the bit where it
// starts, and takes over the unfinished byte of the one before, so no store waits for another.
// `out` needs 16 bytes to spare. The sums count its bits, so they never wrap.
simd fn put_blocks(before: Bits, bytes: [u8], edit out: [u8]) -> Bits {
  require before.size == 0, bytes.size >= 64

  var position = [u64(before.count); 8], unfinished = [before.pending; 8]
  var next = huffman.encode_block(bytes[..64]), scratch = [u8(0); 128]
  for number in 0..bytes.size / 64 {
    joined = next
    var ends = plus_earlier(plus_earlier(plus_earlier(joined.lengths, 1), 2), 4)
    for k in 0..8 { ends[k] = ends[k] +% position[k] }
    for k in 0..8 { position[k] = ends[7] }

    var offsets = [u64(0); 8], low = [u64(0); 8], high = [u64(0); 8], last_bytes = [u64(0); 8]
    for k in 0..8 {
      first_bit = ends[k] -% joined.lengths[k]
      shift = first_bit & 7
      offsets[k] = first_bit >> 3
      low[k] = joined.low[k] <<% Int(shift)
      high[k] = (joined.high[k] <<% Int(shift)) | ((joined.low[k] >> 1) >> Int(63 - shift))
      length = shift +% joined.lengths[k]
      last_bytes[k] = (if length < 64 { low[k] } else { high[k] }) >> Int(length & 56)
    }

    carried = moved_up(last_bytes, 1, unfinished)
    for k in 0..8 { low[k] |= carried[k] }
    unfinished = last_bytes

    // Starting the next block here keeps the processor busy while this one's results arrive.
    ahead = min(64 * number + 64, bytes.size - 64)
    next = huffman.encode_block(bytes[ahead..ahead + 64])
    store_pairs(low, high, offsets, edit scratch, edit out)
  }

  Bits { size: Int(position[0] >> 3), pending: unfinished[7], count: Int(position[0] & 7) }
}

type Lanes = [u64; 8]

// The lowest lanes are filled from the top of `before`.
inline fn moved_up(lanes: Lanes, places: Int, before: Lanes) -> Lanes {
  var moved = [u64(0); 8]
  for k in 0..8 {
    moved[k] = if k < places { before[k + 8 - places] } else { lanes[k - places] }
  }

  moved
}

inline fn plus_earlier(lanes: Lanes, places: Int) -> Lanes {
  var sums = moved_up(lanes, places, [0; 8])
  for k in 0..8 { sums[k] = sums[k] +% lanes[k] }
  sums
}

// Stores each lane's two words at its offset, in order.
inline fn store_pairs(
  low: Lanes,
  high: Lanes,
  offsets: Lanes,
  edit pairs: [u8; 128],
  edit out: [u8],
) {
  var even = [u64(0); 8], odd = [u64(0); 8]
  for k in 0..8 {
    even[k] = if k % 2 == 0 { low[k] } else { high[k - 1] }
  }

  for k in 0..8 {
    odd[k] = if k % 2 == 0 { low[k + 1] } else { high[k] }
  }

  for k in 0..8 { pairs.store_le64(8 * k, even[k]) }
  for k in 0..8 { pairs.store_le64(64 + 8 * k, odd[k]) }
  for k in 0..8 {
    (to, from) = (Int(offsets[k]), k % 2 * 64 + k / 2 * 16)
    out[to..to + 16].copy_from(pairs[from..from + 16])
  }
}
