// Reads pictures back with a slow decoder that's written from the RFCs, and shares no code with the
// writer.
import random

type Bits { bytes: [u8], at: Int }

fn Bits.number(edit self, count: Int) -> Int {
  var value = 0
  for place in 0..count {
    value += Int((@bytes[@at / 8] >> (@at % 8)) & 1) << place
    @at += 1
  }

  value
}

// A code is its bits after a leading 1, which tells the lengths apart.
fn Bits.symbol(edit self, symbols: Map<Int, Int>) -> Int {
  var code = 1
  loop {
    code = 2 * code + @number(1)
    if symbols.get(code) is some(symbol) { return symbol }
  }
}

fn symbols_by_code(lengths: [Int]) -> Map<Int, Int> {
  var symbols = Map<Int, Int>(), next = 0
  for length in 1..=15 {
    next *= 2
    for symbol, its_length in lengths {
      if its_length != length { continue }
      symbols[(1 << length) + next] = symbol
      next += 1
    }
  }

  expect next == 1 << 15  // Every code is used.
  symbols
}

fn inflate(stream: [u8]) -> List<u8> {
  expect stream[0] == 0x78 and (Int(stream[0]) * 256 + stream[1]) % 31 == 0
  var bits = Bits { bytes: stream, at: 16 }
  expect bits.number(1) == 1 and bits.number(2) == 2
  (literal_count, distance_count) = (257 + bits.number(5), 1 + bits.number(5))

  order = [16, 17, 18, 0, 8, 7, 9, 6, 10, 5, 11, 4, 12, 3, 13, 2, 14, 1, 15]
  var header_lengths = [0; 19], lengths = List<Int>()
  for symbol in order[..4 + bits.number(4)] { header_lengths[symbol] = bits.number(3) }
  header_symbols = symbols_by_code(header_lengths)
  for _ in 0..literal_count + distance_count { lengths.push(bits.symbol(header_symbols)) }

  symbols = symbols_by_code(lengths[..literal_count])
  var bytes = List<u8>(), low = 1, high = 0
  while u8.of(bits.symbol(symbols)) is some(byte) {
    bytes.push(byte)
    low = (low + byte) % 65_521
    high = (high + low) % 65_521
  }

  expect stream[bits.at.ceil_div(8)..] == u32(high * 65_536 + low).be_bytes()
  bytes
}

fn expect_round_trip(width: Side, height: Side, rgb: [u8]) {
  stride = 3 * width
  var file = List<u8>()
  write(
    width,
    height,
    (y, edit row) => row.copy_from(rgb[y * stride..(y + 1) * stride]),
    bytes => file.extend(bytes),
  )
  expect file.load_be32(16) == width and file.load_be32(20) == height

  var stream = List<u8>(), at = 8
  while at < file.size {
    end = at + 8 + file.load_be32(at)
    expect file.load_be32(end) == crc.crc32(0, file[at + 4..end])
    if file[at + 4..at + 8] == "IDAT".bytes { stream.extend(file[at + 8..end]) }
    at = end + 4
  }

  var decoded = List.filled(stride, u8(0))
  for line in inflate(stream).chunks(stride + 1) {
    expect line[0] == 2
    for byte in line[1..] { decoded.push(byte +% decoded[decoded.size - stride]) }
  }

  expect decoded[stride..] == rgb
}

fn noise(size: Int, seed: u32) -> List<u8> {
  var rng = random.new(seed), bytes = List<u8>()
  for _ in 0..size { bytes.push(u8(rng.below(256))) }
  bytes
}

test "a small picture reads back" (columns: u8, rows: u8, seed: u32) {
  (width, height) = (1 + Int(columns) % 12, 1 + Int(rows) % 12)
  expect_round_trip(width, height, noise(3 * width * height, seed))
}

test "a picture of several chunks reads back" { expect_round_trip(200, 200, noise(120_000, 1)) }

test "the widest row of the longest codes, or of the largest bytes, reads back" {
  expect_round_trip(16_384, 1, List.filled(3 * 16_384, each(u8(128), u8(255))))
}
