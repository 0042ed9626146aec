// Reads pictures back with a slow decoder that's written from the RFCs, and shares no code with the
// writer.
import crc

type Bits { bytes: [u8], at: Int }

fn Bits.number(edit self, count: Int) -> Int {
  var value = 0
  for place in 0..count {
    value += Int((@bytes[@at / 8] >> (@at % 8)) & 1) << place
    @at += 1
  }

  value
}

// A code is its bits after a leading 1, which tells the lengths apart.
fn Bits.symbol(edit self, symbols: Map<Int, Int>) -> Int {
  var code = 1
  loop {
    code = 2 * code + @number(1)
    if symbols.get(code) is some(symbol) { return symbol }
  }
}

fn symbols_by_code(lengths: [Int]) -> Map<Int, Int> {
  var symbols = Map<Int, Int>(), next = 0
  for length in 1..=15 {
    next *= 2
    for symbol, its_length in lengths {
      if its_length != length { continue }
      symbols[(1 << length) + next] = symbol
      next += 1
    }
  }

  expect next == 1 << 15  // Every code is used.
  symbols
}

fn Bits.read_dynamic_block(edit self, edit bytes: List<u8>) {
  (literal_count, distance_count) = (257 + @number(5), 1 + @number(5))
  order = [16, 17, 18, 0, 8, 7, 9, 6, 10, 5, 11, 4, 12, 3, 13, 2, 14, 1, 15]
  var header_lengths = [0; 19], lengths = List<Int>()
  for symbol in order[..4 + @number(4)] { header_lengths[symbol] = @number(3) }
  header_symbols = symbols_by_code(header_lengths)
  for _ in 0..literal_count + distance_count { lengths.push(@symbol(header_symbols)) }

  symbols = symbols_by_code(lengths[..literal_count])
  while u8.of(@symbol(symbols)) is some(byte) { bytes.push(byte) }
}

fn inflate(stream: [u8]) -> List<u8> {
  expect stream[0] == 0x78 and (Int(stream[0]) * 256 + stream[1]) % 31 == 0
  var bits = Bits { bytes: stream, at: 16 }, bytes = List<u8>(), is_last = false
  while not is_last {
    is_last = bits.number(1) == 1

    // Stored blocks and those with the fixed code have to be empty.
    match bits.number(2) {
      0 => {
        bits.at = bits.at.round_up(8)
        expect bits.number(32) == 0xffff_0000
      }
      1 => expect bits.number(7) == 0
      2 => bits.read_dynamic_block(edit bytes)
      else => panic("there's no such kind of block")
    }
  }

  var low = 1, high = 0
  for byte in bytes {
    low = (low + byte) % 65_521
    high = (high + low) % 65_521
  }

  expect stream[bits.at.ceil_div(8)..] == u32(high * 65_536 + low).be_bytes()
  bytes
}

fn paeth(left: u8, above: u8, corner: u8) -> u8 {
  estimate = Int(left) + above - corner
  [left, above, corner].min_by(byte => (estimate - byte).abs()) else panic("there are three")
}

// Returns the red, green and blue of each pixel.
pub fn read_png(file: [u8], width: Int, height: Int) -> List<u8> {
  expect file.load_be32(16) == width and file.load_be32(20) == height
  var stream = List<u8>(), at = 8
  while at < file.size {
    end = at + 8 + file.load_be32(at)
    expect file.load_be32(end) == crc.crc32(0, file[at + 4..end])
    if file[at + 4..at + 8] == "IDAT".bytes { stream.extend(file[at + 8..end]) }
    at = end + 4
  }

  var decoded = List<u8>(), above = List.filled(3 + 3 * width, u8(0))
  for line in inflate(stream).chunks(1 + 3 * width) {
    expect line[0] is 1 | 4
    var row: List<u8> = [0, 0, 0]
    for x, byte in line[1..] {
      row.push(byte +% if line[0] == 1 { row[x] } else { paeth(row[x], above[x + 3], above[x]) })
    }

    decoded.extend(row[3..])
    above = row
  }

  decoded
}
