// Writes a PNG file of 8-bit RGB pixels, a row at a time.
import crc
import ./rect { Side }
import ./zlib

const signature: [u8] = [0x89, 'P', 'N', 'G', '\r', '\n', 0x1a, '\n']
const filter_up: u8 = 2
const chunk_size = 1 << 16

// `fill_row` sets the red, green and blue bytes of each pixel of a row.
pub fn write<E>(width: Side, height: Side, fill_row: fn(Int, edit [u8]), add: fn([u8]) fails E) {
  var header = List<u8>()
  header.put_be32(u32(width))
  header.put_be32(u32(height))
  header.extend([u8(8), 2, 0, 0, 0])  // 8 bits a sample, RGB, and no interlacing
  add(signature)
  add(chunk("IHDR", header))

  var above = List.filled(3 * width, u8(0)), row = List.filled(3 * width, u8(0))
  var filtered = List.filled(1 + 3 * width, filter_up), stream = zlib.Compressor.new()
  for y in 0..height {
    fill_row(y, edit row)
    subtract(row, above, edit filtered[1..])
    swap(edit row, edit above)
    stream.add(filtered)
    if stream.output.size >= chunk_size {
      add(chunk("IDAT", stream.output))
      stream.clear_output()
    }
  }

  add(chunk("IDAT", stream.finish()))
  add(chunk("IEND", []))
}

simd fn subtract(row: [u8], above: [u8], edit differences: [u8]) {
  require above.size == row.size, differences.size == row.size

  for at in 0..row.size { differences[at] = row[at] -% above[at] }
}

fn chunk(kind: Str, contents: [u8]) -> List<u8> {
  var bytes = List<u8>()
  bytes.put_be32(u32(contents.size))
  bytes.extend(kind)
  bytes.extend(contents)
  bytes.put_be32(crc.crc32(0, bytes[4..]))
  bytes
}
