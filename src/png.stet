// Writes a PNG file of 8-bit RGB pixels: `start`, then bands of rows, and then `end`. A band
// doesn't depend on any other, so they can be written at the same time.
import crc
import ./adler { Checksum }
import ./buffer { Buffer }
import ./lookup { slack }
import ./rect { Side }
import ./zlib

const signature: [u8] = [0x89, 'P', 'N', 'G', '\r', '\n', 0x1a, '\n']
const filter_sub: u8 = 1
const filter_paeth: u8 = 4

// A row is compressed in pieces that stay in the fastest cache.
const piece_size = 6144

pub fn start(width: Side, height: Side) -> List<u8> {
  var header = List<u8>()
  header.put_be32(u32(width))
  header.put_be32(u32(height))
  header.extend([u8(8), 2, 0, 0, 0])  // 8 bits a sample, RGB, and no interlacing
  concat([signature, chunk("IHDR", header), chunk("IDAT", zlib.start)])
}

// Takes the checksum of all the bands.
pub fn end(checksum: Checksum) -> List<u8> { chunk("IDAT", zlib.end(checksum)) + chunk("IEND", []) }

// `fill_row` sets the red, green and blue bytes of each pixel of one of the band's rows. It may
// write over `slack` pixels after those.
pub fn write_band(
  width: Side,
  row_count: Side,
  fill_row: fn(Int, edit [u8]),
  edit out: Buffer,
) -> Checksum {
  size = 3 * width
  var above = List.filled(size + 3 * slack, u8(0)), row = copy above
  var differences = [u8(0); piece_size]
  chunk_start = begin_chunk("IDAT", edit out)
  var part = zlib.Part.begin(edit out)
  for y in 0..row_count {
    fill_row(y, edit row)

    // Below a row of zeros, Paeth's filter is the same as Sub, which ignores the row above.
    part.add([if y == 0 { filter_sub } else { filter_paeth }], edit out)
    for at in 0..size by piece_size {
      edit piece = differences[..min(piece_size, size - at)]
      filter(row, above, at, edit piece)
      part.add(piece, edit out)
    }

    swap(edit row, edit above)
  }

  checksum = part.finish(edit out)
  end_chunk(chunk_start, edit out)
  checksum
}

// Finds how the row's bytes from `from` on differ from their predictions.
fn filter(row: [u8], above: [u8], from: Int, edit differences: [u8]) {
  to = from + differences.size
  if from == 0 {
    for at in 0..3 { differences[at] = row[at] -% above[at] }
    subtract_predictions(row[..to], above[..to], edit differences[3..])
  } else {
    subtract_predictions(row[from - 3..to], above[from - 3..to], edit differences)
  }
}

// The rows begin one pixel before the differences do.
simd fn subtract_predictions(row: [u8], above: [u8], edit differences: [u8]) {
  require above.size == row.size, differences.size == row.size - 3

  if differences.size < 64 {
    for at in 0..differences.size { differences[at] = difference_at(row, above, at) }
    return
  }

  for number in 0..differences.size.ceil_div(64) {
    at = min(64 * number, differences.size - 64)
    (lower, upper) = (row[at..at + 67], above[at..at + 67])
    var block = [u8(0); 64]
    for k in 0..64 { block[k] = difference_at(lower, upper, k) }
    differences[at..at + 64].copy_from(block)
  }
}

inline fn difference_at(row: [u8], above: [u8], at: Int) -> u8 {
  row[at + 3] -% predict(row[at], above[at + 3], above[at])
}

// Paeth's predictor, in a form that needs no numbers wider than a byte.
inline fn predict(left: u8, above: u8, corner: u8) -> u8 {
  (left_error, above_error) = (distance(above, corner), distance(left, corner))
  side = if left_error <= above_error { left } else { above }
  is_between = (left < corner) != (above < corner)
  is_nearer = distance(left_error, above_error) < min(left_error, above_error)
  if is_between & is_nearer { corner } else { side }
}

inline fn distance(a: u8, b: u8) -> u8 { max(a, b) - min(a, b) }

fn chunk(kind: Str, contents: [u8]) -> List<u8> {
  var out = Buffer.new()
  chunk_start = begin_chunk(kind, edit out)
  out.add(contents)
  end_chunk(chunk_start, edit out)
  out.bytes()
}

fn begin_chunk(kind: Str, edit out: Buffer) -> Size {
  chunk_start = out.size
  out.add([0, 0, 0, 0])  // `end_chunk` fills in the length.
  out.add(kind)
  chunk_start
}

fn end_chunk(chunk_start: Size, edit out: Buffer) {
  length = u32(out.size - chunk_start - 8)
  out.bytes().store_be32(chunk_start, length)
  out.add(crc.crc32(0, out.bytes()[chunk_start + 4..]).be_bytes())
}
