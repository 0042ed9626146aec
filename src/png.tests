import random
import ./decoder { read_png }

fn expect_round_trip(width: Side, height: Side, rgb: [u8]) {
  stride = 3 * width
  var file = Buffer.new(), checksum = Checksum.new()
  file.add(start(width, height))
  for band in rgb.chunks(7 * stride) {
    checksum = checksum.followed_by(
      write_band(
        width,
        band.size / stride,
        (y, edit row) => row[..stride].copy_from(band[y * stride..(y + 1) * stride]),
        edit file,
      )
    )
  }

  file.add(end(checksum))
  expect read_png(file.bytes(), width, height) == rgb
}

fn noise(size: Int, seed: u32) -> List<u8> {
  var rng = random.new(seed), bytes = List<u8>()
  for _ in 0..size { bytes.push(u8(rng.below(256))) }
  bytes
}

test "a small picture reads back" (columns: u8, rows: u8, seed: u32) {
  (width, height) = (1 + Int(columns) % 12, 1 + Int(rows) % 12)
  expect_round_trip(width, height, noise(3 * width * height, seed))
}

test "a picture of several chunks reads back" { expect_round_trip(200, 200, noise(120_000, 1)) }

test "the widest row of the longest codes, or of the largest bytes, reads back" {
  difference = each(128, 255)
  expect_round_trip(16_384, 1, List.filled_by(3 * 16_384, at => u8.wrap((1 + at / 3) * difference)))
}

test "any mix of short and long codes reads back" (columns: u8, seed: u32) {
  var rng = random.new(seed), rgb = List<u8>()
  (width, calm) = (1 + Int(columns), 1 + rng.below(30))
  for _ in 0..9 * width {
    rgb.push(u8(rng.below(if rng.below(calm) == 0 { 256 } else { 1 + calm % 5 })))
  }

  expect_round_trip(width, 3, rgb)
}
