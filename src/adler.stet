// The Adler-32 checksum of RFC 1950, in a form that lets a stream's parts be summed separately.

const modulus = 65_521

type Residue = Int where 0 <= it < modulus

// `weighted` counts each byte once for itself, and once for each byte after it.
pub type Checksum { size: Residue = 0, sum: Residue = 0, weighted: Residue = 0 }

pub fn Checksum.new() -> Checksum { Checksum {} }

pub fn Checksum.followed_by(self, next: Checksum) -> Checksum {
  Checksum {
    size: (@size + next.size) % modulus,
    sum: (@sum + next.sum) % modulus,
    weighted: (@weighted + @sum * next.size + next.weighted) % modulus,
  }
}

pub fn Checksum.value(self) -> u32 {
  u32((@weighted + @size) % modulus * 65_536 + (@sum + 1) % modulus)
}

pub fn of(bytes: [u8]) -> Checksum {
  var checksum = Checksum {}
  for part in bytes.chunks(max_part_size) { checksum = checksum.followed_by(of_part(part)) }
  checksum
}

// This keeps each lane's sums below 2^30, so they never wrap.
const max_part_size = 1 << 16

const weights = block_weights()

fn block_weights() -> [i8; 64] {
  var found = [i8(0); 64]
  for at in 0..64 { found[at] = i8(64 - at) }
  found
}

// Each lane takes four bytes of each block of 64.
simd fn of_part(bytes: [u8]) -> Checksum {
  require bytes.size <= max_part_size

  var sums = [i32(0); 16], earlier = [i32(0); 16], within = [i32(0); 16]
  for number in 0..bytes.size / 64 {
    block = bytes[64 * number..64 * number + 64]
    for k in 0..16 { earlier[k] = earlier[k] +% sums[k] }
    for k in 0..16 {
      sums[k] = sums[k] +% sum_of_four(4 * k, at => i32(block[at]))
    }

    for k in 0..16 {
      within[k] = within[k] +% sum_of_four(4 * k, at => i32(block[at]) * i32(weights[at]))
    }
  }

  var sum = 0, weighted = 0
  for k in 0..16 {
    sum += sums[k]
    weighted += 64 * Int(earlier[k]) + within[k]
  }

  for byte in bytes[bytes.size / 64 * 64..] {
    sum += byte
    weighted += sum
  }

  Checksum { size: bytes.size % modulus, sum: sum % modulus, weighted: weighted % modulus }
}

inline fn sum_of_four(first: Int, term: fn(Int) -> i32) -> i32 {
  term(first) + term(first + 1) + term(first + 2) + term(first + 3)
}
