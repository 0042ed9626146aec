import random
import ./samples { SideUpTo24 }

fn rect(x: Int, y: Int, width: Int, height: Int) -> Rect { Rect { x, y, width, height } }

// Paints each part, and expects exactly the pixels of `whole` to get one coat.
fn expect_exact_fill(whole: Rect, weights: [Int]) {
  parts = divide(whole, weights)
  expect parts.size == weights.size

  var painted = Set<(Int, Int)>()
  for part in parts {
    for y in part.y..part.y + part.height {
      for x in part.x..part.x + part.width {
        expect whole.x <= x < whole.x + whole.width and whole.y <= y < whole.y + whole.height
        expect not painted.has((x, y))
        painted.add((x, y))
      }
    }
  }

  expect painted.size == whole.width * whole.height
}

fn stretch(part: Rect) -> F64 {
  F64(max(part.width, part.height)) / F64(min(part.width, part.height))
}

test "the example from the paper" {
  expect divide(rect(0, 0, 600, 400), [6, 6, 4, 3, 2, 2, 1]) == [
    rect(0, 0, 300, 200),
    rect(0, 200, 300, 200),
    rect(300, 0, 171, 233),
    rect(471, 0, 129, 233),
    rect(300, 233, 120, 167),
    rect(420, 233, 120, 167),
    rect(540, 233, 60, 167),
  ]
}

test "any weights fill the rectangle exactly" (
  width: SideUpTo24,
  height: SideUpTo24,
  first: u32,
  others: List<u32>,
  is_sorted: Bool,
) {
  var weights = [Int(first)] + others.map(weight => Int(weight))
  weights.truncate(width * height)
  if is_sorted { weights.sort_by_int(weight => -weight) }
  expect_exact_fill(rect(3, 5, width, height), weights)
}

test "there can be as many parts as pixels, however uneven the weights" {
  (width, height) = (each(1..5), each(1..5))
  for count in 1..=width * height {
    expect_exact_fill(rect(0, 0, width, height), List.filled(count, 0))
    expect_exact_fill(rect(0, 0, width, height), List.filled_by(count, i => 1 << (60 - 4 * i)))
  }
}

test "the largest weights don't overflow" {
  expect divide(rect(0, 0, 16_384, 16_384), [Int.max_value() - 1, 1])
    == [rect(0, 0, 16_383, 16_384), rect(16_383, 0, 1, 16_384)]
}

// A part has its own rounding of up to a pixel, and inherits some from the strips before it.
test "each part is close to square, and within two pixels each way of its share" (seed: u32) {
  var rng = random.new(seed)
  whole = rect(0, 0, 400 + rng.below(400), 400 + rng.below(400))
  var weights = List<Int>()
  for _ in 0..20 + rng.below(500) { weights.push(100 + rng.below(900)) }
  weights.sort_by_int(weight => -weight)

  total = weights.sum()
  parts = divide(whole, weights)
  for at, part in parts {
    fair = weights[at] * whole.area() / total
    expect (part.width - 2) * (part.height - 2) <= fair <= (part.width + 2) * (part.height + 2)
  }

  expect parts.sum(part => stretch(part)) / F64(parts.size) < 1.6
}

// Their ideal side is 4.47 pixels, so a strip that wasn't refilled would be a tenth too small.
test "many small equal parts get nearly equal areas" {
  parts = divide(rect(0, 0, 400, 300), List.filled(6000, 1))
  for at in 0..6000 by 200 {
    expect 3900 <= parts[at..at + 200].sum(part => part.area()) <= 4100
  }
}

test "small parts aren't stretched along a large one" {
  parts = divide(rect(0, 0, 1000, 600), [each(587_401, 587_700, 587_999)] + List.filled(600, 20))
  expect parts[0].height == 600
  expect parts[1..].all(part => stretch(part) < 6.0)
}

test "a large part isn't squeezed by tiny ones in its strip" {
  parts = divide(rect(0, 0, 200, 100), [100] + List.filled(9950, 2))
  expect parts[0].area() == 100
}

test "a few large parts among any number of tiny ones are within two pixels of their shares" (
  seed: u32,
) {
  var rng = random.new(seed)
  whole = rect(0, 0, 50 + rng.below(200), 50 + rng.below(200))

  // A weight of 100 is about a pixel.
  tiny = 100 + rng.below(500)
  var weights = List<Int>()
  for _ in 0..1 + rng.below(5) { weights.push(tiny * (1 + rng.below(60))) }
  weights.sort_by_int(weight => -weight)
  weights.grow_by((100 * whole.area() - weights.sum()) / tiny, tiny)

  total = weights.sum()
  for at, part in divide(whole, weights) {
    fair = weights[at] * whole.area() / total
    expect max(part.width - 2, 0) * max(part.height - 2, 0) <= fair
    expect fair <= (part.width + 2) * (part.height + 2)
  }
}
