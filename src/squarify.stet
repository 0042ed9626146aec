// Divides a rectangle by weight into parts that are close to square.
//
// This is the squarified treemap of Bruls, Huizing and van Wijk, in whole pixels: lay a strip of
// parts along the shorter side, and repeat in what's left. Each cut is rounded to a pixel, and
// divides only the space that's left, so rounding never leaves a gap.
import ./rect { Axis, Rect, Side, fill, layers }

// A strip holds the next `count` parts, which weigh `weight` together.
type Strip { count: Int, weight: Int, thickness: Int }

// Returns one rectangle for each weight, in order. The weights should be largest first.
pub fn divide(whole: Rect, weights: [Int]) -> List<Rect> {
  require 1 <= weights.size <= whole.area()
  claim result.size == weights.size
  claim fill(result, whole)

  var parts = List<Rect>(), space = whole, weight_left = weights.sum()
  loop {
    invariant every x: Int, y: Int {
      layers(parts, x, y) + Int(space.covers(x, y)) == Int(whole.covers(x, y))
    }

    (forward, sideways) = if space.width >= space.height {
      (Axis.across, Axis.down)
    } else {
      (Axis.down, Axis.across)
    }

    waiting = weights[parts.size..]
    strip = plan_strip(waiting, weight_left, space.length(forward), space.length(sideways))
    if strip.count == waiting.size { return parts + slice(space, sideways, waiting) }

    (filled, rest) = space.cut(forward, strip.thickness)
    parts.append(slice(filled, sideways, waiting[..strip.count]))
    space = rest
    weight_left -= strip.weight
  }
}

// Chooses the next strip of a space that's `length` long and `breadth` broad. Every part, in the
// strip or after it, is left at least one pixel.
fn plan_strip(weights: [Int], total: Int, length: Side, breadth: Side) -> Strip {
  fewest = max(weights.size - (length - 1) * breadth, 1)
  count = best_count(weights, total, length, breadth).clamp(fewest, breadth)
  weight = weights[..count].sum()
  thickest = length - (weights.size - count).ceil_div(breadth)
  Strip { count, weight, thickness: share(length, weight, total).clamp(1, thickest) }
}

// Returns how many parts would make the best strip.
fn best_count(weights: [Int], total: Int, length: Side, breadth: Side) -> Int {
  if weights[0] == 0 { return 1 }
  scale = F64(breadth) * F64(total) / F64(length)

  // Add parts for as long as that makes the most stretched one squarer.
  var count = 1, sum = weights[0], best = worst_stretch(weights[..1], sum, scale)
  while count < weights.size {
    stretch = worst_stretch(weights[..count + 1], sum + weights[count], scale)
    if stretch > best { break }
    (count, sum, best) = (count + 1, sum + weights[count], stretch)
  }

  // Rounding its thickness changes the area of a thin strip by a lot, so refill it to match, unless
  // that would make slivers.
  thickness = max(share(length, sum, total), 1)
  refill = weights[..max(count_nearest(weights, share(total, thickness, length)), 1)]
  if worst_stretch(refill, refill.sum(), scale) <= 2.0 * best { refill.size } else { count }
}

// Returns the largest ratio of long side to short side among a strip's parts. `scale` is the weight
// of a square as broad as the space. A weight of zero gives infinity.
fn worst_stretch(strip: [Int], sum: Int, scale: F64) -> F64 {
  square_weight = F64(sum) * F64(sum) / scale
  max(F64(strip[0]) / square_weight, square_weight / F64(strip[strip.size - 1]))
}

// Returns how many of the first weights come nearest to `target` together.
fn count_nearest(weights: [Int], target: Int) -> Int {
  var missing = target
  for at, weight in weights {
    if missing <= weight / 2 { return at }
    missing -= weight
  }

  weights.size
}

// Cuts a strip along the axis into one part for each weight, of at least one pixel.
fn slice(strip: Rect, axis: Axis, weights: [Int]) -> List<Rect> {
  require 1 <= weights.size <= strip.length(axis)
  claim result.size == weights.size
  claim fill(result, strip)

  total = weights.sum()
  var parts = List<Rect>(), space = strip, weight_done = 0
  for at in 0..weights.size - 1 {
    // Rounding each edge from the start of the strip keeps errors from adding up.
    weight_done += weights[at]
    used = strip.length(axis) - space.length(axis)
    wanted = share(strip.length(axis), weight_done, total) - used
    (part, rest) = space.cut(axis, wanted.clamp(1, space.length(axis) - (weights.size - 1 - at)))
    parts.push(part)
    space = rest
  }

  parts.push(space)
  parts
}

// Returns part / whole of an amount, to the nearest whole number. A part of nothing is nothing.
fn share(amount: Int, part: Int, whole: Int) -> Int {
  if whole == 0 { return 0 }
  amount.mul_div(part, whole, :half_up) else panic("a part is no larger than its whole")
}
