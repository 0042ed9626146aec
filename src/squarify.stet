// Divides a rectangle by weight into parts that are close to square.
//
// This is the squarified treemap of Bruls, Huizing and van Wijk, in whole pixels: lay a strip of
// parts along the shorter side, and repeat in what's left. Each cut is rounded to a pixel, and
// divides only the space that's left, so rounding never leaves a gap.
part proofs/squarify

import ./rect { Axis, Rect, Side, are_in_order, fill, layers }

// A strip holds the next `count` parts, which weigh `weight` together.
type Strip { count: Int, weight: Int, thickness: Int }

pub spec fn are_weights(weights: [Int]) -> Bool {
  (every weight in weights { weight >= 0 }) and weights.sum() <= Int.max_value()
}

// Whether a cut `at` pixels along `length` is at the pixel that's nearest to `part / total` of the
// way. It may be further if it `cant_go_back`, and less far if it `cant_go_on`.
spec fn is_fair_cut(
  at: Int,
  length: Int,
  part: Int,
  total: Int,
  cant_go_back: Bool,
  cant_go_on: Bool,
) -> Bool {
  excess = at * total - length * part
  (2 * excess <= total or cant_go_back) and (2 * excess >= -total or cant_go_on)
}

// Whether the parts lie end to end along the axis, with lengths that follow their weights. A cut is
// only moved to leave a pixel for the part before it, or for each of those after it.
spec fn are_slices(parts: [Rect], weights: [Int], strip: Rect, axis: Axis) -> Bool {
  every at, part in parts {
    at < weights.size
      and is_slice(part, at, weights, strip, axis)
      and part.start(axis) == if at == 0 { strip.start(axis) } else { parts[at - 1].end(axis) }
  }
}

spec fn is_slice(part: Rect, at: Int, weights: [Int], strip: Rect, axis: Axis) -> Bool {
  opaque

  require 0 <= at < weights.size

  part.start(other(axis)) == strip.start(other(axis))
    and part.end(other(axis)) == strip.end(other(axis))
    and is_fair_cut(
      part.end(axis) - strip.start(axis),
      strip.length(axis),
      weights[..at + 1].sum(),
      weights.sum(),
      part.length(axis) == 1,
      strip.end(axis) - part.end(axis) == weights.size - 1 - at,
    )
}

// Whether each part's length is within a pixel of its share of the strip's.
spec fn are_in_proportion(parts: [Rect], weights: [Int], strip: Rect, axis: Axis) -> Bool {
  total = weights.sum()
  every at, part in parts {
    at < weights.size
      and -total <= part.length(axis) * total - strip.length(axis) * weights[at] <= total
  }
}

// Whether a pixel for each part would leave less than a row of the space to spare.
spec fn is_crowded(part_count: Int, length: Int, breadth: Int) -> Bool {
  part_count > (length - 1) * breadth
}

spec fn other(axis: Axis) -> Axis {
  if axis is :across { :down } else { :across }
}

// Whether the parts are a strip for the first of the weights, along one side of the space that
// reaches from them to the whole's bottom right corner. Its thickness follows its weight, but is at
// least a pixel, and leaves a pixel for each part after it.
spec fn is_strip(parts: [Rect], weights: [Int], whole: Rect) -> Bool {
  opaque

  1 <= parts.size <= weights.size and any strip: Rect, forward: Axis {
    length = whole.end(forward) - strip.start(forward)
    thickness = strip.length(forward)
    strip.end(other(forward)) == whole.end(other(forward))
      and fill(parts, strip)
      and are_slices(parts, weights[..parts.size], strip, other(forward))
      and (are_in_proportion(parts, weights[..parts.size], strip, other(forward))
        or is_crowded(weights.size, length, strip.length(other(forward))))
      and is_fair_cut(
        thickness,
        length,
        weights[..parts.size].sum(),
        weights.sum(),
        thickness == 1,
        (length - thickness - 1) * strip.length(other(forward)) < weights.size - parts.size,
      )
  }
}

// Each part is in a strip, so its area is its share of the space that the earlier strips left,
// apart from rounding.
pub spec fn follow_weights(parts: [Rect], weights: [Int], whole: Rect) -> Bool {
  parts.size <= weights.size and every at in 0..parts.size {
    any first in 0..at + 1, end in at + 1..parts.size + 1 {
      is_strip(parts[first..end], weights[first..], whole)
    }
  }
}

// Returns one rectangle for each weight, in order. The weights should be largest first.
pub fn divide(whole: Rect, weights: [Int]) -> List<Rect> {
  require 1 <= weights.size <= whole.area()
  claim result.size == weights.size
  proved require are_weights(weights)
  claim fill(result, whole)
  claim follow_weights(result, weights, whole)
  claim are_in_order(result) and every part in result { part.is_inside(whole) }
  claim never panics
  claim terminates

  var parts = List<Rect>(), space = whole, weight_left = weights.sum()
  loop {
    invariant every x: Int, y: Int {
      layers(parts, x, y) + Int(space.covers(x, y)) == Int(whole.covers(x, y))
    }

    // The parts that are still to come share the space that's left.
    invariant weight_left == weights[parts.size..].sum()
    invariant 1 <= weights.size - parts.size <= space.width * space.height
    invariant space.is_inside(whole)
      and space.right() == whole.right()
      and space.bottom() == whole.bottom()
    invariant are_in_order(parts)
      and every part in parts { part.is_inside(whole) and part.precedes(space) }
    invariant follow_weights(parts, weights, whole)
    decreases weights.size - parts.size

    (forward, sideways) = if space.width >= space.height {
      (Axis.across, Axis.down)
    } else {
      (Axis.down, Axis.across)
    }

    waiting = weights[parts.size..]
    proof parts_are_weights(weights, parts.size)
    strip = plan_strip(waiting, weight_left, space.length(forward), space.length(sideways))
    proof parts_are_weights(waiting, strip.count)
    if strip.count == waiting.size {
      last = slice(space, sideways, waiting)
      proof add_strip(parts, last, weights, whole, space, forward)
      return parts + last
    }

    (filled, rest) = space.cut(forward, strip.thickness)
    next = slice(filled, sideways, waiting[..strip.count])
    proof add_strip(parts, next, weights, whole, filled, forward)
    parts.append(next)
    space = rest
    weight_left -= strip.weight
  }
}

// Chooses the next strip of a space that's `length` long and `breadth` broad. Every part, in the
// strip or after it, is left at least one pixel.
fn plan_strip(weights: [Int], total: Int, length: Side, breadth: Side) -> Strip {
  proved require are_weights(weights)
    and total == weights.sum()
    and 1 <= weights.size <= length * breadth
  claim 1 <= result.count <= min(weights.size, breadth)
    and result.weight == weights[..result.count].sum()
  claim have_room(weights[..result.count], breadth) or is_crowded(weights.size, length, breadth)
  claim result.thickness >= 1
    and weights.size - result.count <= (length - result.thickness) * breadth
  claim is_fair_cut(
    result.thickness,
    length,
    result.weight,
    total,
    result.thickness == 1,
    (length - result.thickness - 1) * breadth < weights.size - result.count,
  )
  claim never panics

  fewest = max(weights.size - (length - 1) * breadth, 1)
  squarest = weights[..best_count(weights, total, length, breadth)]
  count = count_with_room(squarest, breadth).clamp(fewest, breadth)
  weight = weights[..count].sum()
  thickest = length - (weights.size - count).ceil_div(breadth)
  Strip { count, weight, thickness: share(length, weight, total).clamp(1, thickest) }
}

// Returns how many of the first parts can share a strip. A part that was due less than a pixel of
// its length would take the rest from the others.
fn count_with_room(weights: [Int], length: Side) -> Int {
  proved require are_weights(weights) and weights.size >= 1
  claim 1 <= result <= weights.size and have_room(weights[..result], length)
  claim never panics

  var sum = 0, lightest = weights[0]
  for at, weight in weights {
    invariant sum == weights[..at].sum() and lightest * length >= sum
    invariant every earlier in weights[..at] { earlier >= lightest }

    proof parts_are_weights(weights, at + 1)
    (sum, lightest) = (sum + weight, min(lightest, weight))
    if i128(lightest) * length < sum { return at }
  }

  weights.size
}

// Whether each part is due at least a pixel of the length.
spec fn have_room(weights: [Int], length: Int) -> Bool {
  every weight in weights { weight * length >= weights.sum() }
}

// Returns how many parts would make the best strip.
fn best_count(weights: [Int], total: Int, length: Side, breadth: Side) -> Int {
  proved require are_weights(weights) and total == weights.sum() and weights.size >= 1
  claim 1 <= result <= weights.size
  claim never panics

  if weights[0] == 0 { return 1 }
  scale = F64(breadth) * F64(total) / F64(length)

  // Add parts for as long as that makes the most stretched one squarer.
  var count = 1, sum = weights[0], best = worst_stretch(weights[..1], sum, scale)
  while count < weights.size {
    invariant 1 <= count <= weights.size and sum == weights[..count].sum()

    proof parts_are_weights(weights, count + 1)
    stretch = worst_stretch(weights[..count + 1], sum + weights[count], scale)
    if stretch > best { break }
    (count, sum, best) = (count + 1, sum + weights[count], stretch)
  }

  // Rounding its thickness changes the area of a thin strip by a lot, so refill it to match, unless
  // that would make slivers.
  proof parts_are_weights(weights, count)
  thickness = max(share(length, sum, total), 1)
  refill = weights[..max(count_nearest(weights, share(total, thickness, length)), 1)]
  proof parts_are_weights(weights, refill.size)
  if worst_stretch(refill, refill.sum(), scale) <= 2.0 * best { refill.size } else { count }
}

// Returns the largest ratio of long side to short side among a strip's parts. `scale` is the weight
// of a square as broad as the space. A weight of zero gives infinity.
fn worst_stretch(strip: [Int], sum: Int, scale: F64) -> F64 {
  square_weight = F64(sum) * F64(sum) / scale
  max(F64(strip[0]) / square_weight, square_weight / F64(strip[strip.size - 1]))
}

// Returns how many of the first weights come nearest to `target` together.
fn count_nearest(weights: [Int], target: Int) -> Int {
  var missing = target
  for at, weight in weights {
    if missing <= weight / 2 { return at }
    missing -= weight
  }

  weights.size
}

// Cuts a strip along the axis into one part for each weight, of at least one pixel.
fn slice(strip: Rect, axis: Axis, weights: [Int]) -> List<Rect> {
  require 1 <= weights.size <= strip.length(axis)
  claim result.size == weights.size
  proved require are_weights(weights)
  claim fill(result, strip)
  claim are_slices(result, weights, strip, axis)
  claim if have_room(weights, strip.length(axis)) {
    are_in_proportion(result, weights, strip, axis)
  }

  claim are_in_order(result) and every part in result { part.is_inside(strip) }
  claim never panics

  total = weights.sum()
  var parts = List<Rect>(), space = strip, weight_done = 0
  for at in 0..weights.size - 1 {
    invariant parts.size == at
      and weight_done == weights[..at].sum()
      and space.length(axis) >= weights.size - at
    invariant space.is_inside(strip)
      and space.end(axis) == strip.end(axis)
      and space.length(other(axis)) == strip.length(other(axis))
    invariant space.start(axis) == if at == 0 { strip.start(axis) } else { parts[at - 1].end(axis) }
    invariant every x: Int, y: Int {
      layers(parts, x, y) + Int(space.covers(x, y)) == Int(strip.covers(x, y))
    }

    invariant are_slices(parts, weights, strip, axis)
    invariant if have_room(weights, strip.length(axis)) {
      are_in_proportion(parts, weights, strip, axis)
        and is_rounded(
          strip.length(axis) - space.length(axis),
          strip.length(axis),
          weight_done,
          total,
        )
    }

    proof parts_are_weights(weights, at + 1)

    // Rounding each edge from the start of the strip keeps errors from adding up.
    weight_done += weights[at]
    used = strip.length(axis) - space.length(axis)
    wanted = share(strip.length(axis), weight_done, total) - used
    (part, rest) = space.cut(axis, wanted.clamp(1, space.length(axis) - (weights.size - 1 - at)))
    proof clamped_cut(
      used + wanted,
      used + part.length(axis),
      strip.length(axis),
      weight_done,
      total,
    )
    proof unmoved_cut(weights, at, strip.length(axis), used, used + wanted)
    prove is_slice(part, at, weights, strip, axis)
    parts.push(part)
    space = rest
  }

  parts.push(space)
  parts
}

// Whether it's the nearest whole number to part / whole of the amount, with a half rounded up.
spec fn is_rounded(number: Int, amount: Int, part: Int, whole: Int) -> Bool {
  excess = number * whole - amount * part
  excess == 0 or -whole < 2 * excess <= whole
}

// Returns part / whole of an amount, to the nearest whole number. A part of nothing is nothing.
fn share(amount: Int, part: Int, whole: Int) -> Int {
  proved require amount >= 0 and 0 <= part <= whole
  claim 0 <= result <= amount
  claim is_rounded(result, amount, part, whole)
  claim never panics

  if whole == 0 { return 0 }
  amount.mul_div(part, whole, :half_up) else panic("a part is no larger than its whole")
}
