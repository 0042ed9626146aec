// Lemmas about weights and strips.
part of squarify

proof fn parts_are_weights(weights: [Int], count: Int) {
  require are_weights(weights), 0 <= count <= weights.size
  claim are_weights(weights[..count]) and are_weights(weights[count..])
  claim weights[..count].sum() >= 0 and weights[count..].sum() >= 0
  claim weights[..count].sum() + weights[count..].sum() == weights.sum()
}

proof fn add_strip(
  parts: [Rect],
  next: [Rect],
  weights: [Int],
  whole: Rect,
  strip: Rect,
  forward: Axis,
) {
  require follow_weights(parts, weights, whole),
    next.size >= 1,
    parts.size + next.size <= weights.size

  spec waiting = weights[parts.size..]
  spec length = whole.end(forward) - strip.start(forward)
  spec thickness = strip.length(forward)

  require strip.end(other(forward)) == whole.end(other(forward)), fill(next, strip)
  require are_slices(next, waiting[..next.size], strip, other(forward))
  require are_in_proportion(next, waiting[..next.size], strip, other(forward))
    or is_crowded(waiting.size, length, strip.length(other(forward)))
  require is_fair_cut(
    thickness,
    length,
    waiting[..next.size].sum(),
    waiting.sum(),
    thickness == 1,
    (length - thickness - 1) * strip.length(other(forward)) < waiting.size - next.size,
  )

  claim follow_weights(parts + next, weights, whole)

  prove is_strip(next, waiting, whole)
}

proof fn clamped_cut(nearest: Int, at: Int, length: Int, part: Int, total: Int) {
  require total >= 0, is_fair_cut(nearest, length, part, total, false, false)
  claim is_fair_cut(at, length, part, total, at > nearest, at < nearest)
}

// If each part is due a pixel, then rounding leaves it one.
proof fn unmoved_cut(weights: [Int], at: Int, length: Int, start: Int, end: Int) {
  require are_weights(weights), 0 <= at < weights.size, length >= 1

  spec total = weights.sum()
  claim if total > 0
      and have_room(weights, length)
      and is_rounded(start, length, weights[..at].sum(), total)
      and is_rounded(end, length, weights[..at + 1].sum(), total) {
    start < end <= length - (weights.size - 1 - at)
  }

  if have_room(weights, length) { room_adds_up(weights[at + 1..], length, total) }
}

proof fn room_adds_up(weights: [Int], length: Int, total: Int) {
  require every weight in weights { weight * length >= total }
  claim weights.sum() * length >= weights.size * total

  if weights.size > 0 { room_adds_up(weights[..weights.size - 1], length, total) }
}
