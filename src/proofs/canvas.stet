// Lemmas about where a canvas keeps its pixels.
part of canvas

proof fn rows_are_apart(a: Int, b: Int, stride: Int) {
  require stride >= 0
  claim if a < b { a * stride + stride <= b * stride }
  claim if b < a { b * stride + stride <= a * stride }
}

proof fn only_block_changes(canvas: Canvas, before: Canvas, x: Int, y: Int, block: Block) {
  spec at = (y - before.area.y) * (before.area.width + 64) + x

  require canvas.has_ramps_of(before), before.is_ready(), before.area.covers(x, y)
  require every i in 0..before.shades.size {
    canvas.shades[i] == if at <= i < at + 64 { block[i - at] } else { before.shades[i] }
  }

  claim every a: Int, b: Int {
    if before.area.covers(a, b) {
      canvas.shade_of(a, b)
        == if b == y and x <= a < x + 64 { Int(block[a - x]) } else { before.shade_of(a, b) }
    }
  } by {
    rows_are_apart(b - before.area.y, y - before.area.y, before.area.width + 64)
    rows_are_apart(b - before.area.y, before.area.height, before.area.width + 64)
  }
}

// The pixels from one span's start to the next one's have its ramp. Those before the first have
// none.
proof fn ramp_between(spans: [Span], at: Int) {
  require -1 <= at < spans.size
  require every i in 0..spans.size, j in i..spans.size { spans[i].start <= spans[j].start }
  claim every x: Int {
    if (at < 0 or spans[at].start <= x) and (at + 1 == spans.size or x < spans[at + 1].start) {
      ramp_in(spans, x) == if at < 0 { no_ramp } else { spans[at].ramp }
    }
  }

  if at + 1 < spans.size { ramp_between(spans[..spans.size - 1], at) }
}
