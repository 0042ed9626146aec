// Lemmas about where a canvas keeps its pixels.
part of canvas

// The pixels from one span's start to the next one's have its ramp. Those before the first have
// none.
proof fn ramp_between(spans: [Span], at: Int) {
  require -1 <= at < spans.size
  require every i in 0..spans.size, j in i..spans.size { spans[i].start <= spans[j].start }
  claim every x: Int {
    if (at < 0 or spans[at].start <= x) and (at + 1 == spans.size or x < spans[at + 1].start) {
      ramp_in(spans, x) == if at < 0 { no_ramp } else { spans[at].ramp }
    }
  }

  if at + 1 < spans.size { ramp_between(spans[..spans.size - 1], at) }
}
