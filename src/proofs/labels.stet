// Lemmas about wrapping, and about which labels can be in each other's way.
part of labels

proof fn more_words_need_more_lines(widths: [Int], count: Int, limit: Int) {
  require 0 <= count <= widths.size
  claim wrapped(widths[..count], limit).line_count <= wrapped(widths, limit).line_count

  if count < widths.size {
    more_words_need_more_lines(widths[..widths.size - 1], count, limit)
  }
}
