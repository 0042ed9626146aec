// Lemmas about digits, and about sorting the rows.
part of batch

proof fn digits_in_word(digits: u64, text: [u8], count: Int) {
  require text.size <= count <= 8
  require every k in 0..count {
    byte_of(digits, k) <= 9
      and byte_of(digits, k)
        == if k < count - text.size { 0 } else { text[k - count + text.size] ^ '0' }
  }

  claim number_in(digits, count) == value_of_digits(text, 10)
  decreases count

  if count > 0 {
    digits_in_word(digits, text[..max(text.size - 1, 0)], count - 1)
  }
}

proof fn family_fits(rows: [Row], family: Int, count: Int) {
  require 0 <= count <= rows.size
  claim start_of(rows, family) + members(rows, family).size == start_of(rows, family + 1)
  claim members(rows[..count], family).size <= members(rows, family).size
}

proof fn starts_rise(rows: [Row], family: Int, later: Int) {
  claim if family <= later { start_of(rows, family) <= start_of(rows, later) }
}

proof fn place_row(order: [Int], before: [Int], rows: [Row], family: Int, at: Int) {
  require 0 <= at < rows.size, has_members(before, rows, family, at)

  spec own = rows[at].family
  spec place = start_of(rows, own) + members(rows[..at], own).size

  require 0 <= place < before.size, order == before.with_item_at(place, at)

  claim has_members(order, rows, family, at + 1)

  family_fits(rows, family, at + 1)
  family_fits(rows, own, at + 1)
  starts_rise(rows, own + 1, family)
}
