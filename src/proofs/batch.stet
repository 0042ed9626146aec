// Lemmas about digits, and about sorting the rows.
part of batch

proof fn digits_in_word(digits: u64, text: [u8], count: Int) {
  require text.size <= count <= 8
  require every k in 0..count {
    byte_of(digits, k) <= 9
      and byte_of(digits, k)
        == if k < count - text.size { 0 } else { text[k - count + text.size] ^ '0' }
  }

  claim number_in(digits, count) == value_of_digits(text, 10)
  decreases count

  if count > 0 {
    digits_in_word(digits, text[..max(text.size - 1, 0)], count - 1)
  }
}

proof fn number_in_full(digits: u64) {
  claim number_in(digits, 2) == 10 * byte_of(digits, 0) + byte_of(digits, 1)
  claim every k in 1..4 {
    number_in(digits, 2 * k + 2)
      == 100 * number_in(digits, 2 * k) + 10 * byte_of(digits, 2 * k) + byte_of(digits, 2 * k + 1)
  }
}

proof fn digit_value(byte: u8) { claim (byte ^ '0' <= 9) == ('0' <= byte <= '9') }
