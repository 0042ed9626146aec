import ./plain/sheet as plain_sheet

test "the shortcut for ASCII changes no name" {
  for code in 0..128 {
    symbols = ["a", " ", "{Char(u8(code))}"]
    for size in 0..=4 {
      for number in 0..3.pow(size) {
        cell = List.filled_by(size, at => symbols[number / 3.pow(at) % 3]).join("")
        expect text(cell) == plain_sheet.tidied(cell)
      }
    }
  }
}

test "every character is tidied, and counts as blank, as in the plain version" {
  set_time_limit(120s)
  for code in 0..0x11_0000 {
    character = Char.of(u32(code)) else continue
    expect (code, text("a{character}b")) == (code, plain_sheet.tidied("a{character}b"))
    expect (code, is_blank("{character}")) == (code, plain_sheet.tidied("{character}") == "")
  }
}
