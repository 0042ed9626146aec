import ./plain/sheet as plain_sheet
import ./samples { short_texts }

test "the shortcut for ASCII changes no name" {
  for code in 0..128 {
    for cell in short_texts(["a", " ", "{Char(u8(code))}"], 0, 4) {
      expect text(cell) == plain_sheet.tidied(cell)
    }
  }
}

test "every character is tidied, and counts as blank, as in the plain version" {
  set_time_limit(120s)
  for code in 0..0x11_0000 {
    character = Char.of(u32(code)) else continue
    expect (code, text("a{character}b")) == (code, plain_sheet.tidied("a{character}b"))
    expect (code, is_blank("{character}")) == (code, plain_sheet.tidied("{character}") == "")
  }
}
