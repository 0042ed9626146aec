import ./plain/sheet as plain_sheet

test "the shortcut for ASCII changes no name" {
  for code in 0..128 {
    symbols = ["a", " ", "{Char(u8(code))}"]
    for size in 0..=4 {
      for number in 0..3.pow(size) {
        cell = List.filled_by(size, at => symbols[number / 3.pow(at) % 3]).join("")
        expect group_name(cell) == plain_sheet.tidied(cell)
      }
    }
  }
}
