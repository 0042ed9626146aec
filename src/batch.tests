fn expect_as_library(cell: [u8], filler: u8) {
  input = concat([List.filled(11, filler), cell])
  expect amount_between(input, 11, input.size) == read_other_amount(cell)
}

test "an amount with any one byte changed reads as the library reads it" {
  amount = "9081726354.19".bytes.last_items(each(0..14))
  expect_as_library(amount, ',')
  for at in 0..amount.size {
    var changed = copy amount
    for byte in 0..256 {
      changed[at] = u8(byte)
      expect_as_library(changed, '7')
    }
  }
}

// Giving up would still give the right picture, but several times more slowly.
test "ordinary rows are read without giving up" {
  row = each(
    "Arts,Opera,1200.50\n",
    "2027,2026/27,1200.50\n",
    "Arts,$500,1200.50\n",
    "Arts,\"Opera, \"\"new\"\"\",1200.5\r\n",
    ",Café ,\"1200.50\"\n,,\n",
  )
  rows = read(row.repeat(300), "£") else panic("it gave up")
  expect (rows.awards.size, rows.families.size, rows.total) == (300, 1, 360_150)
}
