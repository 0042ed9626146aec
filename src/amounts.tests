test "each currency's sign is only read if it's the one that was chosen" {
  signs = List
    .filled_by(0x2_0000, code => Char.of(u32(code)) else ' ')
    .filter(each => unicode.category(each) is :currency_symbol)
  expect "£$€¥₹￡".char_list().all(each => signs.has(each))
  for chosen in signs {
    expect read_with_currency("{chosen}1,200", "{chosen}") == 1200
    for other in signs.filter(each => each != chosen) {
      for cell in ["{other}75", "{other}1,200", "{chosen}{other}75", "{chosen}75{other}"] {
        expect read_with_currency(cell, "{chosen}") fails :bad_amount
      }
    }
  }
}
