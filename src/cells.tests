import csv
import ./amounts { Money }

fn expect_as_library(name: Str) {
  var out = List.filled(name.size + slack, u8(0))
  quote = match copy_text(name + "=,".repeat(slack / 2), name.size, edit out) {
    :bare => ""
    :quoted => "\""
    :unusual => return
  }

  var writer = csv.Writer.for_people(',', line_ending: :lf)
  cells: List<Text> = ["1", "Arts / {name}"]
  writer.write_row(cells)
  expect writer.take_text() == "1,{quote}Arts / {out[..name.size].utf8_lossy()}{quote}\n"
}

test "each pair of ASCII characters is written as the library would, even across two blocks" {
  for first in 0..128 {
    for second in 33..128 {
      pair = "{Char(u8(first))}{Char(u8(second))}"
      expect_as_library(pair)
      expect_as_library("a".repeat(63) + pair + "b")
    }
  }
}

test "each character of the first plane beyond ASCII is written as the library would" {
  for code in 128..0x1_0000 {
    if Char.of(u32(code)) is some(character) { expect_as_library("a{character}b") }
  }
}

test "any name is written as the library would" (text: Text) { expect_as_library("{text}x") }

test "an amount of any length is written in full" {
  units = if each(false, true) { Int.max_value() } else { 10.pow(each(0..19)) + each(-1, 0, 7) }
  var out = [u8(0); 32]
  end = put_amount(Money.units(units), edit out, 1)
  expect out[1..end] == "{Money.units(units)}".bytes
}

test "each half of a number's digits can be anything" {
  var out = [u8(0); 32]
  for half in 0..10_000 {
    for number in [half, half * 10_000, half * 10_000 + 9999 - half] {
      end = put_number(number, edit out, 0)
      expect out[..end] == "{number}".bytes
    }
  }
}
