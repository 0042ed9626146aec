import server/scenarios { read_file_bytes }
import ./choices { Choices }
import ./command {
  draw, draw_wide, expect_refused, finance_columns, finance_export, refusal, with_tool,
}
import ./samples { read_budget }
import ./sheet { Refusal }

// The header is plain, so a batch is tried first unless the chunks are short.
fn read_pounds(cell: Str) -> Amount {
  export = "Award,Amount\nLaser,\"{cell}\"\nLens,1\n"
  read_budget(export, each(1, 100), Choices { currency: "£" }).root.amount - 1
}

// Points that may mark thousands

test "a run refuses 250.000, whose point may mark thousands, and draws nothing" with scenarios {
  with_tool(() => {
    expect draw("", input: "Award,Amount\nTravel,750\nSensors,250.000\n")
      == refusal(1, "line 3: the point may mark thousands, so write an amount as 1200 or 1.20")
    expect read_file_bytes("map.png") is none
  })
}

// Short chunks are read plainly, as is a last row with no line break, and the rest in batches.
test "a point that may mark thousands is refused on any line, however the budget is cut" {
  figure = each("1.000", "12.340", "250.000", "999.990", "100.001")
  (before, after) = each(("", ""), ("+", ""), ("\"", "\""), (" ", "\u{a0}"), ("\" +", "\t\""))
  chunk_size = each(7, 100, 10_000)
  for line in 2..=40 {
    var rows = List.filled(40, "Science,Quantum sensors for ships,1200.50")
    (rows[0], rows[line - 1]) = ("Group,Award,Amount", "Science,Laser,{before}{figure}{after}")
    expect read_budget(rows.join("\n"), chunk_size) fails Refusal(refusal)
      and refusal.message().starts_with("line {line}: the point may mark thousands")
  }
}

test "a point is only in doubt after one to three digits and before exactly three" {
  whole = each("", "0", "1", "01", "12", "012", "250", "0250", "1200")
  places = each("", "5", "50", "500", "505", "5000")
  (sign, exponent) = (each("", "+", "-"), each("", "e3", "E0"))
  cell = "{sign}{whole}.{places}{exponent}"
  rows = "Award,Amount\nLaser,{cell}\nLens,1\n"
  outcome = read_budget(rows, each(1, 30)).root.amount catch refusal {
    is_in_doubt =
      whole is "1" | "12" | "250" and places.size == 3 and sign != "-" and exponent == ""
    expect refusal.message().contains("thousands") == is_in_doubt
    expect is_in_doubt or not (Money.read(cell) is some(money) and money >= 0)
    return
  }

  expect Money.read(cell) == outcome - 1
}

test "zeros after a point that can't mark thousands are read" with scenarios {
  with_tool(() => {
    expect draw_wide("", "Award,Amount\nA,1200.000\nB,900.0000\nC,1.500e3\n").0 == [
      "0,,total,,3600.00,3,0,0,600,200,",
      "1,0,award,C,1500.00,1,0,0,250,200,name and amount",
      "2,0,award,A,1200.00,1,250,0,200,200,name and amount",
      "3,0,award,B,900.00,1,450,0,150,200,name and amount",
    ]
  })
}

test "a run refuses a point that may mark thousands, even after a currency sign" with scenarios {
  with_tool(() => {
    expect_refused(
      "--currency €",
      "Award,Amount\nA,\"€1,200.00\"\nB,€250.000\n",
      1,
      "line 3: the point may mark thousands, so write an amount as 1200 or 1.20",
    )
  })
}

test "a sign doesn't excuse a doubtful point or a negative amount" {
  sign = each("", "£", "£ ")
  expect read_pounds("{sign}{each("1.000", "250.000")}") fails :bad_row(2, :doubtful_point)
  expect read_pounds("{sign}-75") fails :bad_row(2, :negative_amount)
}

// Currencies

test "a currency is one symbol" with scenarios {
  with_tool(() => {
    for sign in ["", "GBP", "US$", "££", "£ ", "R", "1", ",", "#"] {
      outcome = draw("in.csv --currency '{sign}'")
      expect outcome.exit_code == 2 and outcome.stderr.contains("one currency symbol")
    }
  })
}

test "amounts with a currency are drawn as plain ones are" with scenarios {
  with_tool(() => {
    expect draw("--currency €", input: "Award,Amount\nA,\"€1,200.00\"\nB,€ 250\n")
      == draw("", input: "Award,Amount\nA,1200\nB,250\n")
  })
}

test "with a currency, an amount may have its sign and commas between thousands" {
  (cell, units) = each(
    ("£1,200.50", 120_050),
    ("£ 75", 7500),
    (" £\u{a0}\u{202f}75 ", 7500),
    ("1,200", 120_000),
    ("£999,000,012.5", 99_900_001_250),
    ("£1200", 120_000),
    ("£0", 0),
    ("£.5", 50),
    ("1,200.", 120_000),
    ("£1,250.000", 125_000),
    ("£0.500", 50),
    ("+3", 300),
    ("1.5e3", 150_000),
    ("£92,233,720,368,547,757.07", Int.max_value() - 100),
  )
  expect read_pounds(cell).units == units
}

test "a sign or a comma that's out of place is refused" {
  cell = each(
    "12,50",
    "1,20,000",
    "1234,567",
    "0,200",
    "01,200",
    ",200",
    "1,",
    "1,200,",
    "1,,200",
    "1,2000",
    "1.200,50",
    "1,200.5,0",
    ".1,200",
    "1, 200",
    "1 200",
    "1,200.005",
    "75£",
    "-£75",
    "(£75)",
    "£",
    "££75",
    "£+75",
    "+£75",
    "+1,200",
    "-1,200",
    "£1e3",
    "1,200E0",
    "£92,233,720,368,547,758.08",
  )
  expect read_pounds(cell) fails :bad_row(2, :bad_amount)
}

test "each currency's sign is only read if it's the one that was chosen" {
  signs = List
    .filled_by(0x2_0000, code => Char.of(u32(code)) else ' ')
    .filter(each => unicode.category(each) is :currency_symbol)
  expect "£$€¥₹￡".char_list().all(each => signs.has(each))
  for chosen in signs {
    expect read_with_currency("{chosen}1,200", "{chosen}") == 1200
    for other in signs.filter(each => each != chosen) {
      for cell in ["{other}75", "{other}1,200", "{chosen}{other}75", "{chosen}75{other}"] {
        expect read_with_currency(cell, "{chosen}") fails :bad_amount
      }
    }
  }
}

test "a kept row in another currency is refused, with its line in the export" with scenarios {
  with_tool(() => {
    options = "{finance_columns} --only Status=Active"
    expect_refused(options, finance_export, 1, "line 8: expected an amount such as 1200 or 1200.50")
  })
}

test "choosing columns doesn't allow a sign or commas" {
  export = "Award,Amount\nLaser,\"{each("£75", "1,200")}\"\n"
  choices = Choices { columns: ["Award", "Amount"] }
  expect read_budget(export, choices: choices) fails :bad_row(2, :bad_amount)
}

// The total

test "a total that's only too large across two batches is refused" {
  rows = "G,a,461168601842738.79\n".repeat(200)
  chunk_size = each(100, 2000)
  expect read_budget("G,A,Sum\n{rows}G,b,0.07\n", chunk_size).root.amount.units == Int.max_value()
  expect read_budget("G,A,Sum\n{rows}G,b,0.08\n", chunk_size) fails :bad_row(202, :total_too_large)
}

test "a budget with no money is refused" {
  expect read_budget(each("", "Award,Amount\n", "Award,Amount\nPrize,0\n")) fails :nothing_to_draw
}
