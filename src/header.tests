import ./samples { read_budget, tree_text }
import ./spellings { dropped }

test "a header is required" {
  expect read_budget("Amount\n5\n") fails :bad_row(1, :too_few_columns)
  expect read_budget("Opera,5\nMime,6\n") fails :bad_row(1, :no_header)
}

test "an award whose amount can't be read isn't taken for the header" {
  rows = "Science,Laser,\"2,400,000\"\nScience,Lens,500\n"
  expect read_budget(rows) fails :bad_row(1, :no_header)
}

test "no amount in figures and signs makes a header" {
  figure = each("", "-", "1200", "1,200.50", "1.200,50", "1\u{a0}200", "1'200", "1,2E+03", "１２")
  (before, after) = each(("", ""), (" ", " "), ("(", ")"), ("", "-"), ("-$", ""), ("", ",- €"))
  rows = "Laser,\"{before}{figure}{after}\"\nLens,500\n"
  expect read_budget(rows) fails :bad_row(1, :no_header)
}

test "no invisible character makes a header, though some are classed as letters" {
  for hidden in dropped.chars {
    for figure in ["", "500"] {
      expect read_budget("Laser,{figure}{hidden}\nLens,500\n") fails :bad_row(1, :no_header)
    }
  }
}

test "the amounts can be headed by any words, or by a currency sign" {
  heading = each("Amount", "FY27", "2027 budget", "Amount (£000)", "金额", "E", "€")
  expect tree_text(read_budget("Award,{heading}\nPrize,2")) == " 2.00 (Prize 2.00)"
}
