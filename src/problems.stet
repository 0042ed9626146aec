// What can be wrong with one row of a budget, or with its header.

pub table Problem  | message: Str {
  too_few_columns  | "expected a header with at least two columns, a name and an amount"
  no_header        | "expected a header that ends with a word, such as Amount"
  wrong_cell_count | "the row doesn't have as many cells as the header"
  blank_name       | "the award has no name"
  blank_group      | "a group is blank, but one inside it isn't"
  bad_amount       | "expected an amount such as 1200 or 1200.50"
  doubtful_point   | "the point may mark thousands, so write an amount as 1200 or 1.20"
  negative_amount  | "a negative amount has no area to draw"
  total_too_large  | "the amounts add up to more than 92233720368547758.07"
  number_for_name  | "the award's name is only a number, so choose the columns with --name and --amount"
}
