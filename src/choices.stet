// What the options say about how to read an export. The defaults read a plain budget, whole.
import ./amounts { Sign }
import ./filter { Condition }
import ./headings

pub data Choices {
  // The headings of the groups, the name and the amount, in that order. With none, it's every
  // column.
  columns: List<Text> = [],
  currency: Sign? = none,
  only: List<Condition> = [],
  skip: List<Condition> = [],
} where columns.size != 1

// Refuses the headings that no header could make right.
pub fn Choices.check(self) {
  headings.check_choice(@columns)
  for condition in @only + @skip { headings.check_not_blank(condition.heading) }
}

// Whether --name and --amount were given. Without them, they're taken to be the last two columns.
pub fn Choices.has_chosen_columns(self) -> Bool { not @columns.is_empty() }

pub fn Choices.has_filter(self) -> Bool { not @only.is_empty() or not @skip.is_empty() }

// Whether every row is an award, and every column a part of it.
pub fn Choices.takes_everything(self) -> Bool { not @has_chosen_columns() and not @has_filter() }
