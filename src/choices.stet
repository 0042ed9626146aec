// What the options say about how to read an export. The defaults read a plain budget, whole.
import ./currency { Sign }
import ./headings

pub data Choices {
  // The headings of the groups, the name and the amount, in that order. With none, it's every
  // column.
  columns: List<Text> = [],
  currency: Sign? = none,
} where columns.size != 1

// Refuses the headings that no header could make right.
pub fn Choices.check(self) { headings.check_choice(@columns) }

// Whether every row is an award, and every column a part of it.
pub fn Choices.takes_everything(self) -> Bool { @columns.is_empty() }
