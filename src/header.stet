// Reads a budget's first row, which says how many cells a row has, and which of them are drawn.
import unicode
import ./amounts
import ./choices { Choices }
import ./headings
import ./problems { Problem }

pub type Header {
  pub readonly column_count: Size,
  chosen_columns: List<Size>,  // where it has the headings of `Choices.columns`
}

pub fn Header.read(cells: [Text], choices: Choices) -> Header {
  if not choices.has_chosen_columns() { check_is_header(cells) }
  chosen_columns = choices.columns.map(heading => headings.column_of(heading, cells))
  Header { column_count: cells.size, chosen_columns }
}

// Returns a row's cells in the chosen columns, in the order that those were given.
pub fn Header.chosen_cells(self, row: [Text]) -> List<Text> { @chosen_columns.map(at => row[at]) }

fn check_is_header(cells: [Text]) {
  if cells.size < 2 { fail Problem.too_few_columns }

  // Taking the first award for a header would lose it.
  if not is_heading(unicode.trim(cells[cells.size - 1]).char_list()) { fail Problem.no_header }
}

// A heading is a currency sign, or has a visible letter that can't be an exponent's.
fn is_heading(cell: [Char]) -> Bool {
  if amounts.is_sign(cell) { return true }
  has_digit = cell.any(each => each.is_digit())
  visible = cell.filter(each => not unicode.is_default_ignorable(each))
  visible.any(each => unicode.is_letter(each) and not (has_digit and each is 'e' | 'E'))
}
