// Decides which rows of an export are kept.
import ./headings
import ./tidy

// A heading and a value, as they were typed.
pub data Condition { heading: Text, value: Text }

pub fn Condition.text(self) -> Text { "\"{@heading}={@value}\"" }

// A cell's position and its tidied text.
type Cell { column: Size, text: Text }

fn cell_of(row: [Text], column: Size) -> Cell {
  Cell { column, text: tidy.group_name(row[column]) }
}

fn Condition.cell(self, header: [Text]) -> Cell {
  Cell { column: headings.column_of(@heading, header), text: tidy.group_name(@value) }
}

// A row takes one lookup for each column, however many values there are.
pub type Filter {
  only: Map<Cell, Condition>,
  skip: Set<Cell>,
  only_columns: List<Size>,
  skip_columns: List<Size>,
  seen: Set<Cell> = Set(),  // those of `only` that some row has had
}

pub fn Filter.new(header: [Text], only: [Condition], skip: [Condition]) -> Filter {
  wanted = only.map(condition => condition.cell(header))
  unwanted = skip.map(condition => condition.cell(header))
  Filter {
    only: Map.of_pairs(List.filled_by(only.size, at => (wanted[at], only[at]))),
    skip: Set.of(unwanted),
    only_columns: columns_of(wanted),
    skip_columns: columns_of(unwanted),
  }
}

fn columns_of(cells: [Cell]) -> List<Size> { Set.of(cells.map(cell => cell.column)).into_list() }

// Returns whether the row is kept. It has as many cells as the header.
pub fn Filter.judge(edit self, row: [Text]) -> Bool {
  // A value counts as seen even in a row that's left out, so this can't stop early.
  var is_wanted = true
  for column in @only_columns {
    cell = cell_of(row, column)
    if @only.has(cell) { @seen.add(cell) } else { is_wanted = false }
  }

  is_wanted and not @skip_columns.any(column => @skip.has(cell_of(row, column)))
}

// The conditions of --only that no row has matched so far.
pub fn Filter.unmatched(self) -> List<Condition> {
  @only.filter_map((cell, condition) => if @seen.has(cell) { none } else { condition })
}
