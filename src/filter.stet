// Decides which rows of an export are kept.
import ./headings
import ./tidy

// A heading and a value, as they were typed.
pub data Condition { heading: Text, value: Text }

// A cell's position and its tidied text.
type Cell { column: Size, text: Text }

fn cell_of(row: [Text], column: Size) -> Cell {
  Cell { column, text: tidy.group_name(row[column]) }
}

fn Condition.cell(self, header: [Text]) -> Cell {
  Cell { column: headings.column_of(@heading, header), text: tidy.group_name(@value) }
}

// A row takes one lookup for each column, however many values there are.
pub type Filter {
  only: Set<Cell>,
  skip: Set<Cell>,
  only_columns: List<Size>,
  skip_columns: List<Size>,
}

pub fn Filter.new(header: [Text], only: [Condition], skip: [Condition]) -> Filter {
  wanted = only.map(condition => condition.cell(header))
  unwanted = skip.map(condition => condition.cell(header))
  Filter {
    only: Set.of(wanted),
    skip: Set.of(unwanted),
    only_columns: columns_of(wanted),
    skip_columns: columns_of(unwanted),
  }
}

fn columns_of(cells: [Cell]) -> List<Size> { Set.of(cells.map(cell => cell.column)).into_list() }

// The row has as many cells as the header.
pub fn Filter.keeps(self, row: [Text]) -> Bool {
  @only_columns.all(column => @only.has(cell_of(row, column)))
    and not @skip_columns.any(column => @skip.has(cell_of(row, column)))
}
