// Decides which rows of an export are kept.
import ./headings
import ./tidy

// A heading and a value, as they were typed.
pub data Condition { heading: Text, value: Text }

pub fn Condition.text(self) -> Text { "\"{@heading}={@value}\"" }

// A cell's position and its tidied text.
type Cell { column: Size, text: Text }

fn cell_of(row: [Text], column: Size) -> Cell { Cell { column, text: tidy.text(row[column]) } }

spec fn Cell.is_in(self, row: [Text]) -> Bool {
  @column < row.size and tidy.text(row[@column]) == @text
}

fn Condition.cell(self, header: [Text]) -> Cell {
  claim succeeds == (header.count(cell => headings.matches(cell, @heading)) == 1)
  claim if succeeds {
    result.column < header.size
      and headings.matches(header[result.column], @heading)
      and result.text == tidy.text(@value)
  }

  Cell { column: headings.column_of(@heading, header), text: tidy.text(@value) }
}

// A row takes one lookup for each column, however many values there are.
pub type Filter {
  only: Map<Cell, Condition>,
  skip: Set<Cell>,
  only_columns: List<Size>,
  skip_columns: List<Size>,
  seen: Set<Cell> = Set(),               // those of `only` that some row has had
  skips_given: List<(Cell, Condition)>,  // in order, with any repeats
  unseen_skips: Set<Cell>,               // those of `skip` that no row has had
}
  claim every column: Size {
    @only_columns.has(column) == any cell, _ in @only { cell.column == column }
  }
  claim every column: Size {
    @skip_columns.has(column) == any cell in @skip { cell.column == column }
  }
  claim every cell in @unseen_skips { @skip.has(cell) }

pub fn Filter.new(header: [Text], only: [Condition], skip: [Condition]) -> Filter {
  claim if succeeds {
    result.seen.is_empty() and every cell: Cell {
      result.only.has(cell) == only.any(condition => condition.cell(header) == cell)
        and result.skip.has(cell) == skip.any(condition => condition.cell(header) == cell)
    }
  }

  claim if succeeds {
    result.unseen_skips == result.skip
      and result.skips_given.size == skip.size
      and every at, condition in skip {
        result.skips_given[at] == (condition.cell(header), condition)
      }
  }

  wanted = only.map(condition => condition.cell(header))
  unwanted = skip.map(condition => condition.cell(header))
  Filter {
    only: Map.of_pairs(List.filled_by(only.size, at => (wanted[at], only[at]))),
    skip: Set.of(unwanted),
    only_columns: columns_of(wanted),
    skip_columns: columns_of(unwanted),
    skips_given: List.filled_by(skip.size, at => (unwanted[at], skip[at])),
    unseen_skips: Set.of(unwanted),
  }
}

fn columns_of(cells: [Cell]) -> List<Size> { Set.of(cells.map(cell => cell.column)).into_list() }

spec fn Filter.has_wanted_value(self, row: [Text], column: Size) -> Bool {
  any value, _ in @only { value.column == column and value.is_in(row) }
}

// Returns whether the row is kept. It has as many cells as the header.
pub fn Filter.judge(edit self, row: [Text]) -> Bool {
  claim result
    == (every named, _ in @only { @has_wanted_value(row, named.column) }
      and every value in @skip { not value.is_in(row) })
  claim every value: Cell {
    @seen.has(value) == ((old @seen).has(value) or (@only.has(value) and value.is_in(row)))
  }

  claim every value: Cell {
    @unseen_skips.has(value) == ((old @unseen_skips).has(value) and not value.is_in(row))
  }

  claim identical(self, Filter { ..old self, seen: @seen, unseen_skips: @unseen_skips })

  // A value counts as seen even in a row that's left out, so this can't stop early.
  var is_wanted = true
  for at, column in @only_columns {
    invariant is_wanted == every done in @only_columns[..at] { @has_wanted_value(row, done) }
    invariant every value: Cell {
      @seen.has(value)
        == ((old @seen).has(value)
          or (@only.has(value) and value.is_in(row) and @only_columns[..at].has(value.column)))
    }

    cell = cell_of(row, column)
    if @only.has(cell) { @seen.add(cell) } else { is_wanted = false }
  }

  prove is_wanted == every named, _ in @only { @has_wanted_value(row, named.column) }

  var is_kept = is_wanted
  for at, column in @skip_columns {
    invariant is_kept
      == (is_wanted
        and not any value in @skip { value.is_in(row) and @skip_columns[..at].has(value.column) })
    invariant every value: Cell {
      @unseen_skips.has(value)
        == ((old @unseen_skips).has(value)
          and not (value.is_in(row) and @skip_columns[..at].has(value.column)))
    }

    if not is_kept and @unseen_skips.is_empty() { return false }
    cell = cell_of(row, column)
    if @skip.has(cell) {
      @unseen_skips.swap_remove(cell)
      is_kept = false
    }
  }

  is_kept
}

// The conditions of --only that no row has matched so far.
pub fn Filter.unmatched_only(self) -> List<Condition> {
  claim result.is_empty() == every value, _ in @only { @seen.has(value) }

  @only.filter_map((cell, condition) => if @seen.has(cell) { none } else { condition })
}

// The same for --skip, in the order that they were given.
pub fn Filter.unmatched_skips(self) -> List<Condition> {
  claim every condition: Condition {
    result.has(condition)
      == any given in @skips_given { given.1 == condition and @unseen_skips.has(given.0) }
  }

  @skips_given.filter(given => @unseen_skips.has(given.0)).map(given => given.1)
}
