// Decides which rows of an export are kept.
import ./headings
import ./tidy

// A heading and a value, as they were typed.
pub data Condition { heading: Text, value: Text }

pub fn Condition.text(self) -> Text { "\"{@heading}={@value}\"" }

// A cell's position and its tidied text.
type Cell { column: Size, text: Text }

fn cell_of(row: [Text], column: Size) -> Cell { Cell { column, text: tidy.text(row[column]) } }

spec fn Cell.is_in(self, row: [Text]) -> Bool {
  @column < row.size and tidy.text(row[@column]) == @text
}

fn Condition.cell(self, header: [Text]) -> Cell {
  claim succeeds == (header.count(cell => headings.matches(cell, @heading)) == 1)
  claim if succeeds {
    result.column < header.size
      and headings.matches(header[result.column], @heading)
      and result.text == tidy.text(@value)
  }

  Cell { column: headings.column_of(@heading, header), text: tidy.text(@value) }
}

// The values of one option, --only or --skip, and which of them some row has matched. A row takes
// one lookup for each column, however many values there are.
type Values {
  given: List<(Cell, Condition)>,  // in order, with any repeats
  columns: List<Size>,
  is_matched: Map<Cell, Bool>,
  unmatched_count: Size,
}
  claim every column: Size {
    @columns.has(column) == any cell, _ in @is_matched { cell.column == column }
  }
  claim every value: Cell {
    @has(value) == any entry in @given { entry.0 == value }
  }
  claim @unmatched_count == @is_matched.values().count(is_matched => not is_matched)

spec fn Values.has(self, value: Cell) -> Bool { @is_matched.has(value) }

spec fn Values.is_unmatched(self, value: Cell) -> Bool { @is_matched.get(value) == false }

// Whether these are just the values of the conditions, and no row has matched any yet.
spec fn Values.start_with(self, conditions: [Condition], header: [Text]) -> Bool {
  @given.size == conditions.size
    and (every at, condition in conditions { @given[at] == (condition.cell(header), condition) })
    and every value: Cell {
      @has(value) == conditions.any(condition => condition.cell(header) == value)
        and @is_unmatched(value) == @has(value)
    }
}

fn Values.new(header: [Text], conditions: [Condition]) -> Values {
  claim if succeeds { result.start_with(conditions, header) }

  cells = conditions.map(condition => condition.cell(header))
  is_matched = Map.of(cells, cell => (cell, false))
  Values {
    given: List.filled_by(cells.size, at => (cells[at], conditions[at])),
    columns: Set.of(cells.map(cell => cell.column)).into_list(),
    unmatched_count: is_matched.size,
    is_matched,
  }
}

// Whether the row has one of the values for this column.
spec fn Values.match_in(self, row: [Text], column: Size) -> Bool {
  any value, _ in @is_matched { value.column == column and value.is_in(row) }
}

// Whether the only change is that the values which the row has in these columns are now matched.
spec fn Values.have_noted(self, before: Values, row: [Text], columns: [Size]) -> Bool {
  @given == before.given and @columns == before.columns and every value: Cell {
    @has(value) == before.has(value)
      and @is_unmatched(value)
        == (before.is_unmatched(value) and not (value.is_in(row) and columns.has(value.column)))
  }
}

// Returns whether the row's cell in this column is one of the values, and notes it if so.
inline fn Values.note(edit self, row: [Text], column: Size) -> Bool {
  claim result == (old self).match_in(row, column) and @have_noted(old self, row, [column])

  edit is_matched = @is_matched.get(cell_of(row, column)) else return false
  if not is_matched {
    is_matched = true
    @unmatched_count -= 1
  }

  true
}

// Returns whether a row is still kept, if each of these columns has to match, or else none may.
fn Values.judge(edit self, row: [Text], must_match: Bool, was_kept: Bool) -> Bool {
  claim result
    == (was_kept and every column in @columns { (old self).match_in(row, column) == must_match })
  claim @have_noted(old self, row, @columns)

  var is_kept = was_kept
  for at in 0..@columns.size {
    invariant @have_noted(old self, row, @columns[..at])
    invariant is_kept
      == (was_kept
        and every column in @columns[..at] { (old self).match_in(row, column) == must_match })

    // A value counts as matched even by a row that's left out. So the rest of such a row can only
    // be passed over once every value has been matched.
    if not is_kept and @unmatched_count == 0 { return false }
    if @note(row, @columns[at]) != must_match { is_kept = false }
  }

  is_kept
}

// Those that no row has matched so far, in the order that they were given.
fn Values.unmatched(self) -> List<(Cell, Condition)> {
  claim every entry: (Cell, Condition) {
    result.has(entry) == (@given.has(entry) and @is_unmatched(entry.0))
  }

  @given.filter(entry => @is_matched.get(entry.0) == false)
}

pub type Filter { only: Values, skip: Values, pub readonly rows_left_out: Size = 0 }

pub fn Filter.new(header: [Text], only: [Condition], skip: [Condition]) -> Filter {
  claim if succeeds {
    result.only.start_with(only, header) and result.skip.start_with(skip, header)
  }

  Filter { only: Values.new(header, only), skip: Values.new(header, skip) }
}

// Returns whether the row is kept. It has as many cells as the header.
pub fn Filter.judge(edit self, row: [Text]) -> Bool {
  claim result
    == (every named, _ in @only.is_matched { @only.match_in(row, named.column) }
      and every value, _ in @skip.is_matched { not value.is_in(row) })
  claim @only.have_noted(old @only, row, @only.columns)
  claim @skip.have_noted(old @skip, row, @skip.columns)

  is_wanted = @only.judge(row, must_match: true, was_kept: true)
  is_kept = @skip.judge(row, must_match: false, was_kept: is_wanted)
  if not is_kept { @rows_left_out += 1 }
  is_kept
}

// The conditions of --only that no row has matched so far. One that's repeated is listed once.
pub fn Filter.unmatched_only(self) -> List<Condition> {
  claim result.is_empty() == every value, _ in @only.is_matched { not @only.is_unmatched(value) }

  Map.of_pairs(@only.unmatched()).values()
}

// The same for --skip, but with any repeats.
pub fn Filter.unmatched_skips(self) -> List<Condition> {
  claim every condition: Condition {
    result.has(condition)
      == any entry in @skip.given { entry.1 == condition and @skip.is_unmatched(entry.0) }
  }

  @skip.unmatched().map(entry => entry.1)
}
