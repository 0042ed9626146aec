// Reads a budget from CSV. Below a header, each row is one award: the groups that hold it from the
// outermost in, then its name, and then its amount. An export's rows are cut down to that first.
import csv
import ./amounts { Amount }
import ./batch { Batch }
import ./budget { Budget }
import ./choices { Choices }
import ./filter { Condition, Filter }
import ./header { Header }
import ./headings { BadHeading }
import ./problems { Problem }
import ./splicer { Splicer }
import ./tidy
import ./tree { Tree }

pub type Refusal =
  | not_utf8
  | bad_csv(csv.ParseError)
  | bad_heading(BadHeading)
  | bad_row(line: Int, Problem)
  | unmatched(List<Condition>)
  | nothing_to_draw

pub fn Refusal.message(self) -> Text {
  match self {
    :not_utf8 => "the budget isn't UTF-8"
    :bad_csv(error) => "{error}"
    :bad_heading(error) => error.message()
    :bad_row(line, problem) => "line {line}: {problem.message}"
    :unmatched(values) => "no row matches --only {values.map(each => each.text()).join(" or ")}"
    :nothing_to_draw => "the budget has no money to draw"
  }
}

// Fewer bytes than this are quicker to read plainly.
const shortest_batch = 1024

pub type Builder {
  choices: Choices,
  splicer: Splicer = Splicer.new(),
  tree: Tree = Tree.new(),
  total: Amount = 0,
  header: Header? = none,
  filter: Filter? = none,
  line_count: Size = 0,
  has_byte_order_mark: Bool = false,
  refusal: Refusal? = none,
}

pub fn Builder.new(take choices: Choices = Choices {}) -> Builder { Builder { choices } }

// Some of the input, cut anywhere. `rows` are its whole lines, from `start` to `end`, as they read
// if `start` isn't inside quotes.
pub type Chunk { bytes: List<u8>, start: Size, end: Size, rows: Batch? }

// Does most of the work of reading a chunk, and needs nothing from those before it.
pub fn scan(take bytes: List<u8>, choices: Choices) -> Chunk {
  (start, end) = ((bytes.find('\n') else -1) + 1, (bytes.find_last('\n') else -1) + 1)
  rows = read_batch(bytes[start..end], choices)
  Chunk { bytes, start, end, rows }
}

// Returns none if the rows have a mistake or have to be cut down.
fn read_batch(rows: [u8], choices: Choices) -> Batch? {
  if choices.takes_everything() { batch.read(rows, choices.currency) } else { none }
}

// Takes the chunks in order, as they were scanned with its own choices.
pub fn Builder.add(edit self, take chunk: Chunk) {
  Chunk { bytes, start, end, rows } = take chunk
  @add_bytes(bytes[..start])

  // `scan` guessed that a row begins at `start`, but the line break before it may be inside quotes.
  // If so, or if the batch can't be added, its lines are read again.
  is_batch_added = @splicer.is_between_rows() and @add_batch(rows)
  @add_bytes(bytes[if is_batch_added { end } else { start }..])
}

// Adds the rows that these bytes complete.
fn Builder.add_bytes(edit self, bytes: [u8]) {
  rows = @splicer.add(bytes) else return
  if rows.size < shortest_batch or not @add_batch(read_batch(rows, @choices)) { @add_plainly(rows) }
}

// Returns false, having added no award, if there's no batch or it has a mistake.
fn Builder.add_batch(edit self, take found: Batch?) -> Bool {
  rows = found else return false
  if @refusal is not none or @header?.column_count != rows.column_count { return false }
  total = @total.checked_add(rows.total) else return false
  line_count = rows.line_count
  if not @tree.add_batch(rows) { return false }
  @total = total
  @line_count += line_count
  true
}

// Reads any rows, and keeps the first mistake. Bytes that aren't UTF-8 outrank it, wherever they
// are.
fn Builder.add_plainly(edit self, rows: [u8]) {
  text = rows.utf8() else {
    @refusal = :not_utf8
    return
  }

  if @refusal is not none { return }
  @add_rows(text) catch refusal { @refusal = refusal }
  @line_count += text.count("\n")
}

fn Builder.add_rows(edit self, text: Str) {
  // The reader drops a byte-order mark that starts its text, which is only right on the first line.
  (guarded, lines_before) = if @line_count == 0 {
    @has_byte_order_mark = text.starts_with("\u{feff}")
    (copy text, 0)
  } else {
    ("\n{text}", @line_count - 1)
  }

  var reader = csv.reader(guarded, ',')
  loop {
    has_row = reader.next() catch e {
      fail Refusal.bad_csv(csv.ParseError { ..e, line: lines_before + e.line })
    }

    if not has_row { return }
    @add_row(reader.row) catch e {
      fail match e {
        Problem(problem) => Refusal.bad_row(lines_before + reader.line, problem)
        BadHeading(error) => Refusal.bad_heading(error)
      }
    }
  }
}

fn Builder.add_row(edit self, cells: [Text]) {
  if cells.all(cell => tidy.is_blank(cell)) { return }
  first_row = @header else return @read_header(cells)
  if cells.size != first_row.column_count { fail Problem.wrong_cell_count }
  if edit @filter is some(rules) and not rules.judge(cells) { return }
  if not @choices.has_chosen_columns() { return @add_award(cells) }
  @add_award(first_row.chosen_cells(cells))
}

fn Builder.read_header(edit self, cells: [Text]) {
  @header = Header.read(cells, @choices)
  if @choices.has_filter() { @filter = Filter.new(cells, @choices.only, @choices.skip) }
}

fn Builder.add_award(edit self, cells: [Text]) {
  claim if succeeds and not @choices.has_chosen_columns() {
    not tidy.is_number(tidy.award_name(cells[cells.size - 2]), @choices.currency)
  }

  amount = amounts.read(cells[cells.size - 1], @choices.currency)
  @total = @total.checked_add(amount) else fail Problem.total_too_large
  name = tidy.award_name(cells[cells.size - 2])
  if name.is_empty() { fail Problem.blank_name }

  parent = @tree.group_for(cells[..cells.size - 2])

  // The name may be the real amount, or the first part of one that was split at a comma.
  if not @choices.has_chosen_columns() and tidy.is_number(name, @choices.currency) {
    fail Problem.number_for_name
  }

  @tree.add_award(parent, name, amount)
}

pub fn Builder.finish(take self) -> Budget {
  @add_plainly(@splicer.finish())
  if @refusal is some(refusal) { fail refusal }
  unmatched = @filter?.unmatched_only() else @choices.only
  if not unmatched.is_empty() { fail Refusal.unmatched(unmatched) }
  if @total == 0 { fail Refusal.nothing_to_draw }
  unmatched_skips = @filter?.unmatched_skips() else []
  rows_left_out = @filter?.rows_left_out else 0
  Builder { tree, has_byte_order_mark, .. } = take self
  (root, names) = tree.finish()
  Budget { root, names, has_byte_order_mark, rows_left_out, unmatched_skips }
}
