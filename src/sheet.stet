// Reads a budget from CSV. Below a header, each row is one award: the groups that hold it from the
// outermost in, then its name, and then its amount.
import cores
import csv
import parallel
import unicode
import ./batch { Batch }
import ./budget { Amount, Award, Budget, Group, Money }
import ./names { Names }

pub table Problem  | message: Str {
  too_few_columns  | "expected a header with at least two columns, a name and an amount"
  no_header        | "expected a header, but this row ends with a number"
  wrong_cell_count | "the row doesn't have as many cells as the header"
  blank_name       | "the award has no name"
  blank_group      | "a group is blank, but one inside it isn't"
  bad_amount       | "expected an amount such as 1200 or 1200.50"
  negative_amount  | "a negative amount has no area to draw"
  total_too_large  | "the amounts add up to more than 92233720368547758.07"
}

pub type Refusal =
  | not_utf8
  | bad_csv(csv.ParseError)
  | bad_row(line: Int, Problem)
  | nothing_to_draw

pub fn Refusal.message(self) -> Text {
  match self {
    :not_utf8 => "the budget isn't UTF-8"
    :bad_csv(error) => "{error}"
    :bad_row(line, problem) => "line {line}: {problem.message}"
    :nothing_to_draw => "the budget has no money to draw"
  }
}

// A group whose rows are still being read. Its subgroups are added once they're complete.
type OpenGroup { name: Text, parent: Size, awards: List<Award> = [], subgroups: List<Group> = [] }

// The first group is the whole budget, and every other comes after its parent.
type Builder {
  groups: List<OpenGroup> = [OpenGroup { name: "", parent: 0 }],
  positions: Map<(Size, Text), Size> = Map(),  // by a group's parent and name
  by_prefix: Map<List<u8>, Size> = Map(),      // by how a row spells its groups
  total: Amount = 0,
  names: Names = Names.new(),
  column_count: Size? = none,  // known once the header has been read
  line_count: Size = 0,
  refusal: Refusal? = none,
}

// `next` takes some whole rows from the source, and is told about how many bytes they should be.
pub fn read<S: Owned, E: Copy>(
  take source: S,
  next: concurrent fn(edit S, Size) -> List<u8>? fails E,
  chunk_size: Size = 1 << 17,
) -> Budget {
  var builder = Builder {}
  while builder.column_count is none and builder.refusal is none {
    builder.add_plainly(next(edit source, 1) else fail Refusal.nothing_to_draw)
  }

  column_count = builder.column_count else 2
  (built, _) = cores.fold_stream(
    source,
    (edit rest) => next(edit rest, chunk_size),
    :in_order,
    builder,
    (take chunk) => (batch.read(chunk, column_count), chunk),
    (edit so_far, take both) => so_far.add_chunk(take both.0, both.1),
  )

  if built.refusal is some(refusal) { fail refusal }
  if built.total == 0 { fail Refusal.nothing_to_draw }
  built.finish()
}

// Returns where the last whole row ends, which is at a line break that's outside quotes.
pub simd fn end_of_rows(bytes: [u8]) -> Size? {
  var parity = u8(0)
  for byte in bytes {
    parity = parity +% if byte == '"' { u8(1) } else { 0 }
  }

  parity &= 1
  for at in reverse 0..bytes.size {
    if bytes[at] == '\n' and parity == 0 { return at + 1 }
    parity ^= u8(bytes[at] == '"')
  }

  none
}

fn Builder.add_chunk(edit self, take found: Batch?, chunk: [u8]) {
  if @refusal is none and take found is some(rows) and @add_batch(rows) { return }
  @add_plainly(chunk)
}

// Returns false, having added no award, if the batch has a mistake.
fn Builder.add_batch(edit self, take rows: Batch) -> Bool {
  total = @total.checked_add(rows.total) else return false
  var parents = List<Size>()
  for family in rows.families {
    parents.push(@group_for_prefix(family.prefix) else return false)
  }

  first_page = @names.append(take rows.names)
  var start: Size = 0
  for at, family in rows.families {
    edit awards = @groups[parents[at]].awards
    for award in rows.awards[start..family.end] {
      awards.push(Award { ..award, name: award.name.moved(first_page) })
    }

    start = family.end
  }

  @total = total
  @line_count += rows.line_count
  true
}

fn Builder.group_for_prefix(edit self, prefix: [u8]) -> Size? {
  if @by_prefix.get(prefix) is some(position) { return position }
  row = "{try prefix.utf8()}name"
  var reader = csv.reader_with_blank_lines(row, ',')
  _ = reader.next() catch _ { return none }
  position = @group_for(reader.row[..reader.row.size - 1]) catch _ { return none }
  @by_prefix[prefix] = position
  position
}

// Reads any chunk, and keeps the first mistake. Bytes that aren't UTF-8 outrank it, wherever they
// are.
fn Builder.add_plainly(edit self, chunk: [u8]) {
  text = chunk.utf8() else {
    @refusal = :not_utf8
    return
  }

  if @refusal is not none { return }
  @add_rows(text) catch refusal { @refusal = refusal }
  @line_count += text.count("\n")
}

fn Builder.add_rows(edit self, text: Str) {
  // The reader drops a byte-order mark that starts its text, which is only right for the first
  // chunk.
  (guarded, lines_before) = if @line_count == 0 {
    (copy text, 0)
  } else {
    ("\n{text}", @line_count - 1)
  }

  var reader = csv.reader(guarded, ',')
  loop {
    has_row = reader.next() catch e {
      fail Refusal.bad_csv(csv.ParseError { ..e, line: lines_before + e.line })
    }

    if not has_row { return }
    @add_row(reader.row) catch problem { fail Refusal.bad_row(lines_before + reader.line, problem) }
  }
}

fn check_header(cells: [Text]) {
  if cells.size < 2 { fail Problem.too_few_columns }

  // Taking the first award for a header would lose it.
  if unicode.trim(cells[cells.size - 1]).to_float() is not none { fail Problem.no_header }
}

fn read_amount(cell: Str) -> Amount {
  money = Money.read(unicode.trim(cell)) else fail Problem.bad_amount
  Amount.of(money) else fail Problem.negative_amount
}

// Composes accents, so that names which look the same are the same.
fn read_name(cell: Str) -> Text { unicode.nfc(unicode.trim(cell)) }

fn Builder.add_row(edit self, cells: [Text]) {
  column_count = @column_count else {
    check_header(cells)
    @column_count = cells.size
    return
  }

  if cells.all(cell => unicode.trim(cell).is_empty()) { return }
  if cells.size != column_count { fail Problem.wrong_cell_count }
  amount = read_amount(cells[cells.size - 1])
  @total = @total.checked_add(amount) else fail Problem.total_too_large
  name = read_name(cells[cells.size - 2])
  if name.is_empty() { fail Problem.blank_name }

  parent = @group_for(cells[..cells.size - 2])
  award = Award { name: @names.add(name), amount }
  @groups[parent].awards.push(award)
}

fn Builder.group_for(edit self, cells: [Text]) -> Size {
  var parent: Size = 0, has_passed_blank = false
  for cell in cells {
    group_name = read_name(cell)
    if group_name.is_empty() {
      has_passed_blank = true
    } else {
      if has_passed_blank { fail Problem.blank_group }
      parent = @find_or_open(parent, group_name)
    }
  }

  parent
}

fn Builder.find_or_open(edit self, parent: Size, take name: Text) -> Size {
  key = (parent, name)
  if @positions.get(key) is some(position) { return position }
  @groups.push(OpenGroup { name: key.1, parent })
  @positions[key] = @groups.size - 1
  @groups.size - 1
}

fn Builder.finish(take self) -> Budget {
  bounds = List.filled_by(@groups.size + 1, at => at)
  var closed = parallel.map_parts(edit @groups, bounds, (_, edit part) => {
    budget.group(replace(edit part[0].name, ""), part[0].awards.take())
  })

  loop {
    var open = @groups.pop() else panic("the whole budget is a group")
    open.subgroups.reverse()  // They were completed from the last to the first.
    group = closed.remove(@groups.size).with_subgroups(open.subgroups.take())
    if @groups.is_empty() { return Budget { root: group, names: take @names } }
    @groups[open.parent].subgroups.push(group)
  }
}
