// Reads a budget from CSV. Below a header, each row is one award: the groups that hold it from the
// outermost in, then its name, and then its amount. An export's rows are cut down to that first.
part proofs/sheet

import csv
import parallel
import unicode
import ./amounts { Amount }
import ./batch { Batch }
import ./budget { Award, Budget, Group }
import ./choices { Choices }
import ./filter { Condition, Filter }
import ./headings { BadHeading }
import ./names { Names }
import ./problems { Problem }
import ./tidy

pub type Refusal =
  | not_utf8
  | bad_csv(csv.ParseError)
  | bad_heading(BadHeading)
  | bad_row(line: Int, Problem)
  | unmatched(List<Condition>)
  | nothing_to_draw

pub fn Refusal.message(self) -> Text {
  match self {
    :not_utf8 => "the budget isn't UTF-8"
    :bad_csv(error) => "{error}"
    :bad_heading(error) => error.message()
    :bad_row(line, problem) => "line {line}: {problem.message}"
    :unmatched(values) => "no row matches --only {values.map(each => each.text()).join(" or ")}"
    :nothing_to_draw => "the budget has no money to draw"
  }
}

// Fewer bytes than this are quicker to read plainly.
const shortest_batch = 1024

// A group whose rows are still being read. Its subgroups are added once they're complete.
type OpenGroup {
  name: Text,
  parent: Size,
  awards: List<Award> = [],
  subgroups: List<Group> = [],
  path: ProofOnly<List<Text>> = proof_only([]),
}

// The first group is the whole budget, and every other comes after its parent.
spec fn form_tree(groups: [OpenGroup]) -> Bool {
  groups.size >= 1 and groups[0].path == [] and every at in 1..groups.size {
    groups[at].parent < at and groups[at].path == groups[groups[at].parent].path + [groups[at].name]
  }
}

// How many times an award has been added to a group with this path.
spec fn copies_added(groups: [OpenGroup], path: [Text], award: Award) -> Int {
  groups.sum(open => if open.path == path { open.awards.count_of(award) } else { 0 })
}

pub type Builder {
  choices: Choices,
  groups: List<OpenGroup>,
  positions: Map<(Size, Text), Size> = Map(),  // by a group's parent and name
  by_prefix: Map<List<u8>, Size> = Map(),      // by how a row spells its groups
  total: Amount = 0,
  names: Names = Names.new(),
  column_count: Size? = none,       // known once the header has been read
  chosen_columns: List<Size> = [],  // where the header has those of `choices`
  filter: Filter? = none,
  rows_left_out: Size = 0,
  line_count: Size = 0,
  has_byte_order_mark: Bool = false,
  refusal: Refusal? = none,
  unfinished: List<u8> = [],   // the start of a row
  is_in_quotes: Bool = false,  // at the end of `unfinished`
}
  claim form_tree(@groups) and every open in @groups { open.subgroups.is_empty() }
  claim every key, at in @positions {
    0 < at < @groups.size and key == (@groups[at].parent, @groups[at].name)
  }
  // So groups with the same name and the same parent are one group.
  claim every at in 1..@groups.size { @positions.get((@groups[at].parent, @groups[at].name)) == at }

pub fn Builder.new(take choices: Choices = Choices {}) -> Builder {
  root = OpenGroup { name: tidy.group_name(choices.title), parent: 0 }
  Builder { choices, groups: [root] }
}

// Some of the input, cut anywhere. `rows` are its whole lines, from `start` to `end`, as they read
// if `start` isn't inside quotes.
pub type Chunk { bytes: List<u8>, start: Size, end: Size, rows: Batch? }

// Does most of the work of reading a chunk, and needs nothing from those before it.
pub fn scan(take bytes: List<u8>, choices: Choices) -> Chunk {
  (start, end) = ((bytes.find('\n') else -1) + 1, (bytes.find_last('\n') else -1) + 1)
  rows = read_batch(bytes[start..end], choices)
  Chunk { bytes, start, end, rows }
}

// Returns none if the rows have a mistake or have to be cut down.
fn read_batch(rows: [u8], choices: Choices) -> Batch? {
  if choices.takes_everything() { batch.read(rows, choices.currency) } else { none }
}

// Takes the chunks in order, as they were scanned with its own choices.
pub fn Builder.add(edit self, take chunk: Chunk) {
  Chunk { bytes, start, end, rows } = take chunk
  @add_bytes(bytes[..start])
  was_right = @unfinished.is_empty() and @add_batch(rows)
  @add_bytes(bytes[if was_right { end } else { start }..])
}

// Adds the rows that these bytes complete.
fn Builder.add_bytes(edit self, bytes: [u8]) {
  @is_in_quotes = @is_in_quotes != (bytes.count(byte => byte == '"') % 2 == 1)
  end = end_of_rows(bytes, @is_in_quotes) else return @unfinished.extend(bytes)
  var rows = replace(edit @unfinished, copy bytes[end..])
  rows.extend(bytes[..end])
  if rows.size < shortest_batch or not @add_batch(read_batch(rows, @choices)) { @add_plainly(rows) }
}

// Returns where the last whole row ends, which is at a line break that's outside quotes.
fn end_of_rows(bytes: [u8], ends_in_quotes: Bool) -> Size? {
  var is_in_quotes = ends_in_quotes
  for at, byte in reverse bytes {
    if byte == '\n' and not is_in_quotes { return at + 1 }
    if byte == '"' { is_in_quotes = not is_in_quotes }
  }

  none
}

// Returns false, having added no award, if there's no batch or it has a mistake.
fn Builder.add_batch(edit self, take found: Batch?) -> Bool {
  var rows = found else return false
  if @refusal is not none or @column_count != rows.column_count { return false }
  total = @total.checked_add(rows.total) else return false
  var parents = List<Size>()
  for family in rows.families {
    parents.push(@group_for_prefix(family.prefix) else return false)
  }

  first_page = @names.append(take rows.names)
  if Set.of(parents).size == parents.size {
    for at, family in rows.families {
      @add_awards(parents[at], rows.awards[family.start..family.end], first_page)
    }
  } else {
    // A group is spelled in two ways, and its awards still have to keep the order of their rows.
    var by_row: List<(Size, Size)> = List.filled(rows.awards.size, (0, 0))
    for number, family in rows.families {
      for at in family.start..family.end { by_row[rows.row_numbers[at]] = (parents[number], at) }
    }

    for (parent, at) in by_row { @add_awards(parent, rows.awards[at..at + 1], first_page) }
  }

  @total = total
  @line_count += rows.line_count
  true
}

fn Builder.add_awards(edit self, parent: Size, awards: [Award], first_page: Size) {
  edit siblings = @groups[parent].awards
  for award in awards {
    siblings.push(Award { ..award, name: award.name.moved(first_page) })
  }
}

fn Builder.group_for_prefix(edit self, prefix: [u8]) -> Size? {
  if @by_prefix.get(prefix) is some(position) { return position }
  row = "{try prefix.utf8()}name"
  var reader = csv.reader_with_blank_lines(row, ',')
  _ = reader.next() catch _ { return none }
  position = @group_for(reader.row[..reader.row.size - 1]) catch _ { return none }
  @by_prefix[prefix] = position
  position
}

// Reads any rows, and keeps the first mistake. Bytes that aren't UTF-8 outrank it, wherever they
// are.
fn Builder.add_plainly(edit self, rows: [u8]) {
  text = rows.utf8() else {
    @refusal = :not_utf8
    return
  }

  if @refusal is not none { return }
  @add_rows(text) catch refusal { @refusal = refusal }
  @line_count += text.count("\n")
}

fn Builder.add_rows(edit self, text: Str) {
  // The reader drops a byte-order mark that starts its text, which is only right on the first line.
  (guarded, lines_before) = if @line_count == 0 {
    @has_byte_order_mark = text.starts_with("\u{feff}")
    (copy text, 0)
  } else {
    ("\n{text}", @line_count - 1)
  }

  var reader = csv.reader(guarded, ',')
  loop {
    has_row = reader.next() catch e {
      fail Refusal.bad_csv(csv.ParseError { ..e, line: lines_before + e.line })
    }

    if not has_row { return }
    @add_row(reader.row) catch e {
      fail match e {
        Problem(problem) => Refusal.bad_row(lines_before + reader.line, problem)
        BadHeading(error) => Refusal.bad_heading(error)
      }
    }
  }
}

fn check_header(cells: [Text]) {
  if cells.size < 2 { fail Problem.too_few_columns }

  // Taking the first award for a header would lose it.
  if not is_heading(unicode.trim(cells[cells.size - 1]).char_list()) { fail Problem.no_header }
}

// A heading is a currency sign, or has a visible letter that can't be an exponent's.
fn is_heading(cell: [Char]) -> Bool {
  if amounts.is_sign(cell) { return true }
  has_digit = cell.any(each => each.is_digit())
  visible = cell.filter(each => not unicode.is_default_ignorable(each))
  visible.any(each => unicode.is_letter(each) and not (has_digit and each is 'e' | 'E'))
}

fn Builder.add_row(edit self, cells: [Text]) {
  if cells.all(cell => tidy.is_blank(cell)) { return }
  column_count = @column_count else return @read_header(cells)
  if cells.size != column_count { fail Problem.wrong_cell_count }
  if edit @filter is some(rules) and not rules.judge(cells) {
    @rows_left_out += 1
    return
  }

  if @chosen_columns.is_empty() { return @add_award(cells) }
  @add_award(@chosen_columns.map(at => cells[at]))
}

fn Builder.read_header(edit self, cells: [Text]) {
  if @choices.columns.is_empty() { check_header(cells) }
  @chosen_columns = @choices.columns.map(heading => headings.column_of(heading, cells))
  if @choices.has_filter() { @filter = Filter.new(cells, @choices.only, @choices.skip) }
  @column_count = cells.size
}

fn Builder.add_award(edit self, cells: [Text]) {
  claim if succeeds and @choices.columns.is_empty() {
    not tidy.is_number(tidy.award_name(cells[cells.size - 2]), @choices.currency)
  }

  amount = amounts.read(cells[cells.size - 1], @choices.currency)
  @total = @total.checked_add(amount) else fail Problem.total_too_large
  name = tidy.award_name(cells[cells.size - 2])
  if name.is_empty() { fail Problem.blank_name }

  parent = @group_for(cells[..cells.size - 2])

  // The name may be the real amount, or the first part of one that was split at a comma.
  if @choices.columns.is_empty() and tidy.is_number(name, @choices.currency) {
    fail Problem.number_for_name
  }

  award = Award { name: @names.add(name), amount }
  @groups[parent].awards.push(award)
}

spec fn path_of(cells: [Text]) -> List<Text> {
  cells.map(cell => tidy.group_name(cell)).filter(name => not name.is_empty())
}

fn Builder.group_for(edit self, cells: [Text]) -> Size {
  claim if succeeds {
    result < @groups.size and @groups[result].path == path_of(cells)
  }

  var parent: Size = 0, has_passed_blank = false
  for at, cell in cells {
    invariant parent < @groups.size and @groups[parent].path == path_of(cells[..at])

    group_name = tidy.group_name(cell)
    if group_name.is_empty() {
      has_passed_blank = true
    } else {
      if has_passed_blank { fail Problem.blank_group }
      parent = @find_or_open(parent, group_name)
    }
  }

  parent
}

fn Builder.find_or_open(edit self, parent: Size, take name: Text) -> Size {
  proved require parent < @groups.size
  claim result < @groups.size and @groups[result].path == (old @groups)[parent].path + [old name]

  key = (parent, name)
  if @positions.get(key) is some(position) { return position }
  @groups.push(OpenGroup { name: key.1, parent, path: proof_only(@groups[parent].path + [key.1]) })
  @positions[key] = @groups.size - 1
  @groups.size - 1
}

pub fn Builder.finish(take self) -> Budget {
  @add_plainly(@unfinished.take())
  if @refusal is some(refusal) { fail refusal }
  unmatched = @filter?.unmatched_only() else @choices.only
  if not unmatched.is_empty() { fail Refusal.unmatched(unmatched) }
  if @total == 0 { fail Refusal.nothing_to_draw }
  unmatched_skips = @filter?.unmatched_skips() else []
  Builder { groups, names, has_byte_order_mark, rows_left_out, .. } = take self
  Budget { root: close(groups), names, has_byte_order_mark, rows_left_out, unmatched_skips }
}

// Returns the whole budget's group.
fn close(take groups: List<OpenGroup>) -> Group {
  proved require form_tree(groups) and every open in groups { open.subgroups.is_empty() }

  // The tree has each award that was added, once and under its own groups.
  claim every path: List<Text>, award: Award {
    result.copies_at([], path, award) == copies_added(old groups, path, award)
  }

  spec opened = groups
  bounds = List.filled_by(groups.size + 1, at => at)
  var closed = parallel.map_parts(edit groups, bounds, (_, edit part) => {
    budget.group(replace(edit part[0].name, ""), part[0].awards.take())
  })

  loop {
    invariant 1 <= groups.size <= opened.size and closed.size == groups.size
    invariant every at, open in groups {
      open.parent == opened[at].parent and open.path == opened[at].path
    }

    invariant every at, each in closed {
      each.name == opened[at].name and is_permutation(each.awards, opened[at].awards)
    }

    invariant every path: List<Text>, award: Award {
      copies_in_subgroups(groups, path, award) == copies_added(opened[groups.size..], path, award)
    }

    spec waiting = groups
    var open = groups.pop() else panic("the whole budget is a group")
    open.subgroups.reverse()  // They were completed from the last to the first.
    group = closed.remove(groups.size).with_subgroups(open.subgroups.take())
    proof closed_group(group, waiting, opened)
    if groups.is_empty() { return group }
    spec added = group
    groups[open.parent].subgroups.push(group)
    proof added_subgroup(groups, waiting[..groups.size], open.parent, added)
  }
}
