// Reads a budget from CSV. Below a header, each row is one award: the groups that hold it from the
// outermost in, then its name, and then its amount.
import csv
import unicode
import ../choices { Choices }
import ./budget { Amount, Money, Node }
import ./export

pub table Problem  | message: Str {
  too_few_columns  | "expected a header with at least two columns, a name and an amount"
  no_header        | "expected a header that ends with a word, such as Amount"
  wrong_cell_count | "the row doesn't have as many cells as the header"
  blank_name       | "the award has no name"
  blank_group      | "a group is blank, but one inside it isn't"
  bad_amount       | "expected an amount such as 1200 or 1200.50"
  doubtful_point   | "the point may mark thousands, so write an amount as 1200 or 1.20"
  negative_amount  | "a negative amount has no area to draw"
  total_too_large  | "the amounts add up to more than 92233720368547758.07"
  number_for_name  | "the award's name is only a number, so choose the columns with --name and --amount"
}

pub data BadRow { line: Int, problem: Problem }
pub data NothingToDraw {}

// A group whose rows are still being read. Its subgroups are added once they're complete.
type OpenGroup { name: Text, parent: Size, awards: List<Node> = [], subgroups: List<Node> = [] }

// The first group is the whole budget, and every other comes after its parent.
type Builder {
  groups: List<OpenGroup>,
  positions: Map<(Size, Text), Size> = Map(),  // by a group's parent and name
  total: Amount = 0,
}

// Returns the group that holds the whole budget, whose name is the title.
pub fn read(text: Str, choices: Choices = Choices {}, title: Str = "") -> Node {
  var reader = csv.reader(text, ',')
  if not next_row(edit reader) {
    export.check_values_match(choices.only, [], [])
    fail NothingToDraw {}
  }

  header = copy reader.row
  if choices.columns.is_empty() {
    check_header(header) catch problem { fail BadRow { line: reader.line, problem } }
  }

  chosen = choices.columns.map(heading => export.column_of(heading, header))
  for condition in choices.only + choices.skip { _ = export.column_of(condition.heading, header) }

  root = OpenGroup { name: tidied(title), parent: 0 }
  var builder = Builder { groups: [root] }, rows = List<List<Text>>()
  while next_row(edit reader) {
    (row, line) = (reader.row, reader.line)
    if row.size != header.size { fail BadRow { line, problem: :wrong_cell_count } }
    rows.push(row)
    if not export.is_kept(choices, header, row) { continue }

    var cells = if chosen.is_empty() { copy row } else { chosen.map(at => row[at]) }
    if choices.currency is some(sign) {
      cells[cells.size - 1] = export.without_currency(cells[cells.size - 1], sign)
        else fail BadRow { line, problem: :bad_amount }
    }

    builder.add_row(cells) catch problem { fail BadRow { line, problem } }
    if chosen.is_empty() and is_number(cells[cells.size - 2], choices.currency else "") {
      fail BadRow { line, problem: :number_for_name }
    }
  }

  export.check_values_match(choices.only, header, rows)
  if builder.total == 0 { fail NothingToDraw {} }
  builder.finish()
}

// Skips empty rows.
fn next_row(edit reader: csv.Reader) -> Bool {
  while reader.next() {
    if reader.row.any(cell => not is_blank(cell)) { return true }
  }

  false
}

fn check_header(cells: [Text]) {
  if cells.size < 2 { fail Problem.too_few_columns }

  // Taking the first award for a header would lose it.
  last = unicode.trim(cells[cells.size - 1]).char_list()
  if last is [sign] and unicode.category(sign) is :currency_symbol { return }
  var letters = last.filter(character => unicode.is_letter(character) and not is_dropped(character))
  if last.any(character => character.is_digit()) {
    letters.retain(letter => letter is not 'e' | 'E')
  }

  if letters.is_empty() { fail Problem.no_header }
}

fn read_amount(cell: Str) -> Amount {
  figure = unicode.trim(cell).trim_prefix("+")
  shape = Text.from_chars(figure.char_list().map(each => if each.is_digit() { '9' } else { each }))
  if shape is "9.999" | "99.999" | "999.999" and figure[0] != '0' { fail Problem.doubtful_point }

  money = Money.read(unicode.trim(cell)) else fail Problem.bad_amount
  Amount.of(money) else fail Problem.negative_amount
}

pub fn is_number(cell: Str, sign: Str) -> Bool {
  (name, others) = (unicode.trim(cell).char_list(), "., {sign}".char_list())
  digits = name.filter(each => not others.has(each))
  not digits.is_empty() and digits.all(each => each is '0'..='9')
}

// Default_Ignorable_Code_Point in Unicode's DerivedCoreProperties.txt, without the two joiners.
fn is_dropped(character: Char) -> Bool {
  Int(character) is 0xad | 0x34f | 0x61c | 0x115f | 0x1160 | 0x17b4 | 0x17b5 | 0x180b..=0x180f
    | 0x200b | 0x200e | 0x200f | 0x202a..=0x202e | 0x2060..=0x206f | 0x3164 | 0xfe00..=0xfe0f
    | 0xfeff | 0xffa0 | 0xfff0..=0xfff8 | 0x1bca0..=0x1bca3 | 0x1d173..=0x1d17a | 0xe0000..=0xe0fff
}

fn without_dropped(cell: Str) -> Text {
  Text.from_chars(cell.char_list().filter(each => not is_dropped(each)))
}

fn is_blank(cell: Str) -> Bool {
  without_dropped(cell).char_list().all(each => each.is_space() or each is '\u{200c}' | '\u{200d}')
}

// Composes accents, so that names which look the same are the same.
fn read_name(cell: Str) -> Text { unicode.nfc(unicode.trim(cell)) }

pub fn tidied(cell: Str) -> Text {
  if is_blank(cell) { return "" }
  read_name(unicode.words(without_dropped(cell)).join(" ")).replace("‘", "'").replace("’", "'")
}

fn Builder.add_row(edit self, cells: [Text]) {
  amount = read_amount(cells[cells.size - 1])
  @total = @total.checked_add(amount) else fail Problem.total_too_large
  name = read_name(cells[cells.size - 2])
  if is_blank(name) { fail Problem.blank_name }

  var parent: Size = 0, has_passed_blank = false
  for cell in cells[..cells.size - 2] {
    if is_blank(cell) {
      has_passed_blank = true
    } else {
      if has_passed_blank { fail Problem.blank_group }
      parent = @find_or_open(parent, tidied(cell))
    }
  }

  @groups[parent].awards.push(budget.award(name, amount))
}

fn Builder.find_or_open(edit self, parent: Size, take name: Text) -> Size {
  key = (parent, name)
  if @positions.get(key) is some(position) { return position }
  @groups.push(OpenGroup { name: key.1, parent })
  @positions[key] = @groups.size - 1
  @groups.size - 1
}

fn Builder.finish(take self) -> Node {
  loop {
    OpenGroup { name, parent, awards, subgroups } =
      @groups.pop() else panic("the whole budget is a group")
    var children = awards, later = subgroups
    later.reverse()  // They were completed from the last to the first.
    children.append(later)
    group = budget.group(name, children)
    if @groups.is_empty() { return group }
    @groups[parent].subgroups.push(group)
  }
}
