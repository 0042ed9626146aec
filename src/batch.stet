// Reads some whole lines of a budget quickly, without knowing the rows before them. It gives up on
// any mistake, and leaves sheet.stet to find and report it.
part proofs/batch

import csv
import masks
import unicode
import ./amounts { Amount, Money, Sign }
import ./budget { Award }
import ./lookup { Block, block_of, slack }
import ./names { Names }
import ./tidy

// The rows that begin with the same bytes, up to their names. Their awards are from `start` to
// `end`.
pub data Family { prefix: List<u8>, start: Size, end: Size }

// The families are in the order that they first appear, and the awards are sorted by family.
pub data Batch {
  families: List<Family>,
  awards: List<Award>,
  row_numbers: List<Int>,  // of each award, among the awards
  names: Names,
  total: Amount,
  line_count: Size,
  column_count: Size,  // that of each award's row
}

type Row { amount: Amount, family: Size, name_start: Size, name_end: Size }

// Where a family's prefix was seen. No prefix has the default size.
type Sighting { start: Size = 0, size: Int = -1, family: Size = 0 }

// A row's name is in `input`, or else in `rewritten` as if that followed the input.
type Scan {
  input: [u8],
  sign: Sign?,
  rewritten: List<u8> = [],
  rows: List<Row> = [],
  families: Map<[u8], Size> = Map(),
  recent: List<Sighting> = List.filled(1024, Sighting {}),  // by a hash of the prefix
  total: Amount = 0,
  column_count: Size = 0,
}
  claim @total.units == @rows.sum(row => row.amount.units)
  claim every row in @rows { row.family < @families.size }
  claim every number, entry in @families.entry_list() { entry.value == number }
  claim @recent.size == 1024 and every seen in @recent {
    seen.size == -1
      or (0 <= seen.size <= @input.size - seen.start
        and @families.get(@input[seen.start..seen.start + seen.size]) == seen.family)
  }

// Where a row's last two cells start, and what's known of it so far. Each cell has a bit in
// `odd_cells`, with the last one lowest, that's set if it has a quote, a CR or any but ASCII.
type Line {
  start: Size,
  name_start: Size,
  amount_start: Size,
  cell_count: Size = 1,
  odd_cells: u8 = 0,
}

fn line_at(start: Size) -> Line { Line { start, name_start: start, amount_start: start } }

// The name is the last cell but one.
inline fn Line.has_odd_name(self) -> Bool { @odd_cells & (1 << 1) != 0 }

pub simd fn read(input: [u8], sign: Sign?) -> Batch? {
  var scan = Scan { input, sign }, line = line_at(0), line_count: Size = 0, quoted = u64(0)
  scan.rows.reserve(input.size / 64)
  var marks = [u16(0); 4096 + slack]
  for base in 0..input.size by 4096 {
    part = input[base..min(base + 4096, input.size)]
    count = find_marks(part, edit marks, edit quoted, edit line_count)
    for offset in marks[..count] {
      at = base + offset
      if input[at] == ',' {
        (line.name_start, line.amount_start) = (line.amount_start, at + 1)
        line.cell_count += 1
        line.odd_cells = line.odd_cells <<% 1
      } else if input[at] == '\n' {
        end = at - Int(at > line.start and input[at - 1] == '\r')
        if not scan.add(line, end) { return none }
        line = line_at(at + 1)
      } else {
        line.odd_cells |= 1
      }
    }
  }

  if line.start < input.size { return none }
  scan.sorted(line_count)
}

// Lists where the separators and the odd bytes are, and returns how many there are. `quoted` is all
// ones inside quotes, and otherwise zero.
inline fn find_marks(
  part: [u8],
  edit marks: [u16],
  edit quoted: u64,
  edit line_count: Size,
) -> Size {
  var count: Size = 0, last = [u8(0); 64]
  last[..part.size % 64].copy_from(part[part.size / 64 * 64..])
  for at in 0..part.size by 64 {
    block = if at + 64 <= part.size { part[at..at + 64] } else { last[..] }
    quotes = masks.bitmask_x64(k => block[k] == '"')
    breaks = masks.bitmask_x64(k => block[k] == '\n')
    commas = masks.bitmask_x64(k => block[k] == ',')
    odd = quotes | masks.bitmask_x64(k => (block[k] == '\r') | (block[k] >= 128))
    line_count += breaks.count_ones()

    // A byte is inside quotes if an odd number of them come before it.
    var inside = quotes
    for step in 0..6 { inside ^= inside <<% (1 << step) }
    inside ^= quoted
    quoted = 0 -% (inside >> 63)

    // Listing more than there are saves a branch that's hard to predict.
    var found = ((breaks | commas) & ~inside) | odd
    end = count + found.count_ones()
    while count < end {
      for edit mark in marks[count..count + 6] {
        mark = u16(at + found.trailing_zeros())
        found = masks.clear_first_set_bit(found)
      }

      count += 6
    }

    count = end
  }

  count
}

// Returns false if the line is neither an award nor empty.
inline fn Scan.add(edit self, line: Line, end: Size) -> Bool {
  if @rows.is_empty() { @column_count = max(line.cell_count, 2) }
  line.cell_count == @column_count and @add_award(line, end)
    or is_empty_row(@input[line.start..end])
}

inline fn Scan.add_award(edit self, line: Line, end: Size) -> Bool {
  claim if result {
    @rows.last() is some(row) and not tidy.is_number(@name_of(row), @sign)
  }

  input = @input
  amount = amount_between(input, line.amount_start, end) else return false
  var name_start = line.name_start, name_end: Size = line.amount_start - 1
  if name_start >= name_end { return false }  // This also saves a guard on the slice below.
  cell = input[name_start..name_end]
  name = if not line.has_odd_name() and tidy.is_tidy_award_name(cell) {
    cell
  } else {
    start = @rewritten.size
    if not add_name(cell, edit @rewritten) { return false }
    (name_start, name_end) = (input.size + start, input.size + @rewritten.size)
    @rewritten[start..]
  }

  if tidy.is_number(name, @sign) { return false }
  total = @total.checked_add(amount) else return false
  family = @family_of(line.start, line.name_start)
  @rows.push(Row { amount, family, name_start, name_end })
  @total = total
  true
}

// Compares a whole block with the last row that had the same hash, which takes no branch on its
// size.
inline fn Scan.family_of(edit self, start: Size, end: Size) -> Size {
  require start <= end
  claim @families.get(@input[start..end]) == result

  (input, size) = (@input, end - start)
  if size >= 64 or start + 64 > input.size { return @look_up_family(start, end) }

  used = ~(~u64(0) <<% (8 * min(size, 7)))
  (head, tail) = (input.load_le64(start) & used, input.load_le64(max(end - 8, start)) & used)
  slot = (((head <<% 8) ^ tail ^ u64(size)) *% 0x9e37_79b9_7f4a_7c15) >> 54
  seen = @recent[slot]
  (here, there) = (block_of(input[start..start + 64]), block_of(input[seen.start..seen.start + 64]))
  common = masks.bitmask_x64(k => here[k] != there[k]).trailing_zeros()
  prove every k in 0..common { input[start + k] == input[seen.start + k] }
  if seen.size == size and common >= size { return seen.family }

  family = @look_up_family(start, end)
  @recent[slot] = Sighting { start, size, family }
  family
}

fn Scan.look_up_family(edit self, start: Size, end: Size) -> Size {
  claim @families.get(@input[start..end]) == result

  next: Size = @families.size
  @families.get_or_insert(@input[start..end], next)
}

fn is_empty_row(line: [u8]) -> Bool {
  if line.is_empty() { return true }
  var reader = csv.reader_with_blank_lines(line.utf8() else return false, ',')
  has_row = reader.next() catch _ { return false }
  has_row and reader.row.all(cell => tidy.is_blank(cell))
}

// Takes only a plain amount, so a row with a currency is left to sheet.stet.
inline fn amount_between(input: [u8], start: Size, end: Size) -> Amount? {
  read_short_amount(input, start, end) else read_other_amount(input[start..end])
}

// Whether it's one to eight digits, a point and two more digits.
spec fn is_short_amount(cell: [u8]) -> Bool {
  4 <= cell.size <= 11 and every at, byte in cell {
    if at == cell.size - 3 { byte == '.' } else { '0' <= byte <= '9' }
  }
}

// Needs no branch on how many digits there are.
inline fn read_short_amount(input: [u8], start: Size, end: Size) -> Amount? {
  claim (result is not none)
    == (start <= end <= input.size and end >= 11 and is_short_amount(input[start..end]))
  claim if result is some(amount) {
    amount.units
      == 100 * value_of_digits(input[start..end - 3], 10) + value_of_digits(input[end - 2..end], 10)
  }

  if not (4 <= end - start <= 11 and end >= 11 and input[end - 3] == '.') { return none }
  digits = digit_values(input.load_le64(end - 11), 11 - (end - start))
  (tens, units) = (input[end - 2] ^ '0', input[end - 1] ^ '0')

  prove every at in start..end { (input[at] ^ '0' <= 9) == ('0' <= input[at] <= '9') }

  if not (are_digits(digits) and tens <= 9 and units <= 9) { return none }

  proof digits_in_word(digits, input[start..end - 3], 8)
  Money.units(100 * join_digits(digits) + 10 * Int(tens) + units)
}

const each_byte: u64 = 0x0101_0101_0101_0101

// Takes '0' from each digit, and clears the first `skipped` bytes.
inline fn digit_values(word: u64, skipped: Int) -> u64 {
  require 0 <= skipped < 8
  claim every k in 0..8 {
    byte_of(result, k) == if k < skipped { 0 } else { byte_of(word, k) ^ '0' }
  }

  (word ^ (each_byte * '0')) & (~u64(0) <<% (8 * skipped))
}

inline fn are_digits(values: u64) -> Bool {
  claim result == every k in 0..8 { byte_of(values, k) <= 9 }

  (values | (values +% each_byte * 6)) & (each_byte * 0xf0) == 0
}

// The number whose digits are a word's first `count` bytes.
spec fn number_in(digits: u64, count: Int) -> Int {
  if 1 <= count <= 8 {
    10 * number_in(digits, count - 1) + byte_of(digits, count - 1)
  } else {
    0
  }
}

inline fn join_digits(digits: u64) -> Int {
  proved require every k in 0..8 { byte_of(digits, k) <= 9 }
  claim result == number_in(digits, 8)

  pairs = (digits * 10 + (digits >> 8)) & 0x00ff_00ff_00ff_00ff
  prove every k in 0..4 {
    byte_of(pairs, 2 * k) == 10 * byte_of(digits, 2 * k) + byte_of(digits, 2 * k + 1)
  } by bits

  fours = (pairs * 100 + (pairs >> 16)) & 0x0000_ffff_0000_ffff
  prove fours & 0xffff == 100 * byte_of(pairs, 0) + byte_of(pairs, 2) by bits
  prove fours >> 32 == 100 * byte_of(pairs, 4) + byte_of(pairs, 6) by bits
  Int(fours & 0xffff) * 10_000 + Int(fours >> 32)
}

fn read_other_amount(cell: [u8]) -> Amount? {
  claim if result is not none {
    (inside_quotes(cell) else cell).utf8() is some(text)
      and not amounts.is_in_thousands(unicode.trim(text))
  }

  text = try (inside_quotes(cell) else cell).utf8()
  if text.has('\r') { return none }
  amounts.read_plain(text) catch _ { return none }
}

fn inside_quotes(cell: [u8]) -> [u8]? { (try cell.strip_prefix("\"")).strip_suffix("\"") }

const quote_or_cr = ascii_set("\"\r")

// Returns false if the cell is malformed or blank.
fn add_name(cell: [u8], edit out: List<u8>) -> Bool {
  inside =
    inside_quotes(cell) else return cell.find_in(quote_or_cr) is none and add_tidied(cell, edit out)
  if not inside.has('"') { return add_tidied(inside, edit out) }
  not inside.replace("\"\"", "").has('"') and add_tidied(inside.replace("\"\"", "\""), edit out)
}

inline fn add_tidied(name: [u8], edit out: List<u8>) -> Bool {
  name.utf8() is some(text) and tidy.add_award_name(text, edit out)
}

// The positions of a family's rows, in order.
spec fn members(rows: [Row], family: Int) -> List<Int> {
  claim result.size == rows.count(row => row.family == family)

  last = rows.last() else return []
  earlier = members(rows[..rows.size - 1], family)
  if last.family == family { earlier + [rows.size - 1] } else { earlier }
}

spec fn start_of(rows: [Row], family: Int) -> Int { rows.count(row => row.family < family) }

// A counting sort. Returns the rows' positions, and where each family ends.
fn sort_by_family(rows: [Row], family_count: Size) -> (List<Int>, List<Int>) {
  proved require every row in rows { row.family < family_count }
  claim result.0.size == rows.size and result.1.size == family_count + 1
  claim every family in 0..family_count {
    result.1[family] == start_of(rows, family + 1)
      and has_members(result.0, rows, family, rows.size)
  }

  var ends = List.filled(family_count + 1, 0), order = List.filled(rows.size, 0)
  for row in rows { ends[row.family + 1] += 1 }

  for at in 1..ends.size {
    invariant every family, count in ends {
      count == if family < at { start_of(rows, family) } else { members(rows, family - 1).size }
    }

    ends[at] += ends[at - 1]
  }

  for at, row in rows {
    invariant every family, end in ends {
      end == start_of(rows, family) + members(rows[..at], family).size
    }

    // Each family's part of `order` fills from its start, and never reaches the next one's.
    invariant every family in 0..family_count { has_members(order, rows, family, at) }

    spec before = order
    order[ends[row.family]] = at
    prove every family in 0..family_count { has_members(order, rows, family, at + 1) } by {
      place_row(order, before, rows, family, at)
    }

    ends[row.family] += 1
  }

  prove every family in 0..family_count { ends[family] == start_of(rows, family + 1) } by {
    family_fits(rows, family, rows.size)
  }

  (order, ends)
}

// Whether a family's part of `order` begins with its members among the first `count` rows.
spec fn has_members(order: [Int], rows: [Row], family: Int, count: Int) -> Bool {
  opaque

  0 <= count <= rows.size and every at, member in members(rows[..count], family) {
    order.get(start_of(rows, family) + at) is some(placed) and placed == member
  }
}

inline fn Scan.name_of(self, row: Row) -> [u8] {
  from self

  if row.name_start < @input.size {
    @input[row.name_start..row.name_end]
  } else {
    @rewritten[row.name_start - @input.size..row.name_end - @input.size]
  }
}

spec fn Scan.is_award_of(self, row: Int, award: Award, names: Names) -> Bool {
  Row { amount, name_start, name_end, .. } = @rows.get(row) else return false
  text = @input + @rewritten
  award.amount == amount
    and name_start <= name_end <= text.size
    and names.holds(award.name, text[name_start..name_end])
}

spec fn Scan.is_family(self, number: Int, family: Family) -> Bool {
  @families.get(family.prefix) is some(found)
    and found == number
    and family.start == start_of(@rows, number)
    and family.end == start_of(@rows, number + 1)
}

// Siblings' names end up side by side, which keeps them in the cache while the index is written.
fn Scan.sorted(self, line_count: Size) -> Batch {
  // Each family has just its own rows, once and in order, and each has its own name and amount.
  claim result.families.size == @families.size
    and result.awards.size == @rows.size
    and result.row_numbers.size == @rows.size
  claim every number, family in result.families {
    @is_family(number, family) and has_members(result.row_numbers, @rows, number, @rows.size)
  }

  claim every at, award in result.awards {
    @is_award_of(result.row_numbers[at], award, result.names)
  }

  (order, ends) = sort_by_family(@rows, @families.size)
  var awards = List<Award>(), families = List<Family>()
  var names = Names.new(@rows.sum(row => row.name_end - row.name_start + 1))
  awards.reserve_exact(order.size)
  for done, at in order {
    invariant awards.size == done
      and every each, award in awards { @is_award_of(order[each], award, names) }

    awards.push(Award { name: names.add(@name_of(@rows[at])), amount: @rows[at].amount })
  }

  for prefix, number in @families {
    invariant families.size <= @families.size
      and _rest.entry_list() == @families.entry_list()[families.size..]
    invariant every each, family in families { @is_family(each, family) }

    families.push(Family { prefix, start: families.last()?.end else 0, end: ends[number] })
  }

  Batch {
    families,
    awards,
    row_numbers: order,
    names,
    total: @total,
    line_count,
    column_count: @column_count,
  }
}
