// Writes the index: a CSV row for each tile, and one for each award inside a pool.
import csv
import ./budget { Award }
import ./buffer { Buffer }
import ./cells { Quoting, put, put_amount, put_number }
import ./labels { Outcomes }
import ./layout { Run }
import ./listing { Listing, Stretch }
import ./lookup { slack }
import ./names { Names }

const column_names = "id,parent,kind,path,amount,awards,x,y,width,height,label\n"

// The most bytes in a row's numbers, quotes and label.
const longest_rest = 128

const prefetch_distance = 12

pub type Index {
  runs: [Run],
  outcomes: [Outcomes],
  names: read Names,
  ids: List<Size>,
  listing: Listing,
  has_byte_order_mark: Bool,
}

pub fn Index.new(
  runs: [Run],
  outcomes: [Outcomes],
  names: Names,
  has_byte_order_mark: Bool,
  part_size: Int = 1 << 17,
) -> Index {
  require outcomes.size == runs.size
  proved require layout.are_nested(runs)

  ids = layout.first_ids(runs)
  Index {
    runs,
    outcomes,
    names,
    listing: listing.of(runs, ids, part_size),
    ids,
    has_byte_order_mark,
  }
}

// Excel needs a byte-order mark to read accents, and some other programs can't read one.
pub fn Index.header(self) -> Text {
  if @has_byte_order_mark { "\u{feff}{column_names}" } else { column_names }
}

// The index is `header`, and then each of the parts.
pub fn Index.part_count(self) -> Size { @listing.parts.size }

pub fn Index.write_part(self, number: Size, edit out: Buffer) {
  for stretch in @listing.parts[number] {
    prefix = @listing.prefix(stretch.branch)
    match stretch.rows {
      :tiles(from, to) => @write_tiles(stretch.run, from, to, prefix, edit out)
      :pooled(awards) => @write_pooled(@ids[stretch.run], awards, prefix, edit out)
    }
  }
}

// The office will open this in a spreadsheet, which mustn't run a name as a formula.
fn escaped(row: [Text]) -> Text {
  var writer = csv.Writer.for_people(',', line_ending: :lf)
  writer.write_row(row)
  writer.take_text()
}

// What siblings' rows share, from after the id to before the name.
type Lead { text: List<u8>, path_start: Size, quoting: Quoting }

// The library has rules about how a cell begins, so it's asked about each prefix. Where there is
// none, it writes the rows itself.
fn Lead.new(before_path: Str, prefix: Str) -> Lead {
  sample = escaped(["0", "{prefix}x"])
  quoting = if prefix.is_empty() {
    Quoting.unusual
  } else if sample == "0,{prefix}x\n" {
    Quoting.bare
  } else if sample == "0,\"{prefix}x\"\n" {
    Quoting.quoted
  } else {
    Quoting.unusual
  }

  Lead { text: concat([before_path, prefix]), path_start: before_path.size, quoting }
}

// Writes a row as far as its amount in `out`'s spare space, and returns its size. Returns none if
// the library has to write it.
inline fn Lead.begin_row(self, id: Size?, award: Award, names: Names, edit out: Buffer) -> Int? {
  if @quoting is :unusual { return none }
  (name, size) = names.with_slack(award.name)
  out.reserve(@text.size + size + longest_rest + slack)
  edit row = out.spare()
  start = if id is some(number) { put_number(number, edit row, 0) } else { 0 }
  var at = put(@text, edit row, start)
  quoting = cells.copy_text(name, size, edit row[at..])
  if quoting is :unusual { return none }

  at += size
  if quoting is :quoted or @quoting is :quoted {
    path = start + @path_start
    row.copy_items(path, path + 1, at - path)
    (row[path], row[at + 1]) = ('"', '"')
    at += 2
  }

  row[at] = ','
  put_amount(award.amount, edit row, at + 1)
}

simd fn Index.write_pooled(self, pool: Size, awards: [Award], prefix: Str, edit out: Buffer) {
  lead = Lead.new(",{pool},pooled,", prefix)
  for at, award in awards {
    if awards.get(at + prefetch_distance) is some(later) { @names.prefetch(later.name) }
    if lead.begin_row(none, award, @names, edit out) is some(size) {
      end = put(",1,,,,,\n", edit out.spare(), size)
      out.advance(end)
    } else {
      path = prefix + @names.text_of(award.name)
      out.add(escaped(["", "{pool}", "pooled", path, "{award.amount}", "1", "", "", "", "", ""]))
    }
  }
}

simd fn Index.write_tiles(
  self,
  position: Size,
  from: Size,
  to: Size,
  prefix: Str,
  edit out: Buffer,
) {
  run = @runs[position]
  :awards(awards) = run.piece.content else return out.add(@tile_row(position, 0, prefix))
  lead = Lead.new(",{@parent_id(run)},award,", prefix)
  for at in from..to {
    if awards.get(at + prefetch_distance) is some(later) { @names.prefetch(later.name) }
    var end = lead.begin_row(@ids[position] + at, awards[at], @names, edit out) else {
      out.add(@tile_row(position, at, prefix))
      continue
    }

    rect = run.rect(at)
    edit row = out.spare()
    end = put(",1,", edit row, end)
    for number in [Int(rect.x), rect.y, rect.width, rect.height] {
      end = put_number(number, edit row, end)
      end = put(",", edit row, end)
    }

    end = put(describe(@outcomes[position], at), edit row, end)
    row[end] = '\n'
    out.advance(end + 1)
  }
}

fn Index.parent_id(self, run: Run) -> Text {
  if run.parent is some(at) { "{@ids[at]}" } else { "" }
}

fn Index.tile_row(self, position: Size, at: Size, prefix: Str) -> Text {
  run = @runs[position]
  rect = run.rect(at)
  (kind, award_count) = match run.piece.content {
    :group(_) => (if run.parent is none { "total" } else { "group" }, run.piece.award_count)
    :awards(_) => ("award", 1)
    :pool(_) => ("pool", run.piece.award_count)
  }

  escaped([
    "{@ids[position] + at}",
    @parent_id(run),
    kind,
    prefix + run.piece.name_at(at, @names),
    "{run.piece.amount_at(at)}",
    "{award_count}",
    "{rect.x}",
    "{rect.y}",
    "{rect.width}",
    "{rect.height}",
    describe(@outcomes[position], at),
  ])
}

fn describe(outcomes: Outcomes, at: Size) -> Str {
  match labels.outcome_at(outcomes, at) {
    :with_amount(_) => "name and amount"
    :name_only(_) => "name"
    :no_room => "no room"
    :no_glyph => "not in font"
    :unnamed => ""
  }
}
