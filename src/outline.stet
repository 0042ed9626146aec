// Puts the index's rows in order, in parts that can be written separately.
part proofs/outline

import ./budget { Award, Children, Group }
import ./layout { Run }

// A guess at the size of a row, apart from the path of its group.
const row_size = 100

// What comes before a name in a row, such as "Science / Physics / ".
type Prefix = ProofOnly<List<u8>>

// A group that has rows inside it. The first is the whole budget.
type Heading { name: Str, parent: Size, path_size: Size, prefix: Prefix }

pub type Rows = tiles(from: Size, to: Size) | pooled([Award])

fn Rows.count(self) -> Size {
  match self {
    :tiles(from, to) => to - from
    :pooled(awards) => awards.size
  }
}

fn Rows.between(self, from: Size, to: Size) -> Rows {
  match self {
    :tiles(first, _) => :tiles(first + from, first + to)
    :pooled(awards) => :pooled(awards[from..to])
  }
}

// Rows of siblings. They're some of a run's tiles, or some of the awards in its pool.
pub data Stretch { run: Size, heading: Size, rows: Rows, prefix: Prefix }

pub type Outline {
  pub readonly parts: List<List<Stretch>> = [],
  headings: List<Heading> = [],
  part_size: Int where it >= 1,
  room: Int = 0,  // what's left of the last part
}
  claim every at, heading in @headings {
    if at == 0 {
      heading.prefix == []
    } else {
      heading.parent < at
        and heading.prefix == joined(@headings[heading.parent].prefix, heading.name)
    }
  }
  claim every part in @parts, stretch in part {
    stretch.heading < @headings.size and stretch.prefix == @headings[stretch.heading].prefix
  }

spec fn joined(prefix: [u8], name: Str) -> List<u8> { prefix + name.bytes + " / ".bytes }

// One row of the index. It's about one of a run's tiles, or an award in its pool.
spec data Row { run: Int, prefix: List<u8>, subject: Subject }
spec type Subject = tile(Int) | pooled(Award)

// The names of the group at a position and of those around it, apart from the whole budget.
spec fn prefix_inside(runs: [Run], at: Int) -> List<u8> {
  decreases at

  if not (0 < at < runs.size) { return [] }
  parent = runs[at].parent else 0
  if parent < at { joined(prefix_inside(runs, parent), group_name(runs[at])) } else { [] }
}

// How many times the index should have a row.
spec fn copies_due(runs: [Run], row: Row) -> Int {
  if not (0 <= row.run < runs.size) { return 0 }
  run = runs[row.run]
  prefix = prefix_inside(runs, run.parent else 0)
  tiles = Int(row.prefix == prefix and row.subject is :tile(at) and 0 <= at < run.tiles.size)
  :pool(members) = run.piece.content else return tiles
  tiles + copies_among(members.awards, members.subgroups, prefix, row)
}

spec fn copies_among(awards: [Award], subgroups: [Group], prefix: [u8], row: Row) -> Int {
  copies_in(awards, prefix, row) + subgroups.sum(child => copies_below(child, prefix, row))
}

spec fn copies_in(awards: [Award], prefix: [u8], row: Row) -> Int {
  if row.prefix == prefix and row.subject is :pooled(award) { awards.count_of(award) } else { 0 }
}

spec fn copies_below(group: Group, outer: [u8], row: Row) -> Int {
  prefix = joined(outer, group.name)
  copies_in(group.awards, prefix, row)
    + group.subgroups.sum(child => copies_below(child, prefix, row))
}

spec fn Rows.copies_of(self, run: Int, prefix: [u8], row: Row) -> Int {
  if row.run != run { return 0 }
  match self {
    :tiles(from, to) => Int(row.prefix == prefix and row.subject is :tile(at) and from <= at < to)
    :pooled(awards) => copies_in(awards, prefix, row)
  }
}

spec fn copies_listed(parts: [List<Stretch>], row: Row) -> Int {
  parts.sum(part => part.sum(stretch => stretch.rows.copies_of(stretch.run, stretch.prefix, row)))
}

// Each part is about `part_size` bytes. `ids` has each run's first id.
pub fn of(runs: [Run], ids: [Size], part_size: Int) -> Outline {
  from runs
  proved require layout.are_nested(runs)

  // Each tile and each pooled award is listed once, under its own groups, and nothing else is.
  claim every row: Row { copies_listed(result.parts, row) == copies_due(runs, row) }

  var outline = Outline { part_size }
  for at, run in runs {
    invariant every done in 0..at { outline.headings[done].prefix == prefix_inside(runs, done) }

    _ = outline.add_heading(group_name(run), run.parent else 0)
  }

  var order = List.filled_by(runs.size, at => at)
  order.sort_by_int(at => ids[at])
  prove every at in 0..runs.size { order.has(at) }
  for done, at in order {
    invariant every row: Row {
      copies_listed(outline.parts, row)
        == if any each in order[..done] { each == row.run } { copies_due(runs, row) } else { 0 }
    }

    heading = runs[at].parent else 0
    outline.add_rows(at, heading, :tiles(0, runs[at].tiles.size))
    if runs[at].piece.content is :pool(members) { outline.add_pool(at, heading, members) }
  }

  outline
}

fn group_name(run: Run) -> Str {
  if run.piece.content is :group(group) { group.name[..] } else { "" }
}

fn Outline.add_heading(edit self, take name: Str, parent: Size) -> Size {
  proved require @headings.is_empty() or parent < @headings.size

  prefix: Prefix =
    proof_only(if @headings.is_empty() { [] } else { joined(@headings[parent].prefix, name) })

  // The whole budget's name is in no path but its own.
  path_size = if @headings.is_empty() { 0 } else { @headings[parent].path_size + name.size + 3 }
  @headings.push(Heading { name, parent, path_size, prefix })
  @headings.size - 1
}

// Some of a pool's members that have yet to be listed.
type Waiting { members: Children, heading: Size, prefix: Prefix }

spec fn Waiting.copies_of(self, run: Int, row: Row) -> Int {
  if row.run == run {
    copies_among(@members.awards, @members.subgroups, @prefix, row)
  } else {
    0
  }
}

// Adds each award in or below `members`, depth first.
fn Outline.add_pool(edit self, run: Size, outermost: Size, take members: Children) {
  proved require outermost < @headings.size
  spec all = Waiting {
    members: old members,
    heading: outermost,
    prefix: (old @headings)[outermost].prefix,
  }

  claim (old @headings).is_prefix_of(@headings)
  claim every row: Row {
    copies_listed(@parts, row) == copies_listed(old @parts, row) + all.copies_of(run, row)
  }

  var waiting: List<Waiting> = [
    Waiting { members, heading: outermost, prefix: @headings[outermost].prefix },
  ]
  while waiting.pop()
      is some(Waiting { members: Children { awards, subgroups }, heading, prefix }) {
    invariant (old @headings).is_prefix_of(@headings)
    invariant every each in waiting {
      each.heading < @headings.size and each.prefix == @headings[each.heading].prefix
    }

    invariant every row: Row {
      copies_listed(@parts, row) + waiting.sum(each => each.copies_of(run, row))
        == copies_listed(old @parts, row) + all.copies_of(run, row)
    }

    count = if subgroups is [next, ..] {
      budget.count_before(awards, next.amount)
    } else {
      awards.size
    }

    @add_rows(run, heading, :pooled(awards[..count]))
    if subgroups.is_empty() { continue }
    rest = Children { awards: awards[count..], subgroups: subgroups[1..] }
    waiting.push(Waiting { members: rest, heading, prefix })
    inner = @add_heading(subgroups[0].name, heading)
    waiting.push(Waiting {
      members: subgroups[0].children(),
      heading: inner,
      prefix: @headings[inner].prefix,
    })
  }
}

fn Outline.add_rows(edit self, run: Size, heading: Size, take rows: Rows) {
  proved require heading < @headings.size
  claim every row: Row {
    copies_listed(@parts, row)
      == copies_listed(old @parts, row) + rows.copies_of(run, @headings[heading].prefix, row)
  }

  (count, prefix) = (rows.count(), @headings[heading].prefix)
  size = row_size + @headings[heading].path_size
  var from: Size = 0
  while from < count {
    invariant from <= count and every row: Row {
      copies_listed(@parts, row)
        == copies_listed(old @parts, row) + rows.between(0, from).copies_of(run, prefix, row)
    }

    if @room <= 0 {
      @parts.push([])
      @room = @part_size
    }

    to = min(from + @room.ceil_div(size), count)
    stretch = Stretch { run, heading, rows: rows.between(from, to), prefix }
    proof one_more_stretch(@parts, stretch)
    @parts[@parts.size - 1].push(stretch)
    @room -= (to - from) * size
    from = to
  }
}

// Returns what comes before a name under the heading.
pub fn Outline.prefix(self, heading: Size) -> Text {
  claim if heading < @headings.size { result.bytes == @headings[heading].prefix }

  var inner_first = List<Str>(), at = heading, text = ""
  while at != 0 {
    invariant if heading < @headings.size {
      at <= heading
        and @headings[heading].prefix == @headings[at].prefix + from_outermost(inner_first)
    }

    inner_first.push(@headings[at].name)
    at = @headings[at].parent
  }

  for left, name in reverse inner_first {
    invariant text.bytes + from_outermost(inner_first[..left]) == from_outermost(inner_first)

    text.add("{name} / ")
  }

  text
}

spec fn from_outermost(inner_first: [Str]) -> List<u8> {
  name = inner_first.last() else return []
  joined([], name) + from_outermost(inner_first[..inner_first.size - 1])
}
