// Puts the index's rows in order, in parts that can be written separately.
part proofs/listing

import ./budget { Award, Children, Group }
import ./layout { Run }

// A guess at the size of a row, apart from the path of its group.
const row_size = 100

// What comes before a name in a row, such as "Science / Physics / ".
type Prefix = ProofOnly<List<u8>>

// A group that has rows inside it. The first is the whole budget.
type Branch { name: Str, parent: Size, path_size: Size, prefix: Prefix }

pub type Rows = tiles(from: Size, to: Size) | pooled([Award])

fn Rows.count(self) -> Size {
  match self {
    :tiles(from, to) => to - from
    :pooled(awards) => awards.size
  }
}

fn Rows.between(self, from: Size, to: Size) -> Rows {
  match self {
    :tiles(first, _) => :tiles(first + from, first + to)
    :pooled(awards) => :pooled(awards[from..to])
  }
}

// Rows of siblings. They're some of a run's tiles, or some of the awards in its pool.
pub data Stretch { run: Size, branch: Size, rows: Rows, prefix: Prefix }

pub type Listing {
  pub readonly parts: List<List<Stretch>> = [],
  branches: List<Branch> = [],
  part_size: Int where it >= 1,
  room: Int = 0,  // what's left of the last part
}
  claim every at, branch in @branches {
    if at == 0 {
      branch.prefix == []
    } else {
      branch.parent < at and branch.prefix == joined(@branches[branch.parent].prefix, branch.name)
    }
  }
  claim every part in @parts, stretch in part {
    stretch.branch < @branches.size and stretch.prefix == @branches[stretch.branch].prefix
  }

spec fn joined(prefix: [u8], name: Str) -> List<u8> { prefix + name.bytes + " / ".bytes }

// One row of the index. It's about one of a run's tiles, or an award in its pool.
spec data Row { run: Int, prefix: List<u8>, subject: Subject }
spec type Subject = tile(Int) | pooled(Award)

// The names of the group at a position and of those around it, apart from the whole budget.
spec fn prefix_inside(runs: [Run], at: Int) -> List<u8> {
  decreases at

  if not (0 < at < runs.size) { return [] }
  parent = runs[at].parent else 0
  if parent < at { joined(prefix_inside(runs, parent), group_name(runs[at])) } else { [] }
}

// How many times the index should have a row.
spec fn copies_due(runs: [Run], row: Row) -> Int {
  if not (0 <= row.run < runs.size) { return 0 }
  run = runs[row.run]
  prefix = prefix_inside(runs, run.parent else 0)
  tiles = Int(row.prefix == prefix and row.subject is :tile(at) and 0 <= at < run.tiles.size)
  :pool(members) = run.piece.content else return tiles
  tiles + copies_among(members.awards, members.subgroups, prefix, row)
}

spec fn copies_among(awards: [Award], subgroups: [Group], prefix: [u8], row: Row) -> Int {
  copies_in(awards, prefix, row) + subgroups.sum(child => copies_below(child, prefix, row))
}

spec fn copies_in(awards: [Award], prefix: [u8], row: Row) -> Int {
  if row.prefix == prefix and row.subject is :pooled(award) { awards.count_of(award) } else { 0 }
}

spec fn copies_below(group: Group, outer: [u8], row: Row) -> Int {
  prefix = joined(outer, group.name)
  copies_in(group.awards, prefix, row)
    + group.subgroups.sum(child => copies_below(child, prefix, row))
}

spec fn Rows.copies_of(self, run: Int, prefix: [u8], row: Row) -> Int {
  if row.run != run { return 0 }
  match self {
    :tiles(from, to) => Int(row.prefix == prefix and row.subject is :tile(at) and from <= at < to)
    :pooled(awards) => copies_in(awards, prefix, row)
  }
}

spec fn copies_listed(parts: [List<Stretch>], row: Row) -> Int {
  parts.sum(part => part.sum(stretch => stretch.rows.copies_of(stretch.run, stretch.prefix, row)))
}

// Each part is about `part_size` bytes. `ids` has each run's first id.
pub fn of(runs: [Run], ids: [Size], part_size: Int) -> Listing {
  from runs
  proved require layout.are_nested(runs)

  // Each tile and each pooled award is listed once, under its own groups, and nothing else is.
  claim every row: Row { copies_listed(result.parts, row) == copies_due(runs, row) }

  var listing = Listing { part_size }
  for at, run in runs {
    invariant every done in 0..at { listing.branches[done].prefix == prefix_inside(runs, done) }

    _ = listing.add_branch(group_name(run), run.parent else 0)
  }

  var order = List.filled_by(runs.size, at => at)
  order.sort_by_int(at => ids[at])
  prove every at in 0..runs.size { order.has(at) }
  for done, at in order {
    invariant every row: Row {
      copies_listed(listing.parts, row)
        == if any each in order[..done] { each == row.run } { copies_due(runs, row) } else { 0 }
    }

    branch = runs[at].parent else 0
    listing.add_rows(at, branch, :tiles(0, runs[at].tiles.size))
    if runs[at].piece.content is :pool(members) { listing.add_pool(at, branch, members) }
  }

  listing
}

fn group_name(run: Run) -> Str {
  if run.piece.content is :group(group) { group.name[..] } else { "" }
}

fn Listing.add_branch(edit self, take name: Str, parent: Size) -> Size {
  proved require @branches.is_empty() or parent < @branches.size

  prefix: Prefix =
    proof_only(if @branches.is_empty() { [] } else { joined(@branches[parent].prefix, name) })

  // The whole budget's name is in no path but its own.
  path_size = if @branches.is_empty() { 0 } else { @branches[parent].path_size + name.size + 3 }
  @branches.push(Branch { name, parent, path_size, prefix })
  @branches.size - 1
}

// Some of a pool's members that have yet to be listed.
type Waiting { members: Children, branch: Size, prefix: Prefix }

spec fn Waiting.copies_of(self, run: Int, row: Row) -> Int {
  if row.run == run {
    copies_among(@members.awards, @members.subgroups, @prefix, row)
  } else {
    0
  }
}

// Adds each award in or below `members`, depth first.
fn Listing.add_pool(edit self, run: Size, outermost: Size, take members: Children) {
  proved require outermost < @branches.size
  spec all = Waiting {
    members: old members,
    branch: outermost,
    prefix: (old @branches)[outermost].prefix,
  }

  claim (old @branches).is_prefix_of(@branches)
  claim every row: Row {
    copies_listed(@parts, row) == copies_listed(old @parts, row) + all.copies_of(run, row)
  }

  var waiting: List<Waiting> = [
    Waiting { members, branch: outermost, prefix: @branches[outermost].prefix },
  ]
  while waiting.pop() is some(Waiting { members: Children { awards, subgroups }, branch, prefix }) {
    invariant (old @branches).is_prefix_of(@branches)
    invariant every each in waiting {
      each.branch < @branches.size and each.prefix == @branches[each.branch].prefix
    }

    invariant every row: Row {
      copies_listed(@parts, row) + waiting.sum(each => each.copies_of(run, row))
        == copies_listed(old @parts, row) + all.copies_of(run, row)
    }

    count = if subgroups is [next, ..] {
      budget.count_before(awards, next.amount)
    } else {
      awards.size
    }

    @add_rows(run, branch, :pooled(awards[..count]))
    if subgroups.is_empty() { continue }
    rest = Children { awards: awards[count..], subgroups: subgroups[1..] }
    waiting.push(Waiting { members: rest, branch, prefix })
    inner = @add_branch(subgroups[0].name, branch)
    waiting.push(Waiting {
      members: subgroups[0].children(),
      branch: inner,
      prefix: @branches[inner].prefix,
    })
  }
}

fn Listing.add_rows(edit self, run: Size, branch: Size, take rows: Rows) {
  proved require branch < @branches.size
  claim every row: Row {
    copies_listed(@parts, row)
      == copies_listed(old @parts, row) + rows.copies_of(run, @branches[branch].prefix, row)
  }

  (count, prefix) = (rows.count(), @branches[branch].prefix)
  size = row_size + @branches[branch].path_size
  var from: Size = 0
  while from < count {
    invariant from <= count and every row: Row {
      copies_listed(@parts, row)
        == copies_listed(old @parts, row) + rows.between(0, from).copies_of(run, prefix, row)
    }

    if @room <= 0 {
      @parts.push([])
      @room = @part_size
    }

    to = min(from + @room.ceil_div(size), count)
    stretch = Stretch { run, branch, rows: rows.between(from, to), prefix }
    proof one_more_stretch(@parts, stretch)
    @parts[@parts.size - 1].push(stretch)
    @room -= (to - from) * size
    from = to
  }
}

// Returns what comes before a name inside the branch.
pub fn Listing.prefix(self, branch: Size) -> Text {
  claim if branch < @branches.size { result.bytes == @branches[branch].prefix }

  var inner_first = List<Str>(), at = branch, text = ""
  while at != 0 {
    invariant if branch < @branches.size {
      at <= branch
        and @branches[branch].prefix == @branches[at].prefix + from_outermost(inner_first)
    }

    inner_first.push(@branches[at].name)
    at = @branches[at].parent
  }

  for left, name in reverse inner_first {
    invariant text.bytes + from_outermost(inner_first[..left]) == from_outermost(inner_first)

    text.add("{name} / ")
  }

  text
}

spec fn from_outermost(inner_first: [Str]) -> List<u8> {
  name = inner_first.last() else return []
  joined([], name) + from_outermost(inner_first[..inner_first.size - 1])
}
