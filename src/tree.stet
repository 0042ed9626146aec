// Grows a budget's tree of groups, from awards that come in any order, one at a time or in batches.
part proofs/tree

import csv
import parallel
import ./amounts { Amount }
import ./batch { Batch }
import ./budget { Award, Group }
import ./names { Names }
import ./problems { Problem }
import ./tidy

// A group whose rows are still being read. Its subgroups are added once they're complete.
type OpenGroup {
  name: Text,
  parent: Size,
  awards: List<Award> = [],
  subgroups: List<Group> = [],
  path: ProofOnly<List<Text>> = proof_only([]),
}

// The first group is the whole budget, and every other comes after its parent.
spec fn form_tree(groups: [OpenGroup]) -> Bool {
  groups.size >= 1 and groups[0].path == [] and every at in 1..groups.size {
    groups[at].parent < at and groups[at].path == groups[groups[at].parent].path + [groups[at].name]
  }
}

// How many times an award has been added to a group with this path.
spec fn copies_added(groups: [OpenGroup], path: [Text], award: Award) -> Int {
  groups.sum(open => if open.path == path { open.awards.count_of(award) } else { 0 })
}

pub type Tree {
  groups: List<OpenGroup>,
  positions: Map<(Size, Text), Size> = Map(),  // by a group's parent and name
  by_prefix: Map<List<u8>, Size> = Map(),      // by how a batch's row spells its groups
  names: Names = Names.new(),
}
  claim form_tree(@groups) and every open in @groups { open.subgroups.is_empty() }
  claim every key, at in @positions {
    0 < at < @groups.size and key == (@groups[at].parent, @groups[at].name)
  }
  // So groups with the same name and the same parent are one group.
  claim every at in 1..@groups.size { @positions.get((@groups[at].parent, @groups[at].name)) == at }

pub fn Tree.new() -> Tree { Tree { groups: [OpenGroup { name: "", parent: 0 }] } }

spec fn path_of(cells: [Text]) -> List<Text> {
  cells.map(cell => tidy.text(cell)).filter(name => not name.is_empty())
}

// Returns the position of the innermost group that the cells name, and opens any that are new.
pub fn Tree.group_for(edit self, cells: [Text]) -> Size {
  claim if succeeds {
    result < @groups.size and @groups[result].path == path_of(cells)
  }

  var parent: Size = 0, has_passed_blank = false
  for at, cell in cells {
    invariant parent < @groups.size and @groups[parent].path == path_of(cells[..at])

    group_name = tidy.text(cell)
    if group_name.is_empty() {
      has_passed_blank = true
    } else {
      if has_passed_blank { fail Problem.blank_group }
      parent = @find_or_open(parent, group_name)
    }
  }

  parent
}

fn Tree.find_or_open(edit self, parent: Size, take name: Text) -> Size {
  proved require parent < @groups.size
  claim result < @groups.size and @groups[result].path == (old @groups)[parent].path + [old name]

  key = (parent, name)
  if @positions.get(key) is some(position) { return position }
  @groups.push(OpenGroup { name: key.1, parent, path: proof_only(@groups[parent].path + [key.1]) })
  @positions[key] = @groups.size - 1
  @groups.size - 1
}

// `parent` comes from `group_for`.
pub fn Tree.add_award(edit self, parent: Size, name: [u8], amount: Amount) {
  award = Award { name: @names.add(name), amount }
  @groups[parent].awards.push(award)
}

// Returns false, having added no award, if the cells for some row's groups have a mistake.
pub fn Tree.add_batch(edit self, take rows: Batch) -> Bool {
  var parents = List<Size>()
  for family in rows.families {
    parents.push(@group_for_prefix(family.prefix) else return false)
  }

  first_page = @names.append(take rows.names)
  if Set.of(parents).size == parents.size {
    for at, family in rows.families {
      @add_awards(parents[at], rows.awards[family.start..family.end], first_page)
    }
  } else {
    // A group is spelled in two ways, and its awards still have to keep the order of their rows.
    var by_row: List<(Size, Size)> = List.filled(rows.awards.size, (0, 0))
    for number, family in rows.families {
      for at in family.start..family.end { by_row[rows.row_numbers[at]] = (parents[number], at) }
    }

    for (parent, at) in by_row { @add_awards(parent, rows.awards[at..at + 1], first_page) }
  }

  true
}

// Returns the group of the rows that begin with `prefix`, or none if that has a mistake.
fn Tree.group_for_prefix(edit self, prefix: [u8]) -> Size? {
  if @by_prefix.get(prefix) is some(position) { return position }

  // The prefix is only the start of a row, and is empty if there are no columns of groups. A
  // stand-in for the award's name makes it a whole row, and is then left out.
  row = "{try prefix.utf8()}name"
  var reader = csv.reader_with_blank_lines(row, ',')
  _ = reader.next() catch _ { return none }
  position = @group_for(reader.row[..reader.row.size - 1]) catch _ { return none }
  @by_prefix[prefix] = position
  position
}

fn Tree.add_awards(edit self, parent: Size, awards: [Award], first_page: Size) {
  edit siblings = @groups[parent].awards
  for award in awards {
    siblings.push(Award { ..award, name: award.name.moved(first_page) })
  }
}

// Returns the whole budget's group, and its awards' names.
pub fn Tree.finish(take self) -> (Group, Names) {
  Tree { groups, names, .. } = take self
  (close(groups), names)
}

fn close(take groups: List<OpenGroup>) -> Group {
  proved require form_tree(groups) and every open in groups { open.subgroups.is_empty() }

  // The tree has each award that was added, once and under its own groups.
  claim every path: List<Text>, award: Award {
    result.copies_at([], path, award) == copies_added(old groups, path, award)
  }

  spec opened = groups
  bounds = List.filled_by(groups.size + 1, at => at)
  var closed = parallel.map_parts(edit groups, bounds, (_, edit part) => {
    budget.group(replace(edit part[0].name, ""), part[0].awards.take())
  })

  loop {
    invariant 1 <= groups.size <= opened.size and closed.size == groups.size
    invariant every at, open in groups {
      open.parent == opened[at].parent and open.path == opened[at].path
    }

    invariant every at, each in closed {
      each.name == opened[at].name and is_permutation(each.awards, opened[at].awards)
    }

    invariant every path: List<Text>, award: Award {
      copies_in_subgroups(groups, path, award) == copies_added(opened[groups.size..], path, award)
    }

    spec waiting = groups
    var open = groups.pop() else panic("the whole budget is a group")
    open.subgroups.reverse()  // They were completed from the last to the first.
    group = closed.remove(groups.size).with_subgroups(open.subgroups.take())
    proof closed_group(group, waiting, opened)
    if groups.is_empty() { return group }
    spec added = group
    groups[open.parent].subgroups.push(group)
    proof added_subgroup(groups, waiting[..groups.size], open.parent, added)
  }
}
