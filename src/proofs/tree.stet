// Lemmas about closing the groups, from the last to the first.
part of tree

spec fn copies_in_subgroups(groups: [OpenGroup], path: [Text], award: Award) -> Int {
  groups.sum(
    open => open.subgroups.sum(child => child.copies_at(open.path + [child.name], path, award))
  )
}

proof fn closed_group(group: Group, groups: [OpenGroup], opened: [OpenGroup]) {
  spec last = groups.size - 1

  require 0 <= last < opened.size, groups[last].path == opened[last].path
  require is_permutation(group.awards, opened[last].awards),
    is_permutation(group.subgroups, groups[last].subgroups)
  require every path: List<Text>, award: Award {
    copies_in_subgroups(groups, path, award) == copies_added(opened[groups.size..], path, award)
  }

  claim every path: List<Text>, award: Award {
    copies_in_subgroups(groups[..last], path, award)
        + group.copies_at(opened[last].path, path, award)
      == copies_added(opened[last..], path, award)
  }
}

proof fn added_subgroup(groups: [OpenGroup], before: [OpenGroup], parent: Size, group: Group) {
  require parent < before.size,
    groups.size == before.size,
    groups == before.with_item_at(parent, groups[parent])
  require groups[parent].path == before[parent].path,
    groups[parent].subgroups == before[parent].subgroups + [group]
  claim every path: List<Text>, award: Award {
    copies_in_subgroups(groups, path, award)
      == copies_in_subgroups(before, path, award)
        + group.copies_at(before[parent].path + [group.name], path, award)
  }
}
