// The tree of amounts: awards, and the groups that hold them.
import ./amounts { Amount, Money }
import ./filter { Condition }
import ./names { Name, Names }
import ./tidy

// The root's name is the title, or is empty if there's none.
pub data Budget {
  root: Group,
  names: Names,
  has_byte_order_mark: Bool = false,
  rows_left_out: Size = 0,
  unmatched_skips: List<Condition> = [],
}

// Takes the title as it was typed.
pub fn Budget.with_title(take self, title: Str) -> Budget {
  @root.name = tidy.text(title)
  self
}

pub data Award { name: Name, amount: Amount }

// Each list is largest first.
pub type Group {
  pub readonly name: Text,
  pub readonly amount: Amount,
  pub readonly award_count: Size,
  pub readonly awards: List<Award>,
  pub readonly subgroups: List<Group>,
}
  // A group's totals are those of its children.
  claim @amount.units
    == @awards.sum(award => award.amount.units) + @subgroups.sum(child => child.amount.units)
  claim @award_count == @awards.size + @subgroups.sum(child => child.award_count)
  claim every i in 0..@awards.size, j in i..@awards.size { @awards[i].amount >= @awards[j].amount }
  claim every i in 0..@subgroups.size, j in i..@subgroups.size {
    @subgroups[i].amount >= @subgroups[j].amount
  }

pub fn Group.has_children(self) -> Bool { @awards.size > 0 or @subgroups.size > 0 }

// The group itself, and those at any depth inside it.
pub spec fn Group.group_count(self) -> Int {
  claim result >= 1

  1 + @subgroups.sum(child => child.group_count())
}

// How many times an award is in the group, at any depth. Each row's award has a `Name` of its own.
pub spec fn Group.copies_of(self, award: Award) -> Int {
  @awards.count_of(award) + @subgroups.sum(child => child.copies_of(award))
}

// The same, but only where the names of the award's groups are `path`. This group's are `own_path`.
pub spec fn Group.copies_at(self, own_path: [Text], path: [Text], award: Award) -> Int {
  below = @subgroups.sum(child => child.copies_at(own_path + [child.name], path, award))
  if own_path == path { below + @awards.count_of(award) } else { below }
}

// Awards with equal amounts keep their order.
pub fn group(take name: Text, take awards: List<Award>) -> Group {
  claim result.amount.units == (old awards).sum(award => award.amount.units)
  claim result.award_count == (old awards).size
  claim result.name == old name and result.subgroups.is_empty()
  claim is_permutation(result.awards, old awards)

  awards.sort_by_int(award => -award.amount.units)
  amount = Money.units(awards.sum(award => award.amount.units))
  Group { name, amount, award_count: awards.size, awards, subgroups: [] }
}

// Subgroups with equal amounts keep their order.
pub fn Group.with_subgroups(take self, take subgroups: List<Group>) -> Group {
  require @subgroups.is_empty()
  claim result.amount.units == @amount.units + (old subgroups).sum(child => child.amount.units)
  claim result.award_count == @award_count + (old subgroups).sum(child => child.award_count)
  claim result.name == @name and result.awards == @awards
  claim is_permutation(result.subgroups, old subgroups)

  subgroups.sort_by_int(child => -child.amount.units)
  amount = Money.units(@amount.units + subgroups.sum(child => child.amount.units))
  award_count = @award_count + subgroups.sum(child => child.award_count)
  Group { name: take @name, amount, award_count, awards: take @awards, subgroups }
}

// Some of a group's children, with each list largest first.
pub data Children { awards: [Award], subgroups: [Group] }

pub fn Group.children(self) -> Children { Children { awards: @awards, subgroups: @subgroups } }

// Returns how many of the awards, which are largest first, go before a group or a pool.
pub fn count_before(awards: [Award], amount: Amount) -> Size {
  claim result <= awards.size

  awards.partition_point(award => award.amount >= amount)
}
