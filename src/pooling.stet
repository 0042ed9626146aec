// Decides which of a group's children are drawn, and pools the rest.
import ./budget { Amount, Award, Children, Group, Money }
import ./names { Names }

pub type MinArea = Int where it >= 1

// A group or a pool gets one rectangle, and each of a series of awards gets its own.
pub type Content = awards([Award]) | group(read Group) | pool(Children)

pub type Piece {
  pub readonly content: Content,
  pub readonly amount: Amount,
  pub readonly award_count: Size,
}
  claim match @content {
    :awards(awards) =>
      @amount.units == awards.sum(award => award.amount.units) and @award_count == awards.size
    :group(group) => @amount == group.amount and @award_count == group.award_count
    :pool(members) => @amount.units
        == members.awards.sum(award => award.amount.units)
          + members.subgroups.sum(child => child.amount.units)
      and @award_count == members.awards.size + members.subgroups.sum(child => child.award_count)
  }

pub fn Piece.tile_count(self) -> Size {
  if @content is :awards(awards) { awards.size } else { 1 }
}

pub fn Piece.name_at(self, at: Size, names: Names) -> Text {
  match @content {
    :awards(awards) => names.text_of(awards[at].name)
    :group(group) => group.name
    :pool(_) => @award_count.with_noun("small award", "small awards")
  }
}

pub fn Piece.amount_at(self, at: Size) -> Amount {
  if @content is :awards(awards) { awards[at].amount } else { @amount }
}

pub fn of_group(group: Group) -> Piece {
  Piece { content: :group(group), amount: group.amount, award_count: group.award_count }
}

pub fn of_awards(awards: [Award]) -> Piece {
  amount = Money.units(awards.sum(award => award.amount.units))
  Piece { content: :awards(awards), amount, award_count: awards.size }
}

fn pool(awards: [Award], subgroups: [Group]) -> Piece {
  units = awards.sum(award => award.amount.units) + subgroups.sum(child => child.amount.units)
  Piece {
    content: :pool(Children { awards, subgroups }),
    amount: Money.units(units),
    award_count: awards.size + subgroups.sum(child => child.award_count),
  }
}

// Returns the pieces that share a group's `area` pixels, with their tiles largest first. There's at
// most one pool, and at least a pixel for each tile.
pub fn pieces(group: Group, area: Int, min_area: MinArea) -> List<Piece> {
  require area >= 1

  // No money and no award vanishes.
  claim result.sum(piece => piece.amount.units) == group.amount.units
  claim result.sum(piece => piece.award_count) == group.award_count

  claim every piece in result { piece.follows_rule(group, area, min_area) }

  (award_count, subgroup_count) = drawn_counts(group, area, min_area)
  var others = group.subgroups[..subgroup_count].map(child => of_group(child))
  if award_count < group.awards.size or subgroup_count < group.subgroups.size {
    rest = pool(group.awards[award_count..], group.subgroups[subgroup_count..])
    others.insert(others.partition_point(piece => piece.amount >= rest.amount), rest)
  }

  merge(group.awards[..award_count], others)
}

// A series is a unit of work for one core, so it's kept short.
const longest_series = 512

// Puts the awards among the other pieces, in order of their amounts.
fn merge(awards: [Award], take others: List<Piece>) -> List<Piece> {
  var merged = List<Piece>(), placed: Size = 0, next: Size = 0
  while placed < awards.size or next < others.size {
    invariant placed <= awards.size and next <= others.size
    invariant merged.sum(piece => piece.amount.units)
      == awards[..placed].sum(award => award.amount.units)
        + others[..next].sum(piece => piece.amount.units)
    invariant merged.sum(piece => piece.award_count)
      == placed + others[..next].sum(piece => piece.award_count)

    waiting = awards[placed..min(placed + longest_series, awards.size)]
    count = if next < others.size {
      budget.count_before(waiting, others[next].amount)
    } else {
      waiting.size
    }

    if count > 0 {
      merged.push(of_awards(awards[placed..placed + count]))
      placed += count
    } else {
      merged.push(others[next])
      next += 1
    }
  }

  merged
}

// Returns how many of the awards, and how many of the subgroups, get a rectangle of their own.
fn drawn_counts(group: Group, area: Int, min_area: MinArea) -> (Size, Size) {
  require area >= 1

  claim result.0 <= group.awards.size and result.1 <= group.subgroups.size
  claim every at, award in group.awards {
    is_fair(award.amount, at < result.0, group, area, min_area)
  }

  claim every at, child in group.subgroups {
    is_fair(child.amount, at < result.1, group, area, min_area)
  }

  (awards, subgroups) = (group.awards[..], group.subgroups[..])
  award_count =
    awards.partition_point(award => not is_too_small(award.amount, group.amount, area, min_area))
  subgroup_count =
    subgroups.partition_point(child => not is_too_small(child.amount, group.amount, area, min_area))
  has_pool = award_count < awards.size or subgroup_count < subgroups.size
  if not has_pool or award_count + subgroup_count < area { return (award_count, subgroup_count) }

  // There's a drawn child for every pixel, so they're all equal. The last gives its pixel to the
  // pool.
  spec least = (min_area * group.amount.units).ceil_div(area)
  prove every at in 0..award_count { awards[at].amount.units >= max(least, 1) }
  prove every at in 0..subgroup_count { subgroups[at].amount.units >= max(least, 1) }
  prove awards[..award_count].sum(award => award.amount.units) >= award_count * max(least, 1)
  prove subgroups[..subgroup_count].sum(child => child.amount.units)
    >= subgroup_count * max(least, 1)
  prove group.amount.units >= (award_count + subgroup_count) * max(least, 1)
  prove group.amount.units >= area * max(least, 1)
  prove min_area == 1
  if subgroup_count > 0 { (award_count, subgroup_count - 1) } else { (award_count - 1, 0) }
}

pub spec fn Piece.follows_rule(self, group: Group, area: Int, min_area: Int) -> Bool {
  match @content {
    :awards(awards) => every award in awards { is_fair(award.amount, true, group, area, min_area) }
    :group(child) => is_fair(child.amount, true, group, area, min_area)
    :pool(members) => (every award in members.awards {
      is_fair(award.amount, false, group, area, min_area)
    }) and every child in members.subgroups { is_fair(child.amount, false, group, area, min_area) }
  }
}

// Only what has room is drawn. Only what has none is pooled, unless an award may be as small as the
// pool's one pixel.
spec fn is_fair(amount: Amount, is_drawn: Bool, group: Group, area: Int, min_area: Int) -> Bool {
  has_room = amount > 0 and amount.units * area >= min_area * group.amount.units
  if is_drawn { has_room } else { min_area == 1 or not has_room }
}

// Whether an amount's exact share of `area` pixels is less than `min_area`.
fn is_too_small(amount: Amount, total: Amount, area: Int, min_area: MinArea) -> Bool {
  amount == 0 or i128(amount.units) * area < i128(total.units) * min_area
}
