// Decides which of a group's children are drawn, and pools the rest.
part proofs/pooling

import ./amounts { Amount, Money }
import ./budget { Award, Children, Group }
import ./names { Names }

pub type MinArea = Int where it >= 1

// A group or a pool gets one rectangle, and each of a series of awards gets its own.
pub type Content = awards([Award]) | group(read Group) | pool(Children)

pub type Piece {
  pub readonly content: Content,
  pub readonly amount: Amount,
  pub readonly award_count: Size,
}
  claim match @content {
    :awards(awards) =>
      @amount.units == awards.sum(award => award.amount.units) and @award_count == awards.size
    :group(group) => @amount == group.amount and @award_count == group.award_count
    :pool(members) => @amount.units
        == members.awards.sum(award => award.amount.units)
          + members.subgroups.sum(child => child.amount.units)
      and @award_count == members.awards.size + members.subgroups.sum(child => child.award_count)
  }

pub fn Piece.tile_count(self) -> Size {
  if @content is :awards(awards) { awards.size } else { 1 }
}

pub fn Piece.name_at(self, at: Size, names: Names) -> Text {
  match @content {
    :awards(awards) => names.text_of(awards[at].name)
    :group(group) => group.name
    :pool(_) => @award_count.with_noun("small award", "small awards")
  }
}

pub fn Piece.amount_at(self, at: Size) -> Amount {
  if @content is :awards(awards) { awards[at].amount } else { @amount }
}

pub fn of_group(group: Group) -> Piece {
  Piece { content: :group(group), amount: group.amount, award_count: group.award_count }
}

pub fn of_awards(awards: [Award]) -> Piece {
  amount = Money.units(awards.sum(award => award.amount.units))
  Piece { content: :awards(awards), amount, award_count: awards.size }
}

fn pool(awards: [Award], subgroups: [Group]) -> Piece {
  proved require awards.sum(award => award.amount.units)
      + subgroups.sum(child => child.amount.units)
    <= Int.max_value()
  proved require awards.size + subgroups.sum(child => child.award_count) <= 1 << 56
  claim never panics

  units = awards.sum(award => award.amount.units) + subgroups.sum(child => child.amount.units)
  Piece {
    content: :pool(Children { awards, subgroups }),
    amount: Money.units(units),
    award_count: awards.size + subgroups.sum(child => child.award_count),
  }
}

// Returns the pieces that share a group's `area` pixels, with their tiles largest first. There's at
// most one pool, and at least a pixel for each tile.
pub fn pieces(group: Group, area: Int, min_area: MinArea) -> List<Piece> {
  require area >= 1

  // No money and no award vanishes.
  claim money(result) == group.amount.units
  claim count_awards(result) == group.award_count

  claim hold_children(result, group)
  claim count_tiles(result) <= area
  claim if group.has_children() { count_tiles(result) >= 1 }
  claim every piece in result { piece.can_be_divided() }
  claim never panics
  claim are_largest_first(result)
  claim are_pooled_fairly(result, group, area, min_area)

  (award_count, subgroup_count) = drawn_counts(group, area, min_area)
  var others = group.subgroups[..subgroup_count].map(child => of_group(child))
  proof only_groups(others, group.subgroups[..subgroup_count])
  prove money(others) == group.subgroups[..subgroup_count].sum(child => child.amount.units)
  prove count_awards(others) == group.subgroups[..subgroup_count].sum(child => child.award_count)
  proof split_totals(group, award_count, subgroup_count)
  if award_count < group.awards.size or subgroup_count < group.subgroups.size {
    add_pool(edit others, pool(group.awards[award_count..], group.subgroups[subgroup_count..]))
  }

  merge(group.awards[..award_count], others)
}

// A pool takes its place by its total.
fn add_pool(edit others: List<Piece>, take rest: Piece) {
  proved require rest.content is :pool(_)
  proved require are_sorted_wholes(others) and count_pools(others) == 0
  claim are_sorted_wholes(others)
    and count_pools(others) == 1
    and others.size == old others.size + 1
  claim money(others) == money(old others) + rest.amount.units
  claim count_awards(others) == count_awards(old others) + rest.award_count
  claim drawn(others).subgroups == drawn(old others).subgroups
  claim rest.content is :pool(members)
    and pooled(others).awards == members.awards
    and pooled(others).subgroups == members.subgroups

  place = others.partition_point(piece => piece.amount >= rest.amount)
  proof insert_pool(others[..place], rest, others[place..])
  others.insert(place, rest)
}

// A series is a unit of work for one core, so it's kept short.
const longest_series = 512

// Puts the awards among the other pieces, in order of their amounts.
fn merge(awards: [Award], take others: List<Piece>) -> List<Piece> {
  proved require every i in 0..awards.size, j in i..awards.size {
    awards[i].amount >= awards[j].amount
  }

  proved require are_sorted_wholes(others)
  proved require awards.sum(award => award.amount.units) <= Int.max_value()
  claim never panics

  claim money(result) == awards.sum(award => award.amount.units) + money(others)
  claim count_awards(result) == awards.size + count_awards(others)
  claim count_tiles(result) == awards.size + others.size
  claim drawn(result).awards == awards
  claim drawn(result).subgroups == drawn(others).subgroups
  claim pooled(result) == pooled(others)
  claim count_pools(result) == count_pools(others)
  claim every piece in result { piece.tile_count() >= 1 and piece.can_be_divided() }
  claim are_largest_first(result)

  var merged = List<Piece>(), placed: Size = 0, next: Size = 0
  while placed < awards.size or next < others.size {
    invariant placed <= awards.size and next <= others.size
    invariant money(merged)
      == awards[..placed].sum(award => award.amount.units) + money(others[..next])
    invariant count_awards(merged) == placed + count_awards(others[..next])
    invariant count_tiles(merged) == placed + next
    invariant drawn(merged).awards == awards[..placed]
    invariant drawn(merged).subgroups == drawn(others[..next]).subgroups
    invariant pooled(merged) == pooled(others[..next])
    invariant count_pools(merged) == count_pools(others[..next])
    invariant every piece in merged { piece.tile_count() >= 1 and piece.can_be_divided() }
    invariant are_largest_first(merged)
    invariant every piece in merged, at in 0..piece.tile_count() {
      (placed == awards.size or piece.goes_before(at, awards[placed].amount, true))
        and (next == others.size or piece.goes_before(at, others[next].amount, false))
    }

    waiting = awards[placed..min(placed + longest_series, awards.size)]
    count = if next < others.size {
      budget.count_before(waiting, others[next].amount)
    } else {
      waiting.size
    }

    if count > 0 {
      merged.push(of_awards(awards[placed..placed + count]))
      placed += count
    } else {
      merged.push(others[next])
      next += 1
    }
  }

  merged
}

// Returns how many of the awards, and how many of the subgroups, get a rectangle of their own.
fn drawn_counts(group: Group, area: Int, min_area: MinArea) -> (Size, Size) {
  require area >= 1

  claim never panics
  claim result.0 <= group.awards.size and result.1 <= group.subgroups.size
  spec pooled_count = group.awards.size + group.subgroups.size - result.0 - result.1
  spec is_crowded = min_area == 1 and result.0 + result.1 + 1 == area and pooled_count > 1
  claim result.0 + result.1 + Int(pooled_count > 0) <= area
  claim every at, award in group.awards {
    if has_room(award.amount, group, area, min_area) {
      at < result.0 or is_crowded
    } else {
      at >= result.0
    }
  }

  claim every at, child in group.subgroups {
    if has_room(child.amount, group, area, min_area) {
      at < result.1 or is_crowded
    } else {
      at >= result.1
    }
  }

  (awards, subgroups) = (group.awards[..], group.subgroups[..])
  award_count =
    awards.partition_point(award => not is_too_small(award.amount, group.amount, area, min_area))
  subgroup_count =
    subgroups.partition_point(child => not is_too_small(child.amount, group.amount, area, min_area))

  spec least = (min_area * group.amount.units).ceil_div(area)
  prove every at in 0..award_count { awards[at].amount.units >= max(least, 1) }
  prove every at in 0..subgroup_count { subgroups[at].amount.units >= max(least, 1) }
  prove awards[..award_count].sum(award => award.amount.units) >= award_count * max(least, 1)
  prove subgroups[..subgroup_count].sum(child => child.amount.units)
    >= subgroup_count * max(least, 1)
  prove group.amount.units >= (award_count + subgroup_count) * max(least, 1)
  prove award_count + subgroup_count <= area

  has_pool = award_count < awards.size or subgroup_count < subgroups.size
  if not has_pool or award_count + subgroup_count < area { return (award_count, subgroup_count) }

  // There's a drawn child for every pixel, so they're all equal. The last gives its pixel to the
  // pool.
  prove group.amount.units >= area * max(least, 1)
  if subgroup_count > 0 { (award_count, subgroup_count - 1) } else { (award_count - 1, 0) }
}

pub spec fn count_tiles(pieces: [Piece]) -> Int { pieces.sum(piece => piece.tile_count()) }

pub spec fn money(pieces: [Piece]) -> Int { pieces.sum(piece => piece.amount.units) }

// The amount of each tile, in order.
pub spec fn tile_amounts(pieces: [Piece]) -> List<Int> {
  pieces.flat_map(piece => piece.tile_amounts())
}

pub spec fn Piece.tile_amounts(self) -> List<Int> {
  claim result.size == @tile_count() and result.sum() == @amount.units

  if @content is :awards(series) {
    series.map(award => award.amount.units)
  } else {
    [@amount.units]
  }
}

pub spec fn count_awards(pieces: [Piece]) -> Int { pieces.sum(piece => piece.award_count) }

pub spec fn Piece.can_be_divided(self) -> Bool {
  if @content is :group(group) { group.has_children() }
}

pub spec fn Piece.group_count(self) -> Int {
  claim result >= 0

  if @content is :group(group) { group.group_count() } else { 0 }
}

pub spec fn Piece.copies_of(self, award: Award) -> Int {
  match @content {
    :awards(series) => series.count_of(award)
    :group(child) => child.copies_of(award)
    :pool(rest) => rest.awards.count_of(award) + rest.subgroups.sum(child => child.copies_of(award))
  }
}

// Whether the pieces are groups or pools, and largest first.
spec fn are_sorted_wholes(pieces: [Piece]) -> Bool {
  (every piece in pieces { piece.content is not :awards(_) and piece.can_be_divided() })
    and every i in 0..pieces.size, j in i..pieces.size { pieces[i].amount >= pieces[j].amount }
}

spec fn count_pools(pieces: [Piece]) -> Int { pieces.count(piece => piece.content is :pool(_)) }

pub spec data Members { awards: List<Award>, subgroups: List<Group> }

// The children that have their own tiles, in order.
pub spec fn drawn(pieces: [Piece]) -> Members {
  Members {
    awards: pieces.flat_map(piece => if piece.content is :awards(series) { series } else { [] }),
    subgroups: pieces.flat_map(piece => if piece.content is :group(child) { [child] } else { [] }),
  }
}

pub spec fn pooled(pieces: [Piece]) -> Members {
  Members {
    awards: pieces.flat_map(piece => if piece.content is :pool(rest) { rest.awards } else { [] }),
    subgroups: pieces.flat_map(piece => if piece.content is :pool(rest) {
      rest.subgroups
    } else {
      []
    }),
  }
}

// Each of the group's children is drawn or pooled, once and in the group's order, and nothing else
// is.
pub spec fn hold_children(pieces: [Piece], group: Group) -> Bool {
  drawn(pieces).awards + pooled(pieces).awards == group.awards
    and drawn(pieces).subgroups + pooled(pieces).subgroups == group.subgroups
    and count_pools(pieces) == Int(pooled(pieces).awards.size + pooled(pieces).subgroups.size > 0)
    and every piece in pieces { piece.tile_count() >= 1 }
}

pub proof fn copies_are_kept(pieces: [Piece], group: Group, award: Award) {
  require hold_children(pieces, group)
  claim pieces.sum(piece => piece.copies_of(award)) == group.copies_of(award)

  copies_by_kind(pieces, award)
}

pub proof fn have_fewer_groups(pieces: [Piece], group: Group) {
  require hold_children(pieces, group)
  claim every piece in pieces { piece.group_count() < group.group_count() }

  prove every piece in pieces {
    if piece.content is :group(child) { drawn(pieces).subgroups.has(child) }
  }
}

// Whether a piece's tile may go before another. Among equal amounts, awards come first.
spec fn Piece.goes_before(self, at: Size, amount: Amount, is_award: Bool) -> Bool {
  require at < @tile_count()

  if is_award and @content is not :awards(_) {
    @amount_at(at) > amount
  } else {
    @amount_at(at) >= amount
  }
}

pub spec fn are_largest_first(pieces: [Piece]) -> Bool {
  every i, piece in pieces, j, later in pieces, a in 0..piece.tile_count(), b in 0..later.tile_count() {
    if i < j or (i == j and a < b) {
      piece.goes_before(a, later.amount_at(b), later.content is :awards(_))
    }
  }
}

// Only what has room is drawn, and only what has none is pooled. But if there's a tile for every
// pixel, then a child whose share is one pixel may have had to give it to the pool.
pub spec fn are_pooled_fairly(pieces: [Piece], group: Group, area: Int, min_area: Int) -> Bool {
  (shown, hidden) = (drawn(pieces), pooled(pieces))
  is_crowded =
    min_area == 1 and count_tiles(pieces) == area and hidden.awards.size + hidden.subgroups.size > 1
  (every award in shown.awards { has_room(award.amount, group, area, min_area) })
    and (every child in shown.subgroups { has_room(child.amount, group, area, min_area) })
    and (every award in hidden.awards {
      is_crowded or not has_room(award.amount, group, area, min_area)
    })
    and every child in hidden.subgroups {
      is_crowded or not has_room(child.amount, group, area, min_area)
    }
}

spec fn has_room(amount: Amount, group: Group, area: Int, min_area: Int) -> Bool {
  amount > 0 and amount.units * area >= min_area * group.amount.units
}

// Whether an amount's exact share of `area` pixels is less than `min_area`.
fn is_too_small(amount: Amount, total: Amount, area: Int, min_area: MinArea) -> Bool {
  amount == 0 or i128(amount.units) * area < i128(total.units) * min_area
}
