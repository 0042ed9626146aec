// Lemmas about lists of pieces.
part of pooling

proof fn only_groups(pieces: [Piece], groups: [Group]) {
  require pieces.size == groups.size
  require every at, piece in pieces { piece.content is :group(child) and child == groups[at] }
  claim drawn(pieces).subgroups == groups
  claim pooled(pieces).awards == [] and pooled(pieces).subgroups == [] and count_pools(pieces) == 0

  if pieces.size > 0 {
    only_groups(pieces[..pieces.size - 1], groups[..groups.size - 1])
  }
}

proof fn no_pool(pieces: [Piece]) {
  require count_pools(pieces) == 0
  claim pooled(pieces).awards == [] and pooled(pieces).subgroups == []

  if pieces.size > 0 { no_pool(pieces[..pieces.size - 1]) }
}

proof fn insert_pool(first: [Piece], rest: Piece, last: [Piece]) {
  require count_pools(first) == 0, count_pools(last) == 0
  claim if rest.content is :pool(members) {
    drawn(first + [rest] + last).subgroups == drawn(first + last).subgroups
      and pooled(first + [rest] + last).awards == members.awards
      and pooled(first + [rest] + last).subgroups == members.subgroups
  }

  no_pool(first)
  no_pool(last)
}

proof fn split_totals(group: Group, a: Size, s: Size) {
  require a <= group.awards.size, s <= group.subgroups.size
  claim group.awards[..a].sum(award => award.amount.units) >= 0
    and group.awards[a..].sum(award => award.amount.units) >= 0
  claim group.subgroups[..s].sum(child => child.amount.units) >= 0
    and group.subgroups[s..].sum(child => child.amount.units) >= 0
  claim group.subgroups[..s].sum(child => child.award_count) >= 0
  claim group.amount.units
    == group.awards[..a].sum(award => award.amount.units)
      + group.awards[a..].sum(award => award.amount.units)
      + group.subgroups[..s].sum(child => child.amount.units)
      + group.subgroups[s..].sum(child => child.amount.units)
  claim group.award_count
    == group.awards.size
      + group.subgroups[..s].sum(child => child.award_count)
      + group.subgroups[s..].sum(child => child.award_count)
}

proof fn copies_by_kind(pieces: [Piece], award: Award) {
  claim pieces.sum(piece => piece.copies_of(award))
    == drawn(pieces).awards.count_of(award)
      + pooled(pieces).awards.count_of(award)
      + drawn(pieces).subgroups.sum(child => child.copies_of(award))
      + pooled(pieces).subgroups.sum(child => child.copies_of(award))

  if pieces.size > 0 { copies_by_kind(pieces[..pieces.size - 1], award) }
}
