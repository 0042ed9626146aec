// Lemmas about wrapping, and about which labels can be in each other's way.
part of labels

proof fn more_words_need_more_lines(widths: [Int], count: Int, limit: Int) {
  require 0 <= count <= widths.size
  claim wrapped(widths[..count], limit).line_count <= wrapped(widths, limit).line_count

  if count < widths.size {
    more_words_need_more_lines(widths[..widths.size - 1], count, limit)
  }
}

// `peers` are the outcomes of the runs that come before this one in its level.
proof fn only_banners_matter(
  outcomes: Outcomes,
  runs: [Run],
  at: Int,
  banners: [Rect],
  placed: [Outcomes],
  peers: [Outcomes],
  names: Names,
) {
  require layout.are_nested(runs), placed.size >= 1, at == placed.size + peers.size, at < runs.size
  require are_inside(placed + peers, runs), runs[placed.size].depth == runs[at].depth
  require are_banners(banners, runs, runs[at].parent, placed)
  require stay_inside(outcomes, runs[at]), follow_rules_under(outcomes, runs[at], banners, names)
  claim follow_rules(outcomes, runs[at], placed + peers, names)

  prove every tile in 0..runs[at].tiles.size, room: Rect {
    if room.is_inside(runs[at].tiles[tile].rect()) {
      is_clear(room, placed + peers) == avoids(room, banners)
    }
  } by {
    clear_below_banners(room, tile, runs, at, banners, placed, peers)
  }
}

proof fn clear_below_banners(
  room: Rect,
  tile: Int,
  runs: [Run],
  at: Int,
  banners: [Rect],
  placed: [Outcomes],
  peers: [Outcomes],
) {
  require layout.are_nested(runs), placed.size >= 1, at == placed.size + peers.size, at < runs.size
  require are_inside(placed + peers, runs), runs[placed.size].depth == runs[at].depth
  require are_banners(banners, runs, runs[at].parent, placed)
  require 0 <= tile < runs[at].tiles.size, room.is_inside(runs[at].tiles[tile].rect())
  claim is_clear(room, placed + peers) == avoids(room, banners)

  prove every outer, outcomes in placed + peers, entry in outcomes {
    if entry.1.frame() is some(frame) and frame.overlaps(room) { banners.has(frame) }
  } by {
    layout.only_ancestors_overlap(runs, outer, entry.0, at, tile)
  }
}

proof fn inside_picture(placed: [Outcomes], runs: [Run]) {
  require layout.are_nested(runs), are_inside(placed, runs)
  claim lie_in(placed, runs[0].tiles[0].rect())

  prove every at, run in runs { run.lies_in(runs[0].tiles[0].rect()) } by {
    layout.lies_in_first(runs, at)
  }
}
