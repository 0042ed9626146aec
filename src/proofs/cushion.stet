// Lemmas about slopes and stacks.
part of cushion

// The slopes leave room for all the bulges that deeper groups can add.
spec fn Surface.is_ground_of(self, runs: [Run], at: Int) -> Bool {
  opaque

  0 <= at < runs.size
    and not runs[at].is_final()
    and @group_bulge == bulge_at_depth(runs[at].depth + 1)
    and @is_within(4 * (first_group_bulge - @group_bulge), runs[at].tiles[0].rect())
    and every axis: Axis, position: Int {
      @slope(axis, position) == ground_slope(runs, at, axis, position)
    }
}

proof fn ground_under(ground: Surface, runs: [Run], at: Int) {
  require layout.are_nested(runs), 1 <= at < runs.size
  require ground.is_ground_of(runs, runs[at].parent else 0)
  claim every tile in runs[at].tiles { ground.is_within(4 * first_group_bulge, tile.rect()) }
  claim every axis: Axis, position: Int {
    ground.slope(axis, position) == ground_slope(runs, runs[at].parent else 0, axis, position)
  }
}

proof fn next_ground(next: Surface, ground: Surface, runs: [Run], at: Int) {
  require layout.are_nested(runs), 1 <= at < runs.size
  require ground.is_ground_of(runs, runs[at].parent else 0)
  require next == ground.with_bulge(runs[at].tiles[0].rect(), ground.group_bulge)
  claim runs[at].is_final() or next.is_ground_of(runs, at)
}

// Whether the stacks have each final tile once, as far as one tile of one run.
spec fn are_stacks_before(all: [Stack], runs: [Run], ids: [Size], run: Int, tile: Int) -> Bool {
  (every stack in all {
    stack.is_from(runs)
      and 0 <= stack.run < ids.size
      and stack.first_id == ids[stack.run] + stack.first_tile
      and (stack.run < run or (stack.run == run and stack.first_tile + stack.tiles.size <= tile))
  })
    and are_apart(all)
    and every at, each in runs, done in 0..each.tiles.size {
      if each.is_final() and (at < run or (at == run and done < tile)) { have_tile(all, at, done) }
    }
}

spec fn are_apart(all: [Stack]) -> Bool {
  every i in 0..all.size, j in 0..all.size {
    i == j
      or all[i].run != all[j].run
      or all[i].first_tile + all[i].tiles.size <= all[j].first_tile
      or all[j].first_tile + all[j].tiles.size <= all[i].first_tile
  }
}

proof fn add_stack(all: [Stack], stack: Stack, runs: [Run], ids: [Size]) {
  require are_stacks_before(all, runs, ids, stack.run, stack.first_tile), stack.is_from(runs)
  require 0 <= stack.run < ids.size, stack.first_id == ids[stack.run] + stack.first_tile
  claim are_stacks_before(all + [stack], runs, ids, stack.run, stack.first_tile + stack.tiles.size)
}

proof fn lower_id_precedes(one: Stack, other: Stack, runs: [Run], ids: [Size]) {
  require layout.are_nested(runs), layout.are_ids(ids, runs), one.is_from(runs), other.is_from(runs)
  require ids[one.run] + one.first_tile <= ids[other.run] + other.first_tile
  require one.run != other.run
    or one.first_tile + one.tiles.size <= other.first_tile
    or other.first_tile + other.tiles.size <= one.first_tile
  claim one.precedes(other)
}

proof fn sorted_stacks(sorted: [Stack], all: [Stack], runs: [Run], ids: [Size]) {
  require layout.are_nested(runs), layout.are_ids(ids, runs)
  require are_stacks_before(all, runs, ids, runs.size, 0),
    is_permutation(sorted, all),
    are_apart(sorted)
  require every i in 0..sorted.size, j in i..sorted.size {
    sorted[i].first_id <= sorted[j].first_id
  }

  claim are_stacks_of(sorted, runs) and are_in_order(sorted)
  claim every stack in sorted { stack.lies_in(runs[0].tiles[0].rect()) }

  prove every stack in sorted {
    stack.is_from(runs)
      and 0 <= stack.run < ids.size
      and stack.first_id == ids[stack.run] + stack.first_tile
  }

  prove every stack in sorted { stack.lies_in(runs[0].tiles[0].rect()) } by {
    layout.lies_in_first(runs, stack.run)
  }

  prove every i in 0..sorted.size, j in i + 1..sorted.size { sorted[i].precedes(sorted[j]) } by {
    lower_id_precedes(sorted[i], sorted[j], runs, ids)
  }
}

proof fn slope_falls(slope: Slope, from: Int, to: Int) {
  require slope.step <= 0, from <= to
  claim slope.cell_at(to) <= slope.cell_at(from)
}
