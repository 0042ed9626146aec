// Lays a whole budget out as nested rectangles, which are called tiles.
part proofs/layout

import parallel
import ./budget { Award, Group }
import ./pooling { MinArea, Piece }
import ./rect { PackedRect, Rect, max_side }
import ./squarify

// The tile of a group or a pool, or those of a series of awards.
pub data Run {
  piece: Piece,
  tiles: List<PackedRect>,
  parent: Size?,  // a position in the list of runs, or none for the whole picture
  depth: Size,
} where tiles.size == piece.tile_count()

pub fn Run.rect(self, at: Int = 0) -> Rect { @tiles[at].rect() }

// Whether the tiles are painted, and not divided further.
pub fn Run.is_final(self) -> Bool { @piece.content is not :group(_) }

// How many of the run's tiles cover a pixel.
spec fn Run.layers(self, x: Int, y: Int) -> Int { @tiles.count(tile => tile.rect().covers(x, y)) }

spec fn layers(runs: [Run], x: Int, y: Int) -> Int { runs.sum(run => run.layers(x, y)) }

spec fn final_layers(runs: [Run], x: Int, y: Int) -> Int {
  runs.sum(run => if run.is_final() { run.layers(x, y) } else { 0 })
}

spec fn child_layers(runs: [Run], parent: Int, x: Int, y: Int) -> Int {
  runs.sum(run => if run.parent is some(at) and at == parent { run.layers(x, y) } else { 0 })
}

// How many times the children of the run at a position should cover a pixel.
spec fn group_layers(runs: [Run], at: Int, x: Int, y: Int) -> Int {
  if 0 <= at < runs.size and not runs[at].is_final() {
    Int(runs[at].rect().covers(x, y))
  } else {
    0
  }
}

spec fn money(runs: [Run]) -> Int { runs.sum(run => run.piece.amount.units) }

spec fn awards(runs: [Run]) -> Int { runs.sum(run => run.piece.award_count) }

spec fn final_money(runs: [Run]) -> Int {
  runs.sum(run => if run.is_final() { run.piece.amount.units } else { 0 })
}

spec fn final_awards(runs: [Run]) -> Int {
  runs.sum(run => if run.is_final() { run.piece.award_count } else { 0 })
}

spec fn copies(runs: [Run], award: Award) -> Int { runs.sum(run => run.piece.copies_of(award)) }

spec fn final_copies(runs: [Run], award: Award) -> Int {
  runs.sum(run => if run.is_final() { run.piece.copies_of(award) } else { 0 })
}

spec fn children_of(runs: [Run], parent: Int) -> List<Run> {
  runs.filter(run => run.parent is some(at) and at == parent)
}

spec fn rects_of(runs: [Run]) -> List<Rect> {
  runs.flat_map(run => run.tiles.map(tile => tile.rect()))
}

// The rules for the runs that are directly inside a group's tile.
spec fn divides(family: [Run], group: Group, whole: Rect, min_area: Int) -> Bool {
  opaque

  pieces = family.map(run => run.piece)
  pooling.hold_children(pieces, group)
    and pooling.money(pieces) == group.amount.units
    and pooling.count_awards(pieces) == group.award_count
    and pooling.are_largest_first(pieces)
    and pooling.are_pooled_fairly(pieces, group, whole.width * whole.height, min_area)
    and squarify.follow_weights(rects_of(family), pooling.tile_amounts(pieces), whole)
}

spec fn Run.is_divided_by(self, family: [Run], min_area: Int) -> Bool {
  if @piece.content is :group(group) {
    divides(family, group, @tiles[0].rect(), min_area)
  } else {
    family.is_empty()
  }
}

// Whether the run has tiles, which are in order and inside the rectangle.
pub spec fn Run.lies_in(self, whole: Rect) -> Bool {
  @tiles.size >= 1
    and (every tile in @tiles { tile.rect().is_inside(whole) })
    and every a in 0..@tiles.size, b in a + 1..@tiles.size {
      @tiles[a].rect().precedes(@tiles[b].rect())
    }
}

pub spec fn Run.is_within(self, parent: Run) -> Bool {
  not parent.is_final() and @depth == parent.depth + 1 and @lies_in(parent.tiles[0].rect())
}

pub spec fn Run.precedes(self, other: Run) -> Bool {
  every tile in @tiles, later in other.tiles { tile.rect().precedes(later.rect()) }
}

// Whether the runs are a level at a time, with siblings in order.
pub spec fn are_in_order(runs: [Run]) -> Bool {
  every i in 0..runs.size, j in i + 1..runs.size {
    runs[i].depth <= runs[j].depth
      and if runs[i].parent == runs[j].parent { runs[i].precedes(runs[j]) }
  }
}

// What the later stages need to know about the runs. The first is a group, and each of the others
// is within an earlier one.
pub spec fn are_nested(runs: [Run]) -> Bool {
  runs.size >= 1
    and runs[0].parent is none
    and runs[0].depth == 0
    and not runs[0].is_final()
    and (every at in 1..runs.size {
      runs[at].parent is some(parent) and parent < at and runs[at].is_within(runs[parent])
    })
    and are_in_order(runs)
}

// Whether the run at `outer` is the one at `inner`, or one of its ancestors.
pub spec fn encloses(runs: [Run], outer: Int, inner: Int) -> Bool {
  decreases inner

  outer == inner
    or (0 <= inner < runs.size
      and runs[inner].parent is some(parent)
      and parent < inner
      and encloses(runs, outer, parent))
}

pub proof fn lies_in_first(runs: [Run], at: Int) {
  require are_nested(runs), 0 <= at < runs.size
  claim runs[at].lies_in(runs[0].tiles[0].rect())
  decreases at

  if runs[at].parent is some(parent) { lies_in_first(runs, parent) }
}

// A tile is inside its ancestors' tiles, and overlaps no other tile of an earlier run.
pub proof fn only_ancestors_overlap(runs: [Run], i: Int, a: Int, j: Int, b: Int) {
  require are_nested(runs),
    0 <= i < j < runs.size,
    0 <= a < runs[i].tiles.size,
    0 <= b < runs[j].tiles.size
  require runs[i].tiles[a].rect().overlaps(runs[j].tiles[b].rect())
  claim encloses(runs, i, j) and runs[i].depth < runs[j].depth and not runs[i].is_final()
  decreases i + j

  if runs[j].parent is some(parent) {
    if i < parent { only_ancestors_overlap(runs, i, a, parent, 0) }
    if i > parent {
      only_ancestors_overlap(runs, parent, 0, i, a)
      in_earlier_child(runs, parent, i, a, j, b)
    }
  }
}

// Returns every run, a level at a time. Each level is in the order of its parents, and then largest
// first.
pub fn lay_out(root: Group, picture: Rect, min_area: MinArea) -> List<Run> {
  require root.has_children()
  claim never panics
  claim terminates
  claim are_nested(result)

  // Every pixel belongs to exactly one final tile.
  claim every x: Int, y: Int { final_layers(result, x, y) == Int(picture.covers(x, y)) }

  // Children exactly fill their parent.
  claim every at: Int, x: Int, y: Int {
    if 0 <= at < result.size and not result[at].is_final() {
      child_layers(result, at, x, y) == Int(result[at].rect().covers(x, y))
    }
  }

  // The final tiles hold all of the money and all of the awards.
  claim final_money(result) == root.amount.units
  claim final_awards(result) == root.award_count

  // Each award is drawn or pooled once.
  claim every award: Award { final_copies(result, award) == root.copies_of(award) }

  // The first tile is the whole budget, and each group's tile is divided among its own children.
  claim result.size >= 1 and result[0].rect() == picture
  claim result[0].piece.content is :group(group) and group == root
  claim every at, run in result { run.is_divided_by(children_of(result, at), min_area) }

  var runs = List<Run>()
  var level: List<Run> = [
    Run { piece: pooling.of_group(root), tiles: [picture.packed()], parent: none, depth: 0 },
  ]
  spec first = level[0]
  spec var depth = 0
  while not level.is_empty() {
    invariant final_money(runs) + money(level) == root.amount.units
    invariant final_awards(runs) + awards(level) == root.award_count
    invariant every x: Int, y: Int {
      final_layers(runs, x, y) + layers(level, x, y) == Int(picture.covers(x, y))
    }

    invariant every at: Int, x: Int, y: Int {
      child_layers(runs, at, x, y) + child_layers(level, at, x, y) == group_layers(runs, at, x, y)
    }

    invariant every award: Award {
      final_copies(runs, award) + copies(level, award) == root.copies_of(award)
    }

    invariant (runs + level).size >= 1 and (runs + level)[0] == first
    invariant every run in runs + level {
      run.parent is none or (run.parent is some(at) and at < runs.size)
    }

    invariant every at, run in runs {
      run.is_divided_by(children_of(runs, at) + children_of(level, at), min_area)
    }

    invariant are_nested(runs + level) and depth <= runs.size
    invariant every run in level { run.depth == depth and run.piece.can_be_divided() }
    invariant every run in level { run.piece.group_count() + depth <= root.group_count() }
    decreases root.group_count() - depth

    families = parallel.filled_by(level.size, at => {
      :group(group) = level[at].piece.content else return List<Run>()
      subdivide(group, level[at].rect(), runs.size + at, level[at].depth + 1, min_area)
    })

    var below = List<Run>()
    for done, family in take families {
      invariant final_money(level[..done]) + money(below) == money(level[..done])
      invariant final_awards(level[..done]) + awards(below) == awards(level[..done])
      invariant every x: Int, y: Int {
        final_layers(level[..done], x, y) + layers(below, x, y) == layers(level[..done], x, y)
      }

      invariant every at: Int, x: Int, y: Int {
        child_layers(below, at, x, y) == group_layers(level[..done], at - runs.size, x, y)
      }

      invariant every award: Award {
        final_copies(level[..done], award) + copies(below, award) == copies(level[..done], award)
      }

      invariant every run in below {
        run.parent is some(at) and runs.size <= at < runs.size + done
      }

      invariant every at in 0..done {
        level[at].is_divided_by(children_of(below, runs.size + at), min_area)
      }

      invariant are_in_order(below)
      invariant every run in below { run.piece.group_count() + depth < root.group_count() }
      invariant every run in below {
        run.depth == depth + 1
          and run.piece.can_be_divided()
          and run.parent is some(at)
          and runs.size <= at < runs.size + done
          and run.is_within(level[at - runs.size])
      }

      proof add_family(below, family, runs.size, done)
      below.append(family)
    }

    proof add_level(runs, level, below, min_area)
    proof stay_nested(runs, level, below, depth)
    spec depth += 1
    runs.append(level)
    level = below
  }

  runs
}

fn subdivide(group: Group, whole: Rect, parent: Size, depth: Size, min_area: MinArea) -> List<Run> {
  proved require group.has_children()

  // Children exactly fill their parent.
  claim every x: Int, y: Int { layers(result, x, y) == Int(whole.covers(x, y)) }
  claim every at: Int, x: Int, y: Int {
    child_layers(result, at, x, y) == Int(at == parent and whole.covers(x, y))
  }

  claim money(result) == group.amount.units and awards(result) == group.award_count
  claim every award: Award { copies(result, award) == group.copies_of(award) }
  claim every run in result { run.parent == parent }
  claim divides(result, group, whole, min_area)
  claim are_in_order(result)
  claim every run in result { run.piece.group_count() < group.group_count() }
  claim every run in result {
    run.depth == depth and run.piece.can_be_divided() and run.lies_in(whole)
  }

  claim never panics

  pieces = pooling.pieces(group, whole.area(), min_area)
  proof pooling.have_fewer_groups(pieces, group)
  rects = squarify.divide(whole, weights_of(pieces))
  var runs = List<Run>(), used: Size = 0
  for done, piece in pieces {
    invariant used <= rects.size and used == pieces[..done].sum(each => each.tile_count())
    invariant runs.map(run => run.piece) == pieces[..done] and rects_of(runs) == rects[..used]
    invariant every x: Int, y: Int { layers(runs, x, y) == rect.layers(rects[..used], x, y) }
    invariant every at: Int, x: Int, y: Int {
      child_layers(runs, at, x, y) == if at == parent { layers(runs, x, y) } else { 0 }
    }

    invariant are_in_order(runs)
    invariant every run in runs { run.depth == depth and run.lies_in(whole) }
    invariant every run in runs, tile in run.tiles, later in used..rects.size {
      tile.rect().precedes(rects[later])
    }

    prove pooling.count_tiles(pieces)
      == pooling.count_tiles(pieces[..done + 1]) + pooling.count_tiles(pieces[done + 1..])
    tiles = packed(rects[used..used + piece.tile_count()])
    runs.push(Run { piece, tiles, parent, depth })
    used += piece.tile_count()
  }

  prove every award: Award { copies(runs, award) == group.copies_of(award) } by {
    pooling.copies_are_kept(pieces, group, award)
  }

  runs
}

fn packed(rects: [Rect]) -> List<PackedRect> {
  claim result.map(tile => tile.rect()) == rects
  claim result.size == rects.size and every at, tile in result { tile.rect() == rects[at] }
  claim every x: Int, y: Int {
    result.count(tile => tile.rect().covers(x, y)) == rect.layers(rects, x, y)
  }

  rects.map(part => part.packed())
}

fn weights_of(pieces: [Piece]) -> List<Int> {
  proved require pooling.count_tiles(pieces) <= max_side * max_side
  claim never panics
  claim result.size == pieces.sum(piece => piece.tile_count())
  claim result == pooling.tile_amounts(pieces)
  claim result.sum() == pooling.money(pieces) and every weight in result { weight >= 0 }

  var weights = List<Int>()
  weights.reserve(pieces.sum(piece => piece.tile_count()))
  for done, piece in pieces {
    invariant weights == pooling.tile_amounts(pieces[..done])
      and weights.sum() == pooling.money(pieces[..done])

    spec earlier = weights
    for at in 0..piece.tile_count() {
      invariant weights == earlier + piece.tile_amounts()[..at]
        and every weight in weights { weight >= 0 }

      weights.push(piece.amount_at(at).units)
    }
  }

  weights
}

// No two tiles have the same id, and a final tile precedes every tile with a higher one.
pub spec fn are_ids(ids: [Size], runs: [Run]) -> Bool {
  ids.size == runs.size and every i in 0..runs.size, j in 0..runs.size {
    if i != j and ids[i] <= ids[j] {
      ids[i] + runs[i].tiles.size <= ids[j]
        and (not runs[i].is_final() or runs[i].precedes(runs[j]))
    }
  }
}

// Numbers the tiles so that each is followed by those inside it, and returns each run's first.
pub fn first_ids(runs: [Run]) -> List<Size> {
  proved require are_nested(runs)
  claim are_ids(result, runs)

  var counts: List<Size> = runs.map(run => run.tiles.size)
  for at, run in reverse runs {
    invariant every outer in 0..runs.size {
      counts[outer] == runs[outer].tiles.size + tiles_inside(runs, outer, max(at, outer + 1))
    }

    if run.parent is some(parent) { counts[parent] += counts[at] }
  }

  var ids = List<Size>(), next_inside = List<Size>()
  for at, run in runs {
    invariant ids.size == at and next_inside.size == at
    invariant every done in 0..at { ids[done] == id_of(runs, done) }
    invariant every done in 0..at {
      if not runs[done].is_final() {
        next_inside[done] == end_of(runs, done) - tiles_inside(runs, done, at)
      }
    }

    var id: Size = 0
    if run.parent is some(parent) {
      id = next_inside[parent]
      next_inside[parent] += counts[at]
    }

    ids.push(id)
    next_inside.push(id + 1)
  }

  prove every i in 0..runs.size, j in i + 1..runs.size { are_numbered(runs, i, j) } by {
    numbered(runs, i, j)
  }

  ids
}
