// Lays a whole budget out as nested rectangles, which are called tiles.
import parallel
import ./budget { Group }
import ./pooling { MinArea, Piece }
import ./rect { PackedRect, Rect }
import ./squarify

// The tile of a group or a pool, or those of a series of awards.
pub data Run {
  piece: Piece,
  tiles: List<PackedRect>,
  parent: Size?,  // a position in the list of runs, or none for the whole picture
  depth: Size,
}

pub fn Run.rect(self, at: Int = 0) -> Rect { @tiles[at].rect() }

// Whether the tiles are painted, and not divided further.
pub fn Run.is_final(self) -> Bool { @piece.content is not :group(_) }

spec fn money(runs: [Run]) -> Int { runs.sum(run => run.piece.amount.units) }

spec fn awards(runs: [Run]) -> Int { runs.sum(run => run.piece.award_count) }

spec fn final_money(runs: [Run]) -> Int {
  runs.sum(run => if run.is_final() { run.piece.amount.units } else { 0 })
}

spec fn final_awards(runs: [Run]) -> Int {
  runs.sum(run => if run.is_final() { run.piece.award_count } else { 0 })
}

// Returns every run, a level at a time. Each level is in the order of its parents, and then largest
// first.
pub fn lay_out(root: Group, picture: Rect, min_area: MinArea) -> List<Run> {
  // The final tiles hold all of the money and all of the awards.
  tested claim final_money(result) == root.amount.units
  tested claim final_awards(result) == root.award_count

  var runs = List<Run>()
  var level: List<Run> = [
    Run { piece: pooling.of_group(root), tiles: [picture.packed()], parent: none, depth: 0 },
  ]
  while not level.is_empty() {
    families = parallel.filled_by(level.size, at => {
      :group(group) = level[at].piece.content else return List<Run>()
      subdivide(group, level[at].rect(), runs.size + at, level[at].depth + 1, min_area)
    })

    below = families.flatten()
    runs.append(level)
    level = below
  }

  runs
}

fn subdivide(group: Group, whole: Rect, parent: Size, depth: Size, min_area: MinArea) -> List<Run> {
  tested claim money(result) == group.amount.units and awards(result) == group.award_count
  tested claim every run in result {
    run.piece.follows_rule(group, whole.width * whole.height, min_area)
  }

  pieces = pooling.pieces(group, whole.area(), min_area)
  rects = squarify.divide(whole, weights_of(pieces))
  var runs = List<Run>(), used: Size = 0
  for piece in pieces {
    tiles = rects[used..used + piece.tile_count()].map(part => part.packed())
    runs.push(Run { piece, tiles, parent, depth })
    used += piece.tile_count()
  }

  runs
}

fn weights_of(pieces: [Piece]) -> List<Int> {
  var weights = List<Int>()
  weights.reserve(pieces.sum(piece => piece.tile_count()))
  for piece in pieces {
    for at in 0..piece.tile_count() { weights.push(piece.amount_at(at).units) }
  }

  weights
}

// Numbers the tiles so that each is followed by those inside it, and returns each run's first.
pub fn first_ids(runs: [Run]) -> List<Size> {
  var counts: List<Size> = runs.map(run => run.tiles.size)
  for at, run in reverse runs {
    if run.parent is some(parent) { counts[parent] += counts[at] }
  }

  var ids = List<Size>(), next_inside = List<Size>()
  for at, run in runs {
    var id: Size = 0
    if run.parent is some(parent) {
      id = next_inside[parent]
      next_inside[parent] += counts[at]
    }

    ids.push(id)
    next_inside.push(id + 1)
  }

  ids
}
