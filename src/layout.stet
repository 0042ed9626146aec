// Lays a whole budget out as nested rectangles, which are called tiles.
import ./budget { Group }
import ./pooling { MinArea, Piece }
import ./rect { Rect }
import ./squarify

pub data Tile {
  piece: Piece,
  rect: Rect,
  parent: Size?,  // a position in the list of tiles, or none for the whole picture
  depth: Size,
}

// Returns the group that this tile is divided among, or none for an award or a pool.
pub fn Tile.group(self) -> read Group? {
  if @piece.content is :group(group) { group } else { none }
}

// Whether the tile is painted, and not divided further.
pub fn Tile.is_final(self) -> Bool { @group() is none }

// How many of the tiles cover a pixel.
spec fn layers(tiles: [Tile], x: Int, y: Int) -> Int { tiles.count(tile => tile.rect.covers(x, y)) }

spec fn final_layers(tiles: [Tile], x: Int, y: Int) -> Int {
  tiles.count(tile => tile.is_final() and tile.rect.covers(x, y))
}

spec fn child_layers(tiles: [Tile], parent: Int, x: Int, y: Int) -> Int {
  tiles.count(tile => tile.parent is some(at) and at == parent and tile.rect.covers(x, y))
}

spec fn money(tiles: [Tile]) -> Int { tiles.sum(tile => tile.piece.amount.units) }

spec fn awards(tiles: [Tile]) -> Int { tiles.sum(tile => tile.piece.award_count) }

spec fn final_money(tiles: [Tile]) -> Int {
  tiles.sum(tile => if tile.is_final() { tile.piece.amount.units } else { 0 })
}

spec fn final_awards(tiles: [Tile]) -> Int {
  tiles.sum(tile => if tile.is_final() { tile.piece.award_count } else { 0 })
}

// Returns every tile, each followed by those inside it, largest first.
pub fn lay_out(root: Group, picture: Rect, min_area: MinArea) -> List<Tile> {
  // Every pixel belongs to exactly one final tile.
  claim every x: Int, y: Int { final_layers(result, x, y) == Int(picture.covers(x, y)) }

  // Children exactly fill their parent.
  claim every at: Int, x: Int, y: Int {
    if 0 <= at < result.size and not result[at].is_final() {
      child_layers(result, at, x, y) == Int(result[at].rect.covers(x, y))
    }
  }

  // The final tiles hold all of the money and all of the awards.
  claim final_money(result) == root.amount.units
  claim final_awards(result) == root.award_count

  var tiles = List<Tile>()
  var waiting: List<Tile> = [
    Tile { piece: pooling.of_group(root), rect: picture, parent: none, depth: 0 },
  ]
  while waiting.pop() is some(tile) {
    invariant every at: Int, x: Int, y: Int {
      child_layers(tiles, at, x, y) + child_layers(waiting, at, x, y)
        == Int(0 <= at < tiles.size and not tiles[at].is_final() and tiles[at].rect.covers(x, y))
    }

    invariant final_money(tiles) + money(waiting) == root.amount.units
    invariant final_awards(tiles) + awards(waiting) == root.award_count
    invariant every x: Int, y: Int {
      final_layers(tiles, x, y) + layers(waiting, x, y) == Int(picture.covers(x, y))
    }

    if tile.group() is some(group) {
      var children = subdivide(group, tile.rect, tiles.size, tile.depth + 1, min_area)
      children.reverse()
      waiting.append(children)
    }

    tiles.push(tile)
  }

  tiles
}

fn subdivide(
  group: Group,
  whole: Rect,
  parent: Size,
  depth: Size,
  min_area: MinArea,
) -> List<Tile> {
  // Children exactly fill their parent.
  claim every x: Int, y: Int { layers(result, x, y) == Int(whole.covers(x, y)) }
  claim every at: Int, x: Int, y: Int {
    child_layers(result, at, x, y) == Int(at == parent and whole.covers(x, y))
  }

  claim money(result) == group.amount.units and awards(result) == group.award_count
  claim every tile in result {
    tile.piece.follows_rule(group, whole.width * whole.height, min_area)
  }

  var pieces = List<Piece>()
  for piece in pooling.pieces(group, whole.area(), min_area) {
    if piece.content is :awards(series) {
      for at in 0..series.size { pieces.push(pooling.of_awards(series[at..at + 1])) }
    } else {
      pieces.push(piece)
    }
  }

  rects = squarify.divide(whole, pieces.map(piece => piece.amount.units))
  List.filled_by(pieces.size, at => Tile { piece: pieces[at], rect: rects[at], parent, depth })
}
