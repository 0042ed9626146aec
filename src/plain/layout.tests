// Lays a whole budget out as nested rectangles, which are called tiles.
import ./budget { Node }
import ./pooling { MinArea, Piece }
import ../rect { Rect }
import ../squarify

pub data Tile {
  piece: Piece,
  rect: Rect,
  parent: Size?,  // a position in the list of tiles, or none for the whole picture
  depth: Size,
}

// Returns the group that this tile is divided among, or none for an award or a pool.
pub fn Tile.group(self) -> read Node? {
  if @piece.content is :single(node) and not node.is_award() { node } else { none }
}

// Whether the tile is painted, and not divided further.
pub fn Tile.is_final(self) -> Bool { @group() is none }

// Returns every tile, each followed by those inside it, largest first.
pub fn lay_out(root: Node, picture: Rect, min_area: MinArea) -> List<Tile> {
  var tiles = List<Tile>()
  var waiting: List<Tile> = [
    Tile { piece: pooling.single(root), rect: picture, parent: none, depth: 0 },
  ]
  while waiting.pop() is some(tile) {
    if tile.group() is some(group) {
      var children = subdivide(group, tile.rect, tiles.size, tile.depth + 1, min_area)
      children.reverse()
      waiting.append(children)
    }

    tiles.push(tile)
  }

  tiles
}

fn subdivide(group: Node, whole: Rect, parent: Size, depth: Size, min_area: MinArea) -> List<Tile> {
  pieces = pooling.pieces(group, whole.area(), min_area)
  rects = squarify.divide(whole, pieces.map(piece => piece.amount.units))
  List.filled_by(pieces.size, at => Tile { piece: pieces[at], rect: rects[at], parent, depth })
}
