import ./budget { Budget }
import ./samples { SmallSide, any_budget, award_names, picture }

// Returns each pixel of each rectangle, in order, including any repeats.
fn pixels(rects: [Rect]) -> List<(Int, Int)> {
  var found = List<(Int, Int)>()
  for rect in rects {
    for y in rect.y..rect.y + rect.height {
      for x in rect.x..rect.x + rect.width { found.push((y, x)) }
    }
  }

  found.sorted()
}

test "final tiles fill the picture, and children fill their parent" (
  seed: u32,
  width: SmallSide,
  height: SmallSide,
  min_area: SmallSide,
) {
  root = any_budget(seed).root
  tiles = lay_out(root, picture(width, height), min_area)
  expect pixels(tiles.filter(tile => tile.is_final()).map(tile => tile.rect))
    == pixels([picture(width, height)])

  for at, tile in tiles {
    children = tiles.filter(child => child.parent == at)
    expect children.is_empty() == tile.is_final()
    if tile.is_final() { continue }
    expect pixels(children.map(child => child.rect)) == pixels([tile.rect])
    expect children.sum(child => child.piece.amount) == tile.piece.amount
    expect children.sum(child => child.piece.award_count) == tile.piece.award_count
    expect children.all(child => child.depth == tile.depth + 1)
  }
}

test "each award is in exactly one final tile" (seed: u32, side: SmallSide, min_area: SmallSide) {
  Budget { root, names } = any_budget(seed)
  var found = List<Text>()
  for tile in lay_out(root, picture(side, side), min_area) {
    match tile.piece.content {
      :awards(series) => found.append(series.map(award => copy names.text_of(award.name)))
      :pool(members) => found.append(award_names(members, names))
      :group(_) => {}
    }
  }

  expect found.sorted() == award_names(root.children(), names).sorted()
}
