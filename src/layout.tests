import ./budget { Budget }
import ./samples { SmallSide, any_budget, award_names, picture, tiles_of }

// Returns each pixel of each rectangle, in order, including any repeats.
fn pixels(rects: [Rect]) -> List<(Int, Int)> {
  var found = List<(Int, Int)>()
  for rect in rects {
    for y in rect.y..rect.y + rect.height {
      for x in rect.x..rect.x + rect.width { found.push((y, x)) }
    }
  }

  found.sorted()
}

test "final tiles fill the picture, and children fill their parent" (
  seed: u32,
  width: SmallSide,
  height: SmallSide,
  min_area: SmallSide,
) {
  root = any_budget(seed).root
  runs = lay_out(root, picture(width, height), min_area)
  tiles = tiles_of(runs)
  expect pixels(tiles.filter(tile => tile.is_final).map(tile => tile.rect))
    == pixels([picture(width, height)])

  for tile in tiles {
    children = tiles.filter(child => child.parent == tile.position)
    expect children.is_empty() == tile.is_final
    if tile.is_final { continue }
    expect pixels(children.map(child => child.rect)) == pixels([tile.rect])
    group = runs[tile.position].piece
    expect children.sum(child => runs[child.position].piece.amount_at(child.at)) == group.amount
    expect runs.filter(run => run.parent == tile.position).sum(run => run.piece.award_count)
      == group.award_count
    expect children.all(child => child.depth == tile.depth + 1)
  }
}

test "each award is in exactly one final tile" (seed: u32, side: SmallSide, min_area: SmallSide) {
  Budget { root, names } = any_budget(seed)
  var found = List<Text>()
  for run in lay_out(root, picture(side, side), min_area) {
    match run.piece.content {
      :awards(series) => found.append(series.map(award => copy names.text_of(award.name)))
      :pool(members) => found.append(award_names(members, names))
      :group(_) => {}
    }
  }

  expect found.sorted() == award_names(root.children(), names).sorted()
}
