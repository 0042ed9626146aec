import random
import ./budget { Budget }
import ./samples { SideUpTo2000, SideUpTo48, any_budget, award_names, picture, tiles_of }

type AreaUpTo48 = Int where 1 <= it <= 48

// Returns each pixel of each rectangle, in order, including any repeats.
fn pixels(rects: [Rect]) -> List<(Int, Int)> {
  var found = List<(Int, Int)>()
  for rect in rects {
    for y in rect.y..rect.y + rect.height {
      for x in rect.x..rect.x + rect.width { found.push((y, x)) }
    }
  }

  found.sorted()
}

test "final tiles fill the picture, and children fill their parent" (
  seed: u32,
  width: SideUpTo48,
  height: SideUpTo48,
  min_area: AreaUpTo48,
) {
  root = any_budget(seed).root
  runs = lay_out(root, picture(width, height), min_area)
  tiles = tiles_of(runs)
  expect pixels(tiles.filter(tile => tile.is_final).map(tile => tile.rect))
    == pixels([picture(width, height)])

  for tile in tiles {
    children = tiles.filter(child => child.parent == tile.position)
    expect children.is_empty() == tile.is_final
    if tile.is_final { continue }
    expect pixels(children.map(child => child.rect)) == pixels([tile.rect])
    group = runs[tile.position].piece
    expect children.sum(child => runs[child.position].piece.amount_at(child.at)) == group.amount
    expect runs.filter(run => run.parent == tile.position).sum(run => run.piece.award_count)
      == group.award_count
    expect children.all(child => child.depth == tile.depth + 1)
  }
}

test "each award is in exactly one final tile" (seed: u32, side: SideUpTo48, min_area: AreaUpTo48) {
  Budget { root, names, .. } = any_budget(seed)
  var found = List<Text>()
  for run in lay_out(root, picture(side, side), min_area) {
    match run.piece.content {
      :awards(series) => found.append(series.map(award => copy names.text_of(award.name)))
      :pool(members) => found.append(award_names(members, names))
      :group(_) => {}
    }
  }

  expect found.sorted() == award_names(root.children(), names).sorted()
}

// The claims are about one cut at a time. This shows that their rounding doesn't add up.
test "each tile is within two pixels each way of its share of its parent" (
  seed: u32,
  width: SideUpTo2000,
  height: SideUpTo2000,
  min_area: AreaUpTo48,
) {
  var rng = random.new(seed), rows = "Faculty,Award,Amount\n,Reserve,{1 + seed % 1000}e{seed % 9}\n"
  spread = 1 + rng.below(20)
  for _ in 0..rng.below(2000) {
    rows.add("F{rng.below(3)},a,{rng.below(2 << rng.below(spread))}\n")
  }

  root = samples.read_budget(rows).root
  runs = lay_out(root, picture(width, height), min_area)
  for tile in tiles_of(runs) {
    parent = runs[tile.parent else continue]
    amount = runs[tile.position].piece.amount_at(tile.at)
    fair = i128(amount.units) * parent.rect().area() / parent.piece.amount.units
    expect max(tile.rect.width - 2, 0) * max(tile.rect.height - 2, 0) <= fair
    expect fair <= (tile.rect.width + 2) * (tile.rect.height + 2)
  }
}
