// Writes the index: a CSV row for each tile, and one for each award inside a pool.
import csv
import ./budget { Node }
import ./labels { Outcome }
import ./layout { Tile }

const header: List<Text> = [
  "id", "parent", "kind", "path", "amount", "awards", "x", "y", "width", "height", "label",
]

// The names that lead from the whole budget to a node, for nodes that are visited depth first.
type Trail { path: Text = "", ends: List<Size> = [] }

// Steps to a child of the last node that was visited at `depth - 1`.
fn Trail.visit(edit self, depth: Size, name: Str) {
  @ends.truncate(depth)
  @path.truncate(@ends.last() else 0)
  if depth > 1 { @path.add(" / ") }
  @path.add(name)
  @ends.push(if depth == 0 { 0 } else { @path.size })  // No other path gains the title.
}

// Passes the index to `add`, a row at a time. A tile's id is its position in `tiles`.
pub fn write<E>(tiles: [Tile], outcomes: [Outcome], add: fn([u8]) fails E) {
  require outcomes.size == tiles.size

  // The office will open this in a spreadsheet, which mustn't run a name as a formula.
  var out = csv.Writer.for_people(',', line_ending: :lf), trail = Trail {}
  out.write_row(header)
  for id, tile in tiles {
    trail.visit(tile.depth, tile.piece.name())
    out.write_row(tile_row(id, tile, trail.path, outcomes[id]))
    add(out.take_text())

    :pool(members) = tile.piece.content else continue
    each_award(members, tile.depth, edit trail, (award, path) => {
      out.write_row(["", "{id}", "pooled", path, "{award.amount}", "1", "", "", "", "", ""])
      add(out.take_text())
    })
  }
}

fn tile_row(id: Size, tile: Tile, path: Str, outcome: Outcome) -> List<Text> {
  parent = if tile.parent is some(position) { "{position}" } else { "" }
  kind = match tile.piece.content {
    :single(_) if tile.parent is none => "total"
    :single(node) => if node.is_award() { "award" } else { "group" }
    :pool(_) => "pool"
  }

  [
    "{id}",
    parent,
    kind,
    path,
    "{tile.piece.amount}",
    "{tile.piece.award_count}",
    "{tile.rect.x}",
    "{tile.rect.y}",
    "{tile.rect.width}",
    "{tile.rect.height}",
    describe(outcome),
  ]
}

fn describe(outcome: Outcome) -> Str {
  match outcome {
    :with_amount(_) => "name and amount"
    :name_only(_) => "name"
    :no_room => "no room"
    :no_glyph => "not in font"
    :unnamed => ""
  }
}

// Visits each award in or below `nodes`, which are at `depth`, with its path.
fn each_award<E>(nodes: [Node], depth: Size, edit trail: Trail, visit: fn(Node, Str) fails E) {
  var waiting: List<([Node], Size)> = [(nodes, depth)]
  while waiting.pop() is some((siblings, level)) {
    [node, ..] = siblings else continue
    trail.visit(level, node.name)
    if node.is_award() { visit(node, trail.path) }
    waiting.push((siblings[1..], level))
    waiting.push((node.children, level + 1))
  }
}
