// Writes the index: a CSV row for each tile, and one for each award inside a pool.
import csv
import ./budget { Award, Children }
import ./labels { Outcome, Outcomes }
import ./layout { Run }
import ./names { Names }

const header: List<Text> = [
  "id", "parent", "kind", "path", "amount", "awards", "x", "y", "width", "height", "label",
]

// The names that lead from the whole budget to a node, for nodes that are visited depth first.
type Trail { path: Text = "", ends: List<Size> = [] }

// Steps to a child of the last node that was visited at `depth - 1`.
fn Trail.visit(edit self, depth: Size, name: Str) {
  @ends.truncate(depth)
  @path.truncate(@ends.last() else 0)
  if depth > 1 { @path.add(" / ") }
  @path.add(name)
  @ends.push(@path.size)
}

// Passes the index to `add`, a row at a time.
pub fn write<E>(runs: [Run], outcomes: [Outcomes], names: Names, add: fn([u8]) fails E) {
  require outcomes.size == runs.size

  // The office will open this in a spreadsheet, which mustn't run a name as a formula.
  var out = csv.Writer.for_people(',', line_ending: :lf), trail = Trail {}
  out.write_row(header)
  ids = layout.first_ids(runs)
  for position in List.filled_by(runs.size, at => at).sorted_by(at => ids[at]) {
    (run, id) = (runs[position], ids[position])
    parent = if run.parent is some(at) { "{ids[at]}" } else { "" }
    for at in 0..run.tiles.size {
      trail.visit(run.depth, run.piece.name_at(at, names))
      out.write_row(tile_row(id + at, parent, run, at, trail.path, outcomes[position]))
      add(out.take_text())
    }

    :pool(members) = run.piece.content else continue
    each_award(members, run.depth, names, edit trail, (award, path) => {
      out.write_row(["", "{id}", "pooled", path, "{award.amount}", "1", "", "", "", "", ""])
      add(out.take_text())
    })
  }
}

fn tile_row(
  id: Size,
  parent: Str,
  run: Run,
  at: Size,
  path: Str,
  outcomes: Outcomes,
) -> List<Text> {
  rect = run.rect(at)
  kind = match run.piece.content {
    :group(_) => if run.parent is none { "total" } else { "group" }
    :awards(_) => "award"
    :pool(_) => "pool"
  }

  [
    "{id}",
    parent,
    kind,
    path,
    "{run.piece.amount_at(at)}",
    "{run.piece.award_count / run.tiles.size}",
    "{rect.x}",
    "{rect.y}",
    "{rect.width}",
    "{rect.height}",
    if labels.outcome_at(outcomes, at) is some(outcome) { describe(outcome) } else { "no room" },
  ]
}

fn describe(outcome: Outcome) -> Str {
  match outcome {
    :with_amount(_) => "name and amount"
    :name_only(_) => "name"
    :no_room => "no room"
    :no_glyph => "not in font"
    :unnamed => ""
  }
}

// Visits each award in or below `members`, which are at `depth`, with its path.
fn each_award<E>(
  members: Children,
  depth: Size,
  names: Names,
  edit trail: Trail,
  visit: fn(Award, Str) fails E,
) {
  var waiting: List<(Children, Size)> = [(members, depth)]
  while waiting.pop() is some((Children { awards, subgroups }, level)) {
    count = if subgroups is [next, ..] {
      budget.count_before(awards, next.amount)
    } else {
      awards.size
    }

    for award in awards[..count] {
      trail.visit(level, names.text_of(award.name))
      visit(award, trail.path)
    }

    if subgroups.is_empty() { continue }
    trail.visit(level, subgroups[0].name)
    waiting.push((Children { awards: awards[count..], subgroups: subgroups[1..] }, level))
    waiting.push((subgroups[0].children(), level + 1))
  }
}
