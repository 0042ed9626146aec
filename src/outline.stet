// Puts the index's rows in order, in parts that can be written separately.
import ./budget { Award, Children }
import ./layout { Run }

// A guess at the size of a row, apart from the path of its group.
const row_size = 100

// A group that has rows inside it. The first is the whole budget.
type Heading { name: Str, parent: Size, path_size: Size }

pub type Rows = tiles(from: Size, to: Size) | pooled([Award])

// Rows of siblings. They're some of a run's tiles, or some of the awards in its pool.
pub data Stretch { run: Size, heading: Size, rows: Rows }

pub type Outline {
  pub readonly parts: List<List<Stretch>> = [],
  headings: List<Heading> = [],
  part_size: Int,
  room: Int = 0,  // what's left of the last part
}

// Each part is about `part_size` bytes. `ids` has each run's first id.
pub fn of(runs: [Run], ids: [Size], part_size: Int) -> Outline {
  from runs

  var outline = Outline { part_size }
  for run in runs {
    _ = outline.add_heading(
      if run.piece.content is :group(group) { group.name[..] } else { "" },
      run.parent else 0,
    )
  }

  var order = List.filled_by(runs.size, at => at)
  order.sort_by_int(at => ids[at])
  for at in order {
    heading = runs[at].parent else 0
    outline.add_rows(at, heading, runs[at].tiles.size, (from, to) => :tiles(from, to))
    if runs[at].piece.content is :pool(members) { outline.add_pool(at, heading, members) }
  }

  outline
}

fn Outline.add_heading(edit self, take name: Str, parent: Size) -> Size {
  above = @headings.get(parent)?.path_size else 0
  @headings.push(Heading { name, parent, path_size: above + name.size + 3 })
  @headings.size - 1
}

// Adds each award in or below `members`, depth first.
fn Outline.add_pool(edit self, run: Size, outermost: Size, take members: Children) {
  var waiting: List<(Children, Size)> = [(members, outermost)]
  while waiting.pop() is some((Children { awards, subgroups }, heading)) {
    count = if subgroups is [next, ..] {
      budget.count_before(awards, next.amount)
    } else {
      awards.size
    }

    @add_rows(run, heading, count, (from, to) => :pooled(awards[from..to]))
    if subgroups.is_empty() { continue }
    waiting.push((Children { awards: awards[count..], subgroups: subgroups[1..] }, heading))
    waiting.push((subgroups[0].children(), @add_heading(subgroups[0].name, heading)))
  }
}

inline fn Outline.add_rows(
  edit self,
  run: Size,
  heading: Size,
  count: Size,
  between: fn(Size, Size) -> Rows,
) {
  size = row_size + @headings[heading].path_size
  var from: Size = 0
  while from < count {
    if @room <= 0 {
      @parts.push([])
      @room = @part_size
    }

    to = min(from + @room.ceil_div(size), count)
    @parts[@parts.size - 1].push(Stretch { run, heading, rows: between(from, to) })
    @room -= (to - from) * size
    from = to
  }
}

// Returns what comes before a name under the heading, such as "Science / Physics / ".
pub fn Outline.prefix(self, heading: Size) -> Text {
  var inner_first = List<Str>(), at = heading, text = ""
  while at != 0 {
    inner_first.push(@headings[at].name)
    at = @headings[at].parent
  }

  for name in reverse inner_first { text.add("{name} / ") }
  text
}
