// Lemmas about the runs' parents and children.
part of layout

proof fn add_family(below: [Run], family: [Run], first: Int, done: Int) {
  require every run in below { run.parent is some(at) and first <= at < first + done }
  require every run in family { run.parent is some(at) and at == first + done }
  claim children_of(below + family, first + done) == family
  claim every at in 0..done {
    children_of(below + family, first + at) == children_of(below, first + at)
  }
}

proof fn add_level(runs: [Run], level: [Run], below: [Run], min_area: Int) {
  require every run in runs + level {
    run.parent is none or (run.parent is some(at) and at < runs.size)
  }

  require every at, run in runs {
    run.is_divided_by(children_of(runs, at) + children_of(level, at), min_area)
  }

  require every run in below { run.parent is some(at) and runs.size <= at }
  require every at in 0..level.size {
    level[at].is_divided_by(children_of(below, runs.size + at), min_area)
  }

  claim every at, run in runs + level {
    run.is_divided_by(children_of(runs + level, at) + children_of(below, at), min_area)
  }

  prove every at in 0..runs.size { children_of(below, at) == [] }
}

proof fn stay_nested(runs: [Run], level: [Run], below: [Run], depth: Int) {
  require are_nested(runs + level), are_in_order(below), level.size >= 1
  require every run in runs + level {
    run.parent is none or (run.parent is some(at) and at < runs.size)
  }

  require every run in level { run.depth == depth }
  require every run in below {
    run.depth == depth + 1
      and run.parent is some(at)
      and runs.size <= at < runs.size + level.size
      and run.is_within(level[at - runs.size])
  }

  claim are_nested(runs + level + below)
}

// What's inside a group, and no later in the list than one of its children, can't overlap that
// child.
proof fn in_earlier_child(runs: [Run], parent: Int, i: Int, a: Int, j: Int, b: Int) {
  require are_nested(runs),
    0 <= parent < i < j < runs.size,
    0 <= a < runs[i].tiles.size,
    0 <= b < runs[j].tiles.size
  require encloses(runs, parent, i), runs[j].parent is some(at) and at == parent
  claim runs[i].tiles[a].rect().precedes(runs[j].tiles[b].rect())
  decreases i

  if runs[i].parent is some(above) and above != parent {
    encloses_only_later(runs, parent, above)
    in_earlier_child(runs, parent, above, 0, j, b)
  }
}

proof fn encloses_only_later(runs: [Run], outer: Int, inner: Int) {
  require encloses(runs, outer, inner)
  claim outer <= inner
}

// How many tiles are in or below those of a run's children that are at `from` or later.
spec fn tiles_inside(runs: [Run], outer: Int, from: Int) -> Int {
  decreases runs.size - from
  claim result >= 0

  if not (0 <= from < runs.size) { return 0 }
  later = tiles_inside(runs, outer, from + 1)
  if runs[from].parent is some(parent) and parent == outer {
    later + runs[from].tiles.size + tiles_inside(runs, from, from + 1)
  } else {
    later
  }
}

spec fn tiles_from(runs: [Run], at: Int) -> Int {
  if 0 <= at < runs.size { runs[at].tiles.size + tiles_inside(runs, at, at + 1) } else { 0 }
}

spec fn id_of(runs: [Run], at: Int) -> Int {
  decreases at

  if 0 <= at < runs.size and runs[at].parent is some(parent) and parent < at {
    id_of(runs, parent) + tiles_from(runs, parent) - tiles_inside(runs, parent, at)
  } else {
    0
  }
}

spec fn end_of(runs: [Run], at: Int) -> Int { id_of(runs, at) + tiles_from(runs, at) }

spec fn comes_before(runs: [Run], i: Int, j: Int) -> Bool {
  require 0 <= i < runs.size, 0 <= j < runs.size

  end_of(runs, i) <= id_of(runs, j) and runs[i].precedes(runs[j])
}

// How the ids of a run are related to those of a later one.
spec fn are_numbered(runs: [Run], i: Int, j: Int) -> Bool {
  require 0 <= i < j < runs.size

  comes_before(runs, i, j)
    or comes_before(runs, j, i)
    or (encloses(runs, i, j) and not runs[i].is_final() and id_of(runs, i) < id_of(runs, j))
}

proof fn fewer_inside(runs: [Run], outer: Int, from: Int, later: Int) {
  require 0 <= from <= later
  claim tiles_inside(runs, outer, later) <= tiles_inside(runs, outer, from)
  decreases later - from

  if from < later { fewer_inside(runs, outer, from + 1, later) }
}

proof fn within_parent(runs: [Run], parent: Int, at: Int) {
  require are_nested(runs),
    0 <= parent < at < runs.size,
    runs[at].parent is some(above) and above == parent
  claim id_of(runs, parent) < id_of(runs, at) and end_of(runs, at) <= end_of(runs, parent)

  fewer_inside(runs, parent, parent + 1, at)
}

proof fn numbered(runs: [Run], i: Int, j: Int) {
  require are_nested(runs), 0 <= i < j < runs.size
  claim are_numbered(runs, i, j)
  decreases i + j

  if runs[j].parent is some(parent) {
    within_parent(runs, parent, j)
    if i < parent { numbered(runs, i, parent) }
    if i > parent {
      numbered(runs, parent, i)
      if encloses(runs, parent, i) { numbered_earlier(runs, parent, i, j) }
    }
  }
}

proof fn numbered_earlier(runs: [Run], parent: Int, i: Int, j: Int) {
  require are_nested(runs), 0 <= parent < i < j < runs.size
  require encloses(runs, parent, i), runs[j].parent is some(at) and at == parent
  claim comes_before(runs, i, j)
  decreases i

  if runs[i].parent is some(above) and above != parent {
    encloses_only_later(runs, parent, above)
    numbered_earlier(runs, parent, above, j)
  } else {
    fewer_inside(runs, parent, i + 1, j)
  }
}
