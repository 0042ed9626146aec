// Lemmas about the runs' parents and children.
part of layout

proof fn add_family(below: [Run], family: [Run], first: Int, done: Int) {
  require every run in below { run.parent is some(at) and first <= at < first + done }
  require every run in family { run.parent is some(at) and at == first + done }
  claim children_of(below + family, first + done) == family
  claim every at in 0..done {
    children_of(below + family, first + at) == children_of(below, first + at)
  }
}

proof fn add_level(runs: [Run], level: [Run], below: [Run], min_area: Int) {
  require every run in runs + level {
    run.parent is none or (run.parent is some(at) and at < runs.size)
  }

  require every at, run in runs {
    run.is_divided_by(children_of(runs, at) + children_of(level, at), min_area)
  }

  require every run in below { run.parent is some(at) and runs.size <= at }
  require every at in 0..level.size {
    level[at].is_divided_by(children_of(below, runs.size + at), min_area)
  }

  claim every at, run in runs + level {
    run.is_divided_by(children_of(runs + level, at) + children_of(below, at), min_area)
  }

  prove every at in 0..runs.size { children_of(below, at) == [] }
  prove every at in runs.size..runs.size + level.size { children_of(runs + level, at) == [] }
}

proof fn stay_nested(runs: [Run], level: [Run], below: [Run], depth: Int) {
  require are_nested(runs + level), are_in_order(below), level.size >= 1
  require every run in runs + level {
    run.parent is none or (run.parent is some(at) and at < runs.size)
  }

  require every run in level { run.depth == depth }
  require every run in below {
    run.depth == depth + 1
      and run.parent is some(at)
      and runs.size <= at < runs.size + level.size
      and run.is_within(level[at - runs.size])
  }

  claim are_nested(runs + level + below)

  prove every run in runs + level {
    run.depth <= (runs + level)[runs.size + level.size - 1].depth
  }
}

// What's inside a group, and no later in the list than one of its children, can't overlap that
// child.
proof fn in_earlier_child(runs: [Run], parent: Int, i: Int, a: Int, j: Int, b: Int) {
  require are_nested(runs),
    0 <= parent < i < j < runs.size,
    0 <= a < runs[i].tiles.size,
    0 <= b < runs[j].tiles.size
  require encloses(runs, parent, i), runs[j].parent is some(at) and at == parent
  claim runs[i].tiles[a].rect().precedes(runs[j].tiles[b].rect())
  decreases i

  if runs[i].parent is some(above) and above != parent {
    encloses_only_later(runs, parent, above)
    in_earlier_child(runs, parent, above, 0, j, b)
  }
}

proof fn encloses_only_later(runs: [Run], outer: Int, inner: Int) {
  require encloses(runs, outer, inner)
  claim outer <= inner
}
