// Lemmas about the runs' parents and children.
part of layout

proof fn add_family(below: [Run], family: [Run], first: Int, done: Int) {
  require every run in below { run.parent is some(at) and first <= at < first + done }
  require every run in family { run.parent is some(at) and at == first + done }
  claim children_of(below + family, first + done) == family
  claim every at in 0..done {
    children_of(below + family, first + at) == children_of(below, first + at)
  }
}

proof fn add_level(runs: [Run], level: [Run], below: [Run], min_area: Int) {
  require every run in runs + level {
    run.parent is none or (run.parent is some(at) and at < runs.size)
  }

  require every at, run in runs {
    run.is_divided_by(children_of(runs, at) + children_of(level, at), min_area)
  }

  require every run in below { run.parent is some(at) and runs.size <= at }
  require every at in 0..level.size {
    level[at].is_divided_by(children_of(below, runs.size + at), min_area)
  }

  claim every at, run in runs + level {
    run.is_divided_by(children_of(runs + level, at) + children_of(below, at), min_area)
  }

  prove every at in 0..runs.size { children_of(below, at) == [] }
  prove every at in runs.size..runs.size + level.size { children_of(runs + level, at) == [] }
}

proof fn stay_nested(runs: [Run], level: [Run], below: [Run], depth: Int) {
  require are_nested(runs + level), are_in_order(below), level.size >= 1
  require every run in runs + level {
    run.parent is none or (run.parent is some(at) and at < runs.size)
  }

  require every run in level { run.depth == depth }
  require every run in below {
    run.depth == depth + 1
      and run.parent is some(at)
      and runs.size <= at < runs.size + level.size
      and run.is_within(level[at - runs.size])
  }

  claim are_nested(runs + level + below)

  prove every run in runs + level {
    run.depth <= (runs + level)[runs.size + level.size - 1].depth
  }
}
