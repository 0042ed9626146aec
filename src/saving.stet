// Saves the picture and then the index, and keeps each from overwriting the other or the budget.
part of main

// The budget and the outputs can't share a file, even by way of a standard stream.
fn check_files_differ(options: Options) {
  source = io.stat(options.file?.path() else "/dev/stdin") catch e {
    fail Failure.read_failed("{e}")
  }

  picture_file = identify(options.out.path())
  index_file = identify(options.index?.path() else "/dev/stdout")
  index_name = if options.index is none { "standard output" } else { "--index" }
  check_differ(picture_file, source, "--out would overwrite the budget")
  check_differ(index_file, source, "{index_name} would overwrite the budget")
  check_differ(index_file, picture_file, "{index_name} would overwrite the picture")
}

fn identify(output: Path) -> io.Stat? {
  io.stat(output) catch e { fail Failure.write_failed("{e}") }
}

fn check_differ(output: io.Stat?, kept: io.Stat?, message: Str) {
  if output is some(one) and kept is some(other) and one.kind is :file and one.is_same_file(other) {
    fail Failure.same_file(message)
  }
}

fn save(outputs: Outputs, options: Options) {
  // It isn't worth starting a core for only a few pieces.
  core_count = max(min(cores.count(), min(outputs.piece_count() / 4, 256)), 1)
  with Board = Jobs.new(outputs.piece_count(), 2 * core_count) {
    if core_count == 1 {
      save_picture(outputs, options)
      return save_index(outputs, options)
    }

    cores.each(core_count, core => match core {
      0 => save_picture(outputs, options)
      1 => if not save_index_early(outputs, options) { save_index(outputs, options) }
      else => outputs.help(outputs.piece_count()) catch _ {}  // The core that failed reports it.
    })
  }
}

fn save_picture(outputs: Outputs, options: Options) {
  with Draft = DraftState {}, Disk, Fs = DraftWatcher {} {
    io.save_or_print(options.out.path(), add => {
      with_early_syncs(options.out.path(), add, write => outputs.write_picture(write))
    }) catch e {
      fail Failure.write_failed("{e}")
    }
  }

  // A new picture couldn't be compared with the index until it existed.
  check_files_differ(options)
  Board.release()
}

fn save_index(outputs: Outputs, options: Options) {
  {
    outputs.help(outputs.picture.band_count())
    relay.wait_for_release()
    io.save_or_print(options.index?.path(), add => outputs.write_index(add))
  } catch e {
    fail lost_index("{e}")
  }
}

// Writes the index while the picture is still being saved, but doesn't put it in place until that
// has succeeded. Returns false, having written nothing, unless it goes to a file that can be
// replaced.
fn save_index_early(outputs: Outputs, options: Options) -> Bool {
  path = options.index?.path() else return false

  // A picture's pipe may be closed, which ends the program and would leave the index's draft
  // behind.
  if not is_file_or_new(path) or not is_file_or_new(options.out.path()) { return false }

  var has_begun = false
  with Draft = DraftState {}, Disk, Fs = DraftWatcher {} {
    file_changes.save_by_writer(path, (edit out) => {
      has_begun = true
      with_early_syncs(path, bytes => out.add(bytes), write => outputs.write_index(write))
      out.sync()
      relay.wait_for_release()
    }) catch e {
      if not has_begun { return false }
      relay.wait_for_release() catch _ { return true }  // The picture's failure comes first.
      fail lost_index("{e}")
    }
  }

  true
}

fn is_file_or_new(output: Path) -> Bool {
  existing = io.stat(output) catch _ { return false }
  existing?.kind is none | some(:file)
}

fn lost_index(reason: Str) -> Failure {
  :write_failed("the picture was written, but not its index: {reason}")
}
