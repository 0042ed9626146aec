// Reads the budget in whichever way suits its source: a long file, a short one or a stream.
part of main

const chunk_size = 1 << 17

fn read_budget(options: Options, choices: Choices) -> Budget {
  read_input(options, choices) catch e {
    fail match e {
      sheet.Refusal(:bad_heading(error)) => Failure.bad_option(error.message())
      sheet.Refusal(refusal) => Failure.bad_budget(refusal.message())
      io.Error(error) => Failure.read_failed("{error}")
    }
  }
}

fn read_input(options: Options, choices: Choices) -> Budget {
  file = if options.file is some(named) {
    io.open(named.path())
  } else {
    io.open_stdin() else return read_stream(io.stdin(), choices)
  }

  stat = file.stat()
  if stat.kind is not :file { return read_stream(file.into_reader(), choices) }
  if stat.size > chunk_size {
    return file.fail_if_changed(() => read_long_file(file, choices)) catch _ {
      read_whole_file(file, choices)
    }
  }

  // A small job would be over before more threads had started.
  if options.width * options.height < 1 << 19 { cores.at_most(1) }
  read_whole_file(file, choices)
}

// Each core reads its own chunks, which is faster than taking turns.
fn read_long_file(file: io.File, choices: Choices) -> Budget {
  size = file.size()
  builder = cores.fold(
    List.filled_by(size.ceil_div(chunk_size), number => number * chunk_size),
    :in_order,
    Builder.new(choices),
    at => sheet.scan(
      file.read_exact(at, min(chunk_size, size - at)) else fail file.error(:busy),
      choices,
    ),
    (edit so_far, take chunk) => so_far.add(chunk),
  )
  builder.finish()
}

// This starts again if the file changes while it's being read.
fn read_whole_file(file: io.File, choices: Choices) -> Budget {
  var builder = Builder.new(choices)
  builder.add(sheet.scan(file.read_all(), choices))
  builder.finish()
}

fn read_stream(take input: io.Reader, choices: Choices) -> Budget {
  (builder, _) = cores.fold_stream(
    input,
    (edit rest) => rest.next(),
    :in_order,
    Builder.new(choices),
    (take bytes) => sheet.scan(bytes, choices),
    (edit so_far, take chunk) => so_far.add(chunk),
  )
  builder.finish()
}
