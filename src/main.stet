// cushion-map [FILE] --out PICTURE [--index INDEX]
//
// Only this module reads or writes files.
part early_sync

import cli
import cores
import file_changes
import io
import system { Disk, Fs }
import tasks
import ./amounts { Sign }
import ./budget { Budget }
import ./choices { Choices }
import ./cushion
import ./filter { Condition }
import ./index
import ./labels
import ./layout
import ./outputs { Outputs }
import ./picture
import ./pooling { MinArea }
import ./rect { Rect, Side }
import ./relay { Board, Jobs }
import ./sheet { Builder }
import ./tidy

// Draws a budget as nested rectangles that are shaded like cushions.
data Options {
  file: cli.File?,           // a CSV file of groups, awards and amounts, or else standard input
  out: cli.File,             // the PNG picture to write
  index: cli.File?,          // the CSV index to write, or else standard output
  width: Side = 1920,        // the picture's width in pixels
  height: Side = 1080,       // the picture's height in pixels
  min_area: MinArea = 36,    // pool whatever would get fewer pixels than this
  title: Text?,              // put this and the total in the picture's top left corner
  group: List<Text>,         // a column of groups, repeated from the outermost in
  name: Text?,               // the column of the awards' names
  amount: Text?,             // the column of their amounts
  currency: Sign?,           // read amounts that have this sign, or commas between thousands
  only: List<(Text, Text)>,  // keep just the rows that have one of a column's given values
  skip: List<(Text, Text)>,  // leave out the rows that have any of these values
}
  where (name is none) == (amount is none) and (group.is_empty() or name is not none),
    "to choose columns, both --name and --amount are needed"

Options is cli.Cli {
  file as "FILE",
  out as "-o --out",
  title as "--title TEXT",
  group as "--group HEADING",
  name as "--name HEADING",
  amount as "--amount HEADING",
  currency as "--currency SIGN",
  only as "--only HEADING=VALUE",
  skip as "--skip HEADING=VALUE"
}

fn Options.choices(self) -> Choices {
  var columns = @group
  if @name is some(name) and @amount is some(amount) { columns.append([name, amount]) }
  Choices {
    title: @title else "",
    columns,
    currency: @currency,
    only: conditions(@only),
    skip: conditions(@skip),
  }
}

fn conditions(pairs: [(Text, Text)]) -> List<Condition> {
  pairs.map(((heading, value)) => Condition { heading, value })
}

type Failure =
  | bad_budget(Text)
  | bad_option(Text)
  | read_failed(Text)
  | same_file(Text)
  | write_failed(Text)

const chunk_size = 1 << 17

fn read_budget(options: Options, choices: Choices) -> Budget {
  file = if options.file is some(named) {
    io.open(named.path())
  } else {
    io.open_stdin() else return read_stream(io.stdin(), choices)
  }

  stat = file.stat()
  if stat.kind is not :file { return read_stream(file.into_reader(), choices) }
  if stat.size > chunk_size {
    return file.fail_if_changed(() => read_long_file(file, choices)) catch _ {
      read_whole_file(file, choices)
    }
  }

  // A small job would be over before more threads had started.
  if options.width * options.height < 1 << 19 { cores.at_most(1) }
  read_whole_file(file, choices)
}

// Each core reads its own chunks, which is faster than taking turns.
fn read_long_file(file: io.File, choices: Choices) -> Budget {
  size = file.size()
  builder = cores.fold(
    List.filled_by(size.ceil_div(chunk_size), number => number * chunk_size),
    :in_order,
    Builder.new(choices),
    at => sheet.scan(
      file.read_exact(at, min(chunk_size, size - at)) else fail file.error(:busy),
      choices,
    ),
    (edit so_far, take chunk) => so_far.add(chunk),
  )
  builder.finish()
}

// This starts again if the file changes while it's being read.
fn read_whole_file(file: io.File, choices: Choices) -> Budget {
  var builder = Builder.new(choices)
  builder.add(sheet.scan(file.read_all(), choices))
  builder.finish()
}

fn read_stream(take input: io.Reader, choices: Choices) -> Budget {
  (builder, _) = cores.fold_stream(
    input,
    (edit rest) => rest.next(),
    :in_order,
    Builder.new(choices),
    (take bytes) => sheet.scan(bytes, choices),
    (edit so_far, take chunk) => so_far.add(chunk),
  )
  builder.finish()
}

// The budget and the outputs can't share a file, even by way of a standard stream.
fn check_files_differ(options: Options) {
  source = io.stat(options.file?.path() else "/dev/stdin") catch e {
    fail Failure.read_failed("{e}")
  }

  picture_file = identify(options.out.path())
  index_file = identify(options.index?.path() else "/dev/stdout")
  index_name = if options.index is none { "standard output" } else { "--index" }
  check_differ(picture_file, source, "--out would overwrite the budget")
  check_differ(index_file, source, "{index_name} would overwrite the budget")
  check_differ(index_file, picture_file, "{index_name} would overwrite the picture")
}

fn identify(output: Path) -> io.Stat? {
  io.stat(output) catch e { fail Failure.write_failed("{e}") }
}

fn check_differ(output: io.Stat?, kept: io.Stat?, message: Str) {
  if output is some(one) and kept is some(other) and one.kind is :file and one.is_same_file(other) {
    fail Failure.same_file(message)
  }
}

fn run(options: Options) {
  if options.title is some(title) and tidy.is_blank(title) {
    fail Failure.bad_option("--title is blank")
  }

  choices = options.choices()
  choices.check() catch e { fail Failure.bad_option(e.message()) }
  Budget { root, names, has_byte_order_mark, rows_left_out, unmatched_skips } = read_budget(
    options, choices,
  ) catch e {
    fail match e {
      sheet.Refusal(:bad_heading(error)) => Failure.bad_option(error.message())
      sheet.Refusal(refusal) => Failure.bad_budget(refusal.message())
      io.Error(error) => Failure.read_failed("{error}")
    }
  }

  check_files_differ(options)

  whole = Rect { x: 0, y: 0, width: options.width, height: options.height }
  runs = layout.lay_out(root, whole, options.min_area)
  (stacks, outcomes) = (cushion.stacks(runs), labels.place(runs, names))
  bands = picture.Picture.new(whole, picture.band_height_for(whole), stacks, outcomes)
  rows = index.Index.new(runs, outcomes, names, has_byte_order_mark)
  save(Outputs { picture: bands, index: rows }, options)
  if choices.has_filter() {
    io.print_error("kept {root.award_count} of {root.award_count + rows_left_out} rows")
  }

  for skip in unmatched_skips { warn("--skip {skip.heading}={skip.value} matches no row") }
  match labels.outcome_at(outcomes[0], 0) {
    :with_amount(_) | :unnamed => {}
    :name_only(_) => warn("the title's total was left out: no room")
    :no_room => warn("the title was left out: no room")
    :no_glyph => warn("the title was left out: not in font")
  }
}

// A warning takes one line, whatever was typed.
fn warn(message: Str) { io.print_error(message.replace("\n", `\x0a`)) }

fn save(outputs: Outputs, options: Options) {
  // It isn't worth starting a core for only a few pieces.
  core_count = max(min(cores.count(), min(outputs.piece_count() / 4, 256)), 1)
  with Board = Jobs.new(outputs.piece_count(), 2 * core_count) {
    if core_count == 1 {
      save_picture(outputs, options)
      return save_index(outputs, options)
    }

    cores.each(core_count, core => match core {
      0 => save_picture(outputs, options)
      1 => if not save_index_early(outputs, options) { save_index(outputs, options) }
      else => outputs.help(outputs.piece_count()) catch _ {}  // The core that failed reports it.
    })
  }
}

fn save_picture(outputs: Outputs, options: Options) {
  with Draft = DraftState {}, Disk, Fs = DraftWatcher {} {
    io.save_or_print(options.out.path(), add => {
      with_early_syncs(options.out.path(), add, write => outputs.write_picture(write))
    }) catch e {
      fail Failure.write_failed("{e}")
    }
  }

  // A new picture couldn't be compared with the index until it existed.
  check_files_differ(options)
  Board.release()
}

fn save_index(outputs: Outputs, options: Options) {
  {
    outputs.help(outputs.picture.band_count())
    relay.wait_for_release()
    io.save_or_print(options.index?.path(), add => outputs.write_index(add))
  } catch e {
    fail lost_index("{e}")
  }
}

// Writes the index while the picture is still being saved, but doesn't put it in place until that
// has succeeded. Returns false, having written nothing, unless it goes to a file that can be
// replaced.
fn save_index_early(outputs: Outputs, options: Options) -> Bool {
  path = options.index?.path() else return false

  // A picture's pipe may be closed, which ends the program and would leave the index's draft
  // behind.
  if not is_file_or_new(path) or not is_file_or_new(options.out.path()) { return false }

  var has_begun = false
  with Draft = DraftState {}, Disk, Fs = DraftWatcher {} {
    file_changes.save_by_writer(path, (edit out) => {
      has_begun = true
      with_early_syncs(path, bytes => out.add(bytes), write => outputs.write_index(write))
      out.sync()
      relay.wait_for_release()
    }) catch e {
      if not has_begun { return false }
      relay.wait_for_release() catch _ { return true }  // The picture's failure comes first.
      fail lost_index("{e}")
    }
  }

  true
}

fn is_file_or_new(output: Path) -> Bool {
  existing = io.stat(output) catch _ { return false }
  existing?.kind is none | some(:file)
}

fn lost_index(reason: Str) -> Failure {
  :write_failed("the picture was written, but not its index: {reason}")
}

fn report_error(exit_code: u8, message: Str) -> u8 {
  io.report(exit_code, "cushion-map: {system.unquoted_line(message)}")
}

fn main() -> u8 {
  options = cli.read<Options>("cushion-map") catch e { return cli.report(e) }
  run(options) catch failure {
    return match failure {
      :bad_budget(message) => report_error(1, message)
      :bad_option(message) => report_error(2, message)
      :read_failed(message) => report_error(2, message)
      :same_file(message) => report_error(2, message)
      :write_failed(message) => report_error(3, message)
    }
  }

  0
}
