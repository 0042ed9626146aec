// cushion-map [FILE] --out PICTURE [--index INDEX]
//
// Only this module reads or writes files.
import cli
import io
import system
import ./adler { Checksum }
import ./budget { Budget }
import ./buffer { Buffer }
import ./canvas { Canvas }
import ./cushion
import ./index
import ./labels
import ./layout
import ./picture
import ./png
import ./pooling { MinArea }
import ./rect { Rect, Side }
import ./sheet

// Draws a budget as nested rectangles that are shaded like cushions.
data Options {
  file: cli.File?,         // a CSV file of groups, awards and amounts, or else standard input
  out: cli.File,           // the PNG picture to write
  index: cli.File?,        // the CSV index to write, or else standard output
  width: Side = 1920,      // the picture's width in pixels
  height: Side = 1080,     // the picture's height in pixels
  min_area: MinArea = 36,  // pool whatever would get fewer pixels than this
}

Options is cli.Cli { file as "FILE", out as "-o --out" }

type Failure = bad_budget(Text) | read_failed(Text) | same_file(Text) | write_failed(Text)

// Also returns the identity of the file, if the input is one, as it is after `< FILE`.
fn open_input(file: cli.File?) -> (io.Reader, io.Stat?) {
  if file is some(named) { return (io.reader(named.path()), io.stat(named.path())) }
  redirected = io.open_stdin() else return (io.stdin(), none)
  identity = redirected.stat()
  (redirected.into_reader(), identity)
}

// Returns the whole rows in the next `size` bytes, or in as many more as it takes to get one.
fn next_rows(edit input: io.Reader, size: Size) -> List<u8>? {
  var wanted = size
  loop {
    is_last = input.fill(wanted) < wanted
    if input.buffered().is_empty() { return none }
    end = if is_last {
      input.buffered().size
    } else {
      sheet.end_of_rows(input.buffered()[..wanted]) else 0
    }

    if end > 0 {
      rows = copy input.buffered()[..end]
      input.skip(end)
      return rows
    }

    wanted *= 2
  }
}

fn read_budget(file: cli.File?) -> (Budget, io.Stat?) {
  (input, source) = open_input(file)
  (sheet.read(input, next_rows), source)
}

fn identify(output: cli.File?) -> io.Stat? {
  named = try output
  io.stat(named.path()) catch e { fail Failure.write_failed("{e}") }
}

fn check_spares(output: cli.File?, kept: io.Stat?, message: Str) {
  if kept is some(one) and one.kind is :file and identify(output) is some(other) {
    if one.is_same_file(other) { fail Failure.same_file(message) }
  }
}

fn run(options: Options) {
  (Budget { root, names }, source) = read_budget(options.file) catch e {
    fail match e {
      sheet.Refusal(refusal) => Failure.bad_budget(refusal.message())
      io.Error(error) => Failure.read_failed("{error}")
    }
  }

  check_spares(options.out, source, "--out would overwrite the budget")
  check_spares(options.index, source, "--index would overwrite the budget")

  whole = Rect { x: 0, y: 0, width: options.width, height: options.height }
  runs = layout.lay_out(root, whole, options.min_area)
  (stacks, outcomes) = (cushion.stacks(runs), labels.place(runs, names))
  bands = picture.bands(whole, stacks, outcomes)
  io.save_or_print(options.out.path(), add => {
    add(png.start(whole.width, whole.height))
    var checksum = Checksum.new(), out = Buffer.new()
    var canvas = Canvas.new(Rect { ..whole, height: 1 })
    for band in bands {
      out.clear()
      checksum = checksum.followed_by(band.write(edit canvas, edit out))
      add(out.bytes())
    }

    add(png.end(checksum))
  }) catch e {
    fail Failure.write_failed("{e}")
  }

  // Two names can only be compared once the file exists.
  check_spares(options.index, identify(options.out), "--index would overwrite the picture")
  io.save_or_print(options.index?.path(), add => {
    add(index.header)
    rows = index.Index.new(runs, outcomes, names)
    var out = Buffer.new()
    for number in 0..rows.part_count() {
      out.clear()
      rows.write_part(number, edit out)
      add(out.bytes())
    }
  }) catch e {
    fail Failure.write_failed("the picture was written, but not its index: {e}")
  }
}

fn report_error(exit_code: u8, message: Str) -> u8 {
  io.report(exit_code, "cushion-map: {system.unquoted_line(message)}")
}

fn main() -> u8 {
  options = cli.read<Options>("cushion-map") catch e { return cli.report(e) }
  run(options) catch failure {
    return match failure {
      :bad_budget(message) => report_error(1, message)
      :read_failed(message) => report_error(2, message)
      :same_file(message) => report_error(2, message)
      :write_failed(message) => report_error(3, message)
    }
  }

  0
}
