// cushion-map [FILE] --out PICTURE [--index INDEX]
//
// Only this module reads or writes files.
import cli
import csv
import io
import system
import ./budget { Node }
import ./canvas { Canvas }
import ./cushion
import ./index
import ./labels
import ./layout
import ./lettering
import ./pooling { MinArea }
import ./rect { Rect, Side }
import ./sheet

// Draws a budget as nested rectangles that are shaded like cushions.
data Options {
  file: cli.File?,         // a CSV file of groups, awards and amounts, or else standard input
  out: cli.File,           // the PNG picture to write
  index: cli.File?,        // the CSV index to write, or else standard output
  width: Side = 1920,      // the picture's width in pixels
  height: Side = 1080,     // the picture's height in pixels
  min_area: MinArea = 36,  // pool whatever would get fewer pixels than this
}

Options is cli.Cli { file as "FILE", out as "-o --out" }

type Failure = bad_budget(Text) | read_failed(Text) | same_file(Text) | write_failed(Text)

fn read_budget(file: cli.File?) -> Node {
  bytes = io.reader_or_stdin(file?.path()).read_all() catch e { fail Failure.read_failed("{e}") }
  text = bytes.utf8() else fail Failure.bad_budget("the budget isn't UTF-8")
  sheet.read(text) catch e {
    fail Failure.bad_budget(match e {
      sheet.BadRow(row) => "line {row.line}: {row.problem.message}"
      sheet.NothingToDraw(_) => "the budget has no money to draw"
      csv.ParseError(error) => "{error}"
    })
  }
}

fn check_distinct(first: cli.File?, second: cli.File?, message: Str) {
  (some(one), some(other)) = (first, second) else return
  is_same = io.is_same_file(one.path(), other.path()) catch e { fail Failure.write_failed("{e}") }
  if is_same { fail Failure.same_file(message) }
}

fn run(options: Options) {
  root = read_budget(options.file)
  check_distinct(options.file, options.out, "--out would overwrite the budget")
  check_distinct(options.file, options.index, "--index would overwrite the budget")

  whole = Rect { x: 0, y: 0, width: options.width, height: options.height }
  tiles = layout.lay_out(root, whole, options.min_area)
  var canvas = Canvas.new(options.width, options.height)
  cushion.paint(tiles, edit canvas)
  outcomes = labels.place(tiles)
  for outcome in outcomes {
    if outcome.label() is some(label) { lettering.draw(label, edit canvas) }
  }

  io.save_or_print(options.out.path(), add => canvas.write_png(add)) catch e {
    fail Failure.write_failed("{e}")
  }

  // Two names can only be compared once the file exists.
  check_distinct(options.out, options.index, "--index would overwrite the picture")
  io.save_or_print(options.index?.path(), add => index.write(tiles, outcomes, add)) catch e {
    fail Failure.write_failed("the picture was written, but not its index: {e}")
  }
}

fn report_error(exit_code: u8, message: Str) -> u8 {
  io.report(exit_code, "cushion-map: {system.unquoted_line(message)}")
}

fn main() -> u8 {
  options = cli.read<Options>("cushion-map") catch e { return cli.report(e) }
  run(options) catch failure {
    return match failure {
      :bad_budget(message) => report_error(1, message)
      :read_failed(message) => report_error(2, message)
      :same_file(message) => report_error(2, message)
      :write_failed(message) => report_error(3, message)
    }
  }

  0
}
