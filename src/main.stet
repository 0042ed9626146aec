// cushion-map [FILE]
import cli
import csv
import io
import system
import ./budget { Node }
import ./index
import ./layout
import ./pooling { MinArea }
import ./rect { Rect, Side }
import ./sheet

// Lays a budget out as nested rectangles, and prints an index of them.
data Options {
  file: cli.File?,         // a CSV file of groups, awards and amounts, or else standard input
  width: Side = 1920,      // the picture's width in pixels
  height: Side = 1080,     // the picture's height in pixels
  min_area: MinArea = 36,  // pool whatever would get fewer pixels than this
}

Options is cli.Cli { file as "FILE" }

type Failure = bad_budget(Text) | read_failed(Text) | write_failed(Text)

fn read_budget(file: cli.File?) -> Node {
  bytes = io.reader_or_stdin(file?.path()).read_all() catch e { fail Failure.read_failed("{e}") }
  text = bytes.utf8() else fail Failure.bad_budget("the budget isn't UTF-8")
  sheet.read(text) catch e {
    fail Failure.bad_budget(match e {
      sheet.BadRow(row) => "line {row.line}: {row.problem.message}"
      sheet.NothingToDraw(_) => "the budget has no money to draw"
      csv.ParseError(error) => "{error}"
    })
  }
}

fn run(options: Options) {
  root = read_budget(options.file)
  whole = Rect { x: 0, y: 0, width: options.width, height: options.height }
  tiles = layout.lay_out(root, whole, options.min_area)
  io.with_stdout(add => index.write(tiles, add)) catch e { fail Failure.write_failed("{e}") }
}

fn report_error(exit_code: u8, message: Str) -> u8 {
  io.report(exit_code, "cushion-map: {system.unquoted_line(message)}")
}

fn main() -> u8 {
  options = cli.read<Options>("cushion-map") catch e { return cli.report(e) }
  run(options) catch failure {
    return match failure {
      :bad_budget(message) => report_error(1, message)
      :read_failed(message) => report_error(2, message)
      :write_failed(message) => report_error(3, message)
    }
  }

  0
}
