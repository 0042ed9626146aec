// cushion-map [FILE]
import cli
import csv
import io
import system
import ./budget { Node }
import ./sheet

// Adds up a budget.
data Options {
  file: cli.File?,  // a CSV file of groups, awards and amounts, or else standard input
}

Options is cli.Cli { file as "FILE" }

type Failure = bad_budget(Text) | read_failed(Text) | write_failed(Text)

fn read_budget(file: cli.File?) -> Node {
  bytes = io.reader_or_stdin(file?.path()).read_all() catch e { fail Failure.read_failed("{e}") }
  text = bytes.utf8() else fail Failure.bad_budget("the budget isn't UTF-8")
  sheet.read(text) catch e {
    fail Failure.bad_budget(match e {
      sheet.BadRow(row) => "line {row.line}: {row.problem.message}"
      sheet.NothingToDraw(_) => "the budget has no money to draw"
      csv.ParseError(error) => "{error}"
    })
  }
}

fn run(options: Options) {
  root = read_budget(options.file)
  io.write_stdout("{root.amount} in {root.award_count.with_noun("award", "awards")}\n") catch e {
    fail Failure.write_failed("{e}")
  }
}

fn report_error(exit_code: u8, message: Str) -> u8 {
  io.report(exit_code, "cushion-map: {system.unquoted_line(message)}")
}

fn main() -> u8 {
  options = cli.read<Options>("cushion-map") catch e { return cli.report(e) }
  run(options) catch failure {
    return match failure {
      :bad_budget(message) => report_error(1, message)
      :read_failed(message) => report_error(2, message)
      :write_failed(message) => report_error(3, message)
    }
  }

  0
}
