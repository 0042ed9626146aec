// cushion-map [FILE] --out PICTURE [--index INDEX]
//
// Only this module and its parts read or write files.
part reading, saving, early_sync

import cli
import cores
import file_changes
import io
import system { Disk, Fs }
import tasks
import ./amounts { Sign }
import ./budget { Budget }
import ./choices { Choices }
import ./filter { Condition }
import ./outputs { Outputs }
import ./pooling { MinArea }
import ./rect { Rect, Side }
import ./relay { Board, Jobs }
import ./sheet { Builder }
import ./tidy
import ./warnings

// Draws a budget as nested rectangles that are shaded like cushions.
data Options {
  file: cli.File?,           // a CSV file of groups, awards and amounts, or else standard input
  out: cli.File,             // the PNG picture to write
  index: cli.File?,          // the CSV index to write, or else standard output
  width: Side = 1920,        // the picture's width in pixels
  height: Side = 1080,       // the picture's height in pixels
  min_area: MinArea = 36,    // pool whatever would get fewer pixels than this
  title: Text?,              // put this and the total in the picture's top left corner
  group: List<Text>,         // a column of groups, repeated from the outermost in
  name: Text?,               // the column of the awards' names
  amount: Text?,             // the column of their amounts
  currency: Sign?,           // read amounts that have this sign, or commas between thousands
  only: List<(Text, Text)>,  // keep just the rows that have one of a column's given values
  skip: List<(Text, Text)>,  // leave out the rows that have any of these values
}
  where (name is none) == (amount is none) and (group.is_empty() or name is not none),
    "to choose columns, both --name and --amount are needed"

Options is cli.Cli {
  file as "FILE",
  out as "-o --out",
  title as "--title TEXT",
  group as "--group HEADING",
  name as "--name HEADING",
  amount as "--amount HEADING",
  currency as "--currency SIGN",
  only as "--only HEADING=VALUE",
  skip as "--skip HEADING=VALUE"
}

// Refuses the options that no budget could make right.
fn Options.check(self) {
  if @title is some(title) and tidy.is_blank(title) { fail Failure.bad_option("--title is blank") }
  @choices().check() catch e { fail Failure.bad_option(e.message()) }
}

fn Options.choices(self) -> Choices {
  var columns = @group
  if @name is some(name) and @amount is some(amount) { columns.append([name, amount]) }
  Choices { columns, currency: @currency, only: conditions(@only), skip: conditions(@skip) }
}

fn conditions(pairs: [(Text, Text)]) -> List<Condition> {
  pairs.map(((heading, value)) => Condition { heading, value })
}

type Failure =
  | bad_budget(Text)
  | bad_option(Text)
  | read_failed(Text)
  | same_file(Text)
  | write_failed(Text)

fn run(options: Options) {
  options.check()
  choices = options.choices()
  whole = read_budget(options, choices).with_title(options.title else "")
  check_files_differ(options)

  area = Rect { x: 0, y: 0, width: options.width, height: options.height }
  title = outputs.draw(whole, area, options.min_area, drawn => save(drawn, options))
  if choices.has_filter() { io.print_error(warnings.count_of_rows(whole)) }
  for line in warnings.about(whole, title) { io.print_error(line) }
}

fn report_error(exit_code: u8, message: Str) -> u8 {
  io.report(exit_code, "cushion-map: {system.unquoted_line(message)}")
}

fn main() -> u8 {
  options = cli.read<Options>("cushion-map") catch e { return cli.report(e) }
  run(options) catch failure {
    return match failure {
      :bad_budget(message) => report_error(1, message)
      :bad_option(message) => report_error(2, message)
      :read_failed(message) => report_error(2, message)
      :same_file(message) => report_error(2, message)
      :write_failed(message) => report_error(3, message)
    }
  }

  0
}
