// cushion-map [FILE] --out PICTURE [--index INDEX]
//
// Only this module and its parts read or write files.
part reading, saving, early_sync

import cli
import cores
import file_changes
import io
import system { Disk, Fs }
import tasks
import ./amounts { Sign }
import ./budget { Budget }
import ./choices { Choices }
import ./cushion
import ./filter { Condition }
import ./index
import ./labels
import ./layout
import ./outputs { Outputs }
import ./picture
import ./pooling { MinArea }
import ./rect { Rect, Side }
import ./relay { Board, Jobs }
import ./sheet { Builder }
import ./tidy

// Draws a budget as nested rectangles that are shaded like cushions.
data Options {
  file: cli.File?,           // a CSV file of groups, awards and amounts, or else standard input
  out: cli.File,             // the PNG picture to write
  index: cli.File?,          // the CSV index to write, or else standard output
  width: Side = 1920,        // the picture's width in pixels
  height: Side = 1080,       // the picture's height in pixels
  min_area: MinArea = 36,    // pool whatever would get fewer pixels than this
  title: Text?,              // put this and the total in the picture's top left corner
  group: List<Text>,         // a column of groups, repeated from the outermost in
  name: Text?,               // the column of the awards' names
  amount: Text?,             // the column of their amounts
  currency: Sign?,           // read amounts that have this sign, or commas between thousands
  only: List<(Text, Text)>,  // keep just the rows that have one of a column's given values
  skip: List<(Text, Text)>,  // leave out the rows that have any of these values
}
  where (name is none) == (amount is none) and (group.is_empty() or name is not none),
    "to choose columns, both --name and --amount are needed"

Options is cli.Cli {
  file as "FILE",
  out as "-o --out",
  title as "--title TEXT",
  group as "--group HEADING",
  name as "--name HEADING",
  amount as "--amount HEADING",
  currency as "--currency SIGN",
  only as "--only HEADING=VALUE",
  skip as "--skip HEADING=VALUE"
}

fn Options.choices(self) -> Choices {
  var columns = @group
  if @name is some(name) and @amount is some(amount) { columns.append([name, amount]) }
  Choices {
    title: @title else "",
    columns,
    currency: @currency,
    only: conditions(@only),
    skip: conditions(@skip),
  }
}

fn conditions(pairs: [(Text, Text)]) -> List<Condition> {
  pairs.map(((heading, value)) => Condition { heading, value })
}

type Failure =
  | bad_budget(Text)
  | bad_option(Text)
  | read_failed(Text)
  | same_file(Text)
  | write_failed(Text)

fn run(options: Options) {
  if options.title is some(title) and tidy.is_blank(title) {
    fail Failure.bad_option("--title is blank")
  }

  choices = options.choices()
  choices.check() catch e { fail Failure.bad_option(e.message()) }
  Budget { root, names, has_byte_order_mark, rows_left_out, unmatched_skips } =
    read_budget(options, choices)
  check_files_differ(options)

  whole = Rect { x: 0, y: 0, width: options.width, height: options.height }
  runs = layout.lay_out(root, whole, options.min_area)
  (stacks, outcomes) = (cushion.stacks(runs), labels.place(runs, names))
  bands = picture.Picture.new(whole, picture.band_height_for(whole), stacks, outcomes)
  rows = index.Index.new(runs, outcomes, names, has_byte_order_mark)
  save(Outputs { picture: bands, index: rows }, options)
  if choices.has_filter() {
    io.print_error("kept {root.award_count} of {root.award_count + rows_left_out} rows")
  }

  for skip in unmatched_skips { warn("--skip {skip.heading}={skip.value} matches no row") }
  match labels.outcome_at(outcomes[0], 0) {
    :with_amount(_) | :unnamed => {}
    :name_only(_) => warn("the title's total was left out: no room")
    :no_room => warn("the title was left out: no room")
    :no_glyph => warn("the title was left out: not in font")
  }
}

// A warning takes one line, whatever was typed.
fn warn(message: Str) { io.print_error(message.replace("\n", `\x0a`)) }

fn report_error(exit_code: u8, message: Str) -> u8 {
  io.report(exit_code, "cushion-map: {system.unquoted_line(message)}")
}

fn main() -> u8 {
  options = cli.read<Options>("cushion-map") catch e { return cli.report(e) }
  run(options) catch failure {
    return match failure {
      :bad_budget(message) => report_error(1, message)
      :bad_option(message) => report_error(2, message)
      :read_failed(message) => report_error(2, message)
      :same_file(message) => report_error(2, message)
      :write_failed(message) => report_error(3, message)
    }
  }

  0
}
