// Words what a run that succeeded says on standard error.
import ./budget { Budget }
import ./filter { Condition }
import ./labels { Outcome }

pub fn count_of_rows(whole: Budget) -> Text {
  kept = whole.root.award_count
  "kept {kept} of {kept + whole.rows_left_out} rows"
}

// Returns a line for each --skip that matched no row, and then any about the title.
pub fn about(whole: Budget, title: Outcome) -> List<Text> {
  var lines = whole.unmatched_skips.map(skip => about_skip(skip))
  if about_title(title) is some(line) { lines.push(line) }
  lines
}

// A warning takes one line, whatever was typed.
fn about_skip(skip: Condition) -> Text {
  "--skip {skip.heading}={skip.value} matches no row".replace("\n", `\x0a`)
}

table about_title(title: Outcome) -> Str? {
  :with_amount(_) or :unnamed => none
  :name_only(_)               => "the title's total was left out: no room"
  :no_room                    => "the title was left out: no room"
  :no_glyph                   => "the title was left out: not in font"
}
