// Finds the columns that the options name. A heading matches a header's cell if they're equal once
// both are tidied.
import ./tidy

pub table Problem | message: Str {
  blank           | "is blank"
  chosen_twice    | "is chosen twice"
  no_column       | "matches no column"
  several_columns | "matches more than one column"
}

// The heading is as it was typed.
pub data BadHeading { heading: Text, problem: Problem }

pub fn BadHeading.message(self) -> Text { "the heading \"{@heading}\" {@problem.message}" }

pub fn check_not_blank(heading: Str) {
  if tidy.is_blank(heading) { fail BadHeading { heading, problem: :blank } }
}

// Refuses a choice of columns that would be wrong whatever the header is.
pub fn check_choice(chosen: [Text]) {
  var seen = Set<Text>()
  for heading in chosen {
    check_not_blank(heading)
    if not seen.add(tidy.text(heading)) { fail BadHeading { heading, problem: :chosen_twice } }
  }
}

pub spec fn matches(cell: Str, typed: Str) -> Bool { tidy.text(cell) == tidy.text(typed) }

pub fn column_of(heading: Str, header: [Text]) -> Size {
  claim succeeds == (header.count(cell => matches(cell, heading)) == 1)
  claim if succeeds { result < header.size and matches(header[result], heading) }

  wanted = tidy.text(heading)
  var found: Size? = none
  for at, cell in header {
    invariant header[..at].count(each => matches(each, heading)) == Int(found is not none)

    if tidy.text(cell) != wanted { continue }
    if found is not none { fail BadHeading { heading, problem: :several_columns } }
    found = at
  }

  found else fail BadHeading { heading, problem: :no_column }
}
