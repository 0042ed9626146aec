// The rules for an export's headings, rows and amounts, as they'd be applied by hand.
import unicode
import ../choices { Choices }
import ../filter { Condition }
import ./sheet { tidied }

// It's the options that are wrong, or a value of --only.
pub data Complaint { message: Text }

fn complain(heading: Str, problem: Str) -> Complaint {
  Complaint { message: "the heading \"{heading}\" {problem}" }
}

pub fn column_of(heading: Str, header: [Text]) -> Size {
  matching =
    List.filled_by(header.size, at => at).filter(at => tidied(header[at]) == tidied(heading))
  if matching.is_empty() { fail complain(heading, "matches no column") }
  if matching.size > 1 { fail complain(heading, "matches more than one column") }
  matching[0]
}

pub fn matches(condition: Condition, header: [Text], row: [Text]) -> Bool {
  tidied(row[column_of(condition.heading, header)]) == tidied(condition.value)
}

pub fn is_kept(choices: Choices, header: [Text], row: [Text]) -> Bool {
  for named in choices.only {
    values = choices.only.filter(other => tidied(other.heading) == tidied(named.heading))
    if not values.any(value => matches(value, header, row)) { return false }
  }

  not choices.skip.any(value => matches(value, header, row))
}

pub fn check_values_match(only: [Condition], header: [Text], rows: [List<Text>]) {
  missing = only.filter(value => not rows.any(row => matches(value, header, row)))
  if missing.is_empty() { return }
  listed = missing.map(each => "\"{each.heading}={each.value}\"").join(" or ")
  fail Complaint { message: "no row matches --only {listed}" }
}

// Returns none if the sign or the commas break a rule.
pub fn without_currency(cell: Str, sign: Str) -> Text? {
  after_sign = unicode.trim(cell).strip_prefix(sign)
  if after_sign is none and not cell.has(',') { return cell }
  figure = unicode.trim(after_sign else cell)
  if figure.has('+') or figure.has('e') or figure.has('E') { return none }
  if not figure.has(',') { return figure }

  (whole, places) = figure.cut('.')
  sets = whole.split(',').list()
  is_right = sets.all(set => set.bytes.all(byte => byte.is_digit()))
    and 1 <= sets[0].size <= 3
    and sets[0][0] != '0'
    and sets[1..].all(set => set.size == 3)
    and not (places else "").has(',')
  if is_right { figure.replace(",", "") } else { none }
}
