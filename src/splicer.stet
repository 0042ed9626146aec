// Joins bytes that were cut anywhere into whole rows of CSV.

pub type Splicer {
  unfinished: List<u8> = [],   // the start of a row
  is_in_quotes: Bool = false,  // at the end of `unfinished`
}

pub fn Splicer.new() -> Splicer { Splicer {} }

pub fn Splicer.is_between_rows(self) -> Bool { @unfinished.is_empty() }

// Returns the rows that these bytes complete, if there are any, and keeps the rest.
pub fn Splicer.add(edit self, bytes: [u8]) -> List<u8>? {
  @is_in_quotes = @is_in_quotes != (bytes.count(byte => byte == '"') % 2 == 1)
  end = end_of_rows(bytes, @is_in_quotes) else {
    @unfinished.extend(bytes)
    return none
  }

  var rows = replace(edit @unfinished, copy bytes[end..])
  rows.extend(bytes[..end])
  rows
}

// Returns where the last whole row ends, which is at a line break that's outside quotes.
fn end_of_rows(bytes: [u8], ends_in_quotes: Bool) -> Size? {
  var is_in_quotes = ends_in_quotes
  for at, byte in reverse bytes {
    if byte == '\n' and not is_in_quotes { return at + 1 }
    if byte == '"' { is_in_quotes = not is_in_quotes }
  }

  none
}

// Returns what's left at the end of the input, such as a last row with no line break.
pub fn Splicer.finish(edit self) -> List<u8> { @unfinished.take() }
