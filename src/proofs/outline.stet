// Lemmas about how many times a row is listed.
part of outline

proof fn one_more_stretch(parts: [List<Stretch>], stretch: Stretch) {
  claim if parts.last() is some(last) {
    every row: Row {
      copies_listed(parts.with_item_at(parts.size - 1, last + [stretch]), row)
        == copies_listed(parts, row) + stretch.rows.copies_of(stretch.run, stretch.prefix, row)
    }
  }
}

proof fn rows_add_up(rows: Rows, from: Size, to: Size, run: Int, prefix: [u8]) {
  require from <= to <= rows.count()
  claim every row: Row {
    rows.between(0, to).copies_of(run, prefix, row)
      == rows.between(0, from).copies_of(run, prefix, row)
        + rows.between(from, to).copies_of(run, prefix, row)
  }
}
