// Lemmas about how many times a row is listed.
part of listing

proof fn one_more_stretch(parts: [List<Stretch>], stretch: Stretch) {
  claim if parts.last() is some(last) {
    every row: Row {
      copies_listed(parts.with_item_at(parts.size - 1, last + [stretch]), row)
        == copies_listed(parts, row) + stretch.rows.copies_of(stretch.run, stretch.prefix, row)
    }
  }
}
