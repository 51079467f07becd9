// The proofs only say that no match is ruled out. If too little else were, searches would be slow.
test "one different value is nearly always noticed, however wide the rows are" {
  width = each(1, 8, 9, 40, 1000)
  column = each(0, width / 2, width - 1)
  rows: List<Row> = List.filled_by(
    300,
    n => List.filled_by(width, at => some(if at == column { "{n}" } else { "x" })),
  )
  shown = List.filled_by(width, at => at == column)
  var held = Sketches.new(), stated = Sketches.new()
  for entry, row in rows {
    held.put(entry, row, everything(row))
    stated.put(entry, row, shown)
  }

  entries: List<EntryId> = List.filled_by(rows.size, entry => entry)
  matches = held.sift_rows(Set.of(entries), 0, entries.size, sketch_of(rows[0], shown))
  descriptions = stated.sift_descriptions(entries, sketch_of(rows[0], everything(rows[0])))
  expect matches.has(0) and matches.size <= 15
  expect descriptions == matches
}
