// The proofs only say that no match is ruled out. If too little else were, searches would be slow.
test "one different value is nearly always noticed, however wide the rows are" {
  width = each(1, 8, 9, 40, 1000)
  column = each(0, width / 2, width - 1)
  rows: List<Row> = List.filled_by(
    300,
    n => List.filled_by(width, at => some(if at == column { "{n}" } else { "x" })),
  )
  shown = List.filled_by(width, at => at == column)
  var held = Sketches.new(), stated = Sketches.new()
  for id, row in rows {
    held.put(id, row, everything(row))
    stated.put(id, row, shown)
  }

  ids: List<EntryId> = List.filled_by(rows.size, id => id)
  matches = held.including(Set.of(ids), 0, ids.size, sketch_of(rows[0], shown))
  descriptions = stated.within(ids, sketch_of(rows[0], everything(rows[0])))
  expect matches.has(0) and matches.size <= 15
  expect descriptions == matches
}
