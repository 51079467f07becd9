test "nothing is left in the index once every row has gone" (added: List<[Text?; 3]>) {
  var rows = RowSet.new()
  ids = added.map(row => rows.add(copy row[..]))
  for id in ids { rows.remove(id) }
  expect rows.by_id.is_empty() and rows.by_fact == Index.new()
}

// Any other choice would give the same answers, and only be slower.
test "a search starts from the fact that the fewest rows share" {
  var rows = RowSet.new()
  for serial in ["1", "2", "3"] { _ = rows.add(["LX", serial, "A4"]) }
  expect rows.rarest(all_facts(rows.by_id[1])) == :has(1, "2")
  expect rows.rarest(all_facts(["LX", "2", "A3"])) == :has(2, "A3")
}
