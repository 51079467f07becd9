test "nothing is left in the index once every row has gone" (added: List<[Text?; 3]>) {
  var rows = RowSet.new()
  ids = added.map(row => rows.add(copy row[..]))
  for id in ids { rows.remove(id) }
  expect rows.by_id.is_empty() and rows.by_fact == Index.new()
}
