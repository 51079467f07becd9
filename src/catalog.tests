import ./index { Index }
import ./sketch { sketch_of }

// Each letter is a column's value.
fn row_of(letters: Str) -> Row { letters.char_list().map(letter => some("{letter}")) }

fn catalog_of(rows: [Str], required_count: Size = 0) -> Catalog {
  require rows.all(letters => letters.char_count() == 3)

  var catalog = Catalog.new(List.filled_by(3, column => column < required_count))
  for letters in rows { _ = catalog.place(row_of(letters)) }
  catalog
}

// Every entry's description, with a dot for each column that isn't shown.
fn Catalog.picture(self) -> List<Text> {
  @rows.by_entry.map((entry, row) => {
    List.filled_by(3, i => if @mask(entry)[i] { row[i] else "?" } else { "." }).join("")
  })
}

test "a row on its own shows only the required columns" {
  expect catalog_of(["abc"]).picture() == ["..."]
  expect catalog_of(["abc"], required_count: 2).picture() == ["ab."]
}

test "the most preferred difference is used" {
  expect catalog_of(["abc", "axy"]).picture() == [".b.", ".x."]
}

test "two preferred columns are chosen over one that's less preferred" {
  expect catalog_of(["ay1", "bx2", "ax3"]).picture() == ["ay.", "b..", "ax."]
}

test "a preferred column is left out if a later one that's needed does its work" {
  expect catalog_of(["ax1", "bx2", "ax3"]).picture() == ["a.1", "b..", "..3"]
}

test "a newcomer can match several descriptions" {
  var catalog = catalog_of(["aaa", "aba", "bba", "bbb", "cac"])
  expect catalog.picture() == ["aa.", "ab.", "b.a", "..b", "c.."]
  expect catalog.place(row_of("cab")).revisions.map(revision => revision.entry) == [3, 4]
  expect catalog.picture() == ["aa.", "ab.", "b.a", "b.b", "c.c", "c.b"]
}

test "descriptions are extended from the oldest, even if a newer one has a lower number" {
  var catalog = catalog_of(["aaa", "aba", "bba", "bbb"])
  catalog.remove(1)
  expect catalog.place(row_of("cac")).entry == 1
  expect catalog.place(row_of("cab")).revisions.map(revision => revision.entry) == [3, 1]
}

test "an equal row finds the entry that's there" {
  var catalog = catalog_of(["abc", "xyz"])
  expect catalog.place(row_of("xyz")) == Placement { entry: 1, revisions: [] }
  expect catalog.picture() == ["a..", "x.."]
}

test "nothing is left in the index once every entry has gone" {
  var catalog = catalog_of(["aaa", "aba", "bba", "bbb", "cac", "cab"])
  _ = catalog.tidy()
  for entry in catalog.masks.keys() { catalog.remove(entry) }
  expect catalog.descriptions.by_anchor == Index.new()
}

test "wide rows are told apart, wherever they differ" {
  width = 1000
  var catalog = Catalog.new(List.filled(width, false))
  for odd_column in [0, 500, 999] {
    _ = catalog.place(row_of("a".repeat(odd_column) + "b" + "a".repeat(width - odd_column - 1)))
  }

  expect catalog.rows.by_entry.all(
    (entry, row) => catalog.rows.matching(row, catalog.mask(entry)) == [entry]
  )
}

test "rows are told apart when their sketches are alike" {
  var catalog = Catalog.new([false])
  for n in 0..200 { _ = catalog.place(["{n}"]) }

  expect catalog.rows.by_entry.all(
    (entry, row) => catalog.rows.matching(row, catalog.mask(entry)) == [entry]
  )
  expect Set.of(catalog.rows.by_entry.map((_, row) => sketch_of(row, [true]))).size < 100
}
