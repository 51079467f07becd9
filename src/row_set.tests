import random

test "nothing is left in the index once every row has gone" (added: List<[Text?; 3]>) {
  var rows = RowSet.new()
  entries = added.map(row => rows.add(copy row[..]))
  for entry in entries { rows.remove(entry) }
  expect rows.by_entry.is_empty() and rows.by_fact == Index.new()
}

// Any other choice would give the same answers, and only be slower.
test "a search starts from the fact that the fewest rows share" {
  var rows = RowSet.new()
  for serial in ["1", "2", "3"] { _ = rows.add(["LX", serial, "A4"]) }
  expect rows.rarest(all_facts(rows.by_entry[1])) == :has(1, "2")
  expect rows.rarest(all_facts(["LX", "2", "A3"])) == :has(2, "A3")
}

test "a search of a long shelf starts from the band that rules out the most rows" {
  var rows = RowSet.new()
  for n in 0..6 {
    _ = rows.add(
      List.filled(8, some("x")) + [some("{n % 2}")] + List.filled(8, none) + [some("{n}")]
    )
  }

  row = rows.by_entry[0]
  expect rows.sketch_to_find(row, everything(row), long_shelf).map(word => word.band) == [2, 1, 0]
}

test "a row's only match is found, wherever the two are on a long shelf" {
  own = each(0, 700, 1499)
  for other in [0, 1, 32, 34, 160, 162, 699, 700, 701, 1498, 1499] {
    var rows = RowSet.new()
    for entry in 0..1500 {
      // Half of the rows have each value, so neither shelf is short.
      is_one = entry == own or entry == other
      _ = rows.add(
        if is_one { ["a", "a"] } else if entry % 2 == 0 { ["a", "b"] } else { ["b", "a"] }
      )
    }

    expect rows.is_ambiguous(own, [true, true]) == (other != own)
  }
}

test "hiding runs of columns leaves what hiding them one at a time would" (seed: u64) {
  var rng = random.new(seed), rows = RowSet.new()
  width = 1 + rng.below(60)
  required_count = min(rng.below(3), width)
  required = List.filled_by(width, column => column < required_count or rng.below(20) == 0)

  // The rows differ in few columns, so there are long runs between those that are needed.
  for _ in 0..10 {
    row: Row = List.filled_by(width, _ => if rng.below(width) < 2 { some("x") } else { none })
    if not rows.by_entry.any((_, other) => other == row) { _ = rows.add(row) }
  }

  for entry, row in rows.by_entry {
    optional = List.filled_by(width, column => column).filter(column => not required[column])
    worst_first = optional.sorted_by(column => (row[column] is not none, -column))

    // A newcomer starts from every column, and a tidy from some of them.
    for mask in [List.filled(width, true), List.filled_by(width, _ => rng.below(4) > 0)] {
      var expected = copy mask
      for column in worst_first {
        expected[column] = false
        if rows.by_entry.any((other, theirs) => other != entry and agree(row, theirs, expected)) {
          expected[column] = mask[column]
        }
      }

      expect rows.shortened(entry, mask, required) == expected
    }
  }
}

test "a newcomer's mask is the same if the columns that all rows share are skipped" (
  added: List<[Bool; 6]>,
  required: [Bool; 6],
) {
  var rows = RowSet.new()
  for values in Set.of(added) {
    entry = rows.add(values.map(is_set => if is_set { some("x") } else { none }))
    expect rows.best_mask(entry, copy required[..])
      == rows.shortened(entry, List.filled(6, true), copy required[..])
  }
}

test "entries' numbers are used again, and matches still come from the oldest" (
  steps: List<Size?>,
) {
  var rows = RowSet.new(), oldest_first = List<EntryId>(), most_rows = 0
  for step in steps {
    if step is some(at) and not oldest_first.is_empty() {
      rows.remove(oldest_first.remove(at % oldest_first.size))
    } else {
      oldest_first.push(rows.add(["x"]))
    }

    most_rows = max(most_rows, oldest_first.size)
    expect rows.matching(["x"], [true]) == oldest_first
    expect oldest_first.all(entry => entry < most_rows)
  }
}
