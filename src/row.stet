// The form that records and descriptions have inside the collection, where each attribute is a
// column. The required columns come first, and then the optional ones from the most preferred.

// A record's value in each column.
pub type Row = List<Text?>

// For each column, whether a description shows it.
pub type Mask = List<Bool>

// Whether the description that a mask makes of one row is also true of the other.
pub fn agree(a: Row, b: Row, mask: Mask) -> Bool {
  proved require a.size == mask.size and b.size == mask.size
  claim result == agrees(a, b, mask)

  for column, is_shown in mask {
    if is_shown and a[column] != b[column] { return false }
  }

  true
}

// The columns from the best for describing this row to the worst: those that it has a value in, and
// then those that it lacks, each by preference.
pub fn ranking(row: Row) -> List<Size> {
  claim every column in result { column < row.size }
  claim every column in 0..row.size { result.has(column) }
  claim is_ranked(result, row)

  var present = List<Size>(), missing = List<Size>()
  for column, value in row {
    if value is none { missing.push(column) } else { present.push(column) }
  }

  present + missing
}

// The best column for telling the first row from the second.
pub fn first_difference(a: Row, b: Row) -> Size? {
  proved require a.size == b.size
  claim (result is none) == (a == b)
  claim if result is some(column) { is_first_difference(a, b, column) }

  ranking(a).first_where(column => a[column] != b[column])
}

// The mask that shows all of a row.
pub fn everything(row: Row) -> Mask { List.filled(row.size, true) }

// The mask keeps its width, and no longer shows these columns.
pub fn hide_columns(take mask: Mask, columns: [Size]) -> Mask {
  proved require every column in columns { column < mask.size }
  claim result.size == (old mask).size
  claim every column, is_shown in result {
    is_shown == ((old mask)[column] and not columns.has(column))
  }

  for column in columns { mask[column] = false }
  mask
}

// Takes a column out altogether, so the later ones each move down by one.
pub fn retire_column<T: Copy + Owned>(cells: [T], column: Size) -> List<T> {
  proved require column < cells.size
  claim is_column_retired(cells, result, column)

  List.filled_by(cells.size - 1, at => cells[if at < column { at } else { at + 1 }])
}

// Where a column was, before another was retired.
pub spec fn former_column(column: Int, retired: Int) -> Int {
  if column < retired { column } else { column + 1 }
}

// The second is the first without one column.
pub spec fn is_column_retired<T: Exact>(before: [T], after: [T], retired: Int) -> Bool {
  0 <= retired < before.size
    and after.size == before.size - 1
    and after[..retired] == before[..retired]
    and after[retired..] == before[retired + 1..]
}

// In this row's ranking, the first column comes before the second.
pub spec fn outranks(row: Row, a: Int, b: Int) -> Bool {
  0 <= a < row.size
    and 0 <= b < row.size
    and if (row[a] is none) == (row[b] is none) { a < b } else { row[b] is none }
}

pub spec fn is_ranked(columns: [Size], row: Row) -> Bool {
  every later in 0..columns.size {
    every earlier in 0..later { outranks(row, columns[earlier], columns[later]) }
  }
}

// The rows differ in this column, and in none that the first row ranks higher.
pub spec fn is_first_difference(a: Row, b: Row, found: Int) -> Bool {
  0 <= found < a.size and a.size == b.size and a[found] != b[found] and every column in 0..a.size {
    if outranks(a, column, found) { a[column] == b[column] }
  }
}

pub spec fn agrees(a: Row, b: Row, mask: Mask) -> Bool {
  every column in 0..mask.size {
    if mask[column] {
      column < a.size and column < b.size and a[column] == b[column]
    }
  }
}

// The first mask shows nothing that the second doesn't.
pub spec fn is_part_of(part: Mask, whole: Mask) -> Bool {
  part.size == whole.size and every column, is_shown in part { whole[column] or not is_shown }
}

// The mask has gained the best column for telling the row from the other, and only that.
pub spec fn is_extended(before: Mask, after: Mask, row: Row, other: Row) -> Bool {
  any added in 0..before.size {
    is_first_difference(row, other, added) and after == before.with_item_at(added, true)
  }
}

// The rows agree on every column that the first ranks above this one, and on the others that the
// mask shows.
pub spec fn is_rival(a: Row, b: Row, mask: Mask, essential: Int) -> Bool {
  every column in 0..mask.size {
    if outranks(a, column, essential) or (column != essential and mask[column]) {
      column < a.size and column < b.size and a[column] == b[column]
    }
  }
}
