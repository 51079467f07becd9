// The form that records and descriptions have inside the collection, where each attribute is a
// column. The required columns come first, and then the optional ones from the most preferred.

// A record's value in each column.
pub type Row = List<Text?>

// For each column, whether a description shows it.
pub type Mask = List<Bool>

// Whether the description that a mask makes of one row is also true of the other.
pub fn agree(a: Row, b: Row, mask: Mask) -> Bool {
  proved require a.size == mask.size and b.size == mask.size
  claim result == agrees(a, b, mask)

  for column, is_shown in mask {
    if is_shown and a[column] != b[column] { return false }
  }

  true
}

// The most preferred column that tells two rows apart.
pub fn first_difference(a: Row, b: Row) -> Size? {
  proved require a.size == b.size
  claim (result is none) == (a == b)
  claim if result is some(column) {
    column < a.size and column < b.size and a[column] != b[column] and a[..column] == b[..column]
  }

  for column, value in a {
    if value != b[column] { return column }
  }

  none
}

// Hides the columns in start..end.
pub fn without(take mask: Mask, start: Size, end: Size) -> Mask {
  proved require start <= end <= mask.size
  claim result.size == (old mask).size
  claim every column, is_shown in result {
    is_shown == ((old mask)[column] and not (start <= column < end))
  }

  mask[start..end].fill(false)
  mask
}

pub spec fn agrees(a: Row, b: Row, mask: Mask) -> Bool {
  every column in 0..mask.size {
    if mask[column] {
      column < a.size and column < b.size and a[column] == b[column]
    }
  }
}

// The first mask shows nothing that the second doesn't.
pub spec fn is_part_of(part: Mask, whole: Mask) -> Bool {
  part.size == whole.size and every column, is_shown in part { whole[column] or not is_shown }
}

// The mask has gained the most preferred column that tells the row from the other, and only that.
pub spec fn is_extended(before: Mask, after: Mask, row: Row, other: Row) -> Bool {
  any added in 0..min(before.size, min(row.size, other.size)) {
    row[added] != other[added]
      and (every column in 0..added { row[column] == other[column] })
      and after == before.with_item_at(added, true)
  }
}

// The rows agree on every column before this one, and on those after it that the mask shows.
pub spec fn is_rival(a: Row, b: Row, mask: Mask, needed: Int) -> Bool {
  every column in 0..mask.size {
    if column < needed or (column > needed and mask[column]) {
      column < a.size and column < b.size and a[column] == b[column]
    }
  }
}
