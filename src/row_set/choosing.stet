// Chooses the columns that a row's mask shows.

part of row_set

// The mask that a newcomer gets.
pub fn RowSet.best_mask(self, entry: EntryId, required: Mask) -> Mask {
  proved require @by_entry.has(entry) and @has_width(required.size)
  claim is_part_of(required, result) and @is_best(entry, result, required)
  claim if @are_distinct() { @singles_out(entry, result) }
  claim if @singles_out(entry, required) { result == required }

  // A value that every row has tells none apart, so it takes no search to do without it.
  row = @by_entry[entry]
  useful =
    List.filled_by(row.size, column => required[column] or not @all_share(column, row[column]))
  @shortened(entry, useful, required)
}

// Hides each column that a row doesn't need and that isn't required, starting with its lowest
// ranked. One pass is enough, since hiding a column never makes another one less needed.
pub fn RowSet.shortened(self, entry: EntryId, take mask: Mask, required: Mask) -> Mask {
  proved require @by_entry.has(entry) and @has_width(mask.size) and required.size == mask.size
  claim if @singles_out(entry, old mask) {
    @singles_out(entry, result) and @needs_all(entry, result, required)
  }

  claim if @needs_all(entry, old mask, required) { result == old mask }
  claim if @hides_no_difference(entry, old mask) { @is_best(entry, result, required) }
  claim result.size == (old mask).size
  claim every column in 0..result.size {
    if result[column] { (old mask)[column] } else { not required[column] or not (old mask)[column] }
  }

  shown = ranking(@by_entry[entry]).filter(column => not required[column] and mask[column])

  // A search for each column would take the square of the width, so this tries a run of them at
  // once. If a whole run can go, each of its columns would have gone in its turn.
  var end = shown.size, run = 1
  while end > 0 {
    decreases (end, run)
    invariant 0 <= end <= shown.size and mask.size == (old mask).size and run >= 1
    invariant every column in 0..mask.size {
      shown[end..].has(column) or mask[column] == (old mask)[column]
    }

    invariant every column in shown[end..] {
      if mask[column] { not @singles_out(entry, mask.with_item_at(column, false)) }
    }

    // Each column that's been kept was tried while all the better ones were still shown.
    invariant if @hides_no_difference(entry, old mask) {
      every column in shown[end..] {
        if mask[column] { @is_essential(entry, mask, column) }
      }
    }

    start = max(end - run, 0)
    shorter = hide_columns(mask, shown[start..end])
    if not @is_ambiguous(entry, shorter) {
      mask = shorter
      run = 2 * (end - start)
      end = start
    } else if end - start > 1 {
      run = (end - start) / 2
    } else {
      end = start
    }
  }

  mask
}

fn RowSet.all_share(self, column: Size, value: Text?) -> Bool {
  proved require not @by_entry.is_empty() and every _, row in @by_entry { column < row.size }
  claim if result {
    every _, row in @by_entry { row[column] == value }
  }

  proof if @by_fact.shelf(:has(column, value)) is some(shelf) {
    pigeonhole(shelf.keys(), entry => entry, @by_entry.keys())
  }

  // The first test nearly always settles it, and is much quicker.
  @by_entry.value_at(0)[column] == value and @count(:has(column, value)) == @by_entry.size
}

// Without any one of its optional columns, the mask wouldn't single this row out.
pub spec fn RowSet.needs_all(self, entry: EntryId, mask: Mask, required: Mask) -> Bool {
  required.size == mask.size and every column in 0..mask.size {
    if mask[column] and not required[column] {
      not @singles_out(entry, mask.with_item_at(column, false))
    }
  }
}

// Each optional column that the mask shows is essential.
pub spec fn RowSet.is_best(self, entry: EntryId, mask: Mask, required: Mask) -> Bool {
  required.size == mask.size and every column in 0..mask.size {
    if mask[column] and not required[column] { @is_essential(entry, mask, column) }
  }
}

// The column would be needed even if all those that the row ranks higher were shown.
pub spec fn RowSet.is_essential(self, entry: EntryId, mask: Mask, column: Int) -> Bool {
  @by_entry.get(entry) is some(row) and any other, other_row in @by_entry {
    other != entry and is_rival(row, other_row, mask, column)
  }
}

// Every row agrees with this one on the columns that the mask doesn't show.
spec fn RowSet.hides_no_difference(self, entry: EntryId, mask: Mask) -> Bool {
  @by_entry.get(entry) is some(row) and every _, other in @by_entry {
    every column, is_shown in mask {
      is_shown or (column < row.size and column < other.size and row[column] == other[column])
    }
  }
}
