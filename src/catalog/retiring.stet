// How a retirement chooses each row's mask, from the masks of the rows that it was made from.

part of catalog

// A catalog of the rows that these become without an optional column.
pub fn Catalog.retired(self, column: Size, take rows: RowSet, origins: Origins) -> Catalog {
  proved require @retires_to(column, rows, origins)
  claim is_column_retired(@required, result.required, column) and identical(result.rows, old rows)
  claim every entry, mask in result.masks {
    @is_retired_mask(column, result.rows, origins, entry, mask)
  }

  required = retire_column(@required, column)
  Catalog.of(required, rows, (all, entry) => @retired_mask(column, all, origins, entry))
}

// What the row's origins hand down, and any column that's then essential.
fn Catalog.retired_mask(
  self,
  column: Size,
  rows: RowSet,
  origins: Origins,
  entry: EntryId,
) -> Mask {
  proved require @retires_to(column, rows, origins) and rows.by_entry.has(entry)
  claim result.size == @width - 1 and rows.singles_out(entry, result)
  claim every at, is_shown in result { is_shown or not @required[former_column(at, column)] }
  claim @is_retired_mask(column, rows, origins, entry, result)

  own = origins[entry].keys()
  masks = own.map(origin => retire_column(@mask(origin), column))
  kept = handed_down(masks, rows.by_entry[entry])
  prove every index, origin in own {
    every at, is_shown in masks[index] { is_shown == @mask(origin)[former_column(at, column)] }
  }

  prove every at, is_shown in kept {
    is_shown == @is_handed_down(column, rows, origins, entry, at)
  }

  prove every origin, was in @masks {
    if is_origin(origins, entry, origin) and not was[column] {
      (every other in own { other == origin })
        and is_column_retired(was, kept, column)
        and rows.singles_out(entry, kept)
    }
  } by {
    @other_masks_still_work(column, rows, origins, entry, origin)
  }

  // A mask that didn't show the column matches the same rows as before, so it needs no search.
  if own.any(origin => @mask(origin)[column]) {
    rows.best_mask(entry, required: kept)
  } else {
    kept
  }
}

// Shows each of the row's values that any of the masks does, but a column that it lacks only if
// they all do.
fn handed_down(masks: [Mask], row: Row) -> Mask {
  proved require every mask in masks { mask.size == row.size }
  claim result.size == row.size
  claim every column, is_shown in result {
    is_shown
      == if row[column] is none {
        every mask in masks { mask[column] }
      } else {
        any mask in masks { mask[column] }
      }
  }

  List.filled_by(row.size, column => {
    if row[column] is none {
      masks.all(mask => mask[column])
    } else {
      masks.any(mask => mask[column])
    }
  })
}

// The rows are these without an optional column, and each one's origins are those that it came
// from.
pub spec fn Catalog.retires_to(self, column: Int, rows: RowSet, origins: Origins) -> Bool {
  0 <= column < @width
    and not @required[column]
    and rows.has_width(@width - 1)
    and rows.are_distinct()
    and @has_all(origins)
    and (every entry, _ in rows.by_entry {
      any origin: EntryId { is_origin(origins, entry, origin) }
    })
    and every entry, row in rows.by_entry {
      every origin, former in @rows.by_entry {
        is_origin(origins, entry, origin) == is_column_retired(former, row, column)
      }
    }
}

// The mask is its origin's if that didn't show the retired column. It shows what the origins hand
// down, and whatever else it shows is essential.
pub spec fn Catalog.is_retired_mask(
  self,
  column: Int,
  rows: RowSet,
  origins: Origins,
  entry: EntryId,
  mask: Mask,
) -> Bool {
  opaque
  0 <= column < @width
    and mask.size == @width - 1
    and (every origin, was in @masks {
      if is_origin(origins, entry, origin) { was[column] or is_column_retired(was, mask, column) }
    })
    and every at, is_shown in mask {
      if @is_handed_down(column, rows, origins, entry, at) {
        is_shown
      } else {
        not is_shown or rows.is_essential(entry, mask, at)
      }
    }
}

// Any of the row's origins showed its value in this column, or all of them showed that it has none.
pub spec fn Catalog.is_handed_down(
  self,
  retired: Int,
  rows: RowSet,
  origins: Origins,
  entry: EntryId,
  at: Int,
) -> Bool {
  row = rows.by_entry.get(entry) else return false
  former = former_column(at, retired)
  0 <= at < row.size
    and former < @width
    and if row[at] is none {
      every origin, was in @masks { was[former] or not is_origin(origins, entry, origin) }
    } else {
      any origin, was in @masks { was[former] and is_origin(origins, entry, origin) }
    }
}

// An entry that didn't show the column is still told from every other, so it joins none of them.
proof fn Catalog.other_masks_still_work(
  self,
  column: Int,
  rows: RowSet,
  origins: Origins,
  entry: EntryId,
  origin: EntryId,
) {
  require @retires_to(column, rows, origins),
    rows.by_entry.has(entry),
    is_origin(origins, entry, origin)

  spec was = @masks[origin]

  require not was[column]

  claim every other: EntryId { other == origin or not is_origin(origins, entry, other) }
  claim every kept: Mask {
    if is_column_retired(was, kept, column) { rows.singles_out(entry, kept) }
  }

  former = @rows.by_entry[origin]
  own = rows.by_entry[entry]
  prove is_column_retired(former, own, column)

  prove every kept: Mask {
    every other, row in rows.by_entry {
      if is_column_retired(was, kept, column) and agrees(own, row, kept) { other == entry }
    }
  } by {
    prove every source, theirs in @rows.by_entry {
      if is_column_retired(theirs, row, column) { agrees(former, theirs, was) }
    }
  }
}
