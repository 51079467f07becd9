// How a reload chooses each row's mask. README.md gives the three rules.

part of catalog

// A catalog of other rows, whose masks are judged only against each other.
pub fn Catalog.reloaded(self, take rows: RowSet, origins: Origins) -> Catalog {
  proved require rows.has_width(@width) and rows.are_distinct() and @has_all(origins)
  claim result.required == @required and identical(result.rows, old rows)
  claim every entry, mask in result.masks { @is_carried_over(result.rows, origins, entry, mask) }

  clashes = @clashes(rows, origins)
  Catalog.of(@required, rows, (all, entry) => @carry_over(all, origins, clashes, entry))
}

// The entries whose descriptions are true of a row that has changed. No other can have become
// ambiguous, so a reload that changes nothing makes no search.
fn Catalog.clashes(self, rows: RowSet, origins: Origins) -> Set<EntryId> {
  proved require rows.has_width(@width) and @has_all(origins)
  claim every _, row in rows.by_entry { @has_clashes_with(row, result) }

  var clashes = Set<EntryId>()
  if @masks.is_empty() { return clashes }
  for entry, row in rows.by_entry {
    invariant every each, done in rows.by_entry {
      _rest.has(each) or @has_clashes_with(done, clashes)
    }

    if @unchanged(origins, entry, row) is none { clashes.extend(@describing(row)) }
  }

  clashes
}

// Chooses one row's mask, by the first of a reload's three rules that applies.
fn Catalog.carry_over(
  self,
  rows: RowSet,
  origins: Origins,
  clashes: Set<EntryId>,
  entry: EntryId,
) -> Mask {
  proved require rows.by_entry.has(entry)
    and rows.has_width(@width)
    and rows.are_distinct()
    and @has_all(origins)
  proved require every _, row in rows.by_entry { @has_clashes_with(row, clashes) }
  claim is_part_of(@required, result) and rows.singles_out(entry, result)
  claim @is_carried_over(rows, origins, entry, result)

  match @unchanged(origins, entry, rows.by_entry[entry]) {
    some(same) if clashes.has(same) => rows.best_mask(entry, required: @mask(same))
    some(same) => @mask(same)
    none => @working_mask(rows, origins, entry) else rows.best_mask(entry, @required)
  }
}

// The origin that has this very row.
fn Catalog.unchanged(self, origins: Origins, entry: EntryId, row: Row) -> EntryId? {
  proved require @has_all(origins)
  claim if result is some(same) {
    is_origin(origins, entry, same) and @rows.by_entry.get(same) == row
  }

  claim every origin: EntryId {
    if is_origin(origins, entry, origin) and @rows.by_entry.get(origin) == row { result == origin }
  }

  (try origins.get(entry)).keys().first_where(origin => @row(origin) == row)
}

// The plainest mask of the origins whose descriptions match this one of the rows, and no other.
fn Catalog.working_mask(self, rows: RowSet, origins: Origins, entry: EntryId) -> Mask? {
  proved require rows.by_entry.has(entry) and rows.has_width(@width) and @has_all(origins)
  claim if result is some(mask) {
    any origin: EntryId {
      is_origin(origins, entry, origin)
        and @still_works(origin, rows, entry)
        and mask == @mask(origin)
    }
  } else {
    every origin: EntryId {
      not (is_origin(origins, entry, origin) and @still_works(origin, rows, entry))
    }
  }

  row = rows.by_entry[entry]
  own = (try origins.get(entry)).keys()
  working = own.filter(
    origin => agree(@row(origin), row, @mask(origin))
      and not rows.is_ambiguous(entry, @mask(origin))
  )
  prove every origin in working {
    @describes(origin, row) and rows.singles_out(entry, @mask(origin))
  }

  prove every origin in own { working.has(origin) or not @still_works(origin, rows, entry) }
  prove every origin: EntryId {
    working.has(origin) == (is_origin(origins, entry, origin) and @still_works(origin, rows, entry))
  }

  plainest(working.map(origin => @mask(origin)), row)
}

// Of any two masks, this takes the one without the row's lowest ranked column that only one shows.
fn plainest(masks: [Mask], row: Row) -> Mask? {
  proved require every mask in masks { mask.size == row.size }
  claim if result is some(mask) { masks.has(mask) } else { masks.is_empty() }

  worst_first = ranking(row).reversed()
  masks.min_by(mask => worst_first.map(column => mask[column]))
}

// The mask follows a reload's three rules, apart from the choice between two that still work.
pub spec fn Catalog.is_carried_over(
  self,
  rows: RowSet,
  origins: Origins,
  entry: EntryId,
  mask: Mask,
) -> Bool {
  opaque
  row = rows.by_entry.get(entry) else return false
  (every same, own in @rows.by_entry {
    if is_origin(origins, entry, same) and own == row {
      is_part_of(@masks[same], mask)
        and rows.is_best(entry, mask, @masks[same])
        and (mask == @masks[same] or not @still_works(same, rows, entry))
    }
  })
    and ((any origin, own in @rows.by_entry {
      is_origin(origins, entry, origin)
        and (own == row or (@still_works(origin, rows, entry) and mask == @masks[origin]))
    })
      or (rows.is_best(entry, mask, @required) and every origin: EntryId {
        not (is_origin(origins, entry, origin) and @still_works(origin, rows, entry))
      }))
}

// The origin's description matches this one of the rows, and no other.
pub spec fn Catalog.still_works(self, origin: EntryId, rows: RowSet, entry: EntryId) -> Bool {
  rows.by_entry.get(entry) is some(row)
    and @describes(origin, row)
    and rows.singles_out(entry, @masks[origin])
}

// The clashes include each entry whose description is true of the row, unless it's the entry's own.
spec fn Catalog.has_clashes_with(self, row: Row, clashes: Set<EntryId>) -> Bool {
  every entry, own in @rows.by_entry {
    if @describes(entry, row) { clashes.has(entry) or own == row }
  }
}
