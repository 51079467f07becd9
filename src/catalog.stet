// A set of distinct rows, each with a mask that tells it from all the others. A row and its mask
// are an entry. Twins have one entry between them, so nothing here makes an exception for them.
//
// This file has the edits of single entries. A restore, a reload and a retirement each build a new
// catalog, by the rules in its parts.

part catalog/building, catalog/restoring, catalog/reloading, catalog/retiring

import ./description_index { DescriptionIndex, describes }
import ./index { EntryId }
import ./membership { Origins, is_origin }
import ./row {
  Mask, Row, agree, agrees, first_difference, former_column, is_column_retired, is_extended,
  is_part_of, ranking, retire_column,
}
import ./row_set { RowSet }

// An entry whose mask has changed, and the mask that it had.
pub data Revision { entry: EntryId, before: Mask }

pub data Placement { entry: EntryId, revisions: List<Revision> }

pub type Catalog {
  pub readonly width: Size,
  // The columns that every mask shows.
  pub readonly required: Mask,
  pub readonly rows: RowSet = RowSet.new(),
  pub readonly masks: Map<EntryId, Mask> = Map(),
  descriptions: DescriptionIndex = DescriptionIndex.new(),
}
  claim @required.size == @width
  claim every entry, row in @rows.by_entry { @masks.has(entry) and row.size == @width }
  claim every _, mask in @masks { is_part_of(@required, mask) }
  claim every entry, mask in @masks { @rows.singles_out(entry, mask) }
  claim @descriptions.is_index_of(@rows, @masks)

pub fn Catalog.new(take required: Mask) -> Catalog {
  claim result.masks.is_empty()
  claim result.required == old required

  Catalog { width: required.size, required }
}

pub fn Catalog.row(self, entry: EntryId) -> read Row {
  proved require @masks.has(entry)

  @rows.by_entry[entry]
}

pub fn Catalog.mask(self, entry: EntryId) -> read Mask {
  proved require @masks.has(entry)

  @masks[entry]
}

// Finds the row's entry, or else adds one, and extends each description that's also true of it. A
// new entry gets the wanted mask, if that tells it apart.
pub fn Catalog.place(edit self, take row: Row, wanted: Mask? = none) -> Placement {
  proved require row.size == @width
  proved require if wanted is some(mask) { is_part_of(@required, mask) }
  claim @rows.by_entry.get(result.entry) == old row
  claim every entry, kept in old @rows.by_entry { @rows.by_entry.get(entry) == kept }
  claim every entry: EntryId {
    @masks.has(entry) == (entry == result.entry or (old @masks).has(entry))
  }

  claim every entry, was in old @masks {
    @mask(entry) == was or (agrees(@row(entry), old row, was) and @row(entry) != old row)
  }

  claim every entry, was in old @masks {
    @mask(entry) == was or is_extended(was, @mask(entry), @row(entry), old row)
  }

  claim (old @masks).has(result.entry) or @is_chosen(result.entry, wanted)
  claim lists_the_changes(result.revisions, old @masks, @masks)

  clashes = @describing(row)
  if clashes.first_where(entry => @row(entry) == row) is some(entry) {
    return Placement { entry, revisions: [] }
  }

  var revisions = List<Revision>()
  for at, entry in clashes {
    invariant every each: EntryId {
      if clashes[..at].has(each) {
        not @describes(each, row)
          and is_extended((old self).mask(each), @mask(each), @row(each), row)
      } else {
        @masks.get(each) == (old @masks).get(each)
      }
    }

    invariant revisions.map(revision => revision.entry) == clashes[..at]
    invariant every revision in revisions { (old @masks).get(revision.entry) == revision.before }

    revisions.push(@tell_apart(entry, row))
  }

  Placement { entry: @add(row, wanted), revisions }
}

pub fn Catalog.remove(edit self, entry: EntryId) {
  proved require @masks.has(entry)
  claim not @masks.has(entry)
  claim every other: EntryId {
    other == entry
      or (@rows.by_entry.get(other) == (old @rows.by_entry).get(other)
        and @masks.get(other) == (old @masks).get(other))
  }

  @descriptions.remove(entry)
  @masks.swap_remove(entry)
  @rows.remove(entry)
}

// Hides every column that isn't needed, and shows no new one.
pub fn Catalog.tidy(edit self) -> List<Revision> {
  claim identical(@rows, old @rows)
  claim every entry, mask in @masks { @rows.needs_all(entry, mask, @required) }
  claim every entry, was in old @masks { @is_tidied(entry, was) }
  claim lists_the_changes(result, old @masks, @masks)

  var revisions = List<Revision>()
  entries = @masks.keys()
  for at, entry in entries {
    invariant every done in entries[..at] { @rows.needs_all(done, @mask(done), @required) }
    invariant every done in entries[..at] { @is_tidied(done, (old @masks)[done]) }
    invariant every each in entries[at..] { @masks.get(each) == (old @masks).get(each) }

    mask = @rows.shortened(entry, @mask(entry), @required)
    if mask != @mask(entry) { revisions.push(@revise(entry, mask)) }
  }

  revisions
}

// The entries whose descriptions are true of the row, from the oldest.
fn Catalog.describing(self, row: Row) -> List<EntryId> {
  proved require row.size == @width
  claim every entry: EntryId { result.has(entry) == @describes(entry, row) }
  claim result.all_distinct(entry => entry)

  @rows.oldest_first(@descriptions.describing(@rows, @masks, row))
}

// One more column is always enough, since the newcomer is the only other row that matches.
fn Catalog.tell_apart(edit self, entry: EntryId, newcomer: Row) -> Revision {
  proved require newcomer.size == @width
    and @describes(entry, newcomer)
    and @rows.by_entry.get(entry) != newcomer
  claim result.entry == entry
    and result.before == (old self).mask(entry)
    and not @describes(entry, newcomer)
  claim is_extended(result.before, @mask(entry), @row(entry), newcomer)
  claim only_rewords(entry, old self, self)

  var mask = copy @mask(entry)
  column = first_difference(@row(entry), newcomer) else panic("an equal row isn't added")
  mask[column] = true
  @revise(entry, mask)
}

fn Catalog.add(edit self, take row: Row, wanted: Mask?) -> EntryId {
  proved require row.size == @width
  proved require if wanted is some(mask) { is_part_of(@required, mask) }
  proved require every entry, _ in @masks { not @describes(entry, row) }
  claim not (old @masks).has(result) and @rows.by_entry.get(result) == old row
  claim @is_chosen(result, wanted)
  claim every other: EntryId {
    other == result
      or (@rows.by_entry.get(other) == (old @rows.by_entry).get(other)
        and @masks.get(other) == (old @masks).get(other))
  }

  entry = @rows.add(row)
  prove @rows.are_distinct()
  mask = if wanted is some(kept) and not @rows.is_ambiguous(entry, kept) {
    kept
  } else {
    @rows.best_mask(entry, @required)
  }

  @descriptions.add(@rows, entry, mask)
  @masks[entry] = mask
  entry
}

fn Catalog.revise(edit self, entry: EntryId, take mask: Mask) -> Revision {
  proved require is_part_of(@required, mask) and @rows.singles_out(entry, mask)
  claim result.entry == entry
    and result.before == (old self).mask(entry)
    and @mask(entry) == old mask
  claim only_rewords(entry, old self, self)

  @descriptions.remove(entry)
  @descriptions.add(@rows, entry, mask)
  Revision { entry, before: replace(edit @masks[entry], mask) }
}

// The entry's description is true of the row.
pub spec fn Catalog.describes(self, entry: EntryId, row: Row) -> Bool {
  describes(@rows, @masks, entry, row)
}

// The entry has the wanted mask if that singles it out, and otherwise the best.
pub spec fn Catalog.is_chosen(self, entry: EntryId, wanted: Mask?) -> Bool {
  @masks.get(entry) is some(mask)
    and if wanted is some(kept) and @rows.singles_out(entry, kept) {
      mask == kept
    } else {
      @rows.is_best(entry, mask, @required)
    }
}

// The entry's mask is part of the one that it had, and is all of it if all of it was needed.
pub spec fn Catalog.is_tidied(self, entry: EntryId, before: Mask) -> Bool {
  @masks.get(entry) is some(mask)
    and is_part_of(mask, before)
    and (mask == before or not @rows.needs_all(entry, before, @required))
}

pub spec fn Catalog.has_all(self, origins: Origins) -> Bool {
  every entry: EntryId {
    every origin: EntryId {
      if is_origin(origins, entry, origin) { @masks.has(origin) }
    }
  }
}

// The revisions name the entries whose masks have changed, once each, with the masks that they had.
pub spec fn lists_the_changes(
  revisions: [Revision],
  before: Map<EntryId, Mask>,
  after: Map<EntryId, Mask>,
) -> Bool {
  revisions.all_distinct(revision => revision.entry)
    and (every revision in revisions { before.get(revision.entry) == revision.before })
    and every entry: EntryId {
      revisions.any(revision => revision.entry == entry)
        == (before.get(entry) is some(was) and after.get(entry) is some(now) and now != was)
    }
}

spec fn only_rewords(entry: EntryId, before: Catalog, after: Catalog) -> Bool {
  identical(after.rows, before.rows) and every other: EntryId {
    other == entry or after.masks.get(other) == before.masks.get(other)
  }
}
