// A set of distinct rows, each with a mask that tells it from all the others. A row and its mask
// are an entry. Twins have one entry between them, so nothing here makes an exception for them.
//
// This file has the edits of single entries. A reload and a retirement each make a new catalog, by
// the rules in its parts.

part catalog/reloading, catalog/retiring

import ./index { EntryId, Fact, Index, all_facts, is_stated, stated_facts }
import ./membership { Origins, is_origin }
import ./row {
  Mask, Row, agree, agrees, everything, first_difference, former_column, is_column_retired,
  is_extended, is_part_of, ranking, retire_column,
}
import ./row_set { RowSet }
import ./sketch { Sketches, Word, is_sketch_of, sketch_of }

// The anchor is a fact that the description states, and was its rarest when the mask was set. A
// newcomer can only match the description if the anchor is true of it.
pub data Wording { mask: Mask, anchor: Fact }

// An entry whose mask has changed, and the mask that it had.
pub data Revision { entry: EntryId, before: Mask }

pub data Placement { entry: EntryId, revisions: List<Revision> }

// The entry's description would match another row.
pub data Ambiguous { entry: EntryId }

pub type Catalog {
  pub readonly width: Size,
  // The columns that every mask shows.
  pub readonly required: Mask,
  pub readonly rows: RowSet = RowSet.new(),
  pub readonly wordings: Map<EntryId, Wording> = Map(),
  by_anchor: Index = Index.new(),
  sketches: Sketches = Sketches.new(),
}
  claim @required.size == @width
  claim every entry, row in @rows.by_entry { @wordings.has(entry) and row.size == @width }
  claim every _, wording in @wordings { is_part_of(@required, wording.mask) }
  claim every entry, wording in @wordings { @rows.singles_out(entry, wording.mask) }
  claim is_index_of(@by_anchor, @sketches, @wordings, @rows)

pub fn Catalog.new(take required: Mask) -> Catalog {
  claim result.wordings.is_empty()
  claim result.required == old required

  Catalog { width: required.size, required }
}

// Gives each of the rows its mask, unless one of those doesn't single its row out.
pub fn Catalog.of(take required: Mask, take rows: RowSet, masks: Map<EntryId, Mask>) -> Catalog
    fails Ambiguous {
  proved require rows.has_width(required.size)
  proved require every entry: EntryId { masks.has(entry) == rows.by_entry.has(entry) }
  proved require every _, mask in masks { is_part_of(required, mask) }
  claim succeeds == every entry, mask in masks { (old rows).singles_out(entry, mask) }
  claim if succeeds {
    result.required == old required and identical(result.rows, old rows)
  }

  claim if succeeds {
    every entry: EntryId { result.wordings.get(entry)?.mask == masks.get(entry) }
  }

  claim if fails Ambiguous(error) { (old rows).by_entry.has(error.entry) }

  var wordings = Map<EntryId, Wording>(), by_anchor = Index.new(), sketches = Sketches.new()
  for entry, mask in masks {
    invariant is_index_of(by_anchor, sketches, wordings, rows)
    invariant every each: EntryId {
      wordings.get(each)?.mask == if _rest.has(each) { none } else { masks.get(each) }
    }

    invariant every each, wording in wordings { rows.singles_out(each, wording.mask) }

    if rows.is_ambiguous(entry, mask) { fail Ambiguous { entry } }
    wordings[entry] = file_wording(edit by_anchor, edit sketches, rows, entry, mask)
  }

  Catalog { width: required.size, required, rows, wordings, by_anchor, sketches }
}

pub fn Catalog.row(self, entry: EntryId) -> read Row {
  proved require @wordings.has(entry)

  @rows.by_entry[entry]
}

pub fn Catalog.mask(self, entry: EntryId) -> read Mask {
  proved require @wordings.has(entry)

  @wordings[entry].mask
}

// Finds the row's entry, or else adds one, and extends each description that's also true of it. A
// new entry gets the wanted mask, if that tells it apart.
pub fn Catalog.place(edit self, take row: Row, wanted: Mask? = none) -> Placement {
  proved require row.size == @width
  proved require if wanted is some(mask) { is_part_of(@required, mask) }
  claim @rows.by_entry.get(result.entry) == old row
  claim every entry, kept in old @rows.by_entry { @rows.by_entry.get(entry) == kept }
  claim every entry: EntryId {
    @wordings.has(entry) == (entry == result.entry or (old @wordings).has(entry))
  }

  claim every entry, was in old @wordings {
    @mask(entry) == was.mask or (agrees(@row(entry), old row, was.mask) and @row(entry) != old row)
  }

  claim every entry, was in old @wordings {
    @mask(entry) == was.mask or is_extended(was.mask, @mask(entry), @row(entry), old row)
  }

  claim (old @wordings).has(result.entry) or @is_chosen(result.entry, wanted)
  claim lists_the_changes(result.revisions, old @wordings, @wordings)

  clashes = @describing(row)
  if clashes.first_where(entry => @row(entry) == row) is some(entry) {
    return Placement { entry, revisions: [] }
  }

  var revisions = List<Revision>()
  for at, entry in clashes {
    invariant every each: EntryId {
      if clashes[..at].has(each) {
        not @describes(each, row)
          and is_extended((old self).mask(each), @mask(each), @row(each), row)
      } else {
        @wordings.get(each) == (old @wordings).get(each)
      }
    }

    invariant revisions.map(revision => revision.entry) == clashes[..at]
    invariant every revision in revisions {
      (old @wordings).get(revision.entry)?.mask == revision.before
    }

    revisions.push(@tell_apart(entry, row))
  }

  Placement { entry: @add(row, wanted), revisions }
}

pub fn Catalog.remove(edit self, entry: EntryId) {
  proved require @wordings.has(entry)
  claim not @wordings.has(entry)
  claim every other: EntryId {
    other == entry
      or (@rows.by_entry.get(other) == (old @rows.by_entry).get(other)
        and @wordings.get(other) == (old @wordings).get(other))
  }

  @by_anchor.remove(@wordings[entry].anchor, entry)
  @wordings.swap_remove(entry)
  @rows.remove(entry)
}

// Hides every column that isn't needed, and shows no new one.
pub fn Catalog.tidy(edit self) -> List<Revision> {
  claim identical(@rows, old @rows)
  claim every entry, wording in @wordings { @rows.needs_all(entry, wording.mask, @required) }
  claim every entry, was in old @wordings { @is_tidied(entry, was.mask) }
  claim lists_the_changes(result, old @wordings, @wordings)

  var revisions = List<Revision>()
  entries = @wordings.keys()
  for at, entry in entries {
    invariant every done in entries[..at] { @rows.needs_all(done, @mask(done), @required) }
    invariant every done in entries[..at] { @is_tidied(done, (old @wordings)[done].mask) }
    invariant every each in entries[at..] { @wordings.get(each) == (old @wordings).get(each) }

    mask = @rows.shortened(entry, @mask(entry), @required)
    if mask != @mask(entry) { revisions.push(@revise(entry, mask)) }
  }

  revisions
}

// The entries whose descriptions are true of the row, from the oldest.
fn Catalog.describing(self, row: Row) -> List<EntryId> {
  proved require row.size == @width
  claim every entry: EntryId { result.has(entry) == @describes(entry, row) }
  claim result.all_distinct(entry => entry)

  facts = all_facts(row)
  sketch = sketch_of(row, everything(row))
  var found = List<EntryId>()
  prove every entry, wording in @wordings {
    if @describes(entry, row) { facts.has(wording.anchor) }
  }

  for at, fact in facts {
    invariant found.all_distinct(entry => entry)
    invariant every each in found { facts[..at].has(@wordings[each].anchor) }
    invariant every each in found { @describes(each, row) }
    invariant every each, wording in @wordings {
      if @describes(each, row) and facts[..at].has(wording.anchor) { found.has(each) }
    }

    found += @describing_under(fact, row, sketch)
  }

  @rows.oldest_first(found)
}

// Those of them that have this anchor.
fn Catalog.describing_under(self, anchor: Fact, row: Row, sketch: [Word]) -> List<EntryId> {
  proved require row.size == @width and is_sketch_of(sketch, row, everything(row))
  claim every entry: EntryId {
    result.has(entry) == (@describes(entry, row) and @wordings.get(entry)?.anchor == anchor)
  }

  claim result.all_distinct(entry => entry)

  prove every entry, wording in @wordings {
    if @describes(entry, row) { @sketches.is_within(entry, sketch) }
  } by {
    @sketches.lets_a_description_through(entry, @row(entry), wording.mask, sketch, row)
  }

  shelf = @by_anchor.shelf(anchor) else return []
  candidates = @sketches.within(shelf.keys(), sketch)
  prove every entry in candidates {
    @by_anchor.has(anchor, entry) and @wordings.get(entry)?.anchor == anchor
  }

  var found = List<EntryId>()
  for at, entry in candidates {
    invariant found.all_distinct(each => each)
    invariant every each: EntryId {
      found.has(each) == (candidates[..at].has(each) and @describes(each, row))
    }

    prove not candidates[..at].has(entry)
    if agree(@row(entry), row, @mask(entry)) { found.push(entry) }
  }

  found
}

// One more column is always enough, since the newcomer is the only other row that matches.
fn Catalog.tell_apart(edit self, entry: EntryId, newcomer: Row) -> Revision {
  proved require newcomer.size == @width
    and @describes(entry, newcomer)
    and @rows.by_entry.get(entry) != newcomer
  claim result.entry == entry
    and result.before == (old self).mask(entry)
    and not @describes(entry, newcomer)
  claim is_extended(result.before, @mask(entry), @row(entry), newcomer)
  claim only_rewords(entry, old self, self)

  var mask = copy @mask(entry)
  column = first_difference(@row(entry), newcomer) else panic("an equal row isn't added")
  mask[column] = true
  @revise(entry, mask)
}

fn Catalog.add(edit self, take row: Row, wanted: Mask?) -> EntryId {
  proved require row.size == @width
  proved require if wanted is some(mask) { is_part_of(@required, mask) }
  proved require every entry, _ in @wordings { not @describes(entry, row) }
  claim not (old @wordings).has(result) and @rows.by_entry.get(result) == old row
  claim @is_chosen(result, wanted)
  claim every other: EntryId {
    other == result
      or (@rows.by_entry.get(other) == (old @rows.by_entry).get(other)
        and @wordings.get(other) == (old @wordings).get(other))
  }

  entry = @rows.add(row)
  prove @rows.are_distinct()
  mask = if wanted is some(kept) and not @rows.is_ambiguous(entry, kept) {
    kept
  } else {
    @rows.best_mask(entry, @required)
  }

  @wordings[entry] = file_wording(edit @by_anchor, edit @sketches, @rows, entry, mask)
  entry
}

fn Catalog.revise(edit self, entry: EntryId, take mask: Mask) -> Revision {
  proved require is_part_of(@required, mask) and @rows.singles_out(entry, mask)
  claim result.entry == entry
    and result.before == (old self).mask(entry)
    and @mask(entry) == old mask
  claim only_rewords(entry, old self, self)

  @by_anchor.remove(@wordings[entry].anchor, entry)
  wording = file_wording(edit @by_anchor, edit @sketches, @rows, entry, mask)
  Revision { entry, before: replace(edit @wordings[entry], wording).mask }
}

fn file_wording(
  edit by_anchor: Index,
  edit sketches: Sketches,
  rows: RowSet,
  entry: EntryId,
  take mask: Mask,
) -> Wording {
  proved require rows.by_entry.get(entry) is some(row) and row.size == mask.size
  claim result.mask == old mask
    and is_filed(by_anchor, sketches, entry, rows.by_entry[entry], result)
  claim index.differ_only_at(by_anchor, old by_anchor, result.anchor, entry)
  claim sketches.keeps_others(old sketches, entry)

  row = rows.by_entry[entry]
  anchor = rows.rarest(stated_facts(row, mask))
  by_anchor.add(anchor, entry)
  sketches.put(entry, row, mask)
  Wording { mask, anchor }
}

// The entry's description is true of the row.
pub spec fn Catalog.describes(self, entry: EntryId, row: Row) -> Bool {
  @rows.by_entry.get(entry) is some(own)
    and @wordings.get(entry) is some(wording)
    and agrees(own, row, wording.mask)
}

// The entry has the wanted mask if that singles it out, and otherwise the best.
pub spec fn Catalog.is_chosen(self, entry: EntryId, wanted: Mask?) -> Bool {
  @wordings.get(entry) is some(wording)
    and if wanted is some(mask) and @rows.singles_out(entry, mask) {
      wording.mask == mask
    } else {
      @rows.is_best(entry, wording.mask, @required)
    }
}

// The entry's mask is part of the one that it had, and is all of it if all of it was needed.
pub spec fn Catalog.is_tidied(self, entry: EntryId, before: Mask) -> Bool {
  @wordings.get(entry) is some(wording)
    and is_part_of(wording.mask, before)
    and (wording.mask == before or not @rows.needs_all(entry, before, @required))
}

pub spec fn Catalog.has_all(self, origins: Origins) -> Bool {
  every entry: EntryId {
    every origin: EntryId {
      if is_origin(origins, entry, origin) { @wordings.has(origin) }
    }
  }
}

// The revisions name the entries whose masks have changed, once each, with the masks that they had.
pub spec fn lists_the_changes(
  revisions: [Revision],
  before: Map<EntryId, Wording>,
  after: Map<EntryId, Wording>,
) -> Bool {
  revisions.all_distinct(revision => revision.entry)
    and (every revision in revisions { before.get(revision.entry)?.mask == revision.before })
    and every entry: EntryId {
      revisions.any(revision => revision.entry == entry)
        == (before.get(entry) is some(was)
          and after.get(entry) is some(now)
          and now.mask != was.mask)
    }
}

// Each entry is filed under its anchor. Nothing else is in the index, so a search meets no entry
// twice, and none that has gone.
spec fn is_index_of(
  by_anchor: Index,
  sketches: Sketches,
  wordings: Map<EntryId, Wording>,
  rows: RowSet,
) -> Bool {
  (every entry, wording in wordings {
    rows.by_entry.get(entry) is some(row) and is_filed(by_anchor, sketches, entry, row, wording)
  })
    and every fact: Fact {
      every entry: EntryId {
        if by_anchor.has(fact, entry) { wordings.get(entry)?.anchor == fact }
      }
    }
}

spec fn is_filed(
  by_anchor: Index,
  sketches: Sketches,
  entry: EntryId,
  row: Row,
  wording: Wording,
) -> Bool {
  is_stated(wording.anchor, row, wording.mask)
    and by_anchor.has(wording.anchor, entry)
    and sketches.sums_up(entry, row, wording.mask)
}

spec fn only_rewords(entry: EntryId, before: Catalog, after: Catalog) -> Bool {
  identical(after.rows, before.rows) and every other: EntryId {
    other == entry or after.wordings.get(other) == before.wordings.get(other)
  }
}
