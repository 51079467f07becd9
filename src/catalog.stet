// A set of distinct rows, each with a mask that tells it from all the others. A row and its mask
// are an entry. Twins have one entry between them, so nothing here makes an exception for them.

import ./index { EntryId, Fact, Index, all_facts, may_include, sketch_of, stated_facts }
import ./row { Mask, Row, agree, first_difference }
import ./row_set { RowSet }

// The anchor is a fact that the description states, and was its rarest when the mask was set. A
// newcomer can only match the description if the anchor is true of it.
pub data Wording { mask: Mask, anchor: Fact }

// An entry whose mask has changed, and the mask that it had.
pub data Revision { id: EntryId, before: Mask }

pub data Placement { id: EntryId, revisions: List<Revision> }

pub type Catalog {
  pub readonly width: Size,
  pub readonly required_count: Size,
  pub readonly rows: RowSet = RowSet.new(),
  pub readonly wordings: Map<EntryId, Wording> = Map(),
  by_anchor: Index = Index.new(),
}

pub fn Catalog.new(width: Size, required_count: Size) -> Catalog {
  Catalog { width, required_count }
}

pub fn Catalog.row(self, id: EntryId) -> read Row { @rows.by_id[id] }

pub fn Catalog.mask(self, id: EntryId) -> read Mask { @wordings[id].mask }

// Finds the row's entry, or else adds one, and extends each description that's also true of it. A
// new entry gets the wanted mask, if that tells it apart.
pub fn Catalog.place(edit self, take row: Row, wanted: Mask? = none) -> Placement {
  clashes = @describing(row)
  if clashes.first_where(id => @row(id) == row) is some(id) {
    return Placement { id, revisions: [] }
  }

  var revisions = List<Revision>()
  for id in clashes { revisions.push(@tell_apart(id, row)) }
  Placement { id: @add(row, wanted), revisions }
}

pub fn Catalog.remove(edit self, id: EntryId) {
  @by_anchor.remove(@wordings[id].anchor, id)
  @wordings.swap_remove(id)
  @rows.remove(id)
}

// Drops every column that isn't needed, and adds none.
pub fn Catalog.tidy(edit self) -> List<Revision> {
  var revisions = List<Revision>()
  for id in @wordings.keys() {
    mask = @rows.shortened(id, @mask(id), @required_count)
    if mask != @mask(id) { revisions.push(@revise(id, mask)) }
  }

  revisions
}

// The entries whose descriptions are true of the row, from the oldest.
fn Catalog.describing(self, row: Row) -> List<EntryId> {
  facts = all_facts(row)
  held = sketch_of(facts)
  var found = List<EntryId>()
  for fact in facts {
    candidates = @by_anchor.shelf(fact) else continue
    for id, stated in candidates {
      if may_include(held, stated) and agree(@row(id), row, @mask(id)) { found.push(id) }
    }
  }

  found.sorted()
}

// One more column is always enough, since the newcomer is the only other row that matches.
fn Catalog.tell_apart(edit self, id: EntryId, newcomer: Row) -> Revision {
  var mask = copy @mask(id)
  column = first_difference(@row(id), newcomer) else panic("an equal row isn't added")
  mask[column] = true
  @revise(id, mask)
}

fn Catalog.add(edit self, take row: Row, wanted: Mask?) -> EntryId {
  id = @rows.add(row)
  mask = if wanted is some(kept) and not @rows.is_ambiguous(id, kept) {
    kept
  } else {
    @rows.shortened(id, List.filled(@width, true), @required_count)
  }

  @wordings[id] = file_wording(edit @by_anchor, @rows, id, mask)
  id
}

fn Catalog.revise(edit self, id: EntryId, take mask: Mask) -> Revision {
  @by_anchor.remove(@wordings[id].anchor, id)
  wording = file_wording(edit @by_anchor, @rows, id, mask)
  Revision { id, before: replace(edit @wordings[id], wording).mask }
}

fn file_wording(edit by_anchor: Index, rows: RowSet, id: EntryId, take mask: Mask) -> Wording {
  facts = stated_facts(rows.by_id[id], mask)
  anchor = rows.rarest(facts)
  by_anchor.add(anchor, id, sketch_of(facts))
  Wording { mask, anchor }
}
