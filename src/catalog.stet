// A set of distinct rows, each with a mask that tells it from all the others. Twins have one row
// between them, so nothing here has to make an exception for them.

import ./index { EntryId, Fact, Index, all_facts, may_include, sketch_of, stated_facts }
import ./row { Mask, Row, agree, first_difference }

// The anchor is a fact that the description states, and was its rarest when the mask was set.
pub data Entry { row: Row, mask: Mask, anchor: Fact }

// An entry whose mask has changed, and the mask that it had.
pub data Revision { id: EntryId, before: Mask }

pub data Placement { id: EntryId, revisions: List<Revision> }

pub type Catalog {
  width: Size,
  required_count: Size,
  pub readonly entries: Map<EntryId, Entry> = Map(),
  next_id: EntryId = 0,
  // Has each entry under every fact of its row, to find the rows that a description matches.
  by_fact: Index = Index.new(),
  // Has each entry under its anchor alone, to find the descriptions that a row matches.
  by_anchor: Index = Index.new(),
}

pub fn Catalog.new(width: Size, required_count: Size) -> Catalog {
  Catalog { width, required_count }
}

// The entries that match the description that the mask makes of the row.
pub fn Catalog.matching(self, row: Row, mask: Mask) -> List<EntryId> {
  facts = stated_facts(row, mask)
  stated = sketch_of(facts)
  candidates = @by_fact.shelf(@by_fact.rarest(facts)) else return []
  var found = List<EntryId>()
  for id, held in candidates {
    if may_include(held, stated) and agree(row, @entries[id].row, mask) { found.push(id) }
  }

  found.sorted()
}

// Finds the row's entry, or else adds one, and extends each description that's also true of it. A
// new entry gets the wanted mask, if that tells it apart.
pub fn Catalog.place(edit self, take row: Row, wanted: Mask? = none) -> Placement {
  clashes = @describing(row)
  if clashes.first_where(id => @entries[id].row == row) is some(id) {
    return Placement { id, revisions: [] }
  }

  var revisions = List<Revision>()
  for id in clashes { revisions.push(@tell_apart(id, row)) }

  id = @next_id
  @next_id += 1
  mask = if wanted is some(kept) and not @is_ambiguous(id, row, kept) {
    kept
  } else {
    @shortened(id, row, List.filled(@width, true))
  }

  anchor = file_description(edit @by_anchor, @by_fact, id, stated_facts(row, mask))
  facts = all_facts(row)
  held = sketch_of(facts)
  for fact in facts { @by_fact.add(fact, id, held) }
  @entries[id] = Entry { row, mask, anchor }
  Placement { id, revisions }
}

pub fn Catalog.remove(edit self, id: EntryId) {
  entry = @entries.swap_remove(id) else panic("the entry is in the catalog")
  for fact in all_facts(entry.row) { @by_fact.remove(fact, id) }
  @by_anchor.remove(entry.anchor, id)
}

// Drops every column that isn't needed, and adds none.
pub fn Catalog.tidy(edit self) -> List<Revision> {
  var revisions = List<Revision>()
  for id in @entries.keys() {
    mask = @shortened(id, @entries[id].row, @entries[id].mask)
    if mask != @entries[id].mask { revisions.push(@revise(id, mask)) }
  }

  revisions
}

// One more column is always enough, since the newcomer is the only other row that matches.
fn Catalog.tell_apart(edit self, id: EntryId, newcomer: Row) -> Revision {
  var mask = copy @entries[id].mask
  column = first_difference(@entries[id].row, newcomer) else panic("an equal row isn't added")
  mask[column] = true
  @revise(id, mask)
}

fn Catalog.revise(edit self, id: EntryId, take mask: Mask) -> Revision {
  edit entry = @entries[id]
  @by_anchor.remove(entry.anchor, id)
  entry.anchor = file_description(edit @by_anchor, @by_fact, id, stated_facts(entry.row, mask))
  Revision { id, before: replace(edit entry.mask, mask) }
}

// Files a description under the fact that a newcomer is least likely to share, and returns that.
fn file_description(edit by_anchor: Index, by_fact: Index, id: EntryId, facts: [Fact]) -> Fact {
  anchor = by_fact.rarest(facts)
  by_anchor.add(anchor, id, sketch_of(facts))
  anchor
}

// Drops each optional column that isn't needed, starting with the least preferred. One pass is
// enough, since dropping a column never makes another one less needed.
fn Catalog.shortened(self, id: EntryId, row: Row, take mask: Mask) -> Mask {
  for column in reverse @required_count..@width {
    if not mask[column] { continue }
    mask[column] = false
    if @is_ambiguous(id, row, mask) { mask[column] = true }
  }

  mask
}

// Whether the description that the mask makes of the row matches an entry other than this id's.
fn Catalog.is_ambiguous(self, id: EntryId, row: Row, mask: Mask) -> Bool {
  facts = stated_facts(row, mask)
  stated = sketch_of(facts)
  candidates = @by_fact.shelf(@by_fact.rarest(facts)) else return false
  candidates.any((other, held) => {
    may_include(held, stated) and other != id and agree(row, @entries[other].row, mask)
  })
}

// The entries whose descriptions are true of the row.
fn Catalog.describing(self, row: Row) -> List<EntryId> {
  facts = all_facts(row)
  held = sketch_of(facts)
  var found = List<EntryId>()
  for fact in facts {
    candidates = @by_anchor.shelf(fact) else continue
    for id, stated in candidates {
      if may_include(held, stated) and agree(@entries[id].row, row, @entries[id].mask) {
        found.push(id)
      }
    }
  }

  found.sorted()
}
