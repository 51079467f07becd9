// Finds the descriptions that are true of a row, without reading all of them.
//
// Each description is filed under its anchor, which is the rarest fact that it stated when it was
// filed. It can only be true of a row that the anchor is true of, so a search reads just the
// shelves of the row's facts, and sketches rule out most of what's on those.

import ./index { EntryId, Fact, Index, all_facts, is_stated, stated_facts }
import ./row { Mask, Row, agree, agrees, everything }
import ./row_set { RowSet }
import ./sketch { Sketches, Word, is_sketch_of, sketch_of }

pub type DescriptionIndex {
  // Each entry's anchor, if it's filed.
  anchors: List<Fact?> = [],
  pub readonly by_anchor: Index = Index.new(),
  sketches: Sketches = Sketches.new(),
}
  // An entry is only under its anchor, so a search meets none twice, and none that has gone.
  claim every fact: Fact {
    every entry: EntryId { @by_anchor.has(fact, entry) == (@anchor(entry) == fact) }
  }

pub DescriptionIndex is Equal

pub fn DescriptionIndex.new() -> DescriptionIndex {
  claim every entry: EntryId { not result.has(entry) }

  DescriptionIndex {}
}

pub fn DescriptionIndex.add(edit self, rows: RowSet, entry: EntryId, mask: Mask) {
  proved require not @has(entry)
  proved require rows.by_entry.get(entry) is some(row) and row.size == mask.size
  claim @is_filed(entry, rows.by_entry[entry], mask) and @keeps_others(old self, entry)

  row = rows.by_entry[entry]
  anchor = rows.rarest(stated_facts(row, mask))
  @by_anchor.add(anchor, entry)
  if entry >= @anchors.size { @anchors.grow_to(entry + 1, none) }
  @anchors[entry] = anchor
  @sketches.put(entry, row, mask)
}

pub fn DescriptionIndex.remove(edit self, entry: EntryId) {
  proved require @has(entry)
  claim not @has(entry) and @keeps_others(old self, entry)

  anchor = @anchors[entry].take() else panic("the entry is filed")
  @by_anchor.remove(anchor, entry)
}

// The entries whose descriptions are true of the row, in no particular order.
pub fn DescriptionIndex.describing(
  self,
  rows: RowSet,
  masks: Map<EntryId, Mask>,
  row: Row,
) -> List<EntryId> {
  proved require @is_index_of(rows, masks) and rows.has_width(row.size)
  claim every entry: EntryId { result.has(entry) == describes(rows, masks, entry, row) }
  claim result.all_distinct(entry => entry)

  facts = all_facts(row)
  sketch = sketch_of(row, everything(row))
  var found = List<EntryId>()
  for at, fact in facts {
    invariant every entry: EntryId {
      found.has(entry)
        == (describes(rows, masks, entry, row)
          and @anchor(entry) is some(anchor)
          and facts[..at].has(anchor))
    }

    found += @describing_under(fact, rows, masks, row, sketch)
  }

  found
}

// Those of them that have this anchor.
fn DescriptionIndex.describing_under(
  self,
  anchor: Fact,
  rows: RowSet,
  masks: Map<EntryId, Mask>,
  row: Row,
  sketch: [Word],
) -> List<EntryId> {
  proved require @is_index_of(rows, masks) and rows.has_width(row.size)
  proved require is_sketch_of(sketch, row, everything(row))
  claim every entry: EntryId {
    result.has(entry) == (describes(rows, masks, entry, row) and @anchor(entry) == anchor)
  }

  claim result.all_distinct(entry => entry)

  prove every entry, mask in masks {
    if describes(rows, masks, entry, row) { @sketches.description_gets_through(entry, sketch) }
  } by {
    @sketches.lets_a_description_through(entry, rows.by_entry[entry], mask, sketch, row)
  }

  shelf = @by_anchor.shelf(anchor) else return []
  candidates = @sketches.sift_descriptions(shelf.keys(), sketch)
  prove every entry in candidates { @by_anchor.has(anchor, entry) and @anchor(entry) == anchor }

  var found = List<EntryId>()
  for at, entry in candidates {
    invariant found.all_distinct(each => each)
    invariant every each: EntryId {
      found.has(each) == (candidates[..at].has(each) and describes(rows, masks, each, row))
    }

    prove not candidates[..at].has(entry)
    if agree(rows.by_entry[entry], row, masks[entry]) { found.push(entry) }
  }

  found
}

// The entry's description is true of the row.
pub spec fn describes(rows: RowSet, masks: Map<EntryId, Mask>, entry: EntryId, row: Row) -> Bool {
  rows.by_entry.get(entry) is some(own)
    and masks.get(entry) is some(mask)
    and agrees(own, row, mask)
}

// It has the description that each mask makes of its row, and no others.
pub spec fn DescriptionIndex.is_index_of(self, rows: RowSet, masks: Map<EntryId, Mask>) -> Bool {
  (every entry: EntryId { @has(entry) == masks.has(entry) }) and every entry, mask in masks {
    rows.by_entry.get(entry) is some(row) and row.size == mask.size and @is_filed(entry, row, mask)
  }
}

pub spec fn DescriptionIndex.is_filed(self, entry: EntryId, row: Row, mask: Mask) -> Bool {
  @anchor(entry) is some(anchor)
    and is_stated(anchor, row, mask)
    and @sketches.sums_up(entry, row, mask)
}

pub spec fn DescriptionIndex.keeps_others(self, before: DescriptionIndex, entry: EntryId) -> Bool {
  @sketches.keeps_others(before.sketches, entry)
    and every other: EntryId { other == entry or @anchor(other) == before.anchor(other) }
}

pub spec fn DescriptionIndex.has(self, entry: EntryId) -> Bool { @anchor(entry) is not none }

spec fn DescriptionIndex.anchor(self, entry: EntryId) -> Fact? {
  if entry < @anchors.size { @anchors[entry] } else { none }
}
