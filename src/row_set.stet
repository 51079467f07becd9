// Holds rows, and finds those that a description matches.

import ./index { EntryId, Fact, Index, all_facts, may_include, sketch_of, stated_facts }
import ./row { Mask, Row, agree }

pub type RowSet {
  pub readonly by_id: Map<EntryId, Row> = Map(),
  // Has each row under every fact that's true of it.
  by_fact: Index = Index.new(),
  next_id: EntryId = 0,
}

pub RowSet is Equal

pub fn RowSet.new() -> RowSet { RowSet {} }

pub fn RowSet.add(edit self, take row: Row) -> EntryId {
  id = @next_id
  @next_id += 1
  facts = all_facts(row)
  held = sketch_of(facts)
  for fact in facts { @by_fact.add(fact, id, held) }
  @by_id[id] = row
  id
}

pub fn RowSet.remove(edit self, id: EntryId) {
  for fact in all_facts(@by_id[id]) { @by_fact.remove(fact, id) }
  @by_id.swap_remove(id)
}

// The fact that's true of the fewest rows.
pub fn RowSet.rarest(self, facts: [Fact]) -> Fact {
  facts.min_by(fact => @by_fact.shelf(fact)?.size else 0)
    else panic("every description states `exists`")
}

// The rows that match the description that the mask makes of a row, from the oldest.
pub fn RowSet.matching(self, row: Row, mask: Mask) -> List<EntryId> {
  facts = stated_facts(row, mask)
  stated = sketch_of(facts)
  candidates = @by_fact.shelf(@rarest(facts)) else return []
  var found = List<EntryId>()
  for id, held in candidates {
    if may_include(held, stated) and agree(row, @by_id[id], mask) { found.push(id) }
  }

  found.sorted()
}

// Whether the description that the mask makes of one of the rows matches another.
pub fn RowSet.is_ambiguous(self, id: EntryId, mask: Mask) -> Bool {
  row = @by_id[id]
  facts = stated_facts(row, mask)
  stated = sketch_of(facts)
  candidates = @by_fact.shelf(@rarest(facts)) else panic("a row is under each of its facts")
  for other, held in candidates {
    if may_include(held, stated) and other != id and agree(row, @by_id[other], mask) { return true }
  }

  false
}

// Drops each optional column that a row doesn't need, starting with the least preferred. One pass
// is enough, since dropping a column never makes another one less needed.
pub fn RowSet.shortened(self, id: EntryId, take mask: Mask, required_count: Size) -> Mask {
  for column in reverse required_count..mask.size {
    if not mask[column] { continue }
    mask[column] = false
    if @is_ambiguous(id, mask) { mask[column] = true }
  }

  mask
}
