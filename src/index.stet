// Files entries under facts, so that a search needn't look at all of them.

import xxh
import ./row { Mask, Row }

// No id is ever given to a second entry.
pub type EntryId = Int

// Something that's true of some rows. Even an empty description states the fact `exists`.
pub type Fact = exists | has(Size, Text?)

// The facts that are true of a row.
pub fn all_facts(row: Row) -> List<Fact> { stated_facts(row, List.filled(row.size, true)) }

// The facts that are stated by the description that a mask makes of a row.
pub fn stated_facts(row: Row, mask: Mask) -> List<Fact> {
  var facts: List<Fact> = [:exists]
  for column, is_shown in mask {
    if is_shown { facts.push(:has(column, row[column])) }
  }

  facts
}

// Sums up some facts, with a bit for each. Where no fact is rare, a shelf is long, and this rules
// out most of its entries without reading their rows. Facts can share a bit, so it never rules one
// in.
pub type Sketch = u64

pub fn sketch_of(facts: [Fact]) -> Sketch {
  var bits: Sketch = 0
  for fact in facts { bits |= bit(fact) }
  bits
}

fn bit(fact: Fact) -> Sketch {
  :has(column, value) = fact else return 0
  u64(1) << (xxh.xxh64(value else "", seed: u64(column)) % 64)
}

// False only if some fact of the part isn't in the whole.
pub fn may_include(whole: Sketch, part: Sketch) -> Bool { whole & part == part }

pub type Index { shelves: Map<Fact, Map<EntryId, Sketch>> = Map() }

pub Index is Equal

pub fn Index.new() -> Index { Index {} }

pub fn Index.add(edit self, fact: Fact, id: EntryId, sketch: Sketch) {
  @shelves.get_or_insert(fact, Map()).put(id, sketch)
}

pub fn Index.remove(edit self, fact: Fact, id: EntryId) {
  @shelves[fact].swap_remove(id)
  if @shelves[fact].is_empty() { @shelves.swap_remove(fact) }
}

// The entries that are filed under a fact, or none if there aren't any.
pub fn Index.shelf(self, fact: Fact) -> read Map<EntryId, Sketch>? { @shelves.get(fact) }
