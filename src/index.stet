// Files entries under facts, so that a search needn't look at all of them.

import ./row { Mask, Row }

// No id is ever given to a second entry.
pub type EntryId = Int

// Something that's true of some rows. Even an empty description states the fact `exists`.
pub type Fact = exists | has(Size, Text?)

// The facts that are true of a row.
pub fn all_facts(row: Row) -> List<Fact> { stated_facts(row, List.filled(row.size, true)) }

// The facts that are stated by the description that a mask makes of a row.
pub fn stated_facts(row: Row, mask: Mask) -> List<Fact> {
  var facts: List<Fact> = [:exists]
  for column, is_shown in mask {
    if is_shown { facts.push(:has(column, row[column])) }
  }

  facts
}

pub type Index { shelves: Map<Fact, Set<EntryId>> = Map() }

pub Index is Equal

pub fn Index.new() -> Index { Index {} }

pub fn Index.add(edit self, fact: Fact, id: EntryId) { @shelves.get_or_insert(fact, Set()).add(id) }

pub fn Index.remove(edit self, fact: Fact, id: EntryId) {
  @shelves[fact].swap_remove(id)
  if @shelves[fact].is_empty() { @shelves.swap_remove(fact) }
}

// The entries that are filed under a fact, or none if there aren't any.
pub fn Index.shelf(self, fact: Fact) -> read Set<EntryId>? { @shelves.get(fact) }

// The fact that the fewest entries are filed under.
pub fn Index.rarest(self, facts: [Fact]) -> Fact {
  facts.min_by(fact => @shelf(fact)?.size else 0) else panic("every description states `exists`")
}
