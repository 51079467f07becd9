// Files entries under facts, so that a search needn't look at all of them.

import ./row { Mask, Row, everything }

// An entry's number. It's given out again once the entry has gone, so it can be a position in a
// list. A variable that holds one is an `entry`, and an `id` is always a caller's, for a record.
pub type EntryId = Size

// Something that's true of some rows. Even an empty description states the fact `exists`.
pub type Fact = exists | has(Size, Text?)

// The facts that are true of a row.
pub fn all_facts(row: Row) -> List<Fact> {
  claim every fact: Fact { result.has(fact) == is_true_of(fact, row) }
  claim result.all_distinct(fact => fact)

  stated_facts(row, everything(row))
}

// The facts that are stated by the description that a mask makes of a row.
pub fn stated_facts(row: Row, mask: Mask) -> List<Fact> {
  proved require row.size == mask.size
  claim every fact: Fact { result.has(fact) == is_stated(fact, row, mask) }
  claim result.all_distinct(fact => fact)

  var facts: List<Fact> = [:exists]
  for column, is_shown in mask {
    if is_shown { facts.push(:has(column, row[column])) }
  }

  facts
}

pub type Index { shelves: Map<Fact, Set<EntryId>> = Map() }

pub Index is Equal

pub fn Index.new() -> Index {
  claim every fact: Fact {
    every entry: EntryId { not result.has(fact, entry) }
  }

  Index {}
}

pub fn Index.add(edit self, fact: Fact, entry: EntryId) {
  claim @has(fact, entry)
  claim differ_only_at(self, old self, fact, entry)

  @shelves.get_or_insert(fact, Set()).add(entry)
}

pub fn Index.remove(edit self, fact: Fact, entry: EntryId) {
  proved require @has(fact, entry)
  claim not @has(fact, entry)
  claim differ_only_at(self, old self, fact, entry)

  @shelves[fact].swap_remove(entry)
  if @shelves[fact].is_empty() { @shelves.swap_remove(fact) }
}

pub fn Index.add_under(edit self, facts: [Fact], entry: EntryId) {
  claim @refiles(old self, facts, entry, true)

  for fact in facts { @add(fact, entry) }
}

pub fn Index.remove_under(edit self, facts: [Fact], entry: EntryId) {
  proved require facts.all_distinct(fact => fact)
  proved require every fact in facts { @has(fact, entry) }
  claim @refiles(old self, facts, entry, false)

  for fact in facts { @remove(fact, entry) }
}

// The entries that are filed under a fact, or none if there aren't any.
pub fn Index.shelf(self, fact: Fact) -> read Set<EntryId>? {
  from self

  @shelves.get(fact)
}

// The entry is filed under the fact.
pub spec fn Index.has(self, fact: Fact, entry: EntryId) -> Bool {
  @shelves.get(fact) is some(shelf) and shelf.has(entry)
}

pub spec fn differ_only_at(a: Index, b: Index, changed_fact: Fact, changed_entry: EntryId) -> Bool {
  every fact: Fact {
    every entry: EntryId {
      (fact == changed_fact and entry == changed_entry) or a.has(fact, entry) == b.has(fact, entry)
    }
  }
}

// The entry is now under each of the facts, or under none of them, and nothing else has changed.
pub spec fn Index.refiles(
  self,
  before: Index,
  facts: [Fact],
  changed_entry: EntryId,
  is_filed: Bool,
) -> Bool {
  every fact: Fact {
    every entry: EntryId {
      @has(fact, entry)
        == if entry == changed_entry and facts.has(fact) {
          is_filed
        } else {
          before.has(fact, entry)
        }
    }
  }
}

pub spec fn is_true_of(fact: Fact, row: Row) -> Bool {
  if fact is :has(column, value) { column < row.size and row[column] == value }
}

pub spec fn is_stated(fact: Fact, row: Row, mask: [Bool]) -> Bool {
  is_true_of(fact, row) and if fact is :has(column, _) { column < mask.size and mask[column] }
}
