// Files entries under facts, so that a search needn't look at all of them.

import xxh
import ./row { Mask, Row, agrees }

// An id is given out again once its entry has gone, so ids can be positions in a list.
pub type EntryId = Size

// Something that's true of some rows. Even an empty description states the fact `exists`.
pub type Fact = exists | has(Size, Text?)

// The facts that are true of a row.
pub fn all_facts(row: Row) -> List<Fact> {
  claim every fact: Fact { result.has(fact) == is_true_of(fact, row) }
  claim result.all_distinct(fact => fact)

  stated_facts(row, List.filled(row.size, true))
}

// The facts that are stated by the description that a mask makes of a row.
pub fn stated_facts(row: Row, mask: Mask) -> List<Fact> {
  proved require row.size == mask.size
  claim every fact: Fact { result.has(fact) == is_stated(fact, row, mask) }
  claim result.all_distinct(fact => fact)

  var facts: List<Fact> = [:exists]
  for column, is_shown in mask {
    if is_shown { facts.push(:has(column, row[column])) }
  }

  facts
}

// Sums up some facts, with a bit for each. Where no fact is rare, a shelf is long, and this rules
// out most of its entries without reading their rows. Facts can share a bit, so it never rules one
// in.
pub type Sketch = u64

pub fn sketch_of(facts: [Fact]) -> Sketch {
  claim every fact in facts { has_bit(result, fact) }
  claim every whole: Sketch {
    if every fact in facts { has_bit(whole, fact) } { may_include(whole, result) }
  }

  var bits: Sketch = 0
  for at, fact in facts {
    invariant every earlier in facts[..at] { has_bit(bits, earlier) }

    bits |= bit(fact)
  }

  bits
}

fn bit(fact: Fact) -> Sketch {
  :has(column, value) = fact else return 0
  u64(1) << (xxh.xxh64(value else "", seed: u64(column)) % 64)
}

// False only if some fact of the part isn't in the whole.
pub fn may_include(whole: Sketch, part: Sketch) -> Bool { whole & part == part }

pub type Index { shelves: Map<Fact, Map<EntryId, Sketch>> = Map() }

pub Index is Equal

pub fn Index.new() -> Index {
  claim every fact: Fact {
    every id: EntryId { result.filed(fact, id) is none }
  }

  Index {}
}

pub fn Index.add(edit self, fact: Fact, id: EntryId, sketch: Sketch) {
  claim @filed(fact, id) == sketch
  claim differ_only_at(self, old self, fact, id)

  @shelves.get_or_insert(fact, Map()).put(id, sketch)
}

pub fn Index.remove(edit self, fact: Fact, id: EntryId) {
  proved require @filed(fact, id) is not none
  claim @filed(fact, id) is none
  claim differ_only_at(self, old self, fact, id)

  @shelves[fact].swap_remove(id)
  if @shelves[fact].is_empty() { @shelves.swap_remove(fact) }
}

pub fn Index.add_under(edit self, facts: [Fact], id: EntryId, sketch: Sketch) {
  claim @refiles(old self, facts, id, sketch)

  for fact in facts { @add(fact, id, sketch) }
}

pub fn Index.remove_under(edit self, facts: [Fact], id: EntryId) {
  proved require facts.all_distinct(fact => fact)
  proved require every fact in facts { @filed(fact, id) is not none }
  claim @refiles(old self, facts, id, none)

  for at, fact in facts {
    invariant @refiles(old self, facts[..at], id, none)

    prove not facts[..at].has(fact)
    @remove(fact, id)
  }
}

// The entries that are filed under a fact, or none if there aren't any.
pub fn Index.shelf(self, fact: Fact) -> read Map<EntryId, Sketch>? { @shelves.get(fact) }

// The sketch that an entry is filed with under a fact, if it's there.
pub spec fn Index.filed(self, fact: Fact, id: EntryId) -> Sketch? {
  (try @shelves.get(fact)).get(id)
}

pub spec fn differ_only_at(a: Index, b: Index, changed_fact: Fact, changed_id: EntryId) -> Bool {
  every fact: Fact {
    every id: EntryId {
      (fact == changed_fact and id == changed_id) or a.filed(fact, id) == b.filed(fact, id)
    }
  }
}

// The entry now has this sketch under each of the facts, and nothing else has changed.
pub spec fn Index.refiles(
  self,
  before: Index,
  facts: [Fact],
  changed_id: EntryId,
  sketch: Sketch?,
) -> Bool {
  every fact: Fact {
    every id: EntryId {
      @filed(fact, id)
        == if id == changed_id and facts.has(fact) { sketch } else { before.filed(fact, id) }
    }
  }
}

pub spec fn is_true_of(fact: Fact, row: Row) -> Bool {
  if fact is :has(column, value) { column < row.size and row[column] == value }
}

pub spec fn is_stated(fact: Fact, row: Row, mask: [Bool]) -> Bool {
  is_true_of(fact, row) and if fact is :has(column, _) { column < mask.size and mask[column] }
}

pub spec fn has_bit(sketch: Sketch, fact: Fact) -> Bool { may_include(sketch, bit(fact)) }

// The sketch has a bit for every fact of the row.
pub spec fn covers(sketch: Sketch, row: Row) -> Bool {
  every fact: Fact {
    if is_true_of(fact, row) { has_bit(sketch, fact) }
  }
}

// The sketch has no bits but those of the facts that the description states.
pub spec fn is_within(sketch: Sketch, row: Row, mask: Mask) -> Bool {
  every whole: Sketch {
    if every fact: Fact {
      if is_stated(fact, row, mask) { has_bit(whole, fact) }
    } {
      may_include(whole, sketch)
    }
  }
}

// Neither a shelf nor a sketch ever rules out a row that matches.
pub proof fn match_gets_through(row: Row, mask: Mask, stated: Sketch, other: Row, held: Sketch) {
  require agrees(row, other, mask), is_within(stated, row, mask), covers(held, other)
  claim may_include(held, stated)
}

pub proof fn stated_facts_carry_over(row: Row, mask: Mask, other: Row) {
  require agrees(row, other, mask)
  claim every fact: Fact {
    if is_stated(fact, row, mask) { is_true_of(fact, other) }
  }
}
