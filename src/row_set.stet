// Holds rows, and keeps their index. Its parts search the rows, and choose masks for them.

part row_set/searching, row_set/choosing

import ./index { EntryId, Fact, Index, all_facts, is_stated, is_true_of, stated_facts }
import ./row { Mask, Row, agree, agrees, everything, hide_columns, is_part_of, is_rival, ranking }
import ./sketch { Sketches, Word, band_count, band_of, is_sketch_of, sketch_of }

pub type RowSet {
  pub readonly by_entry: Map<EntryId, Row> = Map(),
  // Has each row under every fact that's true of it.
  by_fact: Index = Index.new(),
  sketches: Sketches = Sketches.new(),
  // How many rows were added before each entry's. `oldest_first` needs this, since an entry's
  // number may have been used before, and so doesn't tell its age.
  arrivals: List<Int> = [],
  arrival_count: Int = 0,
  free_entries: List<EntryId> = [],
}
  claim every entry, _ in @by_entry { entry < @arrivals.size }
  claim every entry in @free_entries { entry < @arrivals.size and not @by_entry.has(entry) }
  claim @free_entries.all_distinct(entry => entry)
  claim every entry, row in @by_entry {
    every fact: Fact {
      if is_true_of(fact, row) { @by_fact.has(fact, entry) }
    }
  }
  // Nothing else is in the index, so a search never meets a row that has gone.
  claim every fact: Fact {
    every entry: EntryId {
      if @by_fact.has(fact, entry) { @by_entry.get(entry) is some(row) and is_true_of(fact, row) }
    }
  }
  claim every entry, row in @by_entry { @sketches.sums_up(entry, row, everything(row)) }

pub RowSet is Equal

pub fn RowSet.new() -> RowSet {
  claim result.by_entry.is_empty()

  RowSet {}
}

pub fn RowSet.add(edit self, take row: Row) -> EntryId {
  claim not (old @by_entry).has(result) and @by_entry.get(result) == old row
  claim every other: EntryId {
    other == result or @by_entry.get(other) == (old @by_entry).get(other)
  }

  entry = @free_entries.pop() else @arrivals.size
  if entry == @arrivals.size {
    @arrivals.push(@arrival_count)
  } else {
    @arrivals[entry] = @arrival_count
  }

  @arrival_count = @arrival_count.checked_add(1) else arrivals_ran_out()
  @by_fact.add_under(all_facts(row), entry)
  @sketches.put(entry, row, everything(row))
  @by_entry[entry] = row
  entry
}

// This would take 2^63 edits.
pub fn arrivals_ran_out() -> never { panic("too many rows have been added to count") }

pub fn RowSet.remove(edit self, entry: EntryId) {
  proved require @by_entry.has(entry)
  claim not @by_entry.has(entry)
  claim every other: EntryId {
    other == entry or @by_entry.get(other) == (old @by_entry).get(other)
  }

  @by_fact.remove_under(all_facts(@by_entry[entry]), entry)
  @by_entry.swap_remove(entry)
  @free_entries.push(entry)
}

// Puts what a search found in the order that callers see, in an edit's changes and in an ambiguous
// lookup. A search's own order depends on which facts were rare and on what has been removed, so
// without this, tuning an index would reorder those lists.
pub fn RowSet.oldest_first(self, entries: [EntryId]) -> List<EntryId> {
  proved require every entry in entries { @by_entry.has(entry) }
  claim is_permutation(result, entries)
  claim every entry: EntryId { result.has(entry) == entries.has(entry) }

  // `sort_by` would be shorter, but every proof would then rest on a claim that std only assumes.
  pairs = entries.map(entry => (@arrivals[entry], entry))
  prove pairs.map(pair => pair.1) == entries
  pairs.sorted().map(pair => pair.1)
}

pub spec fn RowSet.has_width(self, width: Int) -> Bool {
  every _, row in @by_entry { row.size == width }
}

pub spec fn RowSet.are_distinct(self) -> Bool {
  every a, one in @by_entry {
    every b, other in @by_entry { a == b or one != other }
  }
}

// The description that the mask makes of this row matches no other.
pub spec fn RowSet.singles_out(self, entry: EntryId, mask: Mask) -> Bool {
  @by_entry.get(entry) is some(row)
    and every other, other_row in @by_entry { other == entry or not agrees(row, other_row, mask) }
}
