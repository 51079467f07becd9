// Holds rows, and finds those that a description matches.

import ./index { EntryId, Fact, Index, all_facts, is_stated, is_true_of, stated_facts }
import ./row { Mask, Row, agree, agrees, everything, is_part_of, is_rival, ranking, hide_columns }
import ./sketch { Sketches, Word, band_count, band_of, is_sketch_of, sketch_of }

// A search that can stop early sifts this many rows at a time, at first and at most.
const first_batch = 16
const largest_batch = 512

// On a shorter shelf, ordering a sketch's words takes longer than it can save.
const long_shelf = 256

pub type RowSet {
  pub readonly by_entry: Map<EntryId, Row> = Map(),
  // Has each row under every fact that's true of it.
  by_fact: Index = Index.new(),
  sketches: Sketches = Sketches.new(),
  // For each number that has been given out, how many rows were added before its latest.
  arrivals: List<Int> = [],
  arrival_count: Int = 0,
  free_entries: List<EntryId> = [],
}
  claim every entry, _ in @by_entry { entry < @arrivals.size }
  claim every entry in @free_entries { entry < @arrivals.size and not @by_entry.has(entry) }
  claim @free_entries.all_distinct(entry => entry)
  claim every entry, row in @by_entry {
    every fact: Fact {
      if is_true_of(fact, row) { @by_fact.has(fact, entry) }
    }
  }
  // Nothing else is in the index, so a search never meets a row that has gone.
  claim every fact: Fact {
    every entry: EntryId {
      if @by_fact.has(fact, entry) { @by_entry.get(entry) is some(row) and is_true_of(fact, row) }
    }
  }
  claim every entry, row in @by_entry { @sketches.sums_up(entry, row, everything(row)) }

pub RowSet is Equal

pub fn RowSet.new() -> RowSet {
  claim result.by_entry.is_empty()

  RowSet {}
}

pub fn RowSet.add(edit self, take row: Row) -> EntryId {
  claim not (old @by_entry).has(result) and @by_entry.get(result) == old row
  claim every other: EntryId {
    other == result or @by_entry.get(other) == (old @by_entry).get(other)
  }

  entry = @free_entries.pop() else @arrivals.size
  if entry == @arrivals.size {
    @arrivals.push(@arrival_count)
  } else {
    @arrivals[entry] = @arrival_count
  }

  @arrival_count = @arrival_count.checked_add(1) else arrivals_ran_out()
  @by_fact.add_under(all_facts(row), entry)
  @sketches.put(entry, row, everything(row))
  @by_entry[entry] = row
  entry
}

// This would take 2^63 edits.
pub fn arrivals_ran_out() -> never { panic("too many rows have been added to count") }

pub fn RowSet.remove(edit self, entry: EntryId) {
  proved require @by_entry.has(entry)
  claim not @by_entry.has(entry)
  claim every other: EntryId {
    other == entry or @by_entry.get(other) == (old @by_entry).get(other)
  }

  @by_fact.remove_under(all_facts(@by_entry[entry]), entry)
  @by_entry.swap_remove(entry)
  @free_entries.push(entry)
}

// Here and below, `sort_by` would be shorter, but every proof would then rest on an assumed claim.
pub fn RowSet.oldest_first(self, entries: [EntryId]) -> List<EntryId> {
  proved require every entry in entries { @by_entry.has(entry) }
  claim is_permutation(result, entries)
  claim every entry: EntryId { result.has(entry) == entries.has(entry) }

  pairs = entries.map(entry => (@arrivals[entry], entry))
  prove pairs.map(pair => pair.1) == entries
  pairs.sorted().map(pair => pair.1)
}

// How many rows the fact is true of.
fn RowSet.count(self, fact: Fact) -> Size { @by_fact.shelf(fact)?.size else 0 }

// The fact that's true of the fewest rows.
pub fn RowSet.rarest(self, facts: [Fact]) -> Fact {
  proved require facts.has(:exists)
  claim facts.has(result)

  facts.min_by(fact => @count(fact)) else panic("every description states `exists`")
}

// A description's sketch. For a long shelf, it starts with the words that should rule out the most.
fn RowSet.sketch_to_find(self, row: Row, mask: Mask, shelf_size: Size) -> List<Word> {
  proved require row.size == mask.size
  claim is_sketch_of(result, row, mask)

  sketch = sketch_of(row, mask)
  if sketch.size < 2 or shelf_size < long_shelf { return sketch }

  var shares = List.filled(band_count(row.size), 1.0)
  for column, is_shown in mask {
    if not is_shown { continue }
    shares[band_of(column)] *= F64(@count(:has(column, row[column]))) / F64(@by_entry.size)
  }

  keyed = sketch.map(word => (shares[word.band], word.band, word.bits))
  keyed.sorted().map(((_, band, bits)) => Word { band, bits })
}

// The rows that match the description that the mask makes of a row, from the oldest.
pub fn RowSet.matching(self, row: Row, mask: Mask) -> List<EntryId> {
  proved require row.size == mask.size and @has_width(mask.size)
  claim every entry: EntryId {
    result.has(entry) == (@by_entry.get(entry) is some(other) and agrees(row, other, mask))
  }

  claim every entry in result { result.count_of(entry) == 1 }

  rarest = @rarest(stated_facts(row, mask))
  shelf = @by_fact.shelf(rarest) else return []
  sketch = @sketch_to_find(row, mask, shelf.size)
  proof @every_match_gets_through(row, mask, sketch)
  candidates = @sketches.including(shelf, 0, shelf.size, sketch)
  prove every entry, other in @by_entry {
    if agrees(row, other, mask) { shelf.has(entry) and candidates.has(entry) }
  }

  var found = List<EntryId>()
  for at, entry in candidates {
    invariant every each in found { found.count_of(each) == 1 }
    invariant every each: EntryId {
      found.has(each)
        == (candidates[..at].has(each)
          and @by_entry.get(each) is some(other)
          and agrees(row, other, mask))
    }

    prove not candidates[..at].has(entry)
    if agree(row, @by_entry[entry], mask) { found.push(entry) }
  }

  @oldest_first(found)
}

// Whether the description that the mask makes of one of the rows matches another.
pub fn RowSet.is_ambiguous(self, entry: EntryId, mask: Mask) -> Bool {
  proved require @by_entry.has(entry) and @has_width(mask.size)
  claim @by_entry.has(entry) and result == not @singles_out(entry, mask)

  row = @by_entry[entry]
  rarest = @rarest(stated_facts(row, mask))
  shelf = @by_fact.shelf(rarest) else panic("a row is under each of its facts")
  sketch = @sketch_to_find(row, mask, shelf.size)

  // This goes back from the row's own place, and round from the end. Each of a group of rows that
  // match each other then stops at the one before it, so between them they read the shelf once,
  // whatever order it's in. From a fixed place, each could read most of a sorted shelf.
  own = shelf.position(entry) else panic("a row is under each of its facts")
  @has_match(shelf, 0, own, row, mask, sketch)
    or @has_match(shelf, own + 1, shelf.size, row, mask, sketch)
}

// Searches a stretch of a shelf, from its end.
fn RowSet.has_match(
  self,
  shelf: Set<EntryId>,
  start: Size,
  end: Size,
  row: Row,
  mask: Mask,
  sketch: [Word],
) -> Bool {
  proved require start <= end <= shelf.size and row.size == mask.size and @has_width(mask.size)
  proved require is_sketch_of(sketch, row, mask) and every entry in shelf { @by_entry.has(entry) }
  claim result == any at in start..end { agrees(row, @by_entry[shelf.key_at(at)], mask) }

  proof @every_match_gets_through(row, mask, sketch)
  var left = end, batch_size = first_batch
  while left > start {
    invariant start <= left <= end and 1 <= batch_size <= largest_batch

    from = max(start, left - batch_size)
    candidates = @sketches.including(shelf, from, left, sketch)
    if candidates.any(entry => agree(row, @by_entry[entry], mask)) { return true }
    left = from
    batch_size = min(4 * batch_size, largest_batch)
  }

  false
}

// Hides each column that a row doesn't need and that isn't required, starting with its lowest
// ranked. One pass is enough, since hiding a column never makes another one less needed.
pub fn RowSet.shortened(self, entry: EntryId, take mask: Mask, required: Mask) -> Mask {
  proved require @by_entry.has(entry) and @has_width(mask.size) and required.size == mask.size
  claim if @singles_out(entry, old mask) {
    @singles_out(entry, result) and @needs_all(entry, result, required)
  }

  claim if @needs_all(entry, old mask, required) { result == old mask }
  claim if @hides_no_difference(entry, old mask) { @is_best(entry, result, required) }
  claim result.size == (old mask).size
  claim every column in 0..result.size {
    if result[column] { (old mask)[column] } else { not required[column] or not (old mask)[column] }
  }

  shown = ranking(@by_entry[entry]).filter(column => not required[column] and mask[column])

  // A search for each column would take the square of the width, so this tries a run of them at
  // once. If a whole run can go, each of its columns would have gone in its turn.
  var end = shown.size, run = 1
  while end > 0 {
    decreases (end, run)
    invariant 0 <= end <= shown.size and mask.size == (old mask).size and run >= 1
    invariant every column in 0..mask.size {
      shown[end..].has(column) or mask[column] == (old mask)[column]
    }

    invariant every column in shown[end..] {
      if mask[column] { not @singles_out(entry, mask.with_item_at(column, false)) }
    }

    // Each column that's been kept was tried while all the better ones were still shown.
    invariant if @hides_no_difference(entry, old mask) {
      every column in shown[end..] {
        if mask[column] { @is_essential(entry, mask, column) }
      }
    }

    start = max(end - run, 0)
    shorter = hide_columns(mask, shown[start..end])
    if not @is_ambiguous(entry, shorter) {
      mask = shorter
      run = 2 * (end - start)
      end = start
    } else if end - start > 1 {
      run = (end - start) / 2
    } else {
      end = start
    }
  }

  mask
}

// The mask that a newcomer gets.
pub fn RowSet.best_mask(self, entry: EntryId, required: Mask) -> Mask {
  proved require @by_entry.has(entry) and @has_width(required.size)
  claim is_part_of(required, result) and @is_best(entry, result, required)
  claim if @are_distinct() { @singles_out(entry, result) }
  claim if @singles_out(entry, required) { result == required }

  // A value that every row has tells none apart, so it takes no search to do without it.
  row = @by_entry[entry]
  useful =
    List.filled_by(row.size, column => required[column] or not @all_share(column, row[column]))
  @shortened(entry, useful, required)
}

fn RowSet.all_share(self, column: Size, value: Text?) -> Bool {
  proved require not @by_entry.is_empty() and every _, row in @by_entry { column < row.size }
  claim if result {
    every _, row in @by_entry { row[column] == value }
  }

  proof if @by_fact.shelf(:has(column, value)) is some(shelf) {
    pigeonhole(shelf.keys(), entry => entry, @by_entry.keys())
  }

  // The first test nearly always settles it, and is much quicker.
  @by_entry.value_at(0)[column] == value and @count(:has(column, value)) == @by_entry.size
}

pub spec fn RowSet.has_width(self, width: Int) -> Bool {
  every _, row in @by_entry { row.size == width }
}

pub spec fn RowSet.are_distinct(self) -> Bool {
  every a, one in @by_entry {
    every b, other in @by_entry { a == b or one != other }
  }
}

// The description that the mask makes of this row matches no other.
pub spec fn RowSet.singles_out(self, entry: EntryId, mask: Mask) -> Bool {
  @by_entry.get(entry) is some(row)
    and every other, other_row in @by_entry { other == entry or not agrees(row, other_row, mask) }
}

// Every row agrees with this one on the columns that the mask doesn't show.
spec fn RowSet.hides_no_difference(self, entry: EntryId, mask: Mask) -> Bool {
  @by_entry.get(entry) is some(row) and every _, other in @by_entry {
    every column, is_shown in mask {
      is_shown or (column < row.size and column < other.size and row[column] == other[column])
    }
  }
}

// Without any one of its optional columns, the mask wouldn't single this row out.
pub spec fn RowSet.needs_all(self, entry: EntryId, mask: Mask, required: Mask) -> Bool {
  required.size == mask.size and every column in 0..mask.size {
    if mask[column] and not required[column] {
      not @singles_out(entry, mask.with_item_at(column, false))
    }
  }
}

// Each optional column that the mask shows is essential.
pub spec fn RowSet.is_best(self, entry: EntryId, mask: Mask, required: Mask) -> Bool {
  required.size == mask.size and every column in 0..mask.size {
    if mask[column] and not required[column] { @is_essential(entry, mask, column) }
  }
}

// The column would be needed even if all those that the row ranks higher were shown.
pub spec fn RowSet.is_essential(self, entry: EntryId, mask: Mask, column: Int) -> Bool {
  @by_entry.get(entry) is some(row) and any other, other_row in @by_entry {
    other != entry and is_rival(row, other_row, mask, column)
  }
}

proof fn RowSet.every_match_gets_through(self, row: Row, mask: Mask, sketch: [Word]) {
  require @has_width(row.size), is_sketch_of(sketch, row, mask)
  claim every entry, other in @by_entry {
    if agrees(row, other, mask) { @sketches.includes(entry, sketch) }
  } by {
    @sketches.lets_a_row_through(entry, other, sketch, row, mask)
  }
}
