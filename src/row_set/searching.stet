// Finds the rows that a description matches. Every one of them is on the shelf of the description's
// rarest fact, so a search sifts that shelf by its sketches, and only reads the rows that are left.

part of row_set

// A search that can stop early sifts this many rows at a time, at first and at most.
const first_batch = 16
const largest_batch = 512

// On a shorter shelf, ordering a sketch's words takes longer than it can save.
const long_shelf = 256

// A description, the shelf that has all of its matches, and the sketch to sift that shelf by.
type Search { row: read Row, mask: read Mask, shelf: read Set<EntryId>, sketch: List<Word> }

// The rows that match the description that the mask makes of a row, from the oldest.
pub fn RowSet.matching(self, row: Row, mask: Mask) -> List<EntryId> {
  proved require row.size == mask.size and @has_width(mask.size)
  claim every entry: EntryId {
    result.has(entry) == (@by_entry.get(entry) is some(other) and agrees(row, other, mask))
  }

  claim every entry in result { result.count_of(entry) == 1 }

  search = @search_for(row, mask) else return []
  proof @every_match_gets_through(row, mask, search.sketch)
  candidates = @sketches.sift_rows(search.shelf, 0, search.shelf.size, search.sketch)
  prove every entry, other in @by_entry {
    if agrees(row, other, mask) { search.shelf.has(entry) and candidates.has(entry) }
  }

  var found = List<EntryId>()
  for at, entry in candidates {
    invariant every each in found { found.count_of(each) == 1 }
    invariant every each: EntryId {
      found.has(each)
        == (candidates[..at].has(each)
          and @by_entry.get(each) is some(other)
          and agrees(row, other, mask))
    }

    prove not candidates[..at].has(entry)
    if agree(row, @by_entry[entry], mask) { found.push(entry) }
  }

  @oldest_first(found)
}

// Whether the description that the mask makes of one of the rows matches another.
pub fn RowSet.is_ambiguous(self, entry: EntryId, mask: Mask) -> Bool {
  proved require @by_entry.has(entry) and @has_width(mask.size)
  claim @by_entry.has(entry) and result == not @singles_out(entry, mask)

  search = @search_for(@by_entry[entry], mask) else panic("a row is under each of its facts")

  // This goes back from the row's own place, and round from the end. Each of a group of rows that
  // match each other then stops at the one before it, so between them they read the shelf once,
  // whatever order it's in. From a fixed place, each could read most of a sorted shelf.
  own = search.shelf.position(entry) else panic("a row is under each of its facts")
  @has_match(search, 0, own) or @has_match(search, own + 1, search.shelf.size)
}

// It's none if the description states a fact that no row has.
fn RowSet.search_for(self, row: Row, mask: Mask) -> Search? {
  proved require row.size == mask.size

  shelf = try @by_fact.shelf(@rarest(stated_facts(row, mask)))
  Search { row, mask, shelf, sketch: @sketch_to_find(row, mask, shelf.size) }
}

// Searches a stretch of the shelf, from its end.
fn RowSet.has_match(self, search: Search, start: Size, end: Size) -> Bool {
  proved require start <= end <= search.shelf.size
  proved require search.row.size == search.mask.size and @has_width(search.mask.size)
  proved require is_sketch_of(search.sketch, search.row, search.mask)
  proved require every entry in search.shelf { @by_entry.has(entry) }
  claim result == any at in start..end {
    agrees(search.row, @by_entry[search.shelf.key_at(at)], search.mask)
  }

  Search { row, mask, shelf, sketch } = search
  proof @every_match_gets_through(row, mask, sketch)
  var left = end, batch_size = first_batch
  while left > start {
    invariant start <= left <= end and 1 <= batch_size <= largest_batch

    from = max(start, left - batch_size)
    candidates = @sketches.sift_rows(shelf, from, left, sketch)
    if candidates.any(entry => agree(row, @by_entry[entry], mask)) { return true }
    left = from
    batch_size = min(4 * batch_size, largest_batch)
  }

  false
}

// A description's sketch. For a long shelf, it starts with the words that should rule out the most.
fn RowSet.sketch_to_find(self, row: Row, mask: Mask, shelf_size: Size) -> List<Word> {
  proved require row.size == mask.size
  claim is_sketch_of(result, row, mask)

  sketch = sketch_of(row, mask)
  if sketch.size < 2 or shelf_size < long_shelf { return sketch }

  var shares = List.filled(band_count(row.size), 1.0)
  for column, is_shown in mask {
    if not is_shown { continue }
    shares[band_of(column)] *= F64(@count(:has(column, row[column]))) / F64(@by_entry.size)
  }

  // This avoids `sort_by`, for the same reason as `oldest_first`.
  keyed = sketch.map(word => (shares[word.band], word.band, word.bits))
  keyed.sorted().map(((_, band, bits)) => Word { band, bits })
}

// The fact that's true of the fewest rows.
pub fn RowSet.rarest(self, facts: [Fact]) -> Fact {
  proved require facts.has(:exists)
  claim facts.has(result)

  facts.min_by(fact => @count(fact)) else panic("every description states `exists`")
}

// How many rows the fact is true of.
fn RowSet.count(self, fact: Fact) -> Size { @by_fact.shelf(fact)?.size else 0 }

proof fn RowSet.every_match_gets_through(self, row: Row, mask: Mask, sketch: [Word]) {
  require @has_width(row.size), is_sketch_of(sketch, row, mask)
  claim every entry, other in @by_entry {
    if agrees(row, other, mask) { @sketches.row_gets_through(entry, sketch) }
  } by {
    @sketches.lets_a_row_through(entry, other, sketch, row, mask)
  }
}
