// Sums up rows and descriptions, with a byte for each value. Where no fact is rare, a shelf is
// long, and this rules out most of its entries without reading their rows. Values can share a byte,
// so it never rules one in.
//
// A description can only be true of a row whose sketch has all of its bits. That one test serves
// both ways: to look for a description's rows, and to look for a row's descriptions.
//
// A word holds the bytes for a band of eight columns. No column shares its place with another, so a
// sketch rules out as much in a wide collection as in a narrow one.

import xxh
import ./index { EntryId }
import ./row { Mask, Row, agrees, everything }

const band_width = 8

// The bytes with half of their bits set, of which none includes another.
const codes: List<u8> = List.filled_by(256, n => u8(n)).filter(byte => byte.count_ones() == 4)

pub data Word { band: Size, bits: u64 }

// A word for each band in which the mask shows something.
pub fn sketch_of(row: Row, mask: Mask) -> List<Word> {
  proved require row.size == mask.size
  claim is_sketch_of(result, row, mask)

  var sketch = List<Word>()
  for band in 0..band_count(mask.size) {
    bits = bits_of(row, mask, band)
    if bits != 0 { sketch.push(Word { band, bits }) }
  }

  sketch
}

pub fn band_of(column: Size) -> Size { column / band_width }

pub fn band_count(width: Size) -> Size { width.ceil_div(band_width) }

fn bits_of(row: Row, mask: Mask, band: Size) -> u64 {
  proved require row.size == mask.size and band < band_count(mask.size)
  claim are_bits_of(result, row, mask, band)

  var bits: u64 = 0
  start = band * band_width
  for column in start..min(start + band_width, mask.size) {
    invariant every whole: u64 {
      has_bits(whole, bits) == every done in start..column {
        if mask[done] { has_bits(whole, code(done, row[done])) }
      }
    }

    if mask[column] { bits |= code(column, row[column]) }
  }

  bits
}

fn code(column: Size, value: Text?) -> u64 {
  hash = xxh.xxh64(value else "", seed: u64(column))
  u64(codes[Int(hash % u64(codes.size))]) << (8 * (column % band_width))
}

// A sketch for each entry. A band's words are kept together, so a search reads no band that it
// doesn't need.
pub type Sketches { by_band: List<List<u64>> = [] }

pub Sketches is Equal

pub fn Sketches.new() -> Sketches { Sketches {} }

pub fn Sketches.put(edit self, entry: EntryId, row: Row, mask: Mask) {
  proved require row.size == mask.size and entry < Size.max_items()
  claim @sums_up(entry, row, mask)
  claim @keeps_others(old self, entry)

  for band in 0..band_count(mask.size) {
    if band == @by_band.size { @by_band.push([]) }
    if entry >= @by_band[band].size { @by_band[band].grow_to(entry + 1, 0) }
    @by_band[band][entry] = bits_of(row, mask, band)
  }
}

// Given a description's sketch, keeps the rows in a stretch of a shelf that it may match. Its words
// are tried in order.
pub fn Sketches.sift_rows(
  self,
  shelf: Set<EntryId>,
  start: Size,
  end: Size,
  sketch: [Word],
) -> List<EntryId> {
  proved require start <= end <= shelf.size and @has_bands(shelf.keys(), sketch)
  claim never panics
  claim every entry: EntryId {
    result.has(entry) == (is_between(entry, shelf, start, end) and @row_gets_through(entry, sketch))
  }

  claim result.all_distinct(entry => entry)

  if start == end { return [] }
  first = sketch.first() else return List.filled_by(end - start, at => shelf.key_at(start + at))
  var entries = sift_shelf(shelf, start, end, @by_band[first.band], first.bits)
  for at in 1..sketch.size {
    invariant every entry: EntryId {
      entries.has(entry)
        == (is_between(entry, shelf, start, end) and @row_gets_through(entry, sketch[..at]))
    }

    if entries.is_empty() { break }
    word = sketch[at]
    sift(edit entries, @by_band[word.band], row_bits => row_bits & word.bits == word.bits)
  }

  entries
}

// Given a row's sketch, keeps the descriptions that may be true of it.
pub fn Sketches.sift_descriptions(
  self,
  take entries: List<EntryId>,
  sketch: [Word],
) -> List<EntryId> {
  proved require @has_bands(entries, sketch)
  claim every entry: EntryId {
    result.has(entry) == ((old entries).has(entry) and @description_gets_through(entry, sketch))
  }

  claim if (old entries).all_distinct(entry => entry) { result.all_distinct(entry => entry) }

  for at, word in sketch {
    invariant every entry: EntryId {
      entries.has(entry)
        == ((old entries).has(entry) and @description_gets_through(entry, sketch[..at]))
    }

    if entries.is_empty() { break }

    // A row has all of a description's bits if it lacks none of them, which is quicker to test.
    lacked = ~word.bits
    sift(edit entries, @by_band[word.band], stated => stated & lacked == 0)
  }

  entries
}

// Keeps the entries whose bits pass. This has no branch, unlike `retain`. Where a band only rules
// out about half of the entries, one would be mispredicted so often that a search would take
// several times as long.
fn sift(edit entries: List<EntryId>, band: [u64], passes: pure fn(u64) -> Bool) {
  proved require every entry in entries { entry < band.size }
  claim entries == (old entries).filter(entry => passes(band[entry]))

  var kept = 0
  for at in 0..entries.size {
    invariant 0 <= kept <= at
      and entries.size == (old entries).size
      and entries[at..] == (old entries)[at..]
    invariant entries[..kept] == (old entries)[..at].filter(entry => passes(band[entry]))

    entry = entries[at]
    entries[kept] = entry
    kept += Int(passes(band[entry]))
  }

  entries.truncate(kept)
}

// The same for rows, straight from a shelf. Copying its entries out first would take nearly as long
// again.
fn sift_shelf(
  shelf: Set<EntryId>,
  start: Size,
  end: Size,
  band: [u64],
  bits: u64,
) -> List<EntryId> {
  proved require start <= end <= shelf.size and every entry in shelf { entry < band.size }
  claim every entry: EntryId {
    result.has(entry) == (is_between(entry, shelf, start, end) and has_bits(band[entry], bits))
  }

  claim result.all_distinct(entry => entry)

  var entries = List<EntryId>.filled(end - start, 0), kept = 0
  for at in start..end {
    // Each entry is written, but the next overwrites it unless it was counted.
    invariant every entry: EntryId {
      entries[..kept].has(entry)
        == (is_between(entry, shelf, start, at) and has_bits(band[entry], bits))
    }

    entry = shelf.key_at(at)
    entries[kept] = entry
    kept += Int(band[entry] & bits == bits)
  }

  entries.truncate(kept)
  entries
}

pub spec fn is_between(entry: EntryId, shelf: Set<EntryId>, start: Int, end: Int) -> Bool {
  shelf.position(entry) is some(at) and start <= at < end
}

spec fn has_bits(whole: u64, part: u64) -> Bool { whole & part == part }

// The bits are just those for the values that the mask shows in this band.
spec fn are_bits_of(bits: u64, row: Row, mask: [Bool], band: Int) -> Bool {
  row.size == mask.size and every whole: u64 {
    has_bits(whole, bits) == every column in 0..mask.size {
      if mask[column] and band_of(column) == band { has_bits(whole, code(column, row[column])) }
    }
  }
}

pub spec fn is_sketch_of(sketch: [Word], row: Row, mask: [Bool]) -> Bool {
  every word in sketch {
    word.band < band_count(row.size) and are_bits_of(word.bits, row, mask, word.band)
  }
}

spec fn Sketches.bits(self, entry: EntryId, band: Int) -> u64? {
  (try @by_band.get(band)).get(entry)
}

// The entry's sketch is of the description that the mask makes of the row.
pub spec fn Sketches.sums_up(self, entry: EntryId, row: Row, mask: [Bool]) -> Bool {
  every band in 0..band_count(row.size) {
    @bits(entry, band) is some(bits) and are_bits_of(bits, row, mask, band)
  }
}

pub spec fn Sketches.keeps_others(self, before: Sketches, entry: EntryId) -> Bool {
  every other: EntryId {
    every band: Int {
      if other != entry and before.bits(other, band) is some(bits) { @bits(other, band) == bits }
    }
  }
}

pub spec fn Sketches.has_bands(self, entries: [EntryId], sketch: [Word]) -> Bool {
  every entry in entries {
    every word in sketch { @bits(entry, word.band) is not none }
  }
}

// The entry's row has all the bits of a description's sketch.
pub spec fn Sketches.row_gets_through(self, entry: EntryId, sketch: [Word]) -> Bool {
  every word in sketch {
    @bits(entry, word.band) is some(bits) and has_bits(bits, word.bits)
  }
}

// A row's sketch has all the bits of the entry's description.
pub spec fn Sketches.description_gets_through(self, entry: EntryId, sketch: [Word]) -> Bool {
  every word in sketch {
    @bits(entry, word.band) is some(bits) and has_bits(word.bits, bits)
  }
}

// A sketch never rules out a row that a description matches.
pub proof fn Sketches.lets_a_row_through(
  self,
  entry: EntryId,
  own: Row,
  sketch: [Word],
  row: Row,
  mask: Mask,
) {
  require @sums_up(entry, own, everything(own)), is_sketch_of(sketch, row, mask)
  require own.size == row.size, agrees(row, own, mask)
  claim @row_gets_through(entry, sketch)
}

// Nor does it rule out a description that's true of a row.
pub proof fn Sketches.lets_a_description_through(
  self,
  entry: EntryId,
  own: Row,
  mask: Mask,
  sketch: [Word],
  row: Row,
) {
  require @sums_up(entry, own, mask), is_sketch_of(sketch, row, everything(row))
  require own.size == row.size, agrees(own, row, mask)
  claim @description_gets_through(entry, sketch)
}
