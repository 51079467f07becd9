// A set of distinct rows, each with a mask that tells it from all the others. Twins have one row
// between them, so nothing here has to make an exception for them.

import ./row { Mask, Row, agree, first_difference }

// Names an entry. A key is never used twice.
pub type Key = Int

pub data Entry { row: Row, mask: Mask }

// An entry whose mask has changed, and the mask that it had.
pub data Revision { key: Key, before: Mask }

pub data Placement { key: Key, revisions: List<Revision> }

pub type Catalog {
  width: Size,
  required_count: Size,
  pub readonly entries: Map<Key, Entry> = Map(),
  next_key: Key = 0,
}

pub fn Catalog.new(width: Size, required_count: Size) -> Catalog {
  Catalog { width, required_count }
}

// Finds the row's entry, or else adds one, and extends each description that's also true of it.
pub fn Catalog.place(edit self, take row: Row) -> Placement {
  clashes = @describing(row)
  if clashes.first_where(key => @entries[key].row == row) is some(key) {
    return Placement { key, revisions: [] }
  }

  var revisions = List<Revision>()
  for key in clashes { revisions.push(@tell_apart(key, row)) }

  key = @next_key
  @next_key += 1
  mask = @shortened(key, row, List.filled(@width, true))
  @entries[key] = Entry { row, mask }
  Placement { key, revisions }
}

// One more column is always enough, since the newcomer is the only other row that matches.
fn Catalog.tell_apart(edit self, key: Key, newcomer: Row) -> Revision {
  var mask = copy @entries[key].mask
  column = first_difference(@entries[key].row, newcomer) else panic("an equal row isn't added")
  mask[column] = true
  @revise(key, mask)
}

fn Catalog.revise(edit self, key: Key, take mask: Mask) -> Revision {
  Revision { key, before: replace(edit @entries[key].mask, mask) }
}

// Drops each optional column that isn't needed, starting with the least preferred. One pass is
// enough, since dropping a column never makes another one less needed.
fn Catalog.shortened(self, key: Key, row: Row, take mask: Mask) -> Mask {
  for column in reverse @required_count..@width {
    if not mask[column] { continue }
    mask[column] = false
    if @is_ambiguous(key, row, mask) { mask[column] = true }
  }

  mask
}

// Whether the description that the mask makes of the row matches an entry other than this key's.
fn Catalog.is_ambiguous(self, key: Key, row: Row, mask: Mask) -> Bool {
  @entries.any((other, entry) => other != key and agree(row, entry.row, mask))
}

// The entries whose descriptions are true of the row.
fn Catalog.describing(self, row: Row) -> List<Key> {
  @entries.filter_map((key, entry) => if agree(entry.row, row, entry.mask) { key } else { none })
}
