// Builds a whole catalog, for a restore, a reload or a retirement.

part of catalog

// Gives each of the rows the mask that's chosen for it. Each is filed as soon as it's chosen, while
// its row and shelves are in the cache. A second pass made a large restore about a sixth slower.
inline fn Catalog.of<E>(
  take required: Mask,
  take rows: RowSet,
  choose: fn(RowSet, EntryId) -> Mask fails E,
) -> Catalog fails E {
  var draft = Draft { required, rows }
  draft.masks.reserve(draft.rows.by_entry.size)
  while draft.next() is some(entry) { draft.add(entry, choose(draft.rows, entry)) }
  draft.finish()
}

// A catalog in which only the first rows have masks. These claims can't be invariants of the loop
// above, since it would then have to be proved for any `choose`.
type Draft {
  required: Mask,
  rows: RowSet,
  masks: Map<EntryId, Mask> = Map(),
  descriptions: DescriptionIndex = DescriptionIndex.new(),
}
  claim every entry: EntryId {
    @masks.has(entry) == (@rows.by_entry.position(entry) is some(at) and at < @masks.size)
  }
  claim every entry, mask in @masks {
    is_part_of(@required, mask) and @rows.singles_out(entry, mask)
  }
  claim @descriptions.is_index_of(@rows, @masks)

// The first entry that has no mask yet.
fn Draft.next(self) -> EntryId? {
  if @masks.size < @rows.by_entry.size { @rows.by_entry.key_at(@masks.size) } else { none }
}

fn Draft.add(edit self, entry: EntryId, take mask: Mask) {
  proved require @next() == entry and @rows.has_width(@required.size)
  proved require is_part_of(@required, mask) and @rows.singles_out(entry, mask)

  @descriptions.add(@rows, entry, mask)
  @masks[entry] = mask
}

fn Draft.finish(take self) -> Catalog {
  proved require @next() is none and @rows.has_width(@required.size)

  Catalog {
    width: @required.size,
    required: @required,
    rows: @rows,
    masks: @masks,
    descriptions: @descriptions,
  }
}
