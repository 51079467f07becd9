// How a restore checks each row's saved mask.

part of catalog

// The entry's description would match another row.
pub data Ambiguous { entry: EntryId }

// Gives each of the rows its mask, unless one of those doesn't single its row out.
pub fn Catalog.restored(
  take required: Mask,
  take rows: RowSet,
  masks: Map<EntryId, Mask>,
) -> Catalog fails Ambiguous {
  proved require rows.has_width(required.size)
  proved require every entry: EntryId { masks.has(entry) == rows.by_entry.has(entry) }
  proved require every _, mask in masks { is_part_of(required, mask) }
  claim succeeds == every entry, mask in masks { (old rows).singles_out(entry, mask) }
  claim if succeeds {
    result.required == old required and identical(result.rows, old rows)
  }

  claim if succeeds {
    every entry: EntryId { result.masks.get(entry) == masks.get(entry) }
  }

  claim if fails Ambiguous(error) { (old rows).by_entry.has(error.entry) }

  catalog = Catalog.of(required, rows, (all, entry) => {
    mask = masks[entry]
    if all.is_ambiguous(entry, mask) { fail Ambiguous { entry } }
    mask
  })

  prove every entry, mask in catalog.masks { masks.get(entry) == mask }
  prove every entry, mask in masks { catalog.masks.get(entry) == mask }
  catalog
}
