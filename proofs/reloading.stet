// Lemmas that carry a reload's three rules over from masks to descriptions.

part of telltale

proof fn reloading_follows_the_rules<Id: Key + Copy + Owned>(
  before: Collection<Id>,
  after: Collection<Id>,
  origins: Origins,
) {
  require after.is_reloaded_from(before, origins)
  claim every id: Id { after.extends_if_unchanged(before, id) } by {
    if before.describe(id) is some(was)
        and after.describe(id) is some(now)
        and after.is_unchanged(before, id) {
      first_rule_holds(before, after, origins, id, was, now)
    }
  }

  claim every id: Id { after.keeps_what_works(before, id) } by {
    if after.still_works(before, id) { second_rule_holds(before, after, origins, id) }
  }

  claim every id: Id { after.is_otherwise_best(before, id) } by {
    if after.describe(id) is some(now) { third_rule_holds(before, after, origins, id, now) }
  }
}

proof fn first_rule_holds<Id: Key + Copy + Owned>(
  before: Collection<Id>,
  after: Collection<Id>,
  origins: Origins,
  id: Id,
  was: Description,
  now: Description,
) {
  require after.is_reloaded_from(before, origins), after.is_unchanged(before, id)
  require before.is_described_by(id, was), before.schema.are_in_order(was.details)
  require after.is_described_by(id, now), after.schema.are_in_order(now.details)
  claim now == was or not after.singles_out(was, id)
  claim says_no_more(was, now)
  claim every detail in now.details {
    was.details.has(detail) or after.is_essential(now, detail, id)
  }

  origin = before.records.entry_of[id]
  entry = after.records.entry_of[id]
  kept = before.catalog.masks[origin]
  mask = after.catalog.masks[entry]
  prove is_origin(origins, entry, origin)
    and before.catalog.is_carried_over(after.catalog.rows, origins, entry, mask)
  prove is_part_of(kept, mask) and after.catalog.rows.is_best(entry, mask, kept)
  if after.singles_out(was, id) {
    after.working_follows_the_mask(id, was, before.catalog.rows.by_entry[origin], kept)
    prove mask == kept
    description_follows_mask(before, after, id, was, now)
  }

  prove every detail in now.details {
    was.details.has(detail) or after.is_essential(now, detail, id)
  } by {
    if after.schema.column_of(detail.attribute) is some(column) and not kept[column] {
      after.essential_follows_the_mask(id, now, detail, column)
    }
  }
}

proof fn second_rule_holds<Id: Key + Copy + Owned>(
  before: Collection<Id>,
  after: Collection<Id>,
  origins: Origins,
  id: Id,
) {
  require after.is_reloaded_from(before, origins), after.still_works(before, id)
  claim after.keeps_what_works(before, id)

  origin = before.records.entry_of[id]
  entry = after.records.entry_of[id]
  row = after.catalog.rows.by_entry[entry]
  mask = after.catalog.masks[entry]
  was = before.describe(id) else return
  now = after.describe(id) else return
  after.twins_share_an_entry()
  after.working_follows_the_mask(
    id,
    was,
    before.catalog.rows.by_entry[origin],
    before.catalog.masks[origin],
  )
  prove is_origin(origins, entry, origin)
    and before.catalog.still_works(origin, after.catalog.rows, entry)
  prove before.catalog.is_carried_over(after.catalog.rows, origins, entry, mask)
  if after.is_unchanged(before, id) { first_rule_holds(before, after, origins, id, was, now) }
  prove any other: Id {
    after.records.entry_of.get(other) == entry
      and before.row_of(other) is some(own)
      and (own == row or (before.mask_of(other) == mask and agrees(own, row, mask)))
  }

  prove every other: Id {
    if before.row_of(other) is some(own)
        and before.mask_of(other) == mask
        and agrees(own, row, mask) {
      before.describe(other) == now
    }
  } by {
    if before.row_of(other) is some(own)
        and before.mask_of(other) == mask
        and agrees(own, row, mask)
        and before.describe(other) is some(theirs) {
      former = before.catalog.rows.by_entry[before.records.entry_of[other]]
      after.schema.agreeing_rows_read_alike(theirs.details, now.details, former, row, mask)
    }
  }
}

proof fn third_rule_holds<Id: Key + Copy + Owned>(
  before: Collection<Id>,
  after: Collection<Id>,
  origins: Origins,
  id: Id,
  now: Description,
) {
  require after.is_reloaded_from(before, origins), after.is_described_by(id, now)
  claim (any other: Id {
    after.are_alike(id, other)
      and (after.is_unchanged(before, other) or after.still_works(before, other))
  }) or after.is_well_chosen(now, id)

  entry = after.records.entry_of[id]
  row = after.catalog.rows.by_entry[entry]
  mask = after.catalog.masks[entry]
  after.twins_share_an_entry()
  prove before.catalog.is_carried_over(after.catalog.rows, origins, entry, mask)
  if after.catalog.rows.is_best(entry, mask, after.catalog.required) {
    after.best_follows_the_mask(id, now)
    prove after.says_no_as_last_resort(now, id)
    return
  }

  prove any other: Id {
    after.records.entry_of.get(other) == entry
      and before.records.entry_of.get(other) is some(origin)
      and (before.row_of(other) == row
        or before.catalog.still_works(origin, after.catalog.rows, entry))
  }

  prove every other, origin in before.records.entry_of {
    if after.records.entry_of.get(other) == entry
        and before.catalog.still_works(origin, after.catalog.rows, entry) {
      after.still_works(before, other)
    }
  } by {
    if before.describe(other) is some(was) {
      after.matching_is_agreeing(
        was,
        before.catalog.rows.by_entry[origin],
        before.catalog.masks[origin],
      )
    }
  }
}

// Each entry's origins are the ones that its records had, and its mask was carried over from them.
spec fn Collection.is_reloaded_from(self, before: Collection<Id>, origins: Origins) -> Bool {
  identical(@schema, before.schema)
    and @catalog.required == before.catalog.required
    and @records.has_origins(origins, before.records)
    and every entry, mask in @catalog.masks {
      before.catalog.is_carried_over(@catalog.rows, origins, entry, mask)
    }
}
