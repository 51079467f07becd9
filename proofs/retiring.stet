// Lemmas that carry a retirement over from columns and masks to attributes and descriptions.

part of telltale

proof fn Collection.origins_follow_the_retirement(
  self,
  column: Int,
  rows: row_set.RowSet,
  records: Membership<Id>,
  origins: Origins,
) {
  require @schema.required_count <= column < @catalog.width, records.has_origins(origins, @records)
  require is_retired_roster(rows, records, @catalog.rows, @records, column)
  require every id: Id { records.entry_of.has(id) == @has(id) }
  claim @catalog.retires_to(column, rows, origins)
  claim every _, row in rows.by_entry { is_clean(row) }

  prove every entry, row in rows.by_entry {
    @records.entry_of.get(records.members[entry][0]) is some(origin)
      and is_origin(origins, entry, origin)
      and is_column_retired(@catalog.rows.by_entry[origin], row, column)
  }

  prove every origin, former in @catalog.rows.by_entry {
    records.entry_of.get(@records.members[origin][0]) is some(entry)
      and is_origin(origins, entry, origin)
      and is_column_retired(former, rows.by_entry[entry], column)
  }
}

proof fn retiring_keeps_the_rest<Id: Key + Copy + Owned>(
  before: Collection<Id>,
  after: Collection<Id>,
  column: Int,
  attribute: Str,
) {
  require after.has_retired_column(before, column), before.schema.column_of(attribute) == column
  claim after.has_lost_just(before, attribute)
  claim every id: Id {
    if before.has_twin(id) { after.has_twin(id) }
  }

  after.schema.columns_move_down(before.schema, column)
}

proof fn retiring_follows_the_masks<Id: Key + Copy + Owned>(
  before: Collection<Id>,
  after: Collection<Id>,
  origins: Origins,
  column: Int,
  attribute: Str,
) {
  require after.is_retired_from(before, origins, column)
  require before.schema.column_of(attribute) == column
  claim every id: Id {
    if before.describe(id) is some(was) and after.describe(id) is some(now) {
      (now == was or mentions(was, attribute)) and after.keeps_all_but(before, now, id, attribute)
    }
  } by {
    if before.describe(id) is some(was) and after.describe(id) is some(now) {
      other_details_stay(before, after, origins, column, attribute, id, was, now)
    }
  }

  claim every id: Id {
    if after.describe(id) is some(now) { after.is_handed_down_or_essential(before, now, id) }
  } by {
    if after.describe(id) is some(now) {
      gains_are_handed_down_or_essential(before, after, origins, column, id, now)
    }
  }

  claim every id: Id {
    if before.describe(id) is some(was) and after.describe(id) is some(now) {
      not gains_a_no(was, now) or after.says_no_as_last_resort(now, id)
    }
  } by {
    if before.describe(id) is some(was) and after.describe(id) is some(now) {
      gains_are_handed_down_or_essential(before, after, origins, column, id, now)
      prove every detail in now.details {
        if after.is_required(detail.attribute) { was.details.has(detail) }
      } by {
        if after.schema.column_of(detail.attribute) is some(at) {
          prove at < column and before.schema.name_of(at) == detail.attribute
          prove before.catalog.rows.by_entry[before.records.entry_of[id]][at] == detail.value
          before.showing_follows_the_mask(id, at, detail)
        }
      }

      gained_no_is_the_last_resort(before, after, id, was, now)
    }
  }
}

// A `no …` that's handed down isn't a gain, so one that's gained is essential.
proof fn gained_no_is_the_last_resort<Id: Key + Copy + Owned>(
  before: Collection<Id>,
  after: Collection<Id>,
  id: Id,
  was: Description,
  now: Description,
) {
  require before.describe(id) == was, after.is_described_by(id, now)
  require after.is_handed_down_or_essential(before, now, id)
  require every detail in now.details {
    if after.is_required(detail.attribute) { was.details.has(detail) }
  }

  claim not gains_a_no(was, now) or after.says_no_as_last_resort(now, id)

  prove after.are_alike(id, id)
  prove every detail in now.details {
    detail.value is not none or was.details.has(detail) or after.is_essential(now, detail, id)
  }

  prove every detail in now.details {
    if detail.value is none and not was.details.has(detail) {
      after.says_no_as_last_resort(now, id)
    }
  }
}

proof fn other_details_stay<Id: Key + Copy + Owned>(
  before: Collection<Id>,
  after: Collection<Id>,
  origins: Origins,
  column: Int,
  attribute: Str,
  id: Id,
  was: Description,
  now: Description,
) {
  require after.is_retired_from(before, origins, column)
  require before.schema.column_of(attribute) == column
  require before.is_described_by(id, was), before.schema.are_in_order(was.details)
  require after.is_described_by(id, now), after.schema.are_in_order(now.details)
  claim after.keeps_all_but(before, now, id, attribute)
  claim now == was or mentions(was, attribute)

  origin = before.records.entry_of[id]
  entry = after.records.entry_of[id]
  mask = after.catalog.masks[entry]
  after.schema.columns_move_down(before.schema, column)
  prove is_origin(origins, entry, origin)
    and before.catalog.is_retired_mask(column, after.catalog.rows, origins, entry, mask)
  prove every detail in was.details {
    detail.attribute == attribute
      or now.details.has(detail)
      or not after.is_handed_down(before, detail, id)
  } by {
    if after.schema.column_of(detail.attribute) is some(at) {
      prove after.catalog.rows.by_entry[entry][at] == detail.value
      handing_down_follows_the_masks(before, after, origins, column, id, at, detail)
    }
  }

  prove every detail in was.details { before.shows(id, detail) and after.are_alike(id, id) }
  if not mentions(was, attribute) {
    row = after.catalog.rows.by_entry[entry]
    prove is_column_retired(before.catalog.masks[origin], mask, column)
    prove after.schema.states(was.details, row, mask)
    prove after.schema.are_in_order(was.details)
    after.schema.agreeing_rows_read_alike(was.details, now.details, row, row, mask)
  }
}

proof fn gains_are_handed_down_or_essential<Id: Key + Copy + Owned>(
  before: Collection<Id>,
  after: Collection<Id>,
  origins: Origins,
  column: Int,
  id: Id,
  now: Description,
) {
  require after.is_retired_from(before, origins, column), after.is_described_by(id, now)
  claim after.is_handed_down_or_essential(before, now, id)

  entry = after.records.entry_of[id]
  mask = after.catalog.masks[entry]
  prove before.catalog.is_retired_mask(column, after.catalog.rows, origins, entry, mask)
  prove every detail in now.details {
    after.is_essential(now, detail, id) or after.is_handed_down(before, detail, id)
  } by {
    if after.schema.column_of(detail.attribute) is some(at) {
      if after.catalog.rows.is_essential(entry, mask, at) {
        after.essential_follows_the_mask(id, now, detail, at)
      } else {
        handing_down_follows_the_masks(before, after, origins, column, id, at, detail)
      }
    }
  }
}

proof fn handing_down_follows_the_masks<Id: Key + Copy + Owned>(
  before: Collection<Id>,
  after: Collection<Id>,
  origins: Origins,
  column: Int,
  id: Id,
  at: Int,
  detail: Detail,
) {
  require after.has_retired_column(before, column), after.has(id)
  require after.records.has_origins(origins, before.records)
  require after.schema.column_of(detail.attribute) == at
  require after.value(id, detail.attribute) == detail.value

  spec entry = after.records.entry_of[id]
  claim after.is_handed_down(before, detail, id)
    == before.catalog.is_handed_down(column, after.catalog.rows, origins, entry, at)

  former = former_column(at, column)
  after.twins_share_an_entry()
  prove before.schema.name_of(former) == detail.attribute
  prove every other: Id {
    if after.are_alike(id, other) {
      before.records.entry_of.get(other) is some(origin)
        and is_origin(origins, entry, origin)
        and before.catalog.masks.get(origin) is some(was)
        and before.shows(other, detail) == was[former]
    }
  } by {
    prove before.catalog.rows.by_entry[before.records.entry_of[other]][former] == detail.value
    before.showing_follows_the_mask(other, former, detail)
  }

  prove every origin, was in before.catalog.masks {
    if is_origin(origins, entry, origin) {
      any other: Id {
        after.are_alike(id, other) and before.shows(other, detail) == was[former]
      }
    }
  } by {
    prove any other: Id {
      before.records.entry_of.get(other) == origin and after.are_alike(id, other)
    }
  }
}

proof fn Collection.showing_follows_the_mask(self, id: Id, column: Int, detail: Detail) {
  require @has(id), 0 <= column < @catalog.width, @schema.name_of(column) == detail.attribute

  spec entry = @records.entry_of[id]

  require @catalog.rows.by_entry[entry][column] == detail.value

  claim @shows(id, detail) == @catalog.masks[entry][column]
}

proof fn Collection.saves_only_name_what_it_knows(self, attribute: Str) {
  require not @schema.knows(attribute)
  claim every form: Saved<Id> {
    if @schema.is_listed_as(form.required, form.preferred) and @is_saved_as(form.records) {
      not is_named_in(form, attribute)
    }
  }
}

// It has the same records, and neither they nor its schema have the column.
spec fn Collection.has_retired_column(self, before: Collection<Id>, column: Int) -> Bool {
  @schema.has_retired_column(before.schema, column)
    and (every id: Id { @has(id) == before.has(id) })
    and is_retired_roster(@catalog.rows, @records, before.catalog.rows, before.records, column)
}

// Each entry's origins are also the ones that its records had, and its mask was made from theirs.
spec fn Collection.is_retired_from(
  self,
  before: Collection<Id>,
  origins: Origins,
  column: Int,
) -> Bool {
  @has_retired_column(before, column)
    and @records.has_origins(origins, before.records)
    and every entry, mask in @catalog.masks {
      before.catalog.is_retired_mask(column, @catalog.rows, origins, entry, mask)
    }
}
