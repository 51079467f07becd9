// Lemmas that carry the catalog's claims about rows and masks over to records and descriptions.

part of telltale

proof fn Collection.matching_is_agreeing(self, description: Description, row: Row, mask: Mask) {
  require @schema.states(description.details, row, mask)
  claim every id: Id {
    @matches(description, id) == (@row_of(id) is some(other) and agrees(row, other, mask))
  }
}

proof fn Collection.own_description_is_clean(self, description: Description) {
  claim every id: Id {
    if cleaning_is_stable() and @describe(id) == description {
      cleaned_description(description) == description
        and @schema.understands(description.details)
        and @singles_out(description, id)
    }
  }
}

proof fn Collection.twins_share_an_entry(self) {
  claim every a: Id {
    every b: Id {
      @are_alike(a, b) == (@has(a) and @records.entry_of.get(a) == @records.entry_of.get(b))
    }
  } by {
    if @row_of(a) is some(one) and @row_of(b) is some(other) {
      @schema.equal_values_are_equal_rows(one, other)
    }
  }
}

proof fn Collection.singling_out_follows_the_mask(self, id: Id, description: Description) {
  require @is_described_by(id, description)
  claim @singles_out(description, id)

  entry = @records.entry_of[id]
  @matching_is_agreeing(description, @catalog.rows.by_entry[entry], @catalog.masks[entry])
}

proof fn descriptions_follow_masks<Id: Key + Copy + Owned>(
  before: Collection<Id>,
  after: Collection<Id>,
) {
  require identical(before.schema, after.schema)
  claim every id: Id {
    if before.has(id) and before.row_of(id) == after.row_of(id) {
      (before.describe(id) == after.describe(id)) == (before.mask_of(id) == after.mask_of(id))
    }
  } by {
    if before.describe(id) is some(was)
        and after.describe(id) is some(now)
        and before.row_of(id) == after.row_of(id) {
      description_follows_mask(before, after, id, was, now)
    }
  }
}

proof fn description_follows_mask<Id: Key + Copy + Owned>(
  before: Collection<Id>,
  after: Collection<Id>,
  id: Id,
  was: Description,
  now: Description,
) {
  require identical(before.schema, after.schema), before.row_of(id) == after.row_of(id)
  require before.is_described_by(id, was), before.schema.are_in_order(was.details)
  require after.is_described_by(id, now), after.schema.are_in_order(now.details)
  claim (was == now) == (before.mask_of(id) == after.mask_of(id))

  row = before.row_of(id) else return
  a = before.mask_of(id) else return
  b = after.mask_of(id) else return
  if was == now {
    before.schema.details_decide_the_mask(was.details, row, a, b)
  }

  if a == b {
    before.schema.agreeing_rows_read_alike(was.details, now.details, row, row, a)
  }
}

proof fn updating_parts_twins<Id: Key + Copy + Owned>(
  before: Collection<Id>,
  after: Collection<Id>,
  id: Id,
) {
  require after.keeps_others(before, id), after.row_of(id) != before.row_of(id)
  claim every other: Id {
    not (before.are_twins(id, other) and after.are_twins(id, other))
  }

  before.twins_share_an_entry()
  after.twins_share_an_entry()
}

proof fn updating_keeps_what_works<Id: Key + Copy + Owned>(
  before: Collection<Id>,
  after: Collection<Id>,
  id: Id,
  twins: [Id],
) {
  require before.has(id),
    after.has(id),
    after.keeps_others(before, id),
    after.row_of(id) != before.row_of(id)

  spec entry = after.records.entry_of[id]
  spec row = after.catalog.rows.by_entry[entry]
  spec former = before.catalog.rows.by_entry[before.records.entry_of[id]]
  spec mask = before.catalog.masks[before.records.entry_of[id]]

  require every other: Id { twins.has(other) == after.are_twins(id, other) }
  require if twins.is_empty() {
    after.catalog.is_chosen(entry, if agrees(former, row, mask) { some(mask) } else { none })
  }

  claim if before.describe(id) is some(was) and after.describe(id) is some(now) {
    (now == was or not after.singles_out(was, id))
      and (now == was
        or not twins.is_empty()
        or (after.is_brief(now, id) and after.is_best(now, id)))
  }

  if before.describe(id) is some(was) and after.describe(id) is some(now) {
    if after.singles_out(was, id) {
      after.working_follows_the_mask(id, was, former, mask)

      // The old description would have matched a new twin all along, so there's none.
      after.twins_share_an_entry()
      prove if not twins.is_empty() { twins[0] != id and before.row_of(twins[0]) == row }
    }

    if agrees(former, row, mask) and after.mask_of(id) == mask {
      after.schema.agreeing_rows_read_alike(was.details, now.details, former, row, mask)
    } else if twins.is_empty() {
      after.best_follows_the_mask(id, now)
    }
  }
}

// If a description that was made of another row singles this one out, so does its mask.
proof fn Collection.working_follows_the_mask(
  self,
  id: Id,
  description: Description,
  former: Row,
  mask: Mask,
) {
  require @has(id), @schema.states(description.details, former, mask), @singles_out(description, id)

  spec entry = @records.entry_of[id]
  claim agrees(former, @catalog.rows.by_entry[entry], mask)
    and @catalog.rows.singles_out(entry, mask)

  @matching_is_agreeing(description, former, mask)
  @twins_share_an_entry()
  prove every rival, rival_row in @catalog.rows.by_entry {
    rival == entry or not agrees(former, rival_row, mask)
  } by {
    prove @row_of(@records.members[rival][0]) == rival_row
  }
}

proof fn revisions_recall_descriptions<Id: Key + Copy + Owned>(
  before: Collection<Id>,
  after: Collection<Id>,
  revisions: [Revision],
) {
  require identical(before.schema, after.schema)
  require lists_the_changes(revisions, before.catalog.masks, after.catalog.masks)
  require every entry, row in before.catalog.rows.by_entry {
    after.catalog.rows.by_entry.get(entry) == row
  }

  claim every id, entry in before.records.entry_of {
    every revision in revisions {
      if revision.entry == entry { before.describe(id) == after.former_description(revision) }
    }
  }
}

proof fn others_gain_one_detail<Id: Key + Copy + Owned>(
  before: Collection<Id>,
  after: Collection<Id>,
  id: Id,
) {
  require after.keeps_others(before, id)
  require every other: Id {
    if other != id and before.mask_of(other) is some(was) {
      after.mask_of(other) == was or after.has_extended(other, was, id)
    }
  }

  claim every other: Id {
    if other != id and before.describe(other) is some(was) and after.describe(other) is some(now) {
      after.mask_of(other) == before.mask_of(other)
        or (after.matches(was, id)
          and not after.are_alike(id, other)
          and after.gains_one_detail(was, now, other, id))
    }
  } by {
    if other != id
        and before.describe(other) is some(was)
        and after.describe(other) is some(now)
        and before.mask_of(other) is some(mask)
        and after.mask_of(other) != mask {
      after.one_column_is_one_detail(was, now, mask, other, id)
    }
  }
}

proof fn Collection.one_column_is_one_detail(
  self,
  before: Description,
  after: Description,
  was: Mask,
  id: Id,
  rival: Id,
) {
  require @is_described_by(id, after), @has_extended(id, was, rival), @mask_of(id) != was
  require @row_of(id) is some(own) and @schema.states(before.details, own, was)
  claim @matches(before, rival) and not @are_alike(rival, id)
  claim @gains_one_detail(before, after, id, rival)

  row = @row_of(id) else return
  other = @row_of(rival) else return
  mask = @mask_of(id) else return
  prove every column in 0..was.size {
    if is_first_difference(row, other, column) and mask == was.with_item_at(column, true) {
      @gains_one_detail(before, after, id, rival)
    }
  } by {
    added = Detail { attribute: @schema.name_of(column), value: row[column] }
    prove after.details.has(added) and not was[column]
    prove every detail in after.details { before.details.has(detail) == (detail != added) }
  }
}

proof fn tidying_only_drops<Id: Key + Copy + Owned>(before: Collection<Id>, after: Collection<Id>) {
  require identical(before.schema, after.schema), identical(before.records, after.records)
  require identical(before.catalog.rows, after.catalog.rows)
  require every entry, was in before.catalog.masks { after.catalog.is_tidied(entry, was) }
  require every entry, mask in after.catalog.masks {
    after.catalog.rows.needs_all(entry, mask, after.catalog.required)
  }

  claim every id: Id {
    if after.describe(id) is some(description) { after.is_brief(description, id) }
  } by {
    if after.describe(id) is some(description) { after.brevity_follows_the_mask(id, description) }
  }

  claim every id: Id {
    if before.describe(id) is some(was) and after.describe(id) is some(now) {
      says_no_more(now, was)
        and (after.mask_of(id) == before.mask_of(id) or not before.is_brief(was, id))
    }
  } by {
    if before.describe(id) is some(was) { before.brevity_follows_the_mask(id, was) }
  }
}

proof fn Collection.brevity_follows_the_mask(self, id: Id, description: Description) {
  require @is_described_by(id, description)

  spec entry = @records.entry_of[id]
  spec mask = @catalog.masks[entry]
  claim @is_brief(description, id) == @catalog.rows.needs_all(entry, mask, @catalog.required)

  if @catalog.rows.needs_all(entry, mask, @catalog.required) {
    prove every detail in description.details {
      @is_required(detail.attribute) or @is_needed(description, detail, id)
    } by {
      if not @is_required(detail.attribute) { @needs_detail(id, description, detail) }
    }
  }

  if @is_brief(description, id) {
    prove every column in @schema.required_count..mask.size {
      if mask[column] {
        not @catalog.rows.singles_out(entry, mask.with_item_at(column, false))
      }
    } by {
      @needs_column(id, description, column)
    }
  }
}

proof fn Collection.needs_column(self, id: Id, description: Description, column: Int) {
  require @is_described_by(id, description), @is_brief(description, id)

  spec entry = @records.entry_of[id]
  spec mask = @catalog.masks[entry]

  require @schema.required_count <= column < mask.size, mask[column]

  claim not @catalog.rows.singles_out(entry, mask.with_item_at(column, false))

  row = @catalog.rows.by_entry[entry]
  shorter = mask.with_item_at(column, false)
  detail = Detail { attribute: @schema.name_of(column), value: row[column] }
  prove @is_needed(description, detail, id)
  prove every other: Id {
    if @row_of(other) is some(other_row) and @is_confused_without(description, detail, id, other) {
      agrees(row, other_row, shorter)
    }
  }
}

proof fn Collection.needs_detail(self, id: Id, description: Description, detail: Detail) {
  require @is_described_by(id, description),
    description.details.has(detail),
    not @is_required(detail.attribute)
  require @catalog.rows.needs_all(
    @records.entry_of[id],
    @catalog.masks[@records.entry_of[id]],
    @catalog.required,
  )
  claim @is_needed(description, detail, id)

  entry = @records.entry_of[id]
  row = @catalog.rows.by_entry[entry]
  mask = @catalog.masks[entry]
  column = @schema.column_of(detail.attribute) else return
  shorter = mask.with_item_at(column, false)
  prove not @catalog.rows.singles_out(entry, shorter)
  @twins_share_an_entry()
  prove every rival, rival_row in @catalog.rows.by_entry {
    if rival != entry and agrees(row, rival_row, shorter) { @is_needed(description, detail, id) }
  } by {
    other = @records.members[rival][0]
    prove @row_of(other) == rival_row and not @are_alike(id, other)
    prove every each in description.details {
      each == detail or @value(other, each.attribute) == each.value
    }
  }
}

proof fn Collection.best_follows_the_mask(self, id: Id, description: Description) {
  require @is_described_by(id, description)

  spec entry = @records.entry_of[id]
  spec mask = @catalog.masks[entry]

  require @catalog.rows.is_best(entry, mask, @catalog.required)

  claim @is_best(description, id) and @is_brief(description, id)

  prove every detail in description.details {
    @is_required(detail.attribute) or @is_essential(description, detail, id)
  } by {
    if not @is_required(detail.attribute) and @schema.column_of(detail.attribute) is some(column) {
      @essential_follows_the_mask(id, description, detail, column)
    }
  }
}

proof fn Collection.essential_follows_the_mask(
  self,
  id: Id,
  description: Description,
  detail: Detail,
  column: Int,
) {
  require @is_described_by(id, description),
    description.details.has(detail),
    @schema.column_of(detail.attribute) == column

  spec entry = @records.entry_of[id]
  spec mask = @catalog.masks[entry]

  require @catalog.rows.is_essential(entry, mask, column)

  claim @is_essential(description, detail, id)

  row = @catalog.rows.by_entry[entry]
  @twins_share_an_entry()
  prove every rival, rival_row in @catalog.rows.by_entry {
    if rival != entry and is_rival(row, rival_row, mask, column) {
      @is_confused_without(description, detail, id, @records.members[rival][0])
        and @agree_before(detail.attribute, id, @records.members[rival][0])
    }
  } by {
    prove @row_of(@records.members[rival][0]) == rival_row
  }
}

proof fn no_repeats_are_distinct<Id: Exact>(ids: [Id]) {
  require has_no_repeats(ids)
  claim ids.all_distinct(id => id)

  prove every j in 0..ids.size {
    every i in 0..j { ids[i] != ids[j] }
  }
}

spec fn Collection.is_revised(self, id: Id, revisions: [Revision]) -> Bool {
  @records.entry_of.get(id) is some(entry) and revisions.any(revision => revision.entry == entry)
}

spec fn Collection.has_extended(self, id: Id, before: Mask, rival: Id) -> Bool {
  @row_of(id) is some(row)
    and @row_of(rival) is some(other)
    and @mask_of(id) is some(mask)
    and agrees(row, other, before)
    and is_extended(before, mask, row, other)
}
