// Lemmas that carry the catalog's claims about rows and masks over to records and descriptions.

part of telltale

proof fn Collection.matching_is_agreeing(self, description: Description, row: Row, mask: Mask) {
  require @schema.states(description.details, row, mask)
  claim every id: Id {
    @matches(description, id) == (@row_of(id) is some(other) and agrees(row, other, mask))
  }
}

proof fn Collection.twins_share_an_entry(self) {
  claim every a: Id {
    every b: Id {
      @are_alike(a, b) == (@has(a) and @records.entry_of.get(a) == @records.entry_of.get(b))
    }
  } by {
    if @row_of(a) is some(one) and @row_of(b) is some(other) {
      @schema.equal_values_are_equal_rows(one, other)
    }
  }
}

proof fn Collection.singles_out(self, id: Id, description: Description) {
  require @is_described_by(id, description)
  claim every other: Id { @matches(description, other) == @are_alike(id, other) }

  entry = @records.entry_of[id]
  @matching_is_agreeing(description, @catalog.rows.by_id[entry], @catalog.wordings[entry].mask)
}

proof fn descriptions_follow_masks<Id: Key + Copy + Owned>(
  before: Collection<Id>,
  after: Collection<Id>,
) {
  require identical(before.schema, after.schema)
  claim every id: Id {
    if before.has(id) and before.row_of(id) == after.row_of(id) {
      (before.describe(id) == after.describe(id)) == (before.mask_of(id) == after.mask_of(id))
    }
  } by {
    if before.row_of(id) is some(row)
        and before.mask_of(id) is some(a)
        and after.mask_of(id) is some(b)
        and before.describe(id) is some(description)
        and after.describe(id) == description
        and after.row_of(id) == row {
      before.schema.details_decide_the_mask(description.details, row, a, b)
    }
  }
}

proof fn Collection.needs_every_detail(self) {
  require every entry, wording in @catalog.wordings {
    @catalog.rows.needs_all(entry, wording.mask, @catalog.required_count)
  }

  claim every id: Id {
    if @describe(id) is some(description) {
      every detail in description.details {
        @is_required(detail.attribute) or @is_ambiguous_without(description, detail, id)
      }
    }
  } by {
    if @describe(id) is some(description) {
      prove every detail in description.details {
        @is_required(detail.attribute) or @is_ambiguous_without(description, detail, id)
      } by {
        if not @is_required(detail.attribute) { @needs_detail(id, description, detail) }
      }
    }
  }
}

proof fn Collection.needs_detail(self, id: Id, description: Description, detail: Detail) {
  require @is_described_by(id, description),
    description.details.has(detail),
    not @is_required(detail.attribute)
  require @catalog.rows.needs_all(
    @records.entry_of[id],
    @catalog.wordings[@records.entry_of[id]].mask,
    @catalog.required_count,
  )
  claim @is_ambiguous_without(description, detail, id)

  entry = @records.entry_of[id]
  row = @catalog.rows.by_id[entry]
  mask = @catalog.wordings[entry].mask
  column = @schema.column_of(detail.attribute) else return
  shorter = mask.with_item_at(column, false)
  prove not @catalog.rows.singles_out(entry, shorter)
  @twins_share_an_entry()
  prove every rival, rival_row in @catalog.rows.by_id {
    if rival != entry and agrees(row, rival_row, shorter) {
      @is_ambiguous_without(description, detail, id)
    }
  } by {
    other = @records.members[rival][0]
    prove @row_of(other) == rival_row and not @are_alike(id, other)
    prove every each in description.details {
      each == detail or @value(other, each.attribute) == each.value
    }
  }
}

proof fn no_repeats_are_distinct<Id: Exact>(ids: [Id]) {
  require has_no_repeats(ids)
  claim ids.all_distinct(id => id)

  prove every j in 0..ids.size {
    every i in 0..j { ids[i] != ids[j] }
  } by {
    if ids[i] == ids[j] { count_of_repeated(ids, i, j) }
  }
}

spec fn Collection.is_revised(self, id: Id, revisions: [Revision]) -> Bool {
  @records.entry_of.get(id) is some(entry) and revisions.any(revision => revision.id == entry)
}

spec fn Collection.is_described_by(self, id: Id, description: Description) -> Bool {
  @row_of(id) is some(row)
    and @mask_of(id) is some(mask)
    and @schema.states(description.details, row, mask)
}

spec fn Collection.mask_of(self, id: Id) -> Mask? {
  @catalog.wordings.get(try @records.entry_of.get(id))?.mask
}
