// Lemmas that carry the catalog's claims about rows and masks over to records and descriptions.

part of telltale

proof fn Collection.matching_is_agreeing(self, description: Description, row: Row, mask: Mask) {
  require @schema.states(description.details, row, mask)
  claim every id: Id {
    @matches(description, id) == (@row_of(id) is some(other) and agrees(row, other, mask))
  } by {
    if @row_of(id) is some(other) {
      @schema.fitting_is_agreeing(description.details, row, mask, other)
    }
  }
}

proof fn Collection.twins_share_an_entry(self) {
  claim every a: Id {
    every b: Id {
      @are_alike(a, b) == (@has(a) and @records.entry_of.get(a) == @records.entry_of.get(b))
    }
  } by {
    if @row_of(a) is some(one) and @row_of(b) is some(other) {
      @schema.equal_values_are_equal_rows(one, other)
    }
  }
}

proof fn Collection.singles_out(self, id: Id, description: Description) {
  require @is_described_by(id, description)
  claim every other: Id { @matches(description, other) == @are_alike(id, other) }

  entry = @records.entry_of[id]
  @matching_is_agreeing(description, @catalog.rows.by_id[entry], @catalog.wordings[entry].mask)
  @twins_share_an_entry()
}

spec fn Collection.is_described_by(self, id: Id, description: Description) -> Bool {
  @row_of(id) is some(row)
    and @mask_of(id) is some(mask)
    and @schema.states(description.details, row, mask)
}

spec fn Collection.mask_of(self, id: Id) -> Mask? {
  @catalog.wordings.get(try @records.entry_of.get(id))?.mask
}
