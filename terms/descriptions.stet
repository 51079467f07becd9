// The terms that the claims use for what a description says, and for whether it says too much.

part of telltale

pub spec fn Collection.matches(self, description: Description, id: Id) -> Bool {
  @has(id) and every detail in description.details { @value(id, detail.attribute) == detail.value }
}

// The description matches the record and its twins, and nothing else.
pub spec fn Collection.singles_out(self, description: Description, id: Id) -> Bool {
  every other: Id { @matches(description, other) == @are_alike(id, other) }
}

pub spec fn Collection.shows(self, id: Id, detail: Detail) -> Bool {
  opaque
  @describe(id) is some(description) and description.details.has(detail)
}

// It's what a newcomer with no twin gets. It has no detail that it could do without, and only says
// what its record lacks if all that the record has wouldn't do.
pub spec fn Collection.is_well_chosen(self, description: Description, id: Id) -> Bool {
  @is_brief(description, id)
    and @is_best(description, id)
    and @says_no_as_last_resort(description, id)
}

// Each of its optional details is needed.
pub spec fn Collection.is_brief(self, description: Description, id: Id) -> Bool {
  every detail in description.details {
    @is_required(detail.attribute) or @is_needed(description, detail, id)
  }
}

// Without the detail, the description would match more than the record and its twins.
pub spec fn Collection.is_needed(self, description: Description, detail: Detail, id: Id) -> Bool {
  any other: Id { @is_confused_without(description, detail, id, other) }
}

// Each of its optional details is essential.
pub spec fn Collection.is_best(self, description: Description, id: Id) -> Bool {
  every detail in description.details {
    @is_required(detail.attribute) or @is_essential(description, detail, id)
  }
}

// The detail would be needed even if all that the record ranks higher were shown.
pub spec fn Collection.is_essential(
  self,
  description: Description,
  detail: Detail,
  id: Id,
) -> Bool {
  any other: Id {
    @is_confused_without(description, detail, id, other)
      and @agree_before(detail.attribute, id, other)
  }
}

// The other record could be told from this one, but only by the detail that's dropped.
pub spec fn Collection.is_confused_without(
  self,
  description: Description,
  dropped: Detail,
  id: Id,
  other: Id,
) -> Bool {
  @has(other) and not @are_alike(id, other) and every detail in description.details {
    detail == dropped or @value(other, detail.attribute) == detail.value
  }
}

// If the description mentions an optional attribute that the record lacks, then some record that
// isn't its twin has all that it has, and agrees with it on the required attributes.
pub spec fn Collection.says_no_as_last_resort(self, description: Description, id: Id) -> Bool {
  every detail in description.details {
    detail.value is not none or @is_required(detail.attribute) or any other: Id {
      @has_all_of(other, id) and not @are_alike(id, other) and every name: Text {
        if @is_required(name) { @value(other, name) == @value(id, name) }
      }
    }
  }
}

pub spec fn gains_a_no(before: Description, after: Description) -> Bool {
  any detail in after.details { detail.value is none and not before.details.has(detail) }
}

pub spec fn says_no_more(part: Description, whole: Description) -> Bool {
  every detail in part.details { whole.details.has(detail) }
}

pub spec fn mentions(description: Description, attribute: Str) -> Bool {
  any detail in description.details { detail.attribute == attribute }
}

spec fn Collection.is_described_by(self, id: Id, description: Description) -> Bool {
  @row_of(id) is some(row)
    and @mask_of(id) is some(mask)
    and @schema.states(description.details, row, mask)
}

spec fn Collection.mask_of(self, id: Id) -> Mask? {
  @catalog.masks.get(try @records.entry_of.get(id))
}
