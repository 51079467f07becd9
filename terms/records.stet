// The terms that the claims use for records, their attributes and their twins.

part of telltale

// A record's value for an attribute, if it has one.
pub spec fn Collection.value(self, id: Id, name: Str) -> Text? {
  @schema.value(try @row_of(id), name)
}

pub spec fn Collection.is_required(self, name: Str) -> Bool { @schema.is_required(name) }

// The required attributes count as the most preferred.
pub spec fn Collection.prefers(self, a: Str, b: Str) -> Bool { @schema.prefers(a, b) }

// A record ranks the attributes that it has above those that it lacks, and otherwise by preference.
pub spec fn Collection.outranks(self, id: Id, a: Str, b: Str) -> Bool {
  if (@value(id, a) is none) == (@value(id, b) is none) {
    @prefers(a, b)
  } else {
    @value(id, b) is none
  }
}

// The record has these attributes, and no others.
pub spec fn Collection.holds(self, id: Id, attributes: [(Text, Text)]) -> Bool {
  @row_of(id) is some(row) and @schema.holds(row, attributes)
}

// Nothing can separate the two, so they're twins, or are the same record.
pub spec fn Collection.are_alike(self, a: Id, b: Id) -> Bool {
  @has(a) and @has(b) and every name: Text { @value(a, name) == @value(b, name) }
}

pub spec fn Collection.are_twins(self, a: Id, b: Id) -> Bool { a != b and @are_alike(a, b) }

pub spec fn Collection.has_twin(self, id: Id) -> Bool {
  any other: Id { @are_twins(id, other) }
}

// The two agree on every attribute that the first ranks above this one.
pub spec fn Collection.agree_before(self, attribute: Str, a: Id, b: Id) -> Bool {
  every name: Text {
    if @outranks(a, name, attribute) { @value(a, name) == @value(b, name) }
  }
}

// The first record has every value that the second has.
pub spec fn Collection.has_all_of(self, id: Id, other: Id) -> Bool {
  @has(id) and every name: Text {
    @value(other, name) is none or @value(id, name) == @value(other, name)
  }
}

pub spec fn has_no_repeats<Id: Exact>(ids: [Id]) -> Bool {
  every id in ids { ids.count_of(id) == 1 }
}

pub spec fn Found.has<Id: Key + Copy + Owned>(self, id: Id) -> Bool {
  match self {
    :nothing => false
    :one(found) => id == found
    :twins(ids) | :ambiguous(ids) => ids.has(id)
  }
}

spec fn Collection.row_of(self, id: Id) -> Row? {
  @catalog.rows.by_entry.get(try @records.entry_of.get(id))
}
