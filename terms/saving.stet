// The terms that the claims use for a save and a restore.

part of telltale

// The text is JSON for this collection.
pub spec fn Collection.is_saved_in<Id: Key + Copy + Owned + Json>(self, text: Str) -> Bool {
  any form: Saved<Id> {
    json.spells(text.bytes, form)
      and @schema.is_listed_as(form.required, form.preferred)
      and @is_saved_as(form.records)
  }
}

// These are its records, once each.
pub spec fn Collection.is_saved_as(self, saved: [SavedRecord<Id>]) -> Bool {
  saved.all_distinct(record => record.id)
    and (every id: Id { @has(id) == saved.any(record => record.id == id) })
    and every record in saved { @has_record(record) }
}

// The record has those attributes, and its description has just the required and the shown ones.
pub spec fn Collection.has_record(self, record: SavedRecord<Id>) -> Bool {
  @holds(record.id, cleaned_attributes(record.attributes))
    and @schema.knows_all(record.shown)
    and @mask_of(record.id) is some(mask)
    and @schema.shows(mask, record.shown)
}

// The two have the same attributes in the same order, and the same records and descriptions.
pub spec fn Collection.is_same_as(self, other: Collection<Id>) -> Bool {
  identical(@schema, other.schema) and every id: Id {
    @row_of(id) == other.row_of(id) and @describe(id) == other.describe(id)
  }
}
