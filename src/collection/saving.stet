// Translates between a collection and its saved records.

part of telltale

fn Collection.saved_record(self, id: Id) -> SavedRecord<Id> {
  proved require @has(id)
  claim result.id == id and if cleaning_is_stable() { @has_record(result) }

  entry = @records.entry_of[id]
  attributes = @schema.attributes(@catalog.row(entry))
  SavedRecord { id, attributes, shown: @schema.shown(@catalog.mask(entry)) }
}

fn Collection.of_saved(take schema: Schema, saved: [SavedRecord<Id>]) -> Collection<Id>
    fails RecordError<Id> | DescriptionError<Id> {
  claim if succeeds {
    identical(result.schema, old schema) and result.is_saved_as(saved)
  }

  claim every original: Collection<Id> {
    if identical(original.schema, old schema) and original.is_saved_as(saved) {
      succeeds and result.is_same_as(original)
    }
  }

  list = saved.map(record => (record.id, record.attributes))
  proof saved_records_are_acceptable(schema, saved, list)
  Roster { rows, records } = Roster<Id>.of(schema, list)
  proof saved_twins_agree(schema, saved, list, rows, records)
  masks = shown_masks(saved, schema, records)
  proof saved_masks_single_out(schema, saved, rows, records, masks)
  catalog = Catalog.restored(schema.required_mask(), rows, masks) catch ambiguous {
    fail DescriptionError.ambiguous(records.members[ambiguous.entry][0])
  }

  restored = Collection { schema, catalog, records }
  proof restored.saved_records_decide_it(saved)
  restored
}
