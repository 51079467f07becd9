// Lemmas that show why each of a restore's checks passes for a collection that was saved.

part of telltale

proof fn saved_records_are_acceptable<Id: Key + Copy + Owned>(
  schema: Schema,
  saved: [SavedRecord<Id>],
  list: [(Id, List<(Text, Text)>)],
) {
  require is_list_of(list, saved)
  claim every id: Id {
    list.any(record => record.0 == id) == saved.any(record => record.id == id)
  }

  claim list.all_distinct(record => record.0) == saved.all_distinct(record => record.id)
  claim every original: Collection<Id> {
    if identical(original.schema, schema) and original.is_saved_as(saved) {
      is_acceptable(schema, list)
    }
  }
}

proof fn saved_twins_agree<Id: Key + Copy + Owned>(
  schema: Schema,
  saved: [SavedRecord<Id>],
  list: [(Id, List<(Text, Text)>)],
  rows: row_set.RowSet,
  records: Membership<Id>,
) {
  require is_list_of(list, saved), is_roster_of(rows, records, schema, list)
  claim every original: Collection<Id> {
    if identical(original.schema, schema) and original.is_saved_as(saved) {
      original.has_rows(rows, records) and are_consistent(saved, schema, records)
    }
  } by {
    original.saved_rows_come_back(saved, list, rows, records)
  }
}

proof fn Collection.saved_rows_come_back(
  self,
  saved: [SavedRecord<Id>],
  list: [(Id, List<(Text, Text)>)],
  rows: row_set.RowSet,
  records: Membership<Id>,
) {
  require is_list_of(list, saved), is_roster_of(rows, records, @schema, list), @is_saved_as(saved)
  claim @has_rows(rows, records) and are_consistent(saved, @schema, records)

  saved_records_are_acceptable(@schema, saved, list)
  prove every at, record in saved {
    @row_of(record.id) == rows.by_entry[records.entry_of[record.id]]
  } by {
    prove list[at].0 == record.id
    if @row_of(record.id) is some(row) {
      @schema.attributes_decide_the_row(
        cleaned_attributes(record.attributes),
        row,
        rows.by_entry[records.entry_of[record.id]],
      )
    }
  }

  prove @has_rows(rows, records)
  prove every a in saved {
    every b in saved {
      if records.entry_of.get(a.id) == records.entry_of.get(b.id) {
        @mask_of(a.id) == @mask_of(b.id)
      }
    }
  }
}

proof fn saved_masks_single_out<Id: Key + Copy + Owned>(
  schema: Schema,
  saved: [SavedRecord<Id>],
  rows: row_set.RowSet,
  records: Membership<Id>,
  masks: Map<EntryId, Mask>,
) {
  require rows.are_distinct()
  require every entry: EntryId {
    masks.has(entry) == records.members.has(entry)
      and rows.by_entry.has(entry) == records.members.has(entry)
  }

  require every record in saved {
    records.entry_of.get(record.id) is some(entry) and schema.shows(masks[entry], record.shown)
  }

  claim every original: Collection<Id> {
    if identical(original.schema, schema)
        and original.is_saved_as(saved)
        and original.has_rows(rows, records) {
      every entry, mask in masks { rows.singles_out(entry, mask) }
    }
  } by {
    prove every entry, mask in masks { rows.singles_out(entry, mask) } by {
      id = records.members[entry][0]
      prove records.entry_of.get(id) == entry and original.has(id)
      prove every record in saved {
        if record.id == id { original.mask_of(id) == mask }
      }

      original.singles_out_in_roster(rows, records, id, mask)
    }
  }
}

proof fn Collection.singles_out_in_roster(
  self,
  rows: row_set.RowSet,
  records: Membership<Id>,
  id: Id,
  mask: Mask,
) {
  require rows.are_distinct(), @has_rows(rows, records), @mask_of(id) == mask
  require every entry: EntryId { rows.by_entry.has(entry) == records.members.has(entry) }
  claim records.entry_of.get(id) is some(entry) and rows.singles_out(entry, mask)

  prove every other, row in rows.by_entry { @row_of(records.members[other][0]) == row }
}

proof fn Collection.saved_records_decide_it(self, saved: [SavedRecord<Id>]) {
  require @is_saved_as(saved)
  claim every original: Collection<Id> {
    if identical(original.schema, @schema)
        and original.is_saved_as(saved)
        and original.has_rows(@catalog.rows, @records) {
      @is_same_as(original)
    }
  } by {
    prove every record in saved { @mask_of(record.id) == original.mask_of(record.id) }
  }
}

spec fn is_list_of<Id: Key + Copy + Owned>(
  list: [(Id, List<(Text, Text)>)],
  saved: [SavedRecord<Id>],
) -> Bool {
  list.size == saved.size
    and every at, record in saved { list[at].0 == record.id and list[at].1 == record.attributes }
}

// The roster has the same records as the collection.
spec fn Collection.has_rows(self, rows: row_set.RowSet, records: Membership<Id>) -> Bool {
  every id: Id {
    @row_of(id)
      == if records.entry_of.get(id) is some(entry) { rows.by_entry.get(entry) } else { none }
  }
}
