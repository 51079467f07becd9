// A whole list of records, with twins grouped, before any of them has a description.

import ./index { EntryId }
import ./membership { Membership }
import ./row { Row, is_column_retired, retire_column }
import ./row_set { RowSet }
import ./schema { AttributeError, Schema, cleaned_attributes }
import ./spelling { is_clean }

// What's wrong with one of a list's records.
pub type RecordError<Id> = repeated_id(Id) | bad_attribute(Id, AttributeError)

RecordError<Id: Shown> is Shown {
  fn text(self) -> LogLine {
    match self {
      :repeated_id(id) => "the id {id} is repeated"
      :bad_attribute(id, error) => "in the record {id}, {error}"
    }
  }
}

pub data Roster<Id: Key + Copy + Owned> { rows: RowSet, records: Membership<Id> }

// Builds a roster, a record at a time.
type Grouping<Id: Key + Copy + Owned> {
  rows: RowSet,
  records: Membership<Id>,
  // A search of the rows would be slow where no value is rare.
  entries: Map<Row, EntryId>,
}
  claim every entry, row in @rows.by_entry { @entries.get(row) == entry }
  claim every row, entry in @entries { @rows.by_entry.get(entry) == row }

fn Grouping.new() -> Grouping<Id> {
  Grouping { rows: RowSet.new(), records: Membership.new(), entries: Map() }
}

// The record joins its twins' entry, or else gets a new one.
fn Grouping.add(edit self, id: Id, row: Row) {
  proved require not @records.entry_of.has(id)

  @records.add(id, @entries.get_or_insert_by(row, () => @rows.add(row)))
}

fn Grouping.finish(take self) -> Roster<Id> { Roster { rows: @rows, records: @records } }

pub fn Roster.of(schema: Schema, list: [(Id, List<(Text, Text)>)]) -> Roster<Id>
    fails RecordError<Id> {
  claim succeeds == is_acceptable(schema, list)
  claim if succeeds { is_roster_of(result.rows, result.records, schema, list) }

  var grouping = Grouping<Id>.new()
  for at, (id, attributes) in list {
    invariant is_roster_of(grouping.rows, grouping.records, schema, list[..at])

    if grouping.records.entry_of.has(id) { fail :repeated_id(id) }
    row = schema.row(attributes) catch error { fail :bad_attribute(id, error) }
    grouping.add(id, row)
  }

  grouping.finish()
}

// The same records without one column. Those that differed only there become twins.
pub fn Roster.retired(
  former_rows: RowSet,
  former_records: Membership<Id>,
  column: Size,
) -> Roster<Id> {
  proved require every _, entry in former_records.entry_of {
    former_rows.by_entry.get(entry) is some(row) and column < row.size
  }

  claim is_retired_roster(result.rows, result.records, former_rows, former_records, column)
  claim every id: Id {
    result.records.entry_of.has(id) == former_records.entry_of.has(id)
  }

  var grouping = Grouping<Id>.new()
  for id, origin in former_records.entry_of {
    invariant is_retired_roster(
      grouping.rows, grouping.records, former_rows, former_records, column,
    )
    invariant every each: Id {
      grouping.records.entry_of.has(each)
        == (former_records.entry_of.has(each) and not _rest.has(each))
    }

    grouping.add(id, retire_column(former_rows.by_entry[origin], column))
  }

  grouping.finish()
}

// No id is repeated, and an insertion would take each record's attributes.
pub spec fn is_acceptable<Id: Key + Copy + Owned>(
  schema: Schema,
  list: [(Id, List<(Text, Text)>)],
) -> Bool {
  list.all_distinct(record => record.0)
    and every record in list { schema.accepts(cleaned_attributes(record.1)) }
}

// There's one row for each group of twins in the list, and nothing else.
pub spec fn is_roster_of<Id: Key + Copy + Owned>(
  rows: RowSet,
  records: Membership<Id>,
  schema: Schema,
  list: [(Id, List<(Text, Text)>)],
) -> Bool {
  rows.are_distinct()
    and (every _, row in rows.by_entry { row.size == schema.width() and is_clean(row) })
    and (every entry: EntryId { records.members.has(entry) == rows.by_entry.has(entry) })
    and (every id: Id {
      records.entry_of.has(id) == list.any(record => record.0 == id)
    })
    and every record in list {
      records.entry_of.get(record.0) is some(entry)
        and rows.by_entry.get(entry) is some(row)
        and schema.holds(row, cleaned_attributes(record.1))
    }
}

// There's one row for each group of twins, and it's what each of them had, without the column.
pub spec fn is_retired_roster<Id: Key + Copy + Owned>(
  rows: RowSet,
  records: Membership<Id>,
  former_rows: RowSet,
  former_records: Membership<Id>,
  column: Int,
) -> Bool {
  rows.are_distinct()
    and (every entry: EntryId { records.members.has(entry) == rows.by_entry.has(entry) })
    and every id, entry in records.entry_of {
      former_records.entry_of.get(id) is some(origin)
        and former_rows.by_entry.get(origin) is some(former)
        and rows.by_entry.get(entry) is some(row)
        and is_column_retired(former, row, column)
    }
}
