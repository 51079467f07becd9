// A whole list of records, with twins grouped, before any of them has a description.

import ./index { EntryId }
import ./membership { Membership }
import ./row { Row }
import ./row_set { RowSet }
import ./schema { AttributeError, Schema }

// What's wrong with one of a list's records.
pub type RecordError<Id> = repeated_id(Id) | bad_attribute(Id, AttributeError)

RecordError<Id: Shown> is Shown {
  fn text(self) -> LogLine {
    match self {
      :repeated_id(id) => "the id {id} is repeated"
      :bad_attribute(id, error) => "in the record {id}, {error}"
    }
  }
}

pub data Roster<Id: Key + Copy + Owned> { rows: RowSet, records: Membership<Id> }

pub fn Roster.of(schema: Schema, list: [(Id, List<(Text, Text)>)]) -> Roster<Id>
    fails RecordError<Id> {
  var rows = RowSet.new(), records = Membership<Id>.new()

  // A search of the rows would be slow where no value is rare.
  var entries = Map<Row, EntryId>()
  for (id, attributes) in list {
    if records.entry_of.has(id) { fail :repeated_id(id) }
    row = schema.row(attributes) catch error { fail :bad_attribute(id, error) }
    records.add(id, entries.get_or_insert_by(row, () => rows.add(row)))
  }

  Roster { rows, records }
}
