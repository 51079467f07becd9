// Translates between the caller's named attributes and the collection's columns.

import ./description { Description, Detail }
import ./row { Mask, Row }

pub type AttributeError = unknown(Text) | conflicting(Text)

AttributeError is Shown {
  fn text(self) -> LogLine {
    match self {
      :unknown(name) => "the attribute {name} is neither required nor in the order of preference"
      :conflicting(name) => "the attribute {name} has two different values"
    }
  }
}

// An attribute's column is its position in names.
pub type Schema { names: Set<Text>, pub readonly required_count: Size }

// An attribute that's named twice keeps its first place.
pub fn Schema.new(required: [Text], preferred: [Text]) -> Schema {
  var names = Set.of(required)
  required_count = names.size
  names.extend(preferred)
  Schema { names, required_count }
}

pub fn Schema.width(self) -> Size { @names.size }

pub fn Schema.row(self, attributes: [(Text, Text)]) -> Row fails AttributeError {
  claim if succeeds { result.size == @width() }

  var row = List<Text?>.filled(@width(), none)
  for (name, value) in attributes {
    column = @column(name)
    if row[column] is some(earlier) and earlier != value { fail :conflicting(name) }
    row[column] = value
  }

  row
}

// Undoes `row`.
pub fn Schema.attributes(self, row: Row) -> List<(Text, Text)> {
  var attributes = List<(Text, Text)>()
  for column, cell in row {
    if cell is some(value) { attributes.push((@names.key_at(column), value)) }
  }

  attributes
}

// Ignoring an unknown attribute would make twins of records that differ, and using it could show
// what was never meant for a label.
fn Schema.column(self, name: Str) -> Size fails AttributeError {
  @names.position(name) else fail :unknown(name)
}

pub fn Schema.describe(self, row: Row, mask: Mask) -> Description {
  var details = List<Detail>()
  for column, is_shown in mask {
    if is_shown {
      details.push(Detail { attribute: @names.key_at(column), value: row[column] })
    }
  }

  Description { details }
}

// Undoes `describe`, apart from the columns that aren't shown.
pub fn Schema.parse(self, description: Description) -> (Row, Mask) fails AttributeError {
  var row = List<Text?>.filled(@width(), none), mask = List.filled(@width(), false)
  for detail in description.details {
    column = @column(detail.attribute)
    if mask[column] and row[column] != detail.value { fail :conflicting(detail.attribute) }
    row[column] = detail.value
    mask[column] = true
  }

  (row, mask)
}
