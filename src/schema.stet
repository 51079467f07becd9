// Translates between the caller's named attributes and the collection's columns. Every value comes
// in through `row` or `parse`, which clean it.

import ./description { Description, Detail }
import ./row { Mask, Row, agrees, retire_column, former_column }
import ./spelling { clean, cleaned, is_clean }

pub type AttributeError = unknown(Text) | conflicting(Text)

AttributeError is Shown {
  fn text(self) -> LogLine {
    match self {
      :unknown(name) => "the attribute {name} is neither required nor in the order of preference"
      :conflicting(name) => "the attribute {name} has two different values"
    }
  }
}

// The attribute can't be retired. This isn't an AttributeError, so that a caller who matches those
// needs no arm for a case that only one call can give.
pub data RequiredError { attribute: Text }

RequiredError is Shown {
  fn text(self) -> LogLine {
    "the attribute {@attribute} is required, so it can't be retired"
  }
}

// An attribute's column is its position in names.
pub type Schema { names: Set<Text>, pub readonly required_count: Size }
  claim @required_count <= @names.size

// An attribute that's named twice keeps its first place.
pub fn Schema.new(required: [Text], preferred: [Text]) -> Schema {
  claim every name: Text { result.is_required(name) == required.has(name) }
  claim every name: Text {
    result.knows(name) == (required.has(name) or preferred.has(name))
  }

  claim result.follows(required + preferred)
  claim if (required + preferred).all_distinct(name => name) {
    result.is_listed_as(required, preferred)
  }

  var names = Set.of(required)
  required_count = names.size
  for at, name in preferred {
    invariant every each: Text { names.has(each) == (required + preferred[..at]).has(each) }
    invariant is_in_order_of(names, required + preferred[..at])

    names.add(name)
  }

  Schema { names, required_count }
}

pub fn Schema.width(self) -> Size { @names.size }

pub fn Schema.required(self) -> List<Text> { copy @names.keys()[..@required_count] }

pub fn Schema.preferred(self) -> List<Text> { copy @names.keys()[@required_count..] }

pub fn Schema.required_mask(self) -> Mask {
  claim @requires(result)

  List.filled_by(@width(), column => column < @required_count)
}

pub fn Schema.row(self, attributes: [(Text, Text)]) -> Row fails AttributeError {
  spec meant = cleaned_attributes(attributes)
  claim succeeds == @accepts(meant)
  claim if succeeds {
    result.size == @width() and @holds(result, meant) and is_clean(result)
  }

  var row = List<Text?>.filled(@width(), none)
  for at, (name, given) in attributes {
    invariant @accepts(meant[..at]) and @holds(row, meant[..at]) and is_clean(row)

    column = @column(name)
    value = clean(given)
    if row[column] is some(earlier) and earlier != value { fail :conflicting(name) }
    row[column] = value
  }

  row
}

// Undoes `row`.
pub fn Schema.attributes(self, row: Row) -> List<(Text, Text)> {
  claim @holds(row, result)

  var attributes = List<(Text, Text)>()
  for column, cell in row {
    if cell is some(value) { attributes.push((@names.key_at(column), value)) }
  }

  attributes
}

// The optional attributes that a mask shows, by preference.
pub fn Schema.shown(self, mask: Mask) -> List<Text> {
  proved require @is_legal(mask)
  claim @knows_all(result) and @shows(mask, result)

  var shown = List<Text>()
  for column in @required_count..mask.size {
    if mask[column] { shown.push(@names.key_at(column)) }
  }

  shown
}

// Undoes `shown`. The required attributes are shown whether or not they're named.
pub fn Schema.mask(self, shown: [Text]) -> Mask fails AttributeError {
  claim succeeds == @knows_all(shown)
  claim if succeeds { @shows(result, shown) }

  var mask = @required_mask()
  for name in shown { mask[@column(name)] = true }

  mask
}

// Ignoring an unknown attribute would make twins of records that differ, and using it could show
// what was never meant for a label.
fn Schema.column(self, name: Str) -> Size fails AttributeError {
  @names.position(name) else fail :unknown(name)
}

pub fn Schema.optional_column(self, name: Str) -> Size fails AttributeError | RequiredError {
  claim succeeds == (@knows(name) and not @is_required(name))
  claim if succeeds { @column_of(name) == result }

  column = @column(name)
  if column < @required_count { fail RequiredError { attribute: name } }
  column
}

// The later columns each move down by one.
pub fn Schema.retired(self, column: Size) -> Schema {
  proved require @required_count <= column < @width()
  claim result.has_retired_column(self, column)

  Schema { names: Set.of(retire_column(@names.keys(), column)), required_count: @required_count }
}

pub fn Schema.describe(self, row: Row, mask: Mask) -> Description {
  proved require row.size == @width() and mask.size == @width()
  claim @states(result.details, row, mask) and @are_in_order(result.details)

  var details = List<Detail>()
  for column, is_shown in mask {
    if is_shown {
      details.push(Detail { attribute: @names.key_at(column), value: row[column] })
    }
  }

  Description { details }
}

// Undoes `describe`, apart from the columns that aren't shown.
pub fn Schema.parse(self, description: Description) -> (Row, Mask) fails AttributeError {
  spec meant = cleaned_description(description).details
  claim if succeeds { result.0.size == @width() and result.1.size == @width() }
  claim succeeds == @understands(meant)
  claim if succeeds { @states(meant, result.0, result.1) }

  var row = List<Text?>.filled(@width(), none), mask = List.filled(@width(), false)
  for at, detail in description.details {
    invariant @understands(meant[..at]) and @states(meant[..at], row, mask)

    column = @column(detail.attribute)
    value = detail.value.map(given => clean(given))
    if mask[column] and row[column] != value { fail :conflicting(detail.attribute) }
    row[column] = value
    mask[column] = true
  }

  (row, mask)
}

pub spec fn Schema.knows(self, name: Str) -> Bool { @names.has(name) }

pub spec fn Schema.knows_all(self, names: [Text]) -> Bool {
  every name in names { @knows(name) }
}

pub spec fn Schema.column_of(self, name: Str) -> Int? { @names.position(name) }

pub spec fn Schema.is_required(self, name: Str) -> Bool {
  @names.position(name) is some(column) and column < @required_count
}

// The mask shows just the required columns.
pub spec fn Schema.requires(self, mask: Mask) -> Bool {
  mask.size == @names.size
    and every column, is_shown in mask { is_shown == (column < @required_count) }
}

// The mask shows at least those.
pub spec fn Schema.is_legal(self, mask: Mask) -> Bool {
  mask.size == @names.size and every column in 0..@required_count { mask[column] }
}

// The mask shows the required columns and the named ones, and no others.
pub spec fn Schema.shows(self, mask: Mask, shown: [Text]) -> Bool {
  mask.size == @names.size
    and every column, is_shown in mask { is_shown == @is_shown(column, shown) }
}

pub spec fn Schema.show_alike(self, a: [Text], b: [Text]) -> Bool {
  every column in 0..@names.size { @is_shown(column, a) == @is_shown(column, b) }
}

spec fn Schema.is_shown(self, column: Int, shown: [Text]) -> Bool {
  column < @required_count or shown.has(@name_of(column))
}

// It's what `new` makes of the lists.
pub spec fn Schema.is_made_from(self, required: [Text], preferred: [Text]) -> Bool {
  @follows(required + preferred) and every name: Text {
    @is_required(name) == required.has(name)
      and @knows(name) == (required.has(name) or preferred.has(name))
  }
}

// The lists name its attributes in order, each once.
pub spec fn Schema.is_listed_as(self, required: [Text], preferred: [Text]) -> Bool {
  required.size == @required_count
    and @names.size == required.size + preferred.size
    and every column, name in required + preferred { name == @name_of(column) }
}

// It has all of the other's columns but an optional one.
pub spec fn Schema.has_retired_column(self, before: Schema, retired: Int) -> Bool {
  @required_count == before.required_count
    and @required_count <= retired < before.names.size
    and @names.size == before.names.size - 1
    and every column in 0..@names.size {
      @name_of(column) == before.name_of(former_column(column, retired))
    }
}

pub spec fn Schema.prefers(self, a: Str, b: Str) -> Bool {
  @names.position(a) is some(first) and @names.position(b) is some(second) and first < second
}

// Of two attributes, the one that the list names first is preferred.
pub spec fn Schema.follows(self, order: [Text]) -> Bool { is_in_order_of(@names, order) }

spec fn is_in_order_of(names: Set<Text>, order: [Text]) -> Bool {
  every at, a in order {
    every b in order {
      if not order[..=at].has(b) {
        names.position(a) is some(first) and names.position(b) is some(second) and first < second
      }
    }
  }
}

pub spec fn Schema.are_in_order(self, details: [Detail]) -> Bool {
  every at, later in details {
    every earlier in details[..at] { @prefers(earlier.attribute, later.attribute) }
  }
}

pub spec fn Schema.value(self, row: Row, name: Str) -> Text? {
  column = try @names.position(name)
  if column < row.size { row[column] } else { none }
}

pub spec fn Schema.name_of(self, column: Int) -> Text {
  if 0 <= column < @names.size { @names.key_at(column) } else { "" }
}

pub spec fn cleaned_attributes(attributes: [(Text, Text)]) -> List<(Text, Text)> {
  attributes.map(pair => (pair.0, cleaned(pair.1)))
}

pub spec fn cleaned_description(description: Description) -> Description {
  Description {
    details: description.details.map(detail => Detail {
      attribute: detail.attribute,
      value: if detail.value is some(given) { cleaned(given) } else { none },
    }),
  }
}

// Every attribute is known, and none has two values.
pub spec fn Schema.accepts(self, attributes: [(Text, Text)]) -> Bool {
  every a in attributes {
    @knows(a.0) and every b in attributes { a.0 != b.0 or a.1 == b.1 }
  }
}

// The same, for a description.
pub spec fn Schema.understands(self, details: [Detail]) -> Bool {
  every a in details {
    @knows(a.attribute) and every b in details { a.attribute != b.attribute or a.value == b.value }
  }
}

// The row has these attributes, and no others.
pub spec fn Schema.holds(self, row: Row, attributes: [(Text, Text)]) -> Bool {
  (every pair in attributes { @value(row, pair.0) == pair.1 }) and every name: Text {
    if @value(row, name) is some(value) { attributes.has((name, value)) }
  }
}

// The details say what the row has in the mask's columns, and nothing else.
pub spec fn Schema.states(self, details: [Detail], row: Row, mask: [Bool]) -> Bool {
  (every detail in details {
    @names.position(detail.attribute) is some(column)
      and column < mask.size
      and mask[column]
      and column < row.size
      and row[column] == detail.value
  })
    and every column, is_shown in mask {
      if is_shown {
        column < @names.size
          and column < row.size
          and details.has(Detail { attribute: @names.key_at(column), value: row[column] })
      }
    }
}

pub proof fn Schema.equal_values_are_equal_rows(self, a: Row, b: Row) {
  require a.size == @width(), b.size == @width()
  claim (a == b) == every name: Text { @value(a, name) == @value(b, name) }

  prove every column in 0..@width() {
    @value(a, @names.key_at(column)) == a[column] and @value(b, @names.key_at(column)) == b[column]
  }
}

pub proof fn Schema.lists_decide_it(self, other: Schema, required: [Text], preferred: [Text]) {
  require @is_listed_as(required, preferred)
  claim (required + preferred).all_distinct(name => name)
  claim if other.is_listed_as(required, preferred) { identical(self, other) }

  maps_go_by_entries()
}

pub proof fn Schema.columns_move_down(self, before: Schema, retired: Int) {
  require @has_retired_column(before, retired)
  claim every name: Text {
    @column_of(name) == match before.column_of(name) {
      some(column) if column < retired => some(column)
      some(column) if column > retired => some(column - 1)
      else => none
    }
  } by {
    if before.column_of(name) is some(former) and former != retired {
      prove @name_of(if former < retired { former } else { former - 1 }) == name
    }
  }
}

pub proof fn Schema.attributes_decide_the_row(self, attributes: [(Text, Text)], a: Row, b: Row) {
  require a.size == @width(), b.size == @width(), @holds(a, attributes), @holds(b, attributes)
  claim a == b

  @equal_values_are_equal_rows(a, b)
}

pub proof fn Schema.details_decide_the_mask(self, details: [Detail], row: Row, a: Mask, b: Mask) {
  require @states(details, row, a), @states(details, row, b), a.size == b.size
  claim a == b
}

pub proof fn Schema.agreeing_rows_read_alike(
  self,
  a: [Detail],
  b: [Detail],
  row: Row,
  other: Row,
  mask: Mask,
) {
  require @states(a, row, mask), @states(b, other, mask), agrees(row, other, mask)
  require @are_in_order(a), @are_in_order(b)
  claim a == b

  @order_is_unique(a, b)
}

proof fn Schema.order_is_unique(self, a: [Detail], b: [Detail]) {
  require @are_in_order(a), @are_in_order(b)
  require every detail in a { b.has(detail) }
  require every detail in b { a.has(detail) }
  claim a == b

  if a.size > 0 { @order_is_unique(a[..a.size - 1], b[..b.size - 1]) }
}
