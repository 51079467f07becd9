// A collection that gives every record a brief description that singles it out from the rest, and
// keeps those descriptions valid and steady as records come and go.

pub module

import ./src/catalog { Catalog, Revision }
import ./src/description
import ./src/index { EntryId }
import ./src/membership { Membership }
import ./src/row { agree }
import ./src/schema { Schema }

pub type Description = description.Description
pub type Detail = description.Detail
pub type AttributeError = schema.AttributeError

pub type IdError = taken | unknown

IdError is Shown {
  fn text(self) -> LogLine {
    match self {
      :taken => "a record already has that id"
      :unknown => "no record has that id"
    }
  }
}

// A record whose description is no longer what it was. A newcomer has no `before`.
pub data Change<Id> { id: Id, before: Description?, after: Description }

// What an edit did.
pub data Report<Id> {
  // Each description that's new or different, once.
  changes: List<Change<Id>> = [],
  // The other records that nothing can separate from the edited one.
  twins: List<Id> = [],
  // The records that were its twins, and no longer are.
  former_twins: List<Id> = [],
}

// The records that a description matches.
pub type Found<Id> =
  | nothing
  | one(Id)
  | twins(List<Id>)
  // Records that could be told apart, so the description is out of date or was written by hand.
  | ambiguous(List<Id>)

// Holds records under ids of the caller's choice, such as Ints or Texts.
pub type Collection<Id: Key + Copy + Owned> {
  schema: Schema,
  catalog: Catalog,
  records: Membership<Id>,
}
  claim @catalog.width == @schema.width() and @catalog.required_count == @schema.required_count
  claim every entry: EntryId { @records.members.has(entry) == @catalog.wordings.has(entry) }

// The required attributes appear in every description. The preferred ones appear where they're
// needed, and are listed from the most preferred to the least.
pub fn Collection.new(required: [Text] = [], preferred: [Text] = []) -> Collection<Id> {
  schema = Schema.new(required, preferred)
  catalog = Catalog.new(schema.width(), schema.required_count)
  Collection { schema, catalog, records: Membership.new() }
}

pub fn Collection.size(self) -> Size { @records.entry_of.size }

pub fn Collection.has(self, id: Id) -> Bool { @records.entry_of.has(id) }

// Every record's id, in no particular order.
pub fn Collection.ids(self) -> List<Id> { @records.entry_of.keys() }

// The attributes that a record has, in the order that descriptions use.
pub fn Collection.attributes(self, id: Id) -> List<(Text, Text)>? {
  @schema.attributes(@catalog.row(try @records.entry_of.get(id)))
}

pub fn Collection.describe(self, id: Id) -> Description? {
  @entry_description(try @records.entry_of.get(id))
}

// Looks records up by any description, whether or not this collection chose it.
pub fn Collection.find(self, description: Description) -> Found<Id> fails AttributeError {
  (row, mask) = @schema.parse(description)
  entries = @catalog.rows.matching(row, mask)
  ids = entries.flat_map(entry => @records.members[entry])
  if entries.size > 1 { return :ambiguous(ids) }

  match ids {
    [] => :nothing
    [id] => :one(id)
    else => :twins(ids)
  }
}

// Each group of records that nothing can separate.
pub fn Collection.twins(self) -> List<List<Id>> {
  @records.members.filter_map((_, ids) => if ids.size > 1 { ids } else { none })
}

// Adds a record, given as pairs of an attribute and its value. Any attribute may be missing. Each
// description that the newcomer also matches gains one detail, unless it's a twin's.
pub fn Collection.insert(edit self, id: Id, attributes: [(Text, Text)]) -> Report<Id>
    fails IdError | AttributeError {
  if @has(id) { fail IdError.taken }
  placement = @catalog.place(@schema.row(attributes))
  twins = @records.join(id, placement.id)
  newcomer = Change { id, before: none, after: @entry_description(placement.id) }
  Report { changes: [newcomer] + @changes(placement.revisions), twins }
}

// Replaces all of a record's attributes. It keeps its description if that still matches only it and
// its twins, and otherwise gets one as a newcomer would. The others change as for an insertion.
pub fn Collection.update(edit self, id: Id, attributes: [(Text, Text)]) -> Report<Id>
    fails IdError | AttributeError {
  entry = @records.entry_of.get(id) else fail IdError.unknown
  row = @schema.row(attributes)
  if row == @catalog.row(entry) {
    return Report { twins: @records.members[entry].filter(member => member != id) }
  }

  before = @entry_description(entry)
  mask = @catalog.mask(entry)
  wanted = if agree(@catalog.row(entry), row, mask) { some(copy mask) } else { none }
  former_twins = @withdraw(id)
  placement = @catalog.place(row, wanted)
  twins = @records.join(id, placement.id)
  after = @entry_description(placement.id)
  own: List<Change<Id>> = if after == before { [] } else { [Change { id, before, after }] }
  Report { changes: own + @changes(placement.revisions), twins, former_twins }
}

// No description has to change when a record goes, so none does. Some may then say more than they
// need to, until the next tidy.
pub fn Collection.remove(edit self, id: Id) -> Report<Id> fails IdError {
  if not @has(id) { fail :unknown }
  Report { former_twins: @withdraw(id) }
}

// Drops optional details, starting with the least preferred, until each one that's left is needed.
// It never adds one, or swaps one for another.
pub fn Collection.tidy(edit self) -> Report<Id> {
  revisions = @catalog.tidy()
  Report { changes: @changes(revisions) }
}

// Takes a record out, along with its entry unless twins remain there, and returns those.
fn Collection.withdraw(edit self, id: Id) -> List<Id> {
  entry = @records.entry_of[id]
  twins = @records.leave(id)
  if twins.is_empty() { @catalog.remove(entry) }
  twins
}

fn Collection.entry_description(self, entry: EntryId) -> Description {
  @schema.describe(@catalog.row(entry), @catalog.mask(entry))
}

fn Collection.changes(self, revisions: [Revision]) -> List<Change<Id>> {
  var changes = List<Change<Id>>()
  for revision in revisions {
    before = @schema.describe(@catalog.row(revision.id), revision.before)
    after = @entry_description(revision.id)
    for id in @records.members[revision.id] { changes.push(Change { id, before, after }) }
  }

  changes
}
