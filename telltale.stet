// A collection that gives every record a brief description that singles it out from the rest, and
// keeps those descriptions valid and steady as records come and go.

pub module

// The private helpers of the calls below.
part src/collection/editing, src/collection/reporting, src/collection/saving

// The terms that the calls' claims are written in.
part terms/records, terms/descriptions, terms/editing, terms/reloading, terms/retiring, terms/saving

// The lemmas that prove those claims.
part proofs/telltale, proofs/reloading, proofs/restoring, proofs/retiring

import json { Json }
import ./src/catalog { Catalog, Revision, lists_the_changes }
import ./src/description
import ./src/index { EntryId }
import ./src/membership { Membership, Origins, is_origin }
import ./src/roster { Roster, is_acceptable, is_retired_roster, is_roster_of }
import ./src/row {
  Mask, Row, agree, agrees, former_column, is_column_retired, is_extended, is_first_difference,
  is_part_of, is_rival,
}
import ./src/row_set
import ./src/saved { are_consistent, shown_masks }
import ./src/schema { Schema, cleaned_attributes, cleaned_description }
import ./src/spelling { cleaning_is_stable, is_clean }

pub type Saved<Id> = saved.Saved<Id>
pub type SavedRecord<Id> = saved.SavedRecord<Id>
pub type Version = saved.Version

pub type Description = description.Description
pub type Detail = description.Detail
pub type AttributeError = schema.AttributeError
pub type RequiredError = schema.RequiredError
pub type RecordError<Id> = roster.RecordError<Id>
pub type FormError = saved.FormError
pub type DescriptionError<Id> = saved.DescriptionError<Id>

pub type IdError = taken | unknown

IdError is Shown {
  fn text(self) -> LogLine {
    match self {
      :taken => "a record already has that id"
      :unknown => "no record has that id"
    }
  }
}

// A record whose description is no longer what it was. A newcomer has no `before`.
pub data Change<Id> { id: Id, before: Description?, after: Description }

// What an edit did.
pub data Report<Id> {
  // Each description that's new or different, once.
  changes: List<Change<Id>> = [],
  // The other records that nothing can separate from the edited one.
  twins: List<Id> = [],
  // The records that were its twins, and no longer are.
  former_twins: List<Id> = [],
}

// What a reload or a retirement did, where a retirement counts every record as listed. No list
// names a record twice.
pub data ReloadReport<Id> {
  // Each description that's new or different. A reload's are in the list's order.
  changes: List<Change<Id>> = [],
  // The records that the list left out.
  removed: List<Id> = [],
  // The listed records that have a twin, and didn't before.
  twinned: List<Id> = [],
  // The listed records that had a twin, and now don't.
  untwinned: List<Id> = [],
}

// The records that a description matches.
pub type Found<Id> =
  | nothing
  | one(Id)
  | twins(List<Id>)
  // Records that could be told apart, so the description is out of date or was written by hand.
  | ambiguous(List<Id>)

// Holds records under ids of the caller's choice, such as Ints or Texts.
pub type Collection<Id: Key + Copy + Owned> {
  schema: Schema,
  catalog: Catalog,
  records: Membership<Id>,
}
  claim @schema.requires(@catalog.required)
  claim every entry: EntryId { @records.members.has(entry) == @catalog.masks.has(entry) }
  claim every _, row in @catalog.rows.by_entry { is_clean(row) }

// The required attributes appear in every description. The preferred ones appear where they're
// needed, and are listed from the most preferred to the least. What a record has is tried before
// what it lacks.
pub fn Collection.new(required: [Text] = [], preferred: [Text] = []) -> Collection<Id> {
  claim never panics
  claim result.size() == 0
  claim every name: Text {
    result.schema.knows(name) == (required.has(name) or preferred.has(name))
  }

  claim every name: Text { result.is_required(name) == required.has(name) }
  claim result.schema.follows(required + preferred)

  schema = Schema.new(required, preferred)
  catalog = Catalog.new(schema.required_mask())
  Collection { schema, catalog, records: Membership.new() }
}

pub fn Collection.size(self) -> Size {
  claim never panics
  claim result == @ids().size

  @records.entry_of.size
}

pub fn Collection.has(self, id: Id) -> Bool {
  claim never panics

  @records.entry_of.has(id)
}

// Every record's id, in no particular order.
pub fn Collection.ids(self) -> List<Id> {
  claim never panics
  claim every id: Id { result.has(id) == @has(id) }
  claim has_no_repeats(result)

  @records.entry_of.keys()
}

// The attributes that a record has, in the order that descriptions use.
pub fn Collection.attributes(self, id: Id) -> List<(Text, Text)>? {
  claim never panics
  claim (result is not none) == @has(id)
  claim if result is some(attributes) { @holds(id, attributes) }

  @schema.attributes(@catalog.row(try @records.entry_of.get(id)))
}

pub fn Collection.describe(self, id: Id) -> Description? {
  claim never panics
  claim (result is not none) == @has(id)

  claim if result is some(description) { @is_described_by(id, description) }
  claim if result is some(description) { @singles_out(description, id) }

  // It has every required attribute.
  claim if result is some(description) {
    every name: Text {
      if @is_required(name) { description.details.any(detail => detail.attribute == name) }
    }
  }

  // Its details go from the most preferred attribute to the least, so none appears twice.
  claim if result is some(description) { @schema.are_in_order(description.details) }

  description = @entry_description(try @records.entry_of.get(id))
  proof @singling_out_follows_the_mask(id, description)
  description
}

// Looks records up by any description, whether or not this collection chose it. Its values are
// cleaned as a record's are.
pub fn Collection.find(self, description: Description) -> Found<Id> fails AttributeError {
  claim never panics
  claim succeeds == @schema.understands(cleaned_description(description).details)
  claim if succeeds {
    every id: Id {
      result.has(id) == @matches(cleaned_description(description), id)
    }
  }

  // It's only ambiguous if two of those records could be told apart.
  claim if succeeds {
    (result is not :ambiguous(_)) == every a: Id {
      every b: Id {
        if result.has(a) and result.has(b) { @are_alike(a, b) }
      }
    }
  }

  claim if succeeds and result is :twins(ids) | :ambiguous(ids) {
    ids.size > 1 and has_no_repeats(ids)
  }

  // A record's own description finds just it and its twins. That rests on the one fact about
  // cleaning that's only tested.
  claim every id: Id {
    if cleaning_is_stable() and @describe(id) == description {
      succeeds
        and result is not :ambiguous(_)
        and every other: Id { result.has(other) == @are_alike(id, other) }
    }
  }

  proof @own_description_is_clean(description)
  (row, mask) = @schema.parse(description)
  entries = @catalog.rows.matching(row, mask)
  ids = entries.flat_map(entry => @records.members[entry])
  proof @matching_is_agreeing(cleaned_description(description), row, mask)
  prove every id: Id {
    ids.has(id) == (@records.entry_of.get(id) is some(entry) and entries.has(entry))
  }

  proof @records.counts_follow_entries(entries)
  proof @twins_share_an_entry()
  if entries.size > 1 {
    spec first = @records.members[entries[0]][0]
    spec second = @records.members[entries[1]][0]
    prove entries[0] != entries[1]
    prove ids.has(first) and ids.has(second) and not @are_alike(first, second)
    return :ambiguous(ids)
  }

  prove if entries.size == 1 { ids == @records.members[entries[0]] }
  prove every id in ids { ids.count_of(id) == 1 }

  match ids {
    [] => :nothing
    [id] => :one(id)
    else => :twins(ids)
  }
}

// Each group of records that nothing can separate.
pub fn Collection.twins(self) -> List<List<Id>> {
  claim never panics
  claim every a: Id {
    every b: Id {
      a == b or @are_alike(a, b) == result.any(group => group.has(a) and group.has(b))
    }
  }

  claim every group in result { group.size > 1 and has_no_repeats(group) }

  // No record is in two groups, so no group is repeated.
  claim every at, group in result {
    every earlier in result[..at] {
      every id in group { not earlier.has(id) }
    }
  }

  proof @twins_share_an_entry()
  @records.members.filter_map((_, ids) => if ids.size > 1 { ids } else { none })
}

// Adds a record, given as pairs of an attribute and its value. Any attribute may be missing. Each
// description that the newcomer also matches gains one detail, unless it's a twin's. Values are
// stored in NFC, without four hidden characters, and with ordinary spaces for no-break ones.
pub fn Collection.insert(edit self, id: Id, attributes: [(Text, Text)]) -> Report<Id>
    fails IdError | AttributeError {
  claim never panics except [row_set.arrivals_ran_out]
  claim succeeds == (not (old self).has(id) and @schema.accepts(cleaned_attributes(attributes)))
  claim if succeeds {
    @holds(id, cleaned_attributes(attributes)) and @keeps_others(old self, id)
  } else {
    identical(self, old self)
  }

  // A newcomer with no twin gets no detail that it could do without.
  claim if succeeds and result.twins.is_empty() and @describe(id) is some(description) {
    @is_well_chosen(description, id)
  }

  claim @extends_only_what_matches(old self, id)
  claim if succeeds { @is_edit_reported_by(result, old self, id) }

  if @has(id) { fail IdError.taken }
  report = @admit(id, @schema.row(attributes), before: none, wanted: none)
  proof if report.twins.is_empty() and @describe(id) is some(description) {
    @best_follows_the_mask(id, description)
  }

  report
}

// Replaces all of a record's attributes. It keeps its description if that still matches only it and
// its twins, and otherwise gets one as a newcomer would. The others change as for an insertion.
pub fn Collection.update(edit self, id: Id, attributes: [(Text, Text)]) -> Report<Id>
    fails IdError | AttributeError {
  claim never panics except [row_set.arrivals_ran_out]
  claim succeeds == ((old self).has(id) and @schema.accepts(cleaned_attributes(attributes)))
  claim if succeeds {
    @holds(id, cleaned_attributes(attributes)) and @keeps_others(old self, id)
  } else {
    identical(self, old self)
  }

  // It keeps a description that still works. A new one is as good as a newcomer's.
  claim if succeeds and (old self).describe(id) is some(before) and @singles_out(before, id) {
    @describe(id) == before
  }

  claim if succeeds
      and result.twins.is_empty()
      and @describe(id) is some(after)
      and (old self).describe(id) != after {
    @is_well_chosen(after, id)
  }

  claim @extends_only_what_matches(old self, id)
  claim if succeeds { @is_edit_reported_by(result, old self, id) }

  entry = @records.entry_of.get(id) else fail IdError.unknown
  row = @schema.row(attributes)
  if row == @catalog.row(entry) {
    proof @twins_share_an_entry()
    return Report { twins: @records.twins_of(id) }
  }

  before = @entry_description(entry)
  mask = @catalog.mask(entry)
  wanted = if agree(@catalog.row(entry), row, mask) { some(copy mask) } else { none }
  former_twins = @withdraw(id)
  report = @admit(id, row, before, wanted)
  proof updating_parts_twins(old self, self, id)
  proof updating_keeps_what_works(old self, self, id, report.twins)
  Report { ..report, former_twins }
}

// No description has to change when a record goes, so none does. Some may then say more than they
// need to, until the next tidy.
pub fn Collection.remove(edit self, id: Id) -> Report<Id> fails IdError {
  claim never panics
  claim succeeds == (old self).has(id)
  claim if succeeds {
    not @has(id) and @keeps_others(old self, id)
  } else {
    identical(self, old self)
  }

  claim every other: Id {
    other == id or @describe(other) == (old self).describe(other)
  }

  claim if succeeds {
    result.changes.is_empty() and result.twins.is_empty() and result.has_no_repeats()
  }

  claim if succeeds {
    every other: Id {
      result.former_twins.has(other) == (old self).are_twins(id, other)
    }
  }

  if not @has(id) { fail :unknown }
  Report { former_twins: @withdraw(id) }
}

// Drops optional details until each one that's left is needed. It tries what a record lacks and
// then what it has, each from the least preferred. It never adds a detail, or swaps one for
// another.
pub fn Collection.tidy(edit self) -> Report<Id> {
  claim never panics
  claim identical(@schema, old @schema)
  claim every id: Id { @row_of(id) == (old self).row_of(id) }

  claim every id: Id {
    if @describe(id) is some(description) { @is_brief(description, id) }
  }

  // It only drops details, and leaves a brief description alone, so a second tidy does nothing.
  claim every id: Id {
    if (old self).describe(id) is some(before) and @describe(id) is some(after) {
      says_no_more(after, before) and (after == before or not (old self).is_brief(before, id))
    }
  }

  claim @has_just_the_changes(result, old self)
  claim result.has_no_repeats() and result.twins.is_empty() and result.former_twins.is_empty()

  revisions = @catalog.tidy()
  proof descriptions_follow_masks(old self, self)
  proof tidying_only_drops(old self, self)
  Report { changes: @changes(revisions) }
}

// Makes these the collection's records, in one edit. Descriptions are judged only against the final
// records, so the list's order makes no difference to them. README.md gives the three rules.
pub fn Collection.reload(edit self, list: [(Id, List<(Text, Text)>)]) -> ReloadReport<Id>
    fails RecordError<Id> {
  claim never panics except [row_set.arrivals_ran_out]
  claim succeeds == is_acceptable(@schema, list)
  claim if succeeds {
    identical(@schema, old @schema) and @holds_just(list)
  } else {
    identical(self, old self)
  }

  // Every description follows the three rules, so one that still works only gives way to a twin's.
  claim if succeeds {
    every id: Id { @extends_if_unchanged(old self, id) }
  }

  claim if succeeds {
    every id: Id { @keeps_what_works(old self, id) }
  }

  claim if succeeds {
    every id: Id { @is_otherwise_best(old self, id) }
  }

  claim if succeeds {
    @is_reported_by(result, old self, list.map(record => record.0))
  }

  Roster { rows, records } = Roster<Id>.of(@schema, list)
  origins = records.origins(before: @records)
  catalog = @catalog.reloaded(rows, origins)
  before = replace(edit self, Collection { schema: @schema, catalog, records })
  proof reloading_follows_the_rules(before, self, origins)
  @report_since(before, list.map(record => record.0))
}

// Takes an optional attribute out of every record and description, and then forgets it. Records
// that differed only in that attribute become twins. They share each value that any of them showed,
// but a `no …` only if all of them did. No other detail is dropped, and a description that's left
// ambiguous gains what it needs.
pub fn Collection.retire(edit self, attribute: Str) -> ReloadReport<Id>
    fails AttributeError | RequiredError {
  claim never panics except [row_set.arrivals_ran_out]
  claim succeeds == ((old @schema).knows(attribute) and not (old self).is_required(attribute))
  claim if succeeds { @has_lost_just(old self, attribute) } else { identical(self, old self) }

  // No record, description or save has a trace of it.
  claim if succeeds {
    every id: Id {
      @value(id, attribute) is none
        and if @describe(id) is some(description) { not mentions(description, attribute) }
    }
  }

  claim if succeeds {
    every form: Saved<Id> {
      if @schema.is_listed_as(form.required, form.preferred) and @is_saved_as(form.records) {
        not is_named_in(form, attribute)
      }
    }
  }

  // A description that didn't mention it doesn't change. One that did loses no other detail, apart
  // from a `no …` that a twin didn't show.
  claim if succeeds {
    every id: Id {
      if (old self).describe(id) is some(before) and @describe(id) is some(after) {
        (after == before or mentions(before, attribute))
          and @keeps_all_but(old self, after, id, attribute)
      }
    }
  }

  // It only has what its twins hand down, or what's essential.
  claim if succeeds {
    every id: Id {
      if @describe(id) is some(after) { @is_handed_down_or_essential(old self, after, id) }
    }
  }

  // It only gains a `no …` if all that its record has wouldn't do.
  claim if succeeds {
    every id: Id {
      if (old self).describe(id) is some(before) and @describe(id) is some(after) {
        not gains_a_no(before, after) or @says_no_as_last_resort(after, id)
      }
    }
  }

  claim if succeeds {
    @is_reported_by(result, old self, @ids())
      and result.removed.is_empty()
      and result.untwinned.is_empty()
  }

  column = @schema.optional_column(attribute)
  schema = @schema.retired(column)
  Roster { rows, records } = Roster<Id>.retired(@catalog.rows, @records, column)
  origins = records.origins(before: @records)
  proof @origins_follow_the_retirement(column, rows, records, origins)
  catalog = @catalog.retired(column, rows, origins)
  before = replace(edit self, Collection { schema, catalog, records })
  proof retiring_keeps_the_rest(before, self, column, attribute)
  proof retiring_follows_the_masks(before, self, origins, column, attribute)
  proof @saves_only_name_what_it_knows(attribute)
  @report_since(before, @ids())
}

// The collection as JSON text, with its records in no particular order.
//
// Leave `encode` out. It's a parameter so that json's code is checked in the calling program, which
// knows Id. If it were called here, `stet add` would check it for an unknown Id, where it can't
// prove json's own guards for a record that holds one.
pub fn Collection.save<Id: Key + Copy + Owned + Json>(
  self,
  encode: fn(Saved<Id>) -> Text = json.encode,
) -> Text {
  claim never panics
  claim if cleaning_is_stable() { @is_saved_in(result) }

  records = @ids().map(id => @saved_record(id))
  form = Saved { version: 1, required: @schema.required(), preferred: @schema.preferred(), records }
  prove @schema.is_listed_as(form.required, form.preferred)
  prove if cleaning_is_stable() { @is_saved_as(form.records) }
  encode(form)
}

// Builds a collection from a text that `save` gave, with exactly its descriptions, tidy or not. It
// repairs nothing, and refuses a text that would break a rule.
//
// Leave `decode` out. It's a parameter for the same reason as `save`'s `encode`.
pub fn Collection.restore<Id: Key + Copy + Owned + Json>(
  text: Str,
  decode: fn([u8]) -> Saved<Id> fails json.Error = json.decode_strict,
) -> Collection<Id> fails FormError | RecordError<Id> | DescriptionError<Id> {
  claim never panics except [row_set.arrivals_ran_out]

  // It has just the attributes, records and descriptions that the text gives.
  claim if succeeds {
    any form: Saved<Id> {
      json.means_strictly(json.unmarked(text.bytes), form)
        and result.is_saved_as(form.records)
        and result.schema.is_made_from(form.required, form.preferred)
    }
  }

  // A saved collection always comes back.
  claim every original: Collection<Id> {
    if original.is_saved_in(text) { succeeds and result.is_same_as(original) }
  }

  form = decode(text) catch cause { fail FormError { cause } }
  schema = Schema.new(form.required, form.preferred)
  prove every original: Collection<Id> {
    if original.is_saved_in(text) {
      identical(original.schema, schema) and original.is_saved_as(form.records)
    }
  } by {
    prove original.schema.is_listed_as(form.required, form.preferred)
    original.schema.lists_decide_it(schema, form.required, form.preferred)
  }

  Collection.of_saved(schema, form.records)
}

// A picker never shows one description for two records that differ, or two for records that don't.
pub proof fn Collection.only_twins_share_a_description(self, a: Id, b: Id) {
  require @has(a), @has(b)
  claim (@describe(a) == @describe(b)) == @are_alike(a, b)

  @twins_share_an_entry()
}
