// The form that a collection has as JSON text.

import json { Json }
import ./index { EntryId }
import ./membership { Membership }
import ./roster { RecordError }
import ./row { Mask }
import ./schema { Schema }

// The text isn't in that form.
pub data FormError { cause: json.Error }

FormError is Shown {
  fn text(self) -> LogLine { "the text isn't a saved collection: {@cause}" }
}

// The record's saved description matches one that isn't its twin, or isn't the same as its twin's.
pub type DescriptionError<Id> = ambiguous(Id) | twins_differ(Id)

DescriptionError<Id: Shown> is Shown {
  fn text(self) -> LogLine {
    match self {
      :ambiguous(id) => "the description of {id} matches a record that isn't its twin"
      :twins_differ(id) => "the description of {id} isn't the same as its twin's"
    }
  }
}

pub type Version = Int where it == 1, "must be 1"

// No field has a default, so a text that leaves one out is refused.
pub data Saved<Id> {
  version: Version,
  required: List<Text>,
  preferred: List<Text>,
  records: List<SavedRecord<Id>>,
}

pub Saved<Id: Json> is Json

// `shown` names the optional attributes in the record's description.
pub data SavedRecord<Id> { id: Id, attributes: List<(Text, Text)>, shown: List<Text> }

// Each entry's mask, which all of its records have to agree on.
pub fn shown_masks<Id: Key + Copy + Owned>(
  saved: [SavedRecord<Id>],
  schema: Schema,
  records: Membership<Id>,
) -> Map<EntryId, Mask> fails RecordError<Id> | DescriptionError<Id> {
  proved require every id: Id {
    records.entry_of.has(id) == saved.any(record => record.id == id)
  }

  claim succeeds == are_consistent(saved, schema, records)
  claim if succeeds {
    every entry: EntryId { result.has(entry) == records.members.has(entry) }
  }

  claim if succeeds {
    every record in saved {
      schema.shows(result[records.entry_of[record.id]], record.shown)
    }
  }

  claim if succeeds {
    every _, mask in result { schema.is_legal(mask) }
  }

  var masks = Map<EntryId, Mask>()
  for at, record in saved {
    invariant are_consistent(saved[..at], schema, records)
    invariant every entry, mask in masks {
      schema.is_legal(mask) and any done in saved[..at] { records.entry_of.get(done.id) == entry }
    }

    invariant every done in saved[..at] {
      records.entry_of.get(done.id) is some(entry)
        and masks.get(entry) is some(mask)
        and schema.shows(mask, done.shown)
    }

    mask = schema.mask(record.shown) catch error {
      fail RecordError.bad_attribute(record.id, error)
    }

    if masks.get_or_insert(records.entry_of[record.id], mask) != mask {
      fail DescriptionError.twins_differ(record.id)
    }
  }

  prove every entry, ids in records.members {
    records.entry_of.get(ids[0]) == entry and masks.has(entry)
  }

  masks
}

// Every attribute that's shown is known, and twins show the same ones.
pub spec fn are_consistent<Id: Key + Copy + Owned>(
  saved: [SavedRecord<Id>],
  schema: Schema,
  records: Membership<Id>,
) -> Bool {
  every a in saved {
    schema.knows_all(a.shown) and every b in saved {
      if records.entry_of.get(a.id) == records.entry_of.get(b.id) {
        schema.show_alike(a.shown, b.shown)
      }
    }
  }
}
