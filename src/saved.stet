// The form that a collection has as JSON text.

import json { Json }

// The text isn't in that form.
pub data FormError { cause: json.Error }

FormError is Shown {
  fn text(self) -> LogLine { "the text isn't a saved collection: {@cause}" }
}

// The record's saved description matches one that isn't its twin, or isn't the same as its twin's.
pub type DescriptionError<Id> = ambiguous(Id) | twins_differ(Id)

DescriptionError<Id: Shown> is Shown {
  fn text(self) -> LogLine {
    match self {
      :ambiguous(id) => "the description of {id} matches a record that isn't its twin"
      :twins_differ(id) => "the description of {id} isn't the same as its twin's"
    }
  }
}

pub type Version = Int where it == 1, "must be 1"

// No field has a default, so a text that leaves one out is refused.
pub data Saved<Id> {
  version: Version,
  required: List<Text>,
  preferred: List<Text>,
  records: List<SavedRecord<Id>>,
}

pub Saved<Id: Json> is Json

// `shown` names the optional attributes in the record's description.
pub data SavedRecord<Id> { id: Id, attributes: List<(Text, Text)>, shown: List<Text> }
