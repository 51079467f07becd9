// The form that a collection has as JSON text.

import json { Json }

pub type Version = Int where it == 1, "must be 1"

// No field has a default, so a text that leaves one out is refused.
pub data Saved<Id> {
  version: Version,
  required: List<Text>,
  preferred: List<Text>,
  records: List<SavedRecord<Id>>,
}

pub Saved<Id: Json> is Json

// `shown` names the optional attributes in the record's description.
pub data SavedRecord<Id> { id: Id, attributes: List<(Text, Text)>, shown: List<Text> }
