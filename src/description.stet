// What's said about a record, and how that reads as text.

import json { Json }
import unicode

// One thing that's said about a record. A value of none says that the record lacks the attribute.
pub data Detail is Json { attribute: Text, value: Text? }

// A description matches each record that all of its details are true of.
pub data Description is Json { details: List<Detail> }

// Reads like `name: Lee, no city`.
Description is Shown {
  fn text(self) -> Text { @details.map(detail => "{detail}").join(", ") }
}

Detail is Shown {
  fn text(self) -> Text {
    match @value {
      some(value) => "{spelled(@attribute)}: {spelled(value)}"
      none => "no {spelled(@attribute)}"
    }
  }
}

// Quotes whatever could be mistaken for punctuation or overlooked, since two descriptions that
// read the same would tell nothing apart.
fn spelled(words: Str) -> Text {
  is_plain = not words.is_empty()
    and words == unicode.trim(words)
    and not words.chars.any(char => char is ',' | ':' | '"' or char.is_unsafe_to_print())
  if is_plain { words } else { quoted(words) }
}

fn quoted(words: Str) -> Text {
  var text = `"`
  for char in words.chars {
    if char.is_unsafe_to_print() {
      text.add("\\u\{{Int(char).hex(1)}}")
    } else {
      if char is '"' | '\\' { text.push('\\') }
      text.push_char(char)
    }
  }

  text + `"`
}
