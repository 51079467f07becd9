// Gives one spelling to values that a reader couldn't tell apart.

import unicode
import ./row { Row }

// NFC comes last, since a hidden character between a letter and its accent would keep them apart.
pub fn clean(value: Str) -> Text {
  claim result == cleaned(value)

  // Most values are ASCII, which none of the steps changes.
  if value.bytes.is_ascii() { return value }

  var visible = ""
  for char in value.chars {
    invariant visible.bytes + utf8_chars(_rest).flat_map(code => visible_form(code))
      == utf8_chars(value).flat_map(code => visible_form(code))

    match char {
      '\u{ad}' | '\u{200b}' | '\u{2060}' | '\u{feff}' => {}
      '\u{a0}' | '\u{2007}' | '\u{202f}' => visible.push(' ')
      else => visible.push_char(char)
    }
  }

  unicode.nfc(visible)
}

// The one fact about cleaning that isn't proved: a cleaned value cleans to itself. spelling.tests
// tests it, and a claim that needs it names it as a condition.
pub spec fn cleaning_is_stable() -> Bool {
  opaque
  every value: Text { cleaned(cleaned(value)) == cleaned(value) }
}

// Given that fact, cleaning would change none of the row's values.
pub spec fn is_clean(row: Row) -> Bool {
  if cleaning_is_stable() {
    every cell in row {
      if cell is some(value) { cleaned(value) == value }
    }
  }
}

// What `clean` returns. It never returns the last case, which wouldn't fit in memory.
pub spec fn cleaned(value: Str) -> Text {
  opaque
  if every byte in value.bytes { byte < 0x80 } { return value }
  normal = unicode.nfc_spec(utf8_chars(value).flat_map(code => visible_form(code)))
  if normal.size <= Size.max_items() and is_utf8(normal) { normal } else { value }
}

spec fn visible_form(code: Int) -> List<u8> {
  match code {
    0xad | 0x200b | 0x2060 | 0xfeff => []
    0xa0 | 0x2007 | 0x202f => [' ']
    else => unicode.utf8_of_chars([code])
  }
}
