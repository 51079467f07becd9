// Gives one spelling to values that a reader couldn't tell apart.

import unicode

// NFC comes last, since a hidden character between a letter and its accent would keep them apart.
pub fn clean(value: Str) -> Text {
  // Most values are ASCII, which none of the steps changes.
  if value.bytes.is_ascii() { return value }

  var visible = ""
  for char in value.chars {
    match char {
      '\u{ad}' | '\u{200b}' | '\u{2060}' | '\u{feff}' => {}
      '\u{a0}' | '\u{2007}' | '\u{202f}' => visible.push(' ')
      else => visible.push_char(char)
    }
  }

  unicode.nfc(visible)
}
