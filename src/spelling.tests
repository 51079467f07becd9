const affected = "\u{ad}\u{200b}\u{2060}\u{feff}\u{a0}\u{2007}\u{202f}"

// If NFC could make one of the seven, a stored value would change when `find` cleaned it again, and
// a description wouldn't find its own record.
test "every character but the seven is only normalized, and never into one of them" {
  set_time_limit(120s)
  for code in 0..=0x10_ffff {
    char = Char.of(u32(code)) else continue
    value = "{char}"
    if affected.contains(value) { continue }
    expect clean(value) == unicode.nfc(value)
    expect not unicode.nfd(value).chars.any(part => affected.contains("{part}"))
  }
}

test "cleaning twice is the same as cleaning once" (value: Text) {
  expect clean(clean(value)) == clean(value)
}
