const affected = "\u{ad}\u{200b}\u{2060}\u{feff}\u{a0}\u{2007}\u{202f}"

// If NFC could make one of the seven, a stored value would change when `find` cleaned it again, and
// a description wouldn't find its own record.
test "every character but the seven is only normalized, and never into one of them" {
  set_time_limit(120s)
  for code in 0..=0x10_ffff {
    char = Char.of(u32(code)) else continue
    value = "{char}"
    if affected.contains(value) { continue }
    expect clean(value) == unicode.nfc(value)
    expect not unicode.nfd(value).chars.any(part => affected.contains("{part}"))
  }
}

// This test and the next are of `cleaning_is_stable`, which a claim of `find` rests on.
test "cleaning twice is the same as cleaning once" (value: Text) {
  expect clean(clean(value)) == clean(value)
}

test "the same, for every short run of the seven and of what NFC joins, splits or reorders" {
  pieces =
    (affected + "e\u{eb}\u{308}\u{323}\u{344}\u{1112}\u{1161}\u{11ab}\u{2000}\u{212b}").char_list()
  for first in pieces {
    for second in pieces {
      for third in pieces {
        once = clean("{first}{second}{third}")
        expect clean(once) == once
      }
    }
  }
}
