fn said(attribute: Str, value: Str?) -> Text { "{Detail { attribute, value }}" }

test "a description reads as a list of its details" {
  description = Description {
    details: [
      Detail { attribute: "name", value: "Zoë Lee" },
      Detail { attribute: "city", value: none },
    ],
  }

  expect "{description}" == "name: Zoë Lee, no city"
  expect "{Description { details: [] }}" == ""
}

test "what could be misread is quoted" {
  expect said("name", "Lee, city: Oslo") == `name: "Lee, city: Oslo"`
  expect said("name", "") == `name: ""`
  expect said("name", "Lee ") == `name: "Lee "`
  expect said("name", "Lee\n") == `name: "Lee\u{a}"`
  expect said("name", `"Lee"`) == `name: "\"Lee\""`
  expect said("a: b", none) == `no "a: b"`
}

test "a space at either end is quoted, even if it isn't ASCII" {
  space = each("\u{a0}", "\u{2003}", "\u{3000}")
  expect said("name", "Lee{space}") == "name: \"Lee{space}\""
  expect said("{space}name", none) == "no \"{space}name\""
  expect said("name", "Zoë{space}Lee") == "name: Zoë{space}Lee"
}

test "text that could disturb a terminal is escaped" (attribute: Text, value: Text) {
  expect not said(attribute, value).chars.any(char => char.is_unsafe_to_print())
  expect said("name", "Lee\u{202e}") == `name: "Lee\u{202e}"`
  expect said("name", "\u{85}") == `name: "\u{85}"`
}

test "different descriptions never read the same" {
  awkward: List<Text> = [
    "a",
    "",
    " a",
    "no a",
    "a: a",
    "a, a",
    "a, no a",
    `"a"`,
    `""`,
    `a\`,
    "\n",
    `\u{a}`,
  ]
  var details = List<Detail>()
  for attribute in awkward {
    details.push(Detail { attribute, value: none })
    for value in awkward { details.push(Detail { attribute, value }) }
  }

  var texts = Set<Text>()
  for first in details {
    expect texts.add("{Description { details: [first] }}")
    for second in details {
      expect texts.add("{Description { details: [first, second] }}")
    }
  }
}

test "a description can be sent as JSON and read back" (description: Description) {
  expect json.decode<Description>(json.encode(description)) == description
}
