// Examples of single edits and lookups. tests/ has those of the other calls, and the model.

import ./tests/directory { directory, kim, label, lee, lines, saying, three_lees }

test "three people named Lee get just enough to tell them apart" {
  lees = three_lees()
  expect label(lees, 1) == "name: Lee, team: Sales, city: Oslo"
  expect label(lees, 2) == "name: Lee, team: Legal"
  expect label(lees, 3) == "name: Lee, city: Lima"
  expect label(lees, 4) is none
  expect lees.size() == 3 and lees.ids() == [1, 2, 3] and lees.twins().is_empty()
}

test "an insertion reports the newcomer, and each description that it matched" {
  var lees = three_lees()
  expect lines(lees.insert(4, kim("Legal", "Oslo")).changes) == ["4: new -> name: Kim"]
  expect lines(lees.insert(5, kim("Sales", "Lima")).changes)
    == ["5: new -> name: Kim, team: Sales", "4: name: Kim -> name: Kim, team: Legal"]
}

test "a missing attribute tells a record apart, even from an empty value" {
  var lees = directory()
  _ = lees.insert(1, [("name", "Lee")])
  _ = lees.insert(2, [("name", "Lee"), ("city", "")])
  expect label(lees, 1) == "name: Lee, no city" and label(lees, 2) == `name: Lee, city: ""`
}

test "a required attribute appears even if the record lacks it" {
  var nameless = directory()
  expect lines(nameless.insert(1, []).changes) == ["1: new -> no name"]
}

test "a backslash is only escaped in a value that's quoted" {
  people = directory([[("name", `a\b`)], [("name", `a\b, c`)]])
  expect label(people, 1) == `name: a\b` and label(people, 2) == `name: "a\\b, c"`
}

test "twins are reported, share a description, and change together" {
  var lees = three_lees()
  report = lees.insert(4, lee("Legal", "Oslo"))
  expect report.twins == [2] and lines(report.changes) == ["4: new -> name: Lee, team: Legal"]
  expect lees.twins() == [[2, 4]]
  expect lees.insert(5, lee("Legal", "Rome")).changes.map(change => change.id) == [5, 2, 4]
  expect label(lees, 2) == "name: Lee, team: Legal, city: Oslo" and label(lees, 4) == label(lees, 2)
}

test "with no attributes at all, every record is a twin" {
  var blanks = Collection<Text>.new()
  _ = blanks.insert("a", [])
  expect blanks.insert("b", []).twins == ["a"]
  expect blanks.describe("b") == Description { details: [] }
}

test "an insertion that's refused changes nothing" {
  var lees = three_lees()
  expect lees.insert(1, kim("Legal", "Oslo")) fails IdError.taken
  expect lees.insert(4, [("name", "Lee"), ("salary", "9")]) fails AttributeError.unknown("salary")
  expect lees.insert(4, [("city", "Oslo"), ("city", "Lima")]) fails AttributeError.conflicting(
    "city"
  )
  expect lees == three_lees()
}

test "a record is found by its description" {
  lees = three_lees()
  id = each(1, 2, 3)
  expect lees.find(try lees.describe(id)) == :one(id)
}

test "a record's attributes can be read back" {
  var lees = directory()
  _ = lees.insert(1, [("city", "Oslo"), ("name", "Lee")])
  expect lees.attributes(1) == [("name", "Lee"), ("city", "Oslo")]
  expect lees.attributes(2) is none
}

test "a description that's out of date is ambiguous, and one of twins finds them all" {
  var lees = three_lees()
  in_legal = try lees.describe(2)
  _ = lees.insert(4, lee("Legal", "Oslo"))
  expect lees.find(in_legal) == :twins([2, 4])
  _ = lees.insert(5, lee("Legal", "Rome"))
  expect lees.find(in_legal) == :ambiguous([2, 4, 5])
}

test "a description may be written by hand" {
  lees = three_lees()
  expect lees.find(saying([("city", "Oslo"), ("team", "Sales")])) == :one(1)
  expect lees.find(saying([("city", "Lima"), ("city", "Lima")])) == :one(3)
  expect lees.find(saying([("city", none)])) == :nothing
  expect lees.find(saying([("name", "lee")])) == :nothing
  expect lees.find(saying([])) == :ambiguous([1, 2, 3])
  expect directory().find(saying([])) == :nothing
  expect lees.find(saying([("town", "Oslo")])) fails :unknown("town")
  expect lees.find(saying([("city", none), ("city", "Oslo")])) fails :conflicting("city")
}

test "a removal leaves the other descriptions as they were" {
  var lees = three_lees()
  in_legal = try lees.describe(2)
  expect lees.remove(2) == Report {}
  expect label(lees, 1) == "name: Lee, team: Sales, city: Oslo"
  expect not lees.has(2) and lees.find(in_legal) == :nothing
  expect lees.remove(2) fails :unknown
}

test "a twin keeps its description when the other goes" {
  var lees = three_lees()
  _ = lees.insert(4, lee("Legal", "Oslo"))
  expect lees.remove(2) == Report { former_twins: [4] }
  expect lees.twins().is_empty() and label(lees, 4) == "name: Lee, team: Legal"
  expect lees.find(try lees.describe(4)) == :one(4)
}

test "an id that comes back is a newcomer, and may match a description that another had" {
  var lees = directory([lee("Sales", "Oslo"), lee("Legal", "Oslo")])
  (first, second) = (try lees.describe(1), try lees.describe(2))
  for id in [1, 2] { _ = lees.remove(id) }
  expect lines(lees.insert(1, lee("Legal", "Lima")).changes) == ["1: new -> name: Lee"]
  expect "{second}" == "name: Lee, team: Legal" and lees.find(second) == :one(1)
  expect lees.find(first) == :nothing
}

test "a tidy drops what removals have made needless" {
  var lees = three_lees()
  expect lees.tidy() == Report {}
  _ = lees.remove(2)
  expect lines(lees.tidy().changes)
    == ["1: name: Lee, team: Sales, city: Oslo -> name: Lee, city: Oslo"]
  _ = lees.remove(1)
  expect lines(lees.tidy().changes) == ["3: name: Lee, city: Lima -> name: Lee"]
}

test "a tidy drops what a later detail has made needless" {
  var lees = directory()
  _ = lees.insert(1, lee("Sales", "Oslo"))
  _ = lees.insert(2, lee("Legal", "Rome"))
  _ = lees.insert(3, lee("Sales", "Lima"))
  expect lines(lees.tidy().changes)
    == ["1: name: Lee, team: Sales, city: Oslo -> name: Lee, city: Oslo"]
}

test "where either of two details would do, a tidy keeps the preferred one" {
  var lees = three_lees()
  _ = lees.insert(4, lee("Legal", "Lima"))
  for id in [2, 3] { _ = lees.remove(id) }
  _ = lees.tidy()
  expect label(lees, 1) == "name: Lee, team: Sales"
}

test "a tidy doesn't swap a detail for a more preferred one" {
  var lees = three_lees()
  _ = lees.remove(1)
  expect lees.tidy() == Report {} and label(lees, 3) == "name: Lee, city: Lima"
}

test "a tidy reports both twins' changes, and names neither as a twin" {
  var lees = directory([lee("Sales", "Oslo"), lee("Sales", "Oslo"), lee("Legal", "Oslo")])
  _ = lees.remove(3)
  report = lees.tidy()
  expect report == Report { changes: report.changes }
  expect lines(report.changes)
    == ["1: name: Lee, team: Sales -> name: Lee", "2: name: Lee, team: Sales -> name: Lee"]
}

test "an update keeps a description that still works, even if a shorter one would" {
  var lees = three_lees()
  _ = lees.remove(2)
  _ = lees.remove(1)
  expect lees.update(3, lee("Legal", "Lima")) == Report {}
  expect lees.attributes(3) == lee("Legal", "Lima")
  expect label(lees, 3) == "name: Lee, city: Lima"
}

test "an update replaces a description that's no longer true, and extends those that it matches" {
  var lees = three_lees()
  expect lines(lees.update(1, lee("Legal", "Rome")).changes) == [
    "1: name: Lee, team: Sales, city: Oslo -> name: Lee, city: Rome",
    "2: name: Lee, team: Legal -> name: Lee, team: Legal, city: Oslo",
  ]
}

test "an update can make twins, and separate them" {
  var lees = three_lees()
  joined = lees.update(3, lee("Legal", "Oslo"))
  expect joined.twins == [2]
    and lines(joined.changes) == ["3: name: Lee, city: Lima -> name: Lee, team: Legal"]
  expect lees.update(3, lee("Legal", "Oslo")) == Report { twins: [2] }

  parted = lees.update(3, lee("Legal", "Rome"))
  expect parted.twins.is_empty() and parted.former_twins == [2] and lees.twins().is_empty()
  expect lines(parted.changes) == [
    "3: name: Lee, team: Legal -> name: Lee, city: Rome",
    "2: name: Lee, team: Legal -> name: Lee, team: Legal, city: Oslo",
  ]
}

test "an update to no attributes makes a twin of a record that has none" {
  var people = directory([lee("Sales", "Oslo"), []])
  report = people.update(1, [])
  expect lines(report.changes) == ["1: name: Lee -> no name"] and report.twins == [2]
  expect people.find(saying([("name", none)])) == :twins([2, 1])
}

test "an update that's refused changes nothing" {
  var lees = three_lees()
  expect lees.update(4, []) fails IdError.unknown
  expect lees.update(1, [("salary", "9")]) fails AttributeError.unknown("salary")
  expect lees == three_lees()
}

test "ids can be tuples, which differ if any part does" {
  var printers = Collection<(Text, Int)>.new(["model"], ["tray"])
  _ = printers.insert(("Oslo", 1), [("model", "LX"), ("tray", "A4")])
  expect printers.insert(("Oslo", 1), []) fails IdError.taken
  expect printers.insert(("Oslo", 2), [("model", "LX"), ("tray", "A4")]).twins == [("Oslo", 1)]
  report = printers.insert(("Lima", 1), [("model", "LX"), ("tray", "A3")])
  expect report.changes.map(change => change.id) == [("Lima", 1), ("Oslo", 1), ("Oslo", 2)]
  expect printers.twins() == [[("Oslo", 1), ("Oslo", 2)]]
  expect printers.update(("Oslo", 2), [("model", "MX")]).former_twins == [("Oslo", 1)]
  expect printers.find(try printers.describe(("Oslo", 2))) == :one(("Oslo", 2))

  _ = printers.remove(("Oslo", 1))
  expect printers.tidy().changes.map(change => (change.id, "{change.after}"))
    == [(("Lima", 1), "model: LX")]
}

test "a refusal says what was wrong" {
  expect "{IdError.taken}" == "a record already has that id"
  expect "{IdError.unknown}" == "no record has that id"
  expect "{AttributeError.unknown("salary")}"
    == "the attribute salary is neither required nor in the order of preference"
  expect "{AttributeError.conflicting("city")}" == "the attribute city has two different values"
}

test "a record is described by what it has, and not by all that it lacks" {
  optional: List<Text> = ["team", "city", "floor", "desk", "phone", "pager"]
  var lees = Collection<Int>.new(["name"], optional)
  for at, attribute in optional {
    report = lees.insert(at + 1, [("name", "Lee"), (attribute, "5")])
    expect report.changes.map(change => change.id) == if at == 1 { [2, 1] } else { [at + 1] }
  }

  for at, attribute in optional { expect label(lees, at + 1) == "name: Lee, {attribute}: 5" }
  expect lees.tidy() == Report {}
}

test "a description gains what its record has, before a preferred attribute that it lacks" {
  var lees = directory()
  _ = lees.insert(1, [("name", "Lee"), ("city", "Lima")])
  expect lines(lees.insert(2, lee("Sales", "Oslo")).changes)
    == ["2: new -> name: Lee, team: Sales", "1: name: Lee -> name: Lee, city: Lima"]
}

test "what a record lacks is said if nothing else would do, and kept until a tidy can drop it" {
  var lees = directory()
  _ = lees.insert(1, [("name", "Lee"), ("city", "Oslo")])
  _ = lees.insert(2, lee("Sales", "Oslo"))
  expect label(lees, 1) == "name: Lee, no team"
  expect lees.update(2, lee("Sales", "Lima")) == Report {}
  expect lees.tidy() == Report {}

  expect lines(lees.insert(3, [("name", "Lee"), ("city", "Rome")]).changes) == [
    "3: new -> name: Lee, city: Rome",
    "1: name: Lee, no team -> name: Lee, no team, city: Oslo",
  ]
  _ = lees.remove(3)
  expect lines(lees.tidy().changes)
    == ["1: name: Lee, no team, city: Oslo -> name: Lee, city: Oslo"]
}
