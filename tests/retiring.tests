import telltale { AttributeError, Collection, ReloadReport, RequiredError }
import ./directory { directory, kim, label, lee, lines, saying, three_lees }

fn two_lees_and_kim() -> Collection<Int> {
  directory([lee("Sales", "Oslo"), lee("Legal", "Lima"), kim("Sales", "Oslo")])
}

test "a retired attribute leaves the descriptions and new saves, but not an earlier save" {
  var people = directory([lee("Sales", "Oslo"), lee("Sales", "Lima")])
  _ = people.remove(2)
  earlier = people.save()
  report = people.retire("city")
  expect report == ReloadReport { changes: report.changes }
  expect lines(report.changes) == ["1: name: Lee, city: Oslo -> name: Lee"]
  expect people.save()
    == `{"version":1,"required":["name"],"preferred":["team"],"records":[`
      + `{"id":1,"attributes":[["name","Lee"],["team","Sales"]],"shown":[]}]}`
  expect label(Collection<Int>.restore(earlier), 1) == "name: Lee, city: Oslo"
}

test "a description that didn't mention the attribute stays, but its record loses the value" {
  var people = two_lees_and_kim()
  expect people.retire("city") == ReloadReport {}
  expect label(people, 1) == "name: Lee, team: Sales"
  expect people.attributes(3) == [("name", "Kim"), ("team", "Sales")]
}

test "every call refuses a retired attribute as unknown" {
  var people = two_lees_and_kim()
  _ = people.retire("city")
  ann: List<(Text, Text)> = [("name", "Ann"), ("team", "Sales"), ("city", "Rome")]
  in_oslo = saying([("city", "Oslo")])
  expect people.insert(4, ann) fails AttributeError.unknown("city")
  expect people.update(3, ann) fails AttributeError.unknown("city")
  expect people.reload([(4, ann)]) fails :bad_attribute(4, :unknown("city"))
  expect people.find(in_oslo) fails :unknown("city")
  expect people.retire("city") fails AttributeError.unknown("city")
}

test "a detail that's no longer needed stays until a tidy" {
  var people = three_lees()
  for id in [2, 3] { _ = people.remove(id) }
  expect lines(people.retire("team").changes)
    == ["1: name: Lee, team: Sales, city: Oslo -> name: Lee, city: Oslo"]
  _ = people.tidy()
  expect label(people, 1) == "name: Lee"
}

test "a description stops saying that its record lacks the attribute" {
  var people = directory([[("name", "Lee"), ("team", "Sales")], lee("Sales", "Oslo")])
  _ = people.remove(2)
  expect lines(people.retire("city").changes) == ["1: name: Lee, no city -> name: Lee"]
}

test "a required or unknown attribute is refused, and nothing changes" {
  var people =
    directory([lee("Sales", "Oslo")], preferred: each(["team", "city"], ["team", "name", "city"]))
  before = people.save()
  expect people.retire("name") fails RequiredError { attribute: "name" }
  expect people.retire("shoe") fails AttributeError.unknown("shoe")
  expect people.save() == before
  expect "{RequiredError { attribute: "name" }}"
    == "the attribute name is required, so it can't be retired"
}

test "the other attributes keep their order of preference, and can still be looked up" {
  var people = directory([lee("Sales", "Oslo") + [("floor", "1")]], ["team", "city", "floor"])
  _ = people.retire("city")
  _ = people.insert(2, [("name", "Lee"), ("team", "Legal"), ("floor", "2")])
  expect label(people, 1) == "name: Lee, team: Sales"
  expect label(people, 2) == "name: Lee, team: Legal"
  expect people.find(saying([("floor", "1")])) == :one(1)
}

test "a description that's left ambiguous gains what it needs" {
  var people = directory([lee("Sales", "Oslo"), lee("Legal", "Lima")])
  report = people.retire("team")
  expect report == ReloadReport { changes: report.changes }
  expect lines(report.changes).sorted() == [
    "1: name: Lee, team: Sales -> name: Lee, city: Oslo",
    "2: name: Lee, team: Legal -> name: Lee, city: Lima",
  ]
}

test "records that differed only in the attribute become twins" {
  var people = directory([lee("Sales", "Oslo"), lee("Sales", "Lima"), lee("Sales", "Lima")])
  report = people.retire("city")

  // The other two were twins already.
  expect report == ReloadReport { changes: report.changes, twinned: [1] }
  expect lines(report.changes).sorted() == [
    "1: name: Lee, city: Oslo -> name: Lee",
    "2: name: Lee, city: Lima -> name: Lee",
    "3: name: Lee, city: Lima -> name: Lee",
  ]

  expect people.twins().map(group => group.sorted()) == [[1, 2, 3]]
}

test "new twins share every value that either of them showed, but not just one's `no …`" {
  var people = Collection<Int>.restore(
    `{"version":1,"required":[],"preferred":["team","city","floor"],"records":[`
      + `{"id":1,"attributes":[["team","Sales"],["city","Oslo"]],"shown":["team","city"]},`
      + `{"id":2,"attributes":[["team","Sales"],["city","Lima"]],"shown":["city","floor"]}]}`
  )
  expect lines(people.retire("city").changes).sorted()
    == ["1: team: Sales, city: Oslo -> team: Sales", "2: city: Lima, no floor -> team: Sales"]
}

fn teamless(city: Str) -> List<(Text, Text)> { [("name", "Lee"), ("city", city)] }

test "a new twin doesn't take a `no …` that only the other showed" {
  var people = directory([teamless("Oslo"), lee("Sales", "Oslo"), teamless("Lima")])
  _ = people.remove(2)
  report = people.retire("city")
  expect report.twinned.sorted() == [1, 3]
  expect lines(report.changes).sorted()
    == ["1: name: Lee, no team, city: Oslo -> name: Lee", "3: name: Lee, city: Lima -> name: Lee"]
}

test "new twins gain a `no …` that they need" {
  var people = directory([teamless("Oslo"), lee("Sales", "Oslo"), teamless("Lima")])
  _ = people.retire("city")
  expect [1, 3].all(id => label(people, id) == "name: Lee, no team")
  expect label(people, 2) == "name: Lee, team: Sales"
}

test "new twins keep a `no …` that both showed, until a tidy" {
  var people =
    directory([teamless("Oslo"), lee("Sales", "Oslo"), teamless("Lima"), lee("Sales", "Lima")])
  for id in [2, 4] { _ = people.remove(id) }
  expect lines(people.retire("city").changes).sorted() == [
    "1: name: Lee, no team, city: Oslo -> name: Lee, no team",
    "3: name: Lee, no team, city: Lima -> name: Lee, no team",
  ]

  _ = people.tidy()
  expect [1, 3].all(id => label(people, id) == "name: Lee")
}

test "a new twin takes a value that only the other showed" {
  var people = three_lees()
  _ = people.remove(2)
  expect lines(people.retire("city").changes).sorted() == [
    "1: name: Lee, team: Sales, city: Oslo -> name: Lee, team: Sales",
    "3: name: Lee, city: Lima -> name: Lee, team: Sales",
  ]
}

test "the only attribute can be retired, with or without records" {
  var people = Collection<Int>.new(preferred: ["city"])
  ids = List.filled_by(each(0, 2), id => id)
  for id in ids { _ = people.insert(id, [("city", "city {id}")]) }
  expect people.retire("city").twinned.sorted() == ids
  expect ids.all(id => label(people, id) == "" and people.attributes(id) == [])
}

test "records that lack a required attribute can become twins" {
  var people =
    directory([[("team", "Sales"), ("city", "Oslo")], [("team", "Sales"), ("city", "Lima")]])
  report = people.retire("city")
  expect lines(report.changes).sorted()
    == ["1: no name, city: Oslo -> no name", "2: no name, city: Lima -> no name"]
  expect report.twinned.sorted() == [1, 2]
}

// A sketch has eight columns to a word, so the ninth moves to another word.
test "the ninth attribute is still searched once it has become the eighth" {
  names = List.filled_by(9, at => "a{at + 1}")
  xs: List<(Text, Text)> = names[..8].map(name => (name, "x"))
  var records = Collection<Int>.new(names[..1], names[1..])
  _ = records.insert(1, xs + [("a9", "p")])
  _ = records.insert(2, xs + [("a9", "q")])
  expect records.retire("a2") == ReloadReport {}
  expect records.find(saying([("a9", "q")])) == :one(2)

  other_six = xs.filter(((name, _)) => name != "a2" and name != "a8")
  expect lines(records.insert(3, other_six + [("a8", "y"), ("a9", "q")]).changes)
    == ["3: new -> a1: x, a8: y", "2: a1: x, a9: q -> a1: x, a8: x, a9: q"]
}

test "with pairs as ids, every optional attribute can be retired, and the twins restored" {
  ids: List<(Text, Int)> = [("HR", 1), ("HR", 2)]
  var people = Collection<(Text, Int)>.new(["name"], ["team", "city"])
  _ = people.reload([(ids[0], lee("Sales", "Oslo")), (ids[1], lee("Legal", "Lima"))])
  _ = people.retire("team")
  expect ids.map(id => label(people, id)) == ["name: Lee, city: Oslo", "name: Lee, city: Lima"]
  _ = people.retire("city")
  expect ids.all(id => label(people, id) == "name: Lee")

  text = people.save()
  expect text.contains(`"preferred":[]`)
  expect Collection<(Text, Int)>.restore(text).twins().map(group => group.sorted()) == [ids]
}
