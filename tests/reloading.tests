import json
import telltale { Collection, ReloadReport }
import ./directory { directory, label, lee, lines, saying, with_email }

type Listed = (Int, List<(Text, Text)>)

fn first_export() -> List<Listed> {
  [(1, lee("Sales", "Oslo")), (2, lee("Legal", "Lima")), (3, lee("Sales", "Rome"))]
}

// Restores records with the ids from 1, and what each one's description shows.
fn showing(records: [(List<(Text, Text)>, List<Text>)]) -> Collection<Int> {
  saved = List.filled_by(records.size, at => {
    json.object()
      .put("id", at + 1)
      .put("attributes", records[at].0)
      .put("shown", records[at].1)
      .finish()
  })

  Collection<Int>.restore(
    directory(preferred: with_email).save().replace("[]", "[{saved.join(",")}]")
  )
}

test "a reload describes each record as if it came last, and a second one changes nothing" {
  var people = directory(preferred: with_email)
  report = people.reload(first_export())
  expect report == ReloadReport { changes: report.changes }
  expect lines(report.changes) == [
    "1: new -> name: Lee, city: Oslo",
    "2: new -> name: Lee, team: Legal",
    "3: new -> name: Lee, city: Rome",
  ]

  var again = first_export().reversed()
  again[1].1[0] = ("name", "Le\u{200b}e")
  expect people.reload(again) == ReloadReport {}
}

test "a reload removes what isn't listed, and keeps the descriptions that still work" {
  var people = directory(preferred: with_email)
  _ = people.reload(first_export())
  report = people.reload([
    (4, lee("Support", "Rome")),
    (2, lee("Legal", "Bern")),
    (1, lee("Sales", "Oslo")),
  ])
  expect report == ReloadReport { changes: report.changes, removed: [3] }
  expect lines(report.changes) == ["4: new -> name: Lee, team: Support"]
  expect people.ids().sorted() == [1, 2, 4] and people.attributes(2) == lee("Legal", "Bern")

  before = copy people
  newcomer: Listed = (5, [("name", "Kim")])
  expect people.reload([newcomer, (6, [("desk", "9")]), newcomer]) fails :bad_attribute(
    6,
    :unknown("desk"),
  )
  expect people == before
}

test "a reload fails with the first record at fault, and its id comes before its attributes" {
  var people = directory(preferred: with_email)
  _ = people.reload(first_export())
  before = copy people
  expect people.reload([(5, []), (6, []), (6, []), (5, [])]) fails :repeated_id(6)
  expect people.reload([(5, []), (5, [("desk", "9")])]) fails :repeated_id(5)
  expect people.reload([(1, [("city", "Oslo"), ("city", "Lima")]), (1, [])]) fails :bad_attribute(
    1,
    :conflicting("city"),
  )
  expect people == before
}

test "a description that's now ambiguous gains only what the final records call for" {
  var people = directory(preferred: with_email)
  _ = people.insert(1, lee("Sales", "Oslo"))
  expect lines(people.reload(first_export()).changes) == [
    "1: name: Lee -> name: Lee, city: Oslo",
    "2: new -> name: Lee, team: Legal",
    "3: new -> name: Lee, city: Rome",
  ]
}

test "an unchanged record's description loses nothing, and its new twin takes it" {
  var people =
    showing([(lee("Sales", "Oslo"), ["team", "email"]), (lee("Legal", "Oslo"), ["team"])])
  expect lines(
    people.reload([
      (2, lee("Sales", "Oslo")),
      (3, lee("Sales", "Rome")),
      (1, lee("Sales", "Oslo")),
    ]).changes
  )
    == [
      "2: name: Lee, team: Legal -> name: Lee, team: Sales, city: Oslo, no email",
      "3: new -> name: Lee, city: Rome",
      "1: name: Lee, team: Sales, no email -> name: Lee, team: Sales, city: Oslo, no email",
    ]
}

test "records that become twins keep the better of their descriptions, and can part again" {
  var people = showing([(lee("Sales", "Rome"), ["team"]), (lee("Legal", "Oslo"), ["city"])])
  joined = people.reload([(2, lee("Sales", "Oslo")), (1, lee("Sales", "Oslo"))])
  expect joined == ReloadReport { changes: joined.changes, twinned: [2, 1] }
  expect lines(joined.changes) == ["2: name: Lee, city: Oslo -> name: Lee, team: Sales"]

  parted = people.reload([(1, lee("Sales", "Oslo")), (3, [("name", "Kim")])])
  expect parted == ReloadReport { changes: parted.changes, removed: [2], untwinned: [1] }
  expect lines(parted.changes) == ["3: new -> name: Kim"]

  expect people.reload([]) == ReloadReport { removed: [1, 3] }
  expect people.size() == 0
}

test "between two descriptions that work, what the twins lack ranks lowest" {
  in_oslo: List<(Text, Text)> = [("name", "Lee"), ("city", "Oslo")]
  var people = showing([([("name", "Lee")], ["team"]), (lee("Legal", "Oslo"), ["city"])])
  expect lines(people.reload([(1, in_oslo), (2, in_oslo)]).changes)
    == ["1: name: Lee, no team -> name: Lee, city: Oslo"]
}

test "a description stays with its record's id, and not with its attributes" {
  var people = showing([(lee("Sales", "Oslo"), ["city"])])
  expect people.reload([(2, lee("Sales", "Oslo"))]).removed == [1]
  expect label(people, 2) == "name: Lee"
}

test "records that swap their attributes swap their descriptions" {
  var people = directory()
  _ = people.reload([(1, lee("Sales", "Oslo")), (2, lee("Legal", "Lima"))])
  report = people.reload([(1, lee("Legal", "Lima")), (2, lee("Sales", "Oslo"))])
  expect report == ReloadReport { changes: report.changes }
  expect lines(report.changes) == [
    "1: name: Lee, team: Sales -> name: Lee, team: Legal",
    "2: name: Lee, team: Legal -> name: Lee, team: Sales",
  ]

  expect people.find(saying([("name", "Lee"), ("team", "Sales")])) == :one(2)
}
