import json { Json }
import telltale { Collection, DescriptionError, FormError, RecordError }
import ./directory { directory, label, lee, with_email }

const lee_in_sales = `{"version":1,"required":["name"],"preferred":["team","city","email"],`
  + `"records":[{"id":1,"attributes":[["name","Lee"],["team","Sales"],["city","Oslo"]],`
  + `"shown":["team"]}]}`

test "a save has each record's attributes, and what its description shows" {
  var people = directory(preferred: with_email)
  _ = people.insert(1, lee("Sales", "Oslo"))
  _ = people.insert(2, lee("Legal", "Lima"))
  _ = people.remove(2)
  expect label(people, 1) == "name: Lee, team: Sales"
  expect people.save() == lee_in_sales
}

test "a save names each attribute once, and leaves out no empty list" {
  expect Collection<Int>.new().save() == `{"version":1,"required":[],"preferred":[],"records":[]}`

  var records = Collection<Text>.new(["b", "a", "b"], ["d", "a", "c", "d"])
  _ = records.insert("x", [("c", "\u{200b}"), ("c", "")])
  expect records.save()
    == `{"version":1,"required":["b","a"],"preferred":["d","c"],`
      + `"records":[{"id":"x","attributes":[["c",""]],"shown":[]}]}`
}

test "a pair is saved as a list, and what a record lacks can be shown" {
  var printers = Collection<(Text, Int)>.new([], ["tray"])
  _ = printers.insert(("Oslo", 1), [])
  _ = printers.insert(("Oslo", 2), [("tray", "A4")])
  _ = printers.remove(("Oslo", 2))
  expect printers.save()
    == `{"version":1,"required":[],"preferred":["tray"],`
      + `"records":[{"id":["Oslo",1],"attributes":[],"shown":["tray"]}]}`
}

fn restored(text: Str) -> Collection<Int> { Collection<Int>.restore(text) }

// That text, with another Lee in Sales.
fn with_second(id: Int, city: Str, shown: Str) -> Text {
  second = "\{\"id\":{id},\"attributes\":{json.encode(lee("Sales", city))},\"shown\":{shown}}"
  "{lee_in_sales.trim_suffix("]}")},{second}]}"
}

test "a restore keeps a description that isn't tidy" {
  var people = restored(each(lee_in_sales, json.pretty(lee_in_sales) + "\n"))
  expect people.ids() == [1] and people.attributes(1) == lee("Sales", "Oslo")
  expect label(people, 1) == "name: Lee, team: Sales" and people.save() == lee_in_sales
  expect people.tidy().changes.map(change => (change.id, "{change.after}")) == [(1, "name: Lee")]
}

test "a restore refuses a description that matches another record" {
  expect restored(with_second(2, "Lima", `["city"]`)) fails :ambiguous(1)
}

test "a restore takes twins only if they have the same description" {
  people = restored(with_second(2, "Oslo", `["team"]`))
  expect people.twins() == [[1, 2]] and label(people, 2) == "name: Lee, team: Sales"
  expect restored(
    with_second(2, "Oslo", each(`["city"]`, `["team","email"]`, "[]"))
  ) fails :twins_differ(2)
}

test "a restore refuses a text that isn't the form" {
  (right, wrong) = each(
    (`"version":1`, `"version":2`),
    (`"version":1`, `"version":0`),
    (`"version":1`, `"version":"1"`),
    (`"version":1,`, ""),
    (`"version":1`, `"version":1,"version":1`),
    (`"version":1`, `"version":1,"note":""`),
    (`"required":["name"],`, ""),
    (`"preferred":["team","city","email"],`, ""),
    (`"id":1,`, ""),
    (`"id":1`, `"id":"1"`),
    (`"id":1`, `"id":1.5`),
    (`"id":1`, `"id":9223372036854775808`),
    (`"id":1`, `"id":1,"note":""`),
    (`["city","Oslo"]`, `["city"]`),
    (`["city","Oslo"]`, `["city","Oslo","Lima"]`),
    (`["city","Oslo"]`, `["city",null]`),
    (`"Oslo"`, `"\ud800"`),
    (`"shown"`, `"shwon"`),
    (`,"shown":["team"]`, ""),
    (`"shown":["team"]`, `"shown":null`),
    ("}]}", "}]"),
    ("}]}", "}]}x"),
    (lee_in_sales, `{"version":1,"required":[],"preferred":[]}`),
    (lee_in_sales, "[1,[],[],[]]"),
    (lee_in_sales, ""),
  )

  expect restored(lee_in_sales.replace(right, wrong)) fails FormError { .. }
}

test "a restore refuses a repeated id" {
  expect restored(with_second(1, "Oslo", `["team"]`)) fails :repeated_id(1)
}

test "a restore refuses an attribute that's unlisted, or has two values" {
  expect restored(lee_in_sales.replace(`["team"]`, `["desk"]`)) fails :bad_attribute(
    1,
    :unknown("desk"),
  )
  expect restored(lee_in_sales.replace(`["city",`, `["desk",`)) fails :bad_attribute(
    1,
    :unknown("desk"),
  )
  expect restored(lee_in_sales.replace(`["city",`, `["team",`)) fails :bad_attribute(
    1,
    :conflicting("team"),
  )
}

test "order, repeats and required attributes make no difference to what's shown" {
  people = restored(lee_in_sales.replace(`["team"]`, `["email","name","team","team"]`))
  expect label(people, 1) == "name: Lee, team: Sales, no email"
  expect restored(with_second(2, "Oslo", `["team","name","team"]`)).twins() == [[1, 2]]
}

test "an attribute that's listed twice keeps its first place" {
  text = lee_in_sales.replace(`"email"]`, `"name","email","team"]`)
  expect restored(text).save() == lee_in_sales
}

test "a text with repeated attributes and a large id is read exactly" {
  text = `{"version":1,"required":["name"],"preferred":["team","name","team"],"records":[`
    + `{"id":9007199254740993,"attributes":[["name","Lee"],["team","Sales"]],"shown":["team"]}]}`

  people = restored(text)
  expect label(people, 9007199254740993) == "name: Lee, team: Sales"
  expect people.save() == text.replace(`["team","name","team"]`, `["team"]`)
  expect restored(text.replace("9007199254740993", `"1"`)) fails FormError { .. }
}

test "a pair is restored from a list, and can show what its record lacks" {
  text = `{"version":1,"required":[],"preferred":["tray"],`
    + `"records":[{"id":["Oslo",1],"attributes":[],"shown":["tray"]}]}`

  printers = Collection<(Text, Int)>.restore(text)
  expect printers.describe(("Oslo", 1)) is some(description) and "{description}" == "no tray"
  expect printers.save() == text
}

test "a restore cleans values before it compares them" {
  people = restored(with_second(2, "Os\u{200b}lo", `["team"]`))
  expect people.twins() == [[1, 2]] and people.attributes(2) == lee("Sales", "Oslo")
  expect restored(with_second(2, "Os\u{ad}lo", `["city"]`)) fails :twins_differ(2)
}

test "a restore's refusal says what was wrong" {
  _ = restored(lee_in_sales.replace(":1,\"r", ":2,\"r")) catch FormError(error) {
    expect "{error}" == `the text isn't a saved collection: "version": must be 1`
  }

  expect "{RecordError<Int>.repeated_id(1)}" == "the id 1 is repeated"
  expect "{RecordError<(Text, Int)>.bad_attribute(("Oslo", 1), :conflicting("city"))}"
    == `in the record ("Oslo", 1), the attribute city has two different values`
  expect "{DescriptionError<Int>.ambiguous(1)}"
    == "the description of 1 matches a record that isn't its twin"
  expect "{DescriptionError<Int>.twins_differ(2)}"
    == "the description of 2 isn't the same as its twin's"
}

fn check_restart<Id: Key + Copy + Owned + Json>(names: [Text], records: [(Id, Text)]) {
  var before = Collection<Id>.new(names.first_items(1), names)
  for at, (id, value) in records {
    if not before.has(id) {
      _ = before.insert(id, names.first_items(at % 4).map(name => (name, value)))
    }
  }

  after = Collection<Id>.restore(before.save())
  expect after.size() == before.size()
  for id in before.ids() {
    expect after.attributes(id) == before.attributes(id)
      and after.describe(id) == before.describe(id)
  }
}

test "any ids, names and values come back from a save" (
  names: List<Text>,
  numbers: List<(Int, Text)>,
  large: List<(u64, Text)>,
  texts: List<(Text, Text)>,
  pairs: List<((Text, Int), Text)>,
  byte_pairs: List<((u8, u8), Text)>,
) {
  check_restart(names, numbers)
  check_restart(names, large)
  check_restart(names, texts)
  check_restart(names, pairs)
  check_restart(names, byte_pairs)
}
