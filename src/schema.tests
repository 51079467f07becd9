fn people() -> Schema { Schema.new(["name"], ["team", "city"]) }

test "required attributes come first, and one that's named twice keeps its first place" {
  schema = Schema.new(["name", "name"], ["team", "name", "city", "team"])
  expect schema.names.keys() == ["name", "team", "city"]
  expect schema.required_count == 1
}

test "attributes may come in any order, or be missing" {
  expect people().row([("city", "Oslo"), ("name", "Lee")]) == ["Lee", none, "Oslo"]
}

test "an unknown attribute is refused" {
  expect people().row([("salary", "9")]) fails :unknown("salary")
}

test "an attribute may be repeated, but not with another value" {
  expect people().row([("name", "Lee"), ("name", "Lee")]) == ["Lee", none, none]
  expect people().row([("name", "Lee"), ("name", "Kim")]) fails :conflicting("name")
}

test "a description has the columns of its mask" {
  description = people().describe(["Lee", "Sales", none], [true, false, true])
  expect "{description}" == "name: Lee, no city"
}

test "only an optional attribute has a column that can go" {
  expect people().optional_column("city") == 2
  expect people().optional_column("shoe") fails :unknown("shoe")
  expect people().optional_column("name") fails RequiredError { attribute: "name" }
}

test "when a column goes, the others keep their order" {
  schema = Schema.new(["name"], ["team", "city", "floor"]).retired(1)
  expect schema.required() == ["name"] and schema.preferred() == ["city", "floor"]
}
