// A directory of people, for the tests that give examples.

import telltale { Change, Collection, Description, Detail }

// For the tests that need a third optional attribute, which nobody has.
pub const with_email: List<Text> = ["team", "city", "email"]

// Requires a name, and inserts any records with the ids from 1.
pub fn directory(
  records: [List<(Text, Text)>] = [],
  preferred: [Text] = ["team", "city"],
) -> Collection<Int> {
  var people = Collection<Int>.new(["name"], preferred)
  for at, attributes in records { _ = people.insert(at + 1, attributes) }
  people
}

pub fn lee(team: Str, city: Str) -> List<(Text, Text)> { person("Lee", team, city) }

pub fn kim(team: Str, city: Str) -> List<(Text, Text)> { person("Kim", team, city) }

fn person(name: Str, team: Str, city: Str) -> List<(Text, Text)> {
  [("name", name), ("team", team), ("city", city)]
}

pub fn three_lees() -> Collection<Int> {
  directory([lee("Sales", "Oslo"), lee("Legal", "Oslo"), lee("Sales", "Lima")])
}

// A description that's written by hand.
pub fn saying(details: [(Text, Text?)]) -> Description {
  Description { details: details.map(((attribute, value)) => Detail { attribute, value }) }
}

pub fn label<Id: Key + Copy + Owned>(people: Collection<Id>, id: Id) -> Text? {
  "{try people.describe(id)}"
}

pub fn lines(changes: [Change<Int>]) -> List<Text> {
  changes.map(change => {
    before = change.before.map(description => "{description}") else "new"
    "{change.id}: {before} -> {change.after}"
  })
}
