// A directory of people, for the tests of saving, reloading and retiring.

import telltale { Collection, ReloadReport }

pub fn directory() -> Collection<Int> { Collection<Int>.new(["name"], ["team", "city", "email"]) }

pub fn lee(team: Str, city: Str) -> List<(Text, Text)> {
  [("name", "Lee"), ("team", team), ("city", city)]
}

pub fn label(people: Collection<Int>, id: Int) -> Text? { "{try people.describe(id)}" }

pub fn lines(report: ReloadReport<Int>) -> List<Text> {
  report.changes.map(change => {
    before = change.before.map(description => "{description}") else "new"
    "{change.id}: {before} -> {change.after}"
  })
}
