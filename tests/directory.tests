// A directory of people, for the tests of saving and reloading.

import telltale { Collection }

pub fn directory() -> Collection<Int> { Collection<Int>.new(["name"], ["team", "city", "email"]) }

pub fn lee(team: Str, city: Str) -> List<(Text, Text)> {
  [("name", "Lee"), ("team", team), ("city", city)]
}

pub fn label(people: Collection<Int>, id: Int) -> Text? { "{try people.describe(id)}" }
