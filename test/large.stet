// Takes a directory of 100,000 people through every operation. Without the indexes, this would
// take many minutes.

import random
import telltale { Collection }

const count = 100_000

fn person(edit rng: random.Rng) -> List<(Text, Text)> {
  [
    ("name", "name {rng.below(10_000)}"),
    ("team", "team {rng.below(50)}"),
    ("city", "city {rng.below(20)}"),
  ]
}

fn main() {
  var rng = random.new(1), people = Collection<Int>.new(["name"], ["team", "city"])
  for id in 0..count { _ = people.insert(id, person(edit rng)) }
  for id in 0..count by 3 { _ = people.update(id, person(edit rng)) }
  for id in 0..count by 2 { _ = people.remove(id) }
  _ = people.tidy()
  check(people)
  _ = people.retire("team")
  check(people)
}

fn check(people: Collection<Int>) {
  var twin_count = 0
  for id in people.ids() {
    match people.find(people.describe(id) else panic("{id} has no description")) {
      :one(found) if found == id => {}
      :twins(ids) if ids.has(id) => twin_count += 1
      else => panic("the description of {id} doesn't single it out")
    }
  }

  if twin_count != people.twins().sum(group => group.size) { panic("the twins don't add up") }
}
