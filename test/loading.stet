// Compares the calls that work on a whole collection with inserting, and with each other. Each has
// its own limit, in the table at the end.

import random
import telltale { Collection }
import ./timing { Listed, Promise, Times, Trial }

const promised =
  "restoring and reloading keep up with inserting, retiring keeps up with reloading, "
    + "and neither twins nor a reload that changes nothing take more than their share"

const count = 60_000
const names: List<Text> = ["a", "b", "c", "d", "e", "f", "g", "h", "i", "j"]

// Each attribute has this many values.
fn draw(spread: Int) -> Listed<Text> {
  var rng = random.new(1)
  List.filled_by(count, id => ("id {id}", names.map(name => (name, "{rng.below(spread)}"))))
}

// A trial that starts with these records, whose loading isn't timed.
fn holding(list: Listed<Text>) -> Trial<Text> {
  var collection = Collection<Text>.new(preferred: names)
  _ = collection.reload(list)
  Trial { collection }
}

fn whole_calls(list: Listed<Text>) -> Times {
  var trial = holding([])
  trial.measure(:reload(list))
  trial.measure(:reload_again(list))
  trial.measure(:restore)
  trial.measure(:retire(names[0]))
  trial.times
}

fn time_to_insert(list: Listed<Text>) -> Int {
  var trial = holding([])
  trial.measure(:insert(list))
  trial.times[:insert]
}

fn main() -> u8 {
  // The last has no rare value, so each search reads a third of its records.
  different = draw(1 << 40)
  twins = draw(1)
  similar = draw(3)

  usual = whole_calls(different)
  of_twins = whole_calls(twins)
  of_similar = whole_calls(similar)
  inserting = time_to_insert(different)
  inserting_similar = time_to_insert(similar)

  var merging = holding(different)
  merging.measure(:reload(twins))
  var numbered = holding(twins.map(((id, _)) => (id, [(names[0], id)])))
  numbered.measure(:retire(names[0]))

  var promise = Promise.new(promised)
  for (what, time, limit) in [
    ("reloading", usual[:reload], 3 * inserting),
    ("restoring", usual[:restore], 3 * inserting),
    ("reloading similar records", of_similar[:reload], 3 * inserting_similar),
    ("restoring similar records", of_similar[:restore], inserting_similar),
    ("reloading similar records again", of_similar[:reload_again], usual[:reload_again] * 3 / 2),
    ("reloading twins", of_twins[:reload], usual[:reload]),
    ("reloading twins again", of_twins[:reload_again], usual[:reload_again]),
    ("restoring twins", of_twins[:restore], usual[:restore]),
    ("making every record a twin", merging.times[:reload], usual[:reload]),
    ("retiring", usual[:retire], 2 * usual[:reload]),
    ("retiring among similar records", of_similar[:retire], 2 * of_similar[:reload]),
    ("retiring among twins", of_twins[:retire], usual[:reload]),
    ("retiring the only difference", numbered.times[:retire], usual[:reload]),
  ] {
    promise.check(what, time, limit)
  }

  promise.report()
}
