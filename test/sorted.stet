// Compares loading a list that's sorted, or sorted in reverse, with loading it shuffled.

import random
import ./timing { Listed, Promise, Times, Trial, requiring_first }

const promised = "a sorted list loads about as quickly as a shuffled one"

fn limit(shuffled_time: Int) -> Int { 2 * shuffled_time }

// A record's value for each attribute.
type Values = List<Int>

fn listed(names: [Text], records: [Values]) -> Listed<Int> {
  List.filled_by(records.size, id => {
    (id, List.filled_by(names.size, column => (names[column], "{records[id][column]}")))
  })
}

// Inserts the records, and then reloads them into another empty collection.
fn both_loads(names: [Text], records: [Values]) -> Times {
  list = listed(names, records)
  var trial = Trial { collection: requiring_first(names) }
  trial.measure(:insert(list))
  trial.collection = requiring_first(names)
  trial.measure(:reload(list))
  trial.times
}

fn compare_orders(edit promise: Promise, what: Str, names: [Text], sorted: List<Values>) {
  var rng = random.new(1), shuffled = copy sorted
  rng.shuffle(edit shuffled)
  usual = both_loads(names, shuffled)
  promise.compare("of {what}, sorted,", both_loads(names, sorted), usual, limit)
  promise.compare("of {what}, reversed,", both_loads(names, sorted.reversed()), usual, limit)
}

fn two_models_at_two_sites(edit promise: Promise) {
  names: List<Text> = ["model", "site", "serial"]
  sorted: List<Values> = List.filled_by(400_000, id => [id / 200_000, id / 100_000 % 2, id])
  compare_orders(edit promise, "two models at two sites", names, sorted)

  var printers = requiring_first(names)
  _ = printers.reload(listed(names, sorted))
  label = printers.describe(399_999) else panic("it was listed")
  if "{label}" != "model: 1, serial: 399999" { panic("the last printer is {label}") }
}

fn five_models_on_many_floors(edit promise: Promise) {
  names: List<Text> = ["model", "site", "floor", "serial"]
  sorted: List<Values> =
    List.filled_by(400_000, id => [id / 80_000, id / 8000 % 10, id / 800 % 10, id])
  compare_orders(edit promise, "five models on many floors", names, sorted)
}

// Draws a few attributes with few values, and a serial number. The list is sorted by some of them,
// in any order, and each in either direction.
fn drawn(edit promise: Promise, seed: u64) {
  var rng = random.new(seed)
  spreads = List.filled_by(2 + rng.below(3), _ => 2 + rng.below(4)) + [1 << 40]
  names = List.filled_by(spreads.size, column => "attribute {column}")
  records = List.filled_by(100_000, _ => spreads.map(spread => rng.below(spread)))

  var keys =
    List.filled_by(spreads.size, column => (column, if rng.below(2) == 0 { 1 } else { -1 }))
  rng.shuffle(edit keys)
  keys.truncate(1 + rng.below(keys.size))
  sorted = records.sorted_by(values => keys.map(((column, sign)) => sign * values[column]))
  compare_orders(edit promise, "{spreads} values by {keys}", names, sorted)
}

fn main() -> u8 {
  var promise = Promise.new(promised)
  two_models_at_two_sites(edit promise)
  five_models_on_many_floors(edit promise)
  for seed in 0..10 { drawn(edit promise, u64(seed)) }
  promise.report()
}
