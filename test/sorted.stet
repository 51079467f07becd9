// Checks that a sorted list takes at most twice as long to load as it does shuffled. It compares
// runs, so it doesn't depend on the machine's speed.

import random
import telltale { Collection }
import ./timing { timed }

// A record's value for each attribute.
type Values = List<Int>

// How long it takes to insert the records, and to reload them into an empty collection. The first
// attribute is required.
fn measure(names: [Text], records: [Values]) -> Map<Text, Int> {
  list = listed(names, records)
  var inserted = Collection<Int>.new(names[..1], names), reloaded = copy inserted
  var times = Map<Text, Int>()
  times["insert"] = timed(() => for (id, record) in list { _ = inserted.insert(id, record) })
  times["reload"] = timed(() => { _ = reloaded.reload(list) })
  times
}

fn listed(names: [Text], records: [Values]) -> List<(Int, List<(Text, Text)>)> {
  List.filled_by(records.size, id => {
    (id, List.filled_by(names.size, column => (names[column], "{records[id][column]}")))
  })
}

// Says which calls are too slow, with the records in this order or the reverse.
fn faults(what: Str, names: [Text], sorted: List<Values>) -> List<Text> {
  var rng = random.new(1), shuffled = copy sorted
  rng.shuffle(edit shuffled)
  usual = measure(names, shuffled)

  var found = List<Text>()
  for (order, records) in [("sorted", sorted), ("reversed", sorted.reversed())] {
    for call, time in measure(names, records) {
      if time > 2 * usual[call] {
        found.push("{call} of {what}: {usual[call]} µs if shuffled, {time} µs if {order}")
      }
    }
  }

  found
}

fn two_models_at_two_sites() -> List<Text> {
  names: List<Text> = ["model", "site", "serial"]
  sorted: List<Values> = List.filled_by(400_000, id => [id / 200_000, id / 100_000 % 2, id])
  found = faults("two models at two sites", names, sorted)

  var printers = Collection<Int>.new(names[..1], names)
  _ = printers.reload(listed(names, sorted))
  label = printers.describe(399_999) else panic("it was listed")
  if "{label}" != "model: 1, serial: 399999" { panic("the last printer is {label}") }
  found
}

fn five_models_on_many_floors() -> List<Text> {
  faults(
    "five models on many floors",
    ["model", "site", "floor", "serial"],
    List.filled_by(400_000, id => [id / 80_000, id / 8000 % 10, id / 800 % 10, id]),
  )
}

// Draws a few attributes with few values, and a serial number. The list is sorted by some of them,
// in any order, and each in either direction.
fn drawn(seed: u64) -> List<Text> {
  var rng = random.new(seed)
  spreads = List.filled_by(2 + rng.below(3), _ => 2 + rng.below(4)) + [1 << 40]
  names = List.filled_by(spreads.size, column => "attribute {column}")
  records = List.filled_by(100_000, _ => spreads.map(spread => rng.below(spread)))

  var keys =
    List.filled_by(spreads.size, column => (column, if rng.below(2) == 0 { 1 } else { -1 }))
  rng.shuffle(edit keys)
  keys.truncate(1 + rng.below(keys.size))
  sorted = records.sorted_by(values => keys.map(((column, sign)) => sign * values[column]))
  faults("{spreads} values by {keys}", names, sorted)
}

fn main() -> u8 {
  var found = two_models_at_two_sites() + five_models_on_many_floors()
  for seed in 0..10 { found += drawn(u64(seed)) }
  for fault in found { Console.print(fault) }
  if found.is_empty() { 0 } else { 1 }
}
