// Checks that listing extra attributes slows no call out of proportion, where no value is rare and
// so every search is long. It compares runs, so it doesn't depend on the machine's speed.

import random
import telltale { Collection }
import ./timing { timed }

type Record = List<(Text, Text)>

// What the records have for an extra attribute.
type Filling = nothing | same | seldom | varied

fn Filling.value(self, edit rng: random.Rng) -> Text? {
  match self {
    :nothing => none
    :same => "x"
    :seldom => if rng.below(2000) == 0 { "x" } else { none }
    :varied => "{rng.below(10)}"
  }
}

// The first half is inserted, and the second half is for updates.
fn draw(count: Size, names: [Text], spread: Int) -> List<Record> {
  var rng = random.new(1)
  List.filled_by(2 * count, _ => names.map(name => (name, "{rng.below(spread)}")))
}

fn with_extras(records: [Record], extras: [Text], filling: Filling) -> List<Record> {
  var rng = random.new(2)
  records.map(record => record + extras.filter_map(name => (name, try filling.value(edit rng))))
}

// How long each call took over all the records, and the labels that inserting gave them.
data Run { width: Size, times: Map<Text, Int>, labels: List<Text> }

fn measure(names: [Text], records: [Record]) -> Run {
  count = records.size / 2
  var collection = Collection<Int>.new(names[..1], names), times = Map<Text, Int>()
  times["insert"] = timed(() => for id in 0..count { _ = collection.insert(id, records[id]) })
  labels = List.filled_by(count, id => collection.describe(id) else panic("it was inserted"))
  times["find"] = timed(() => for label in labels { _ = collection.find(label) })
  times["update"] =
    timed(() => for id in 0..count by 4 { _ = collection.update(id, records[count + id]) })

  times["tidy"] = timed(() => { _ = collection.tidy() })
  list = List.filled_by(count, id => (id, records[id]))
  var loaded = Collection<Int>.new(names[..1], names)
  times["reload"] = timed(() => { _ = loaded.reload(list) })
  text = loaded.save()
  times["restore"] = timed(() => { _ = Collection<Int>.restore(text) })
  times["retire"] = timed(() => { _ = loaded.retire("a1") })
  Run { width: names.size, times, labels: labels.map(label => "{label}") }
}

// Says which calls have slowed by more than the attributes have grown.
fn faults(what: Str, narrow: Run, wide: Run) -> List<Text> {
  wide.times
    .filter((call, time) => time * narrow.width > narrow.times[call] * wide.width)
    .map((call, time) => {
      "{call} with {what}: {narrow.times[call]} µs for {narrow.width} attributes, "
        + "{time} µs for {wide.width}"
    })
}

fn listed_together() -> List<Text> {
  used = List.filled_by(8, at => "a{at}")
  extras = List.filled_by(128, at => "x{at}")
  records = draw(20_000, used, spread: 10)
  narrow = measure(used, records)

  var found = List<Text>()
  for (place, at) in [("last", used.size), ("first", 1)] {
    names = used[..at] + extras[..] + used[at..]
    for filling in [Filling.nothing, :same] {
      wide = measure(names, with_extras(records, extras, filling))
      if wide.labels != narrow.labels { panic("the extra attributes changed a label") }
      found += faults("{filling.name} {place}", narrow, wide)
    }
  }

  found
}

// Lists ten times the attributes, in a drawn order, with each kind of filling.
fn scattered(used_count: Size, spread: Int) -> List<Text> {
  used = List.filled_by(used_count, at => "a{at}")
  extras = List.filled_by(9 * used_count, at => "x{at}")
  records = draw(10_000, used, spread)
  narrow = measure(used, records)

  var rng = random.new(3)
  Filling.all.flat_map(filling => {
    var names = copy used
    for name in extras { names.insert(1 + rng.below(names.size), name) }
    wide = measure(names, with_extras(records, extras, filling))
    faults("{filling.name} scattered among {spread} values", narrow, wide)
  })
}

fn main() -> u8 {
  found = listed_together() + scattered(8, spread: 10) + scattered(16, spread: 2)
  for fault in found { Console.print(fault) }
  if found.is_empty() { 0 } else { 1 }
}
