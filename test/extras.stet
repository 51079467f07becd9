// Compares the same records with and without extra attributes, where no value is rare and so every
// search is long.

import random
import telltale { Description }
import ./timing { Promise, Record, Times, Trial, label, numbered, requiring_first }

const promised = "extra attributes slow no call by more than they add to the number of attributes"

fn limit(narrow_time: Int, narrow: Size, wide: Size) -> Int { narrow_time * wide / narrow }

// What the records have for an extra attribute.
type Filling = nothing | same | seldom | varied

fn Filling.value(self, edit rng: random.Rng) -> Text? {
  match self {
    :nothing => none
    :same => "x"
    :seldom => if rng.below(2000) == 0 { "x" } else { none }
    :varied => "{rng.below(10)}"
  }
}

// The first half is inserted, and the second half is for updates.
fn draw(count: Size, names: [Text], spread: Int) -> List<Record> {
  var rng = random.new(1)
  List.filled_by(2 * count, _ => names.map(name => (name, "{rng.below(spread)}")))
}

fn with_extras(records: [Record], extras: [Text], filling: Filling) -> List<Record> {
  var rng = random.new(2)
  records.map(record => record + extras.filter_map(name => (name, try filling.value(edit rng))))
}

// The times of a run, and the labels that inserting gave its records.
data Run { width: Size, times: Times, labels: List<Description> }

fn every_call(names: [Text], records: [Record]) -> Run {
  count = records.size / 2
  list = numbered(records[..count])
  every_fourth = List.filled_by(count.ceil_div(4), at => (4 * at, records[count + 4 * at]))
  var trial = Trial { collection: requiring_first(names) }
  trial.measure(:insert(list))
  labels = List.filled_by(count, id => label(trial.collection, id))
  trial.measure(:find(labels))
  trial.measure(:update(every_fourth))
  trial.measure(:tidy)

  trial.collection = requiring_first(names)
  trial.measure(:reload(list))
  trial.measure(:restore)
  trial.measure(:retire("a1"))
  Run { width: names.size, times: trial.times, labels }
}

fn compare(edit promise: Promise, what: Str, narrow: Run, wide: Run) {
  promise.compare(what, wide.times, narrow.times, time => limit(time, narrow.width, wide.width))
}

fn listed_together(edit promise: Promise) {
  used = List.filled_by(8, at => "a{at}")
  extras = List.filled_by(128, at => "x{at}")
  records = draw(20_000, used, spread: 10)
  narrow = every_call(used, records)

  for (place, at) in [("last", used.size), ("first", 1)] {
    names = used[..at] + extras[..] + used[at..]
    for filling in [Filling.nothing, :same] {
      wide = every_call(names, with_extras(records, extras, filling))
      if wide.labels != narrow.labels { panic("the extra attributes changed a label") }
      compare(edit promise, "with {filling.name} {place}", narrow, wide)
    }
  }
}

// Lists ten times the attributes, in a drawn order, with each kind of filling.
fn scattered(edit promise: Promise, used_count: Size, spread: Int) {
  used = List.filled_by(used_count, at => "a{at}")
  extras = List.filled_by(9 * used_count, at => "x{at}")
  records = draw(10_000, used, spread)
  narrow = every_call(used, records)

  var rng = random.new(3)
  for filling in Filling.all {
    var names = copy used
    for name in extras { names.insert(1 + rng.below(names.size), name) }
    wide = every_call(names, with_extras(records, extras, filling))
    compare(edit promise, "with {filling.name} scattered among {spread} values", narrow, wide)
  }
}

fn main() -> u8 {
  var promise = Promise.new(promised)
  listed_together(edit promise)
  scattered(edit promise, 8, spread: 10)
  scattered(edit promise, 16, spread: 2)
  promise.report()
}
