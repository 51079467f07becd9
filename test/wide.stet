// Compares a narrow collection with a wide one that has fewer records, where names are rare and so
// every search is short.

import random
import ./timing { Promise, Record, Times, Trial, numbered, requiring_first }

const promised = "a call's time grows no faster than the number of attributes"

// Both runs have the same number of records times attributes, so they should take about as long.
// The extra 10 ms is for times that are too short to compare.
fn limit(narrow_time: Int) -> Int { 5 * narrow_time + 10_000 }

const narrow = 40
const wide = 1280
const cell_count = 256_000

// The records share their names, about ten to each, and the shape says what else they have.
type Shape =
  | few_attributes
  | all_different
  | first_differs
  | middle_differs
  | last_differs
  | twins
  | half_missing
  | some_lack_one

fn Shape.value(self, edit rng: random.Rng, column: Int, width: Size) -> Int? {
  differs = match self {
    :few_attributes => return if rng.below(width) < 5 { 0 } else { none }
    :all_different => true
    :first_differs => column == 1
    :middle_differs => column == width / 2
    :last_differs => column == width - 1
    :twins => false
    :half_missing => if column % 2 == 0 { return none } else { column == width - 1 }
    :some_lack_one => if column == width / 2 and rng.below(2) == 0 { return none } else { false }
  }

  if differs { rng.below(10) } else { 0 }
}

fn Shape.draw(self, edit rng: random.Rng, names: [Text], count: Size) -> List<Record> {
  List.filled_by(count, _ => {
    var record: Record = [(names[0], "name {rng.below(count / 10)}")]
    for column in 1..names.size {
      if @value(edit rng, column, names.size) is some(n) { record.push((names[column], "{n}")) }
    }

    record
  })
}

fn every_call(shape: Shape, width: Size) -> Times {
  names = List.filled_by(width, column => "attribute {column}")
  count = cell_count / width
  var rng = random.new(1), trial = Trial { collection: requiring_first(names) }
  records = numbered(shape.draw(edit rng, names, count))
  updates = numbered(shape.draw(edit rng, names, count))
  mixed = List.filled_by(count, id => if id % 2 == 0 { records[id] } else { updates[id] })

  trial.measure(:insert(records))
  trial.measure(:update(updates))
  trial.measure(:describe_and_find)
  trial.measure(:tidy)
  trial.measure(:remove)
  trial.measure(:reload(records))
  trial.measure(:reload(mixed))
  trial.measure(:restart)
  trial.measure(:retire(names[width / 2]))
  trial.times
}

fn main() -> u8 {
  var promise = Promise.new(promised)
  for shape in Shape.all {
    usual = every_call(shape, narrow)
    promise.compare("of {shape.name}", every_call(shape, wide), usual, limit)
  }

  promise.report()
}
