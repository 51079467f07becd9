// Checks that no call's time grows faster than the number of attributes that the collection knows,
// so long as descriptions stay short. It compares two runs, so it doesn't depend on the machine's
// speed.

import random
import telltale { Collection }
import ./timing { timed }

const narrow = 40
const wide = 1280

// Both runs have this many records times attributes, so they should take about as long.
const cell_count = 256_000
const most_slowdown = 5

// The records share their names, about ten to each, and the shape says what else they have.
type Shape =
  | few_attributes
  | all_different
  | first_differs
  | middle_differs
  | last_differs
  | twins
  | half_missing
  | some_lack_one

type Record = List<(Text, Text)>

fn Shape.value(self, edit rng: random.Rng, column: Int, width: Size) -> Int? {
  differs = match self {
    :few_attributes => return if rng.below(width) < 5 { 0 } else { none }
    :all_different => true
    :first_differs => column == 1
    :middle_differs => column == width / 2
    :last_differs => column == width - 1
    :twins => false
    :half_missing => if column % 2 == 0 { return none } else { column == width - 1 }
    :some_lack_one => if column == width / 2 and rng.below(2) == 0 { return none } else { false }
  }

  if differs { rng.below(10) } else { 0 }
}

fn Shape.draw(self, edit rng: random.Rng, names: [Text], count: Size) -> List<Record> {
  List.filled_by(count, _ => {
    var record: Record = [(names[0], "name {rng.below(count / 10)}")]
    for column in 1..names.size {
      if @value(edit rng, column, names.size) is some(n) { record.push((names[column], "{n}")) }
    }

    record
  })
}

// How long each call takes, over all the records.
fn measure(shape: Shape, width: Size) -> Map<Text, Int> {
  names = List.filled_by(width, column => "attribute {column}")
  count = cell_count / width
  var rng = random.new(1), collection = Collection<Int>.new(names[..1], names)
  records = shape.draw(edit rng, names, count)
  updates = shape.draw(edit rng, names, count)

  var times = Map<Text, Int>()
  times["insert"] = timed(() => for id, record in records { _ = collection.insert(id, record) })
  times["update"] = timed(() => for id, record in updates { _ = collection.update(id, record) })
  times["find"] = timed(
    () => for id in 0..count {
      found = collection.find(collection.describe(id) else panic("it was inserted"))
      if found is :nothing | :ambiguous(_) { panic("record {id} wasn't singled out") }
    }
  )

  times["tidy"] = timed(() => { _ = collection.tidy() })
  times["remove"] = timed(() => for id in 0..count { _ = collection.remove(id) })

  first = List.filled_by(count, id => (id, records[id]))
  second = List.filled_by(count, id => (id, if id % 2 == 0 { records[id] } else { updates[id] }))
  times["reload"] = timed(() => for list in [first, second] { _ = collection.reload(list) })
  times["restart"] = timed(() => collection = Collection<Int>.restore(collection.save()))
  times["retire"] = timed(() => { _ = collection.retire(names[width / 2]) })
  times
}

fn main() -> u8 {
  var exit_code: u8 = 0
  for shape in Shape.all {
    narrow_times = measure(shape, narrow)
    for call, time in measure(shape, wide) {
      // The extra 10 ms is for times that are too short to compare.
      if time > most_slowdown * narrow_times[call] + 10_000 {
        Console.print(
          "{call} of {shape.name}: {narrow_times[call]} µs if narrow, {time} µs if wide"
        )
        exit_code = 1
      }
    }
  }

  exit_code
}
