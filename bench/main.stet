// Times each operation on collections of several shapes.

import cli
import random
import telltale { Collection }

data Options {
  count: Size = 10_000,  // how many records
  shape: Shape?,         // only this shape
}

Options is cli.Cli { shape as "--shape" }

type Shape = people | serial_numbers | few_values | yes_or_no | twins

// How many values each attribute has. The first attribute is required.
fn Shape.spreads(self, count: Size) -> List<Int> {
  match self {
    :people => [count / 10 + 1, 50, 200, 20, 1 << 40]
    :serial_numbers => [1, 3, 1 << 40]
    :few_values => List.filled(8, 10)
    :yes_or_no => List.filled(20, 2)
    :twins => [1]
  }
}

fn timed<E>(work: fn() fails E) -> Text fails E {
  start = Clock.monotonic()
  work()
  "{(Clock.monotonic() - start).ms()} ms"
}

fn measure(shape: Shape, count: Size) {
  spreads = shape.spreads(count)
  names = List.filled_by(spreads.size, column => "attribute {column}")
  var rng = random.new(1)
  records = List.filled_by(2 * count, _ => {
    List.filled_by(names.size, column => (names[column], "value {rng.below(spreads[column])}"))
  })

  var collection = Collection<Int>.new(names[..1], names)
  inserting = timed(() => for id in 0..count { _ = collection.insert(id, records[id]) })
  finding = timed(
    () => for id in 0..count {
      found = collection.find(collection.describe(id) else panic("it was inserted"))
      if found is :nothing | :ambiguous(_) { panic("record {id} wasn't singled out") }
    }
  )

  updating = timed(() => for id in 0..count { _ = collection.update(id, records[count + id]) })
  tidying = timed(() => { _ = collection.tidy() })
  removing = timed(() => for id in 0..count { _ = collection.remove(id) })
  Console.print(
    "{shape.name}: insert {inserting}, find {finding}, update {updating}, tidy {tidying}, remove {removing}"
  )

  list = List.filled_by(count, id => (id, records[id]))
  loading = timed(() => { _ = collection.reload(list) })
  reloading = timed(() => { _ = collection.reload(list) })
  var text = ""
  saving = timed(() => text = collection.save())
  restoring = timed(() => { _ = Collection<Int>.restore(text) })
  Console.print(
    "  first reload {loading}, same again {reloading}, save {saving}, restore {restoring}"
  )

  // The most preferred optional attribute is in the most descriptions.
  if names.get(1) is some(name) {
    Console.print("  retire {timed(() => { _ = collection.retire(name) })}")
  }
}

fn main() {
  options = cli.read<Options>("bench")
  for shape in Shape.all {
    if options.shape is none or options.shape == shape { measure(shape, options.count) }
  }
}
