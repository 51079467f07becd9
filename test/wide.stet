// Checks that an insertion's time grows no faster than the number of attributes that the collection
// knows. It compares two runs, so it doesn't depend on the machine's speed.

import random
import telltale { Collection }
import unix

const narrow = 40
const wide = 1280

// Both runs have this many records times attributes, so they should take about as long.
const cell_count = 256_000
const most_slowdown = 5

// CPU time, which other programs don't add to.
fn cpu_ms() -> Int { unix.Process.read_clock(:thread) / 1_000_000 }

// A catalog of products, about ten to a name, that each have five of the many features.
fn insertion_ms(width: Size) -> Int {
  names = List.filled_by(width, column => "attribute {column}")
  count = cell_count / width
  var rng = random.new(1), products = Collection<Int>.new(names[..1], names)
  start = cpu_ms()
  for id in 0..count {
    var record: List<(Text, Text)> = [(names[0], "name {rng.below(count / 10)}")]
    for _ in 0..5 { record.push((names[1 + rng.below(width - 1)], "yes")) }
    _ = products.insert(id, record)
  }

  cpu_ms() - start
}

fn main() -> u8 {
  (narrow_ms, wide_ms) = (insertion_ms(narrow), insertion_ms(wide))
  Console.print("insert: {narrow_ms} ms with {narrow} attributes, and {wide_ms} ms with {wide}")
  if wide_ms > most_slowdown * narrow_ms { 1 } else { 0 }
}
