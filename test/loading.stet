// Checks that restoring and reloading are about as quick as inserting, that retiring is about as
// quick as reloading, and that neither twins nor a reload that changes nothing take more than their
// share. It compares runs, so it doesn't depend on the machine's speed.

import random
import telltale { Collection, ReloadReport }
import ./timing { timed }

const names: List<Text> = ["a", "b", "c", "d", "e", "f", "g", "h", "i", "j"]

type Listed = List<(Text, List<(Text, Text)>)>

// Each attribute has this many values.
fn draw(count: Size, spread: Int) -> Listed {
  var rng = random.new(1)
  List.filled_by(count, id => ("id {id}", names.map(name => (name, "{rng.below(spread)}"))))
}

fn empty() -> Collection<Text> { Collection<Text>.new(preferred: names) }

data Times { first_reload: Int, same_again: Int, restore: Int, retire: Int }

fn measure(list: Listed) -> Times {
  var loaded = empty(), restored = empty()
  first_reload = timed(() => { _ = loaded.reload(list) })
  same_again = timed(() => if loaded.reload(list) != ReloadReport {} { panic("something changed") })
  text = loaded.save()
  restore = timed(() => restored = Collection<Text>.restore(text))
  if list.any(((id, _)) => restored.describe(id) != loaded.describe(id)) {
    panic("a label was lost")
  }

  retire = timed(() => { _ = loaded.retire(names[0]) })
  Times { first_reload, same_again, restore, retire }
}

fn time_to_insert(list: Listed) -> Int {
  var collection = empty()
  timed(() => for (id, attributes) in list { _ = collection.insert(id, attributes) })
}

fn main() -> u8 {
  // The last has no rare value, so each search reads a third of its records.
  count = 60_000
  different = draw(count, 1 << 40)
  twins = draw(count, 1)
  similar = draw(count, 3)

  usual = measure(different)
  of_twins = measure(twins)
  of_similar = measure(similar)
  inserting = time_to_insert(different)
  inserting_similar = time_to_insert(similar)

  var merged = empty()
  _ = merged.reload(different)
  merging = timed(() => { _ = merged.reload(twins) })

  var numbered = empty()
  _ = numbered.reload(twins.map(((id, _)) => (id, [(names[0], id)])))
  retiring_to_twins = timed(() => { _ = numbered.retire(names[0]) })

  var exit_code: u8 = 0
  for (what, time, limit) in [
    ("reloading", usual.first_reload, 3 * inserting),
    ("restoring", usual.restore, 3 * inserting),
    ("reloading similar records", of_similar.first_reload, 3 * inserting_similar),
    ("restoring similar records", of_similar.restore, inserting_similar),
    ("reloading similar records again", of_similar.same_again, usual.same_again * 3 / 2),
    ("reloading twins", of_twins.first_reload, usual.first_reload),
    ("reloading twins again", of_twins.same_again, usual.same_again),
    ("restoring twins", of_twins.restore, usual.restore),
    ("making every record a twin", merging, usual.first_reload),
    ("retiring", usual.retire, 2 * usual.first_reload),
    ("retiring among similar records", of_similar.retire, 2 * of_similar.first_reload),
    ("retiring among twins", of_twins.retire, usual.first_reload),
    ("retiring the only difference", retiring_to_twins, usual.first_reload),
  ] {
    if time > limit {
      Console.print("{what} took {time} µs, and should take at most {limit} µs")
      exit_code = 1
    }
  }

  exit_code
}
