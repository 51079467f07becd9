// What the scripts that compare speeds share. Each of them guards a promise of README.md, and sets
// its limits from the times of another run, so it doesn't depend on the machine's speed.

import json { Json }
import telltale { Collection, Description, ReloadReport }
import unix

pub type Record = List<(Text, Text)>
pub type Listed<Id> = List<(Id, Record)>

// Gives the records ids from 0.
pub fn numbered(records: [Record]) -> Listed<Int> {
  List.filled_by(records.size, id => (id, records[id]))
}

// An empty collection that requires the first of the attributes.
pub fn requiring_first(names: [Text]) -> Collection<Int> { Collection<Int>.new(names[..1], names) }

pub type Call =
  | insert
  | update
  | find
  | tidy
  | remove
  | reload
  | reload_again
  | restore
  | restart
  | retire

// The total for each call, in microseconds of CPU time, which other programs don't add to.
pub type Times = Map<Call, Int>

// A call to time, with its arguments. One that takes a single record is made for each of them.
pub type Step<Id> =
  | insert([(Id, Record)])
  | update([(Id, Record)])
  | find([Description])
  | describe_and_find
  | tidy
  | remove
  | reload([(Id, Record)])
  | reload_again([(Id, Record)])  // It has to change nothing.
  | restore                       // The save that comes first isn't timed.
  | restart                       // Both are.
  | retire(Str)

// A collection, and the times of the calls that have been made on it.
pub data Trial<Id: Key + Copy + Owned + Json> { collection: Collection<Id>, times: Times = Map() }

// This is one function so that every script uses all of it. Stet would have to prove an unused call
// of `save` or `restore` for any type of id, which it can't.
pub fn Trial.measure(edit self, step: Step<Id>) {
  edit collection = @collection
  ids = collection.ids()
  (call, time): (Call, Int) = match step {
    :insert(list) =>
      (:insert, timed(() => for (id, each) in list { _ = collection.insert(id, each) }))
    :update(list) =>
      (:update, timed(() => for (id, each) in list { _ = collection.update(id, each) }))
    :find(labels) => (:find, timed(() => for each in labels { look_up(collection, each) }))
    :describe_and_find =>
      (:find, timed(() => for id in ids { look_up(collection, label(collection, id)) }))
    :tidy => (:tidy, timed(() => { _ = collection.tidy() }))
    :remove => (:remove, timed(() => for id in ids { _ = collection.remove(id) }))
    :reload(list) => (:reload, timed(() => { _ = collection.reload(list) }))
    :reload_again(list) => (:reload_again, timed(() => reload_again(edit collection, list)))
    :restore => (:restore, time_to_restore(collection))
    :restart => (:restart, timed(() => collection = Collection<Id>.restore(collection.save())))
    :retire(attribute) => (:retire, timed(() => { _ = collection.retire(attribute) }))
  }

  @times.get_or_insert(call, 0) += time
}

fn timed<E>(work: fn() fails E) -> Int fails E {
  start = unix.Process.read_clock(:thread)
  work()
  (unix.Process.read_clock(:thread) - start) / 1000
}

fn time_to_restore<Id: Key + Copy + Owned + Json>(collection: Collection<Id>) -> Int {
  text = collection.save()
  var restored = Collection<Id>.new()
  time = timed(() => restored = Collection<Id>.restore(text))
  if collection.ids().any(id => restored.describe(id) != collection.describe(id)) {
    panic("a label was lost")
  }

  time
}

fn reload_again<Id: Key + Copy + Owned>(edit collection: Collection<Id>, list: [(Id, Record)]) {
  if collection.reload(list) != ReloadReport {} { panic("something changed") }
}

pub fn label<Id: Key + Copy + Owned>(collection: Collection<Id>, id: Id) -> Description {
  collection.describe(id) else panic("every record has a label")
}

fn look_up<Id: Key + Copy + Owned>(collection: Collection<Id>, description: Description) {
  if collection.find(description) is :nothing | :ambiguous(_) {
    panic("{description} singles no record out")
  }
}

// A promise about speed, and the times that have broken it.
pub type Promise { words: Text, faults: List<Text> = [] }

pub fn Promise.new(words: Str) -> Promise { Promise { words } }

pub fn Promise.check(edit self, what: Str, time: Int, limit: Int) {
  if time > limit {
    @faults.push("{what} took {time} µs, and should take at most {limit} µs")
  }
}

// Checks each call, against a limit that's worked out from its usual time.
pub fn Promise.compare(edit self, what: Str, times: Times, usual: Times, limit: fn(Int) -> Int) {
  for call, time in times { @check("{call.name} {what}", time, limit(usual[call])) }
}

// Prints what was too slow, and returns the script's exit code.
pub fn Promise.report(self) -> u8 {
  if @faults.is_empty() { return 0 }
  Console.print("This promise is broken: {@words}")
  for fault in @faults { Console.print("  {fault}") }
  1
}
