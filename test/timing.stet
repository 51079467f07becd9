// What the scripts that compare speeds share. Each of them guards a promise of README.md, and sets
// its limits from the times of another run, so it doesn't depend on the machine's speed.

import json { Json }
import telltale { Collection, Description, ReloadReport }
import unix

pub type Record = List<(Text, Text)>
pub type Listed<Id> = List<(Id, Record)>

// Gives the records ids from 0.
pub fn numbered(records: [Record]) -> Listed<Int> {
  List.filled_by(records.size, id => (id, records[id]))
}

// An empty collection that requires the first of the attributes.
pub fn requiring_first(names: [Text]) -> Collection<Int> { Collection<Int>.new(names[..1], names) }

pub type Call =
  | insert
  | update
  | find
  | tidy
  | remove
  | reload
  | reload_again
  | restore
  | restart
  | retire

// The total for each call, in microseconds of CPU time, which other programs don't add to.
pub type Times = Map<Call, Int>

// A collection whose calls are timed. A method's time is for all the records that it goes through.
pub data Trial<Id: Key + Copy + Owned + Json> { collection: Collection<Id>, times: Times = Map() }

pub fn Trial.insert(edit self, list: Listed<Id>) {
  measure(
    edit @times,
    :insert,
    () => for (id, record) in list { _ = @collection.insert(id, record) },
  )
}

pub fn Trial.update(edit self, list: Listed<Id>) {
  measure(
    edit @times,
    :update,
    () => for (id, record) in list { _ = @collection.update(id, record) },
  )
}

pub fn Trial.labels(self) -> List<Description> {
  @collection.ids().map(id => label(@collection, id))
}

pub fn Trial.find(edit self, labels: [Description]) {
  measure(edit @times, :find, () => for each in labels { look_up(@collection, each) })
}

pub fn Trial.describe_and_find(edit self) {
  ids = @collection.ids()
  measure(edit @times, :find, () => for id in ids { look_up(@collection, label(@collection, id)) })
}

pub fn Trial.tidy(edit self) {
  measure(edit @times, :tidy, () => { _ = @collection.tidy() })
}

pub fn Trial.remove(edit self) {
  ids = @collection.ids()
  measure(edit @times, :remove, () => for id in ids { _ = @collection.remove(id) })
}

pub fn Trial.reload(edit self, list: Listed<Id>) {
  measure(edit @times, :reload, () => { _ = @collection.reload(list) })
}

// The list has to be the one that the collection has.
pub fn Trial.reload_again(edit self, list: Listed<Id>) {
  measure(edit @times, :reload_again, () => {
    if @collection.reload(list) != ReloadReport {} { panic("something changed") }
  })
}

// Times restoring, but not the save that comes before it.
pub fn Trial.restore(edit self) {
  text = @collection.save()
  var restored = Collection<Id>.new()
  measure(edit @times, :restore, () => restored = Collection<Id>.restore(text))
  if @collection.ids().any(id => restored.describe(id) != @collection.describe(id)) {
    panic("a label was lost")
  }
}

// Times both saving and restoring.
pub fn Trial.restart(edit self) {
  measure(edit @times, :restart, () => @collection = Collection<Id>.restore(@collection.save()))
}

pub fn Trial.retire(edit self, attribute: Str) {
  measure(edit @times, :retire, () => { _ = @collection.retire(attribute) })
}

fn measure<E>(edit times: Times, call: Call, work: fn() fails E) fails E {
  start = unix.Process.read_clock(:thread)
  work()
  times.get_or_insert(call, 0) += (unix.Process.read_clock(:thread) - start) / 1000
}

fn label<Id: Key + Copy + Owned>(collection: Collection<Id>, id: Id) -> Description {
  collection.describe(id) else panic("every record has a label")
}

fn look_up<Id: Key + Copy + Owned>(collection: Collection<Id>, description: Description) {
  if collection.find(description) is :nothing | :ambiguous(_) {
    panic("{description} singles no record out")
  }
}

// A promise about speed, and the times that have broken it.
pub type Promise { words: Text, faults: List<Text> = [] }

pub fn Promise.new(words: Str) -> Promise { Promise { words } }

pub fn Promise.check(edit self, what: Str, time: Int, limit: Int) {
  if time > limit {
    @faults.push("{what} took {time} µs, and should take at most {limit} µs")
  }
}

// Checks each call, against a limit that's worked out from its usual time.
pub fn Promise.compare(edit self, what: Str, times: Times, usual: Times, limit: fn(Int) -> Int) {
  for call, time in times { @check("{call.name} {what}", time, limit(usual[call])) }
}

// Prints what was too slow, and returns the script's exit code.
pub fn Promise.report(self) -> u8 {
  if @faults.is_empty() { return 0 }
  Console.print("This promise is broken: {@words}")
  for fault in @faults { Console.print("  {fault}") }
  1
}
