// A slow model of a collection, which checks the rules of NOTES.md after every step, using only
// what a caller can see. It has plain records, searched from the start, and the labels of a picker
// that trusts each report. It shares no code with the package.

import json { Json }
import telltale {
  AttributeError, Collection, Description, Detail, IdError, ReloadReport, Report, RequiredError,
}
import ./steps { Attribute, Step, Value, id_count }

type Record = Map<Text, Text>

// A collection beside its model. Each step is taken in both, and its answers are checked.
pub type World {
  pub collection: Collection<Int>,
  required: List<Text>,
  // Every attribute that the collection knows, in the order that descriptions list them.
  pub readonly names: List<Text>,
  records: Map<Int, Record> = Map(),
  pub readonly labels: Map<Int, Description> = Map(),
}

pub fn World.new(required: [Attribute], preferred: [Attribute]) -> World {
  var names = List<Text>()
  for name in names_of(required + preferred) { names.push_unique(name) }
  collection = Collection<Int>.new(names_of(required), names_of(preferred))
  World { collection, required: names_of(required), names }
}

pub fn World.step(edit self, step: Step) {
  match step {
    :put(id, values) => @put(id, @pairs_of(values))
    :vary(id, original, attribute, value) => {
      var record = copy @records.get(original) else Map()
      @set(edit record, attribute, value)
      @put(id, record.into_list())
    }
    :remove(id) => @remove(id)
    :tidy => @tidy()
    :restart => @collection = Collection<Int>.restore(@collection.save())
    :reload(changes) => {
      var list = Map.of_pairs(
        @records.map(
          (id, record) => (id, record.entry_list().map(entry => (entry.key, entry.value)))
        )
      )
      for (id, values) in changes {
        if values is some(given) { list[id] = @pairs_of(given) } else { list.swap_remove(id) }
      }

      @reload(list.into_list())
    }
    :insert(id, pairs) => @offer(id, pairs, is_update: false)
    :update(id, pairs) => @offer(id, pairs, is_update: true)
    :find(pairs) => @check_lookup(Description {
      details: pairs.map(((attribute, value)) => Detail {
        attribute: attribute.name,
        value: value?.words,
      }),
    })
  }

  @check()
}

fn World.put(edit self, id: Int, pairs: [(Text, Text)]) {
  twins_before = @twins_of(id)
  labels_before = copy @labels
  report = @send(id, pairs, is_update: @records.has(id))
  record = Map.of(pairs, ((name, words)) => (name, stored(words)))
  @records[id] = record
  @apply(report)
  expect report.changes.find_where(change => change.id == id) is none | some(0)
  twins = @twins_of(id)
  expect report.twins.sorted() == twins
  expect report.former_twins.sorted() == twins_before.filter(other => not twins.has(other))

  for other, before in labels_before {
    if matches(before, @records[other]) and not @is_ambiguous(before, @records[other]) {
      expect @labels[other] == before
    } else if other != id {
      expect matches(before, record)
      if @labels[other].details.any(
        detail => detail.value is none and not before.details.has(detail)
      ) {
        expect @records[other].all((name, value) => record.get(name) == value)
      }

      telling = ranked(@records[other], @names)
        .filter(name => record.get(name) != @records[other].get(name))[0]
      expect before.details.all(detail => @labels[other].details.has(detail))
      expect @labels[other].details.filter(detail => not before.details.has(detail))
        == [Detail { attribute: telling, value: @records[other].get(telling) }]
    }
  }

  if twins.is_empty() and @labels[id] != labels_before.get(id) {
    @check_last_resort(@labels[id], record, @names)
    expect @labels[id] == @best_description(record, @names)
  }
}

fn World.offer(edit self, id: Int, drawn: [(Attribute, Value)], is_update: Bool) {
  pairs: List<(Text, Text)> = drawn.map(((attribute, value)) => (attribute.name, value.words))
  before = copy @collection
  if is_update and not @records.has(id) {
    expect @send(id, pairs, is_update) fails IdError.unknown
  } else if not is_update and @records.has(id) {
    expect @send(id, pairs, is_update) fails IdError.taken
  } else if @fault_in(pairs.map(((attribute, value)) => Detail { attribute, value }))
      is some(fault) {
    _ = @send(id, pairs, is_update) catch AttributeError(error) {
      expect error == fault and @collection == before
      return
    }

    panic("{pairs} should have been refused")
  } else {
    @put(id, pairs)
    return
  }

  expect @collection == before
}

fn World.send(edit self, id: Int, pairs: [(Text, Text)], is_update: Bool) -> Report<Int> {
  if is_update { @collection.update(id, pairs) } else { @collection.insert(id, pairs) }
}

pub fn World.remove(edit self, id: Int) {
  if not @records.has(id) {
    expect @collection.remove(id) fails :unknown
    return
  }

  report = @collection.remove(id)
  expect report.changes.is_empty() and report.twins.is_empty()
  expect report.former_twins.sorted() == @twins_of(id)
  @records.swap_remove(id)
  @labels.swap_remove(id)
}

fn World.tidy(edit self) {
  report = @collection.tidy()
  @apply(report)
  expect report.twins.is_empty() and report.former_twins.is_empty()
  expect @collection.tidy() == Report {}
  for change in report.changes {
    before = change.before else panic("a tidy adds no records")
    expect change.after.details.all(detail => before.details.has(detail))
    shown = before.details.map(detail => detail.attribute)
    @check_last_resort(change.after, @records[change.id], shown)
    expect change.after == @best_description(@records[change.id], shown)
  }

  for id, label in @labels {
    for dropped in label.details {
      if @required.has(dropped.attribute) { continue }
      shorter = Description { details: label.details.filter(detail => detail != dropped) }
      expect @is_ambiguous(shorter, @records[id])
    }
  }
}

pub fn World.reload(edit self, list: [(Int, List<(Text, Text)>)]) {
  before = copy self
  report = @collection.reload(list)
  ids = list.map(((id, _)) => id)
  @records =
    Map.of(list, ((id, pairs)) => (id, Map.of(pairs, ((name, words)) => (name, stored(words)))))
  @apply(Report { changes: report.changes })
  for id in report.removed { expect @labels.swap_remove(id) is not none }

  expect report.removed.sorted() == before.records.keys().filter(id => not ids.has(id)).sorted()
  expect report.changes.map(change => change.id)
    == ids.filter(id => @labels[id] != before.labels.get(id))
  expect report.twinned
    == ids.filter(id => before.twins_of(id).is_empty() and not @twins_of(id).is_empty())
  expect report.untwinned
    == ids.filter(id => @twins_of(id).is_empty() and not before.twins_of(id).is_empty())
  for id in ids {
    expect @labels[id] == @reloaded_label(id, before)
    was = before.labels.get(id) else {
      if @twins_of(id).is_empty() { @check_last_resort(@labels[id], @records[id], @names) }
      continue
    }

    // A label that still works only gives way to a twin's, which may have gained details.
    if @labels[id] != was and matches(was, @records[id]) and not @is_ambiguous(was, @records[id]) {
      expect @twins_of(id).any(
        twin => before.labels.get(twin) is some(theirs)
          and theirs.details.all(detail => @labels[id].details.has(detail))
      )
    }
  }

  // Another order gives the same labels, and loading them again changes nothing.
  for order in [list.reversed(), list.sorted_by(((id, _)) => id * 7 % id_count)] {
    var other = copy before.collection
    _ = other.reload(order)
    expect ids.all(id => other.describe(id) == @labels[id])
    expect other.reload(list) == ReloadReport {}
  }
}

// The three rules that README.md gives for a reload, for a record whose list has been loaded.
fn World.reloaded_label(self, id: Int, before: World) -> Description {
  record = @records[id]
  known = (@twins_of(id) + [id]).filter(member => before.records.has(member))
  if known.first_where(member => before.records[member] == record) is some(member) {
    label = before.labels[member]
    if not @is_ambiguous(label, record) { return label }
    return @best_description(record, @names, kept: mentioned(label))
  }

  var working = known
    .map(member => before.labels[member])
    .filter(label => matches(label, record) and not @is_ambiguous(label, record))
  var kept = working.pop() else return @best_description(record, @names)
  for other in working {
    deciding = ranked(record, @names)
        .last_where(name => mentioned(kept).has(name) != mentioned(other).has(name))
      else continue
    if mentioned(kept).has(deciding) { kept = other }
  }

  kept
}

pub fn World.retire(edit self, attribute: Str) {
  before = copy self
  if @required.has(attribute) or not @names.has(attribute) {
    _ = @collection.retire(attribute) catch error {
      match error {
        RequiredError(refused) => expect refused.attribute == attribute and @required.has(attribute)
        AttributeError(fault) => expect fault == :unknown(attribute) and not @names.has(attribute)
      }

      expect @collection == before.collection
      return
    }

    panic("{attribute} should have been refused")
  }

  report = @collection.retire(attribute)
  @names.retain(name => name != attribute)
  for _, edit record in @records { record.swap_remove(attribute) }
  @apply(Report { changes: report.changes })

  ids = @records.keys().sorted()
  expect report.removed.is_empty() and report.untwinned.is_empty()
  expect report.twinned.sorted()
    == ids.filter(id => before.twins_of(id).is_empty() and not @twins_of(id).is_empty())
  for id in ids {
    if not mentioned(before.labels[id]).has(attribute) { expect @labels[id] == before.labels[id] }
    gained = @labels[id].details.filter(detail => not before.labels[id].details.has(detail))
    @check_last_resort(Description { details: gained }, @records[id], @names)

    shown = (@twins_of(id) + [id]).map(member => mentioned(before.labels[member]))
    kept = @names.filter(name => {
      showing = shown.count(names => names.has(name))
      if @records[id].has(name) { showing > 0 } else { showing == shown.size }
    })

    expect @labels[id] == @best_description(@records[id], @names, kept)
  }

  expect not @collection.save().contains(json.encode(attribute))
  @check()
}

// Takes these as its records and labels, and checks that a restore refuses just a label at fault.
pub fn World.restore(edit self, records: List<SavedRecord>) {
  for saved in records {
    record = Map.of(saved.attributes, ((name, words)) => (name, stored(words)))
    shown = @names.filter(name => @required.has(name) or saved.shown.has(name))
    @records[saved.id] = record
    @labels[saved.id] = Description {
      details: shown.map(attribute => Detail { attribute, value: record.get(attribute) }),
    }
  }

  text = json.encode(Saved { required: @required, preferred: @names[@required.size..], records })
  @collection = Collection<Int>.restore(text) catch error {
    match error {
      :ambiguous(id) => expect @is_ambiguous(@labels[id], @records[id])
      :twins_differ(id) => expect @twins_of(id).any(twin => @labels[twin] != @labels[id])
      else => panic("{text} has no other fault")
    }

    return
  }

  @check()
}

pub data SavedRecord { id: Int, attributes: List<(Text, Text)>, shown: List<Text> }

data Saved is Json {
  version: Int = 1,
  required: List<Text>,
  preferred: List<Text>,
  records: List<SavedRecord>,
}

fn World.apply(edit self, report: Report<Int>) {
  expect Set.of(report.changes.map(change => change.id)).size == report.changes.size
  for change in report.changes {
    expect change.before == @labels.get(change.id) and change.before != change.after
    @labels[change.id] = change.after
  }
}

fn World.check(self) {
  expect @collection.size() == @records.size
  for id in 0..id_count {
    expect @collection.has(id) == @records.has(id)
    expect @collection.describe(id) == @labels.get(id)
  }

  expect @collection.ids().sorted() == @records.keys().sorted()
  var groups = Set<List<Int>>()
  for id, record in @records {
    label = @labels[id]
    expect @collection.attributes(id) == @names.filter_map(name => (name, try record.get(name)))
    expect matches(label, record) and not @is_ambiguous(label, record)
    expect @twins_of(id).all(twin => @labels[twin] == label)

    shown = label.details.map(detail => detail.attribute)
    expect shown == @names.filter(name => shown.has(name) or @required.has(name))

    @check_lookup(label)
    @check_lookup(Description { details: label.details.last_items(2) })
    twins = @twins_of(id)
    if not twins.is_empty() { groups.add((twins + [id]).sorted()) }
  }

  expect @collection.twins().map(group => group.sorted()).sorted() == groups.keys().sorted()
}

fn World.check_lookup(self, description: Description) {
  if @fault_in(description.details) is some(fault) {
    _ = @collection.find(description) catch error {
      expect error == fault
      return
    }

    panic("{description} should have been refused")
  }

  meant = Description { details: as_stored(description.details) }
  ids = @records.keys().filter(id => matches(meant, @records[id])).sorted()
  are_alike = ids.all(id => @records[id] == @records[ids[0]])
  match @collection.find(description) {
    :nothing => expect ids.is_empty()
    :one(id) => expect ids == [id]
    :twins(found) => expect found.sorted() == ids and ids.size > 1 and are_alike
    :ambiguous(found) => expect found.sorted() == ids and not are_alike
  }
}

// A label that was chosen from these attributes only says what its record lacks if it has to.
fn World.check_last_resort(self, label: Description, record: Record, names: [Text]) {
  if label.details.all(detail => record.has(detail.attribute) or @required.has(detail.attribute)) {
    return
  }

  usable = names.filter(name => record.has(name) or @required.has(name))
  details = usable.map(attribute => Detail { attribute, value: record.get(attribute) })
  expect @is_ambiguous(Description { details }, record)
}

// Tries every set of these attributes, in an order that puts off the lower ranked ones. Those that
// are kept count as required.
fn World.best_description(self, record: Record, names: [Text], kept: [Text] = []) -> Description {
  ranking = ranked(record, names)
  for set in 0..1 << names.size {
    chosen = names.filter(name => ((set >> (ranking.find(name) else panic("listed"))) & 1) == 1)
    details = chosen.map(attribute => Detail { attribute, value: record.get(attribute) })
    if (@required + kept).all(name => chosen.has(name))
        and not @is_ambiguous(Description { details }, record) {
      return Description { details }
    }
  }

  panic("all the attributes together match only twins")
}

fn World.is_ambiguous(self, description: Description, record: Record) -> Bool {
  @records.any((_, other) => other != record and matches(description, other))
}

fn World.twins_of(self, id: Int) -> List<Int> {
  record = @records.get(id) else return []
  @records.keys().filter(other => other != id and @records[other] == record).sorted()
}

// What's wrong with the first detail that's at fault.
pub fn World.fault_in(self, given: [Detail]) -> AttributeError? {
  details = as_stored(given)
  for at, detail in details {
    if not @names.has(detail.attribute) { return :unknown(detail.attribute) }
    if details[..at].any(earlier => earlier.attribute == detail.attribute and earlier != detail) {
      return :conflicting(detail.attribute)
    }
  }

  none
}

fn World.set(self, edit record: Record, attribute: Attribute, value: Value?) {
  if value is some(present) and @names.has(attribute.name) {
    record[attribute.name] = present.words
  } else {
    record.swap_remove(attribute.name)
  }
}

fn World.pairs_of(self, values: [Value?]) -> List<(Text, Text)> {
  var record = Map<Text, Text>()
  for at, value in values { @set(edit record, Attribute.all[at], value) }
  record.into_list()
}

fn matches(description: Description, record: Record) -> Bool {
  description.details.all(detail => record.get(detail.attribute) == detail.value)
}

// What the record has, and then what it lacks, each in the order of the names.
fn ranked(record: Record, names: [Text]) -> List<Text> {
  names.filter(name => record.has(name)) + names.filter(name => not record.has(name))
}

fn mentioned(label: Description) -> List<Text> { label.details.map(detail => detail.attribute) }

fn stored(words: Str) -> Text {
  (Value.all.first_where(value => value.words == words) else panic("it was drawn")).stored
}

fn as_stored(details: [Detail]) -> List<Detail> {
  details.map(detail => Detail { ..detail, value: detail.value.map(words => stored(words)) })
}

fn names_of(attributes: [Attribute]) -> List<Text> { attributes.map(attribute => attribute.name) }
