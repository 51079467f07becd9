// Checks the rules of NOTES.md after every edit, using only what a caller can see. The model is
// plain records, searched from the start, and the labels of a picker that trusts each report.

import json { Json }
import random
import telltale {
  AttributeError, Collection, Description, Detail, IdError, RecordError, ReloadReport, Report,
  RequiredError,
}

// With so few ids and values, records often collide.
const id_count = 16

type Id = Int where 0 <= it < id_count
type Attribute = a | b | c | d | e

// There are three values, each with two spellings. The model only keeps the one that's stored.
table Value       | words: Str              | stored: Str {
  x               | "x"                     | "x"
  y               | "\u{ff} y"              | "\u{ff} y"
  empty           | ""                      | ""
  x_respelled     | "\u{feff}x\u{200b}"     | "x"
  y_respelled     | "y\u{ad}\u{308}\u{a0}y" | "\u{ff} y"
  empty_respelled | "\u{2060}"              | ""
}

fn stored(words: Str) -> Text {
  (Value.all.first_where(value => value.words == words) else panic("it was drawn")).stored
}

fn as_stored(details: [Detail]) -> List<Detail> {
  details.map(detail => Detail { ..detail, value: detail.value.map(words => stored(words)) })
}

type Step =
  | put(Id, [Value?; 5])
  | vary(Id, Id, Attribute, Value?)  // Puts a near copy of the second record under the first id.
  | remove(Id)
  | tidy
  | restart
  // Lists the records that are there, with these changes. One with no values is left out.
  | reload(List<(Id, [Value?; 5]?)>)
  // These three may be refused.
  | insert(Id, List<(Attribute, Value)>)
  | update(Id, List<(Attribute, Value)>)
  | find(List<(Attribute, Value?)>)

type Record = Map<Text, Text>

type World {
  collection: Collection<Int>,
  required: List<Text>,
  // Every attribute that the collection knows, in the order that descriptions list them.
  names: List<Text>,
  records: Map<Int, Record> = Map(),
  labels: Map<Int, Description> = Map(),
}

fn names_of(attributes: [Attribute]) -> List<Text> { attributes.map(attribute => attribute.name) }

fn World.new(required: [Attribute], preferred: [Attribute]) -> World {
  var names = List<Text>()
  for name in names_of(required + preferred) { names.push_unique(name) }
  collection = Collection<Int>.new(names_of(required), names_of(preferred))
  World { collection, required: names_of(required), names }
}

fn matches(description: Description, record: Record) -> Bool {
  description.details.all(detail => record.get(detail.attribute) == detail.value)
}

fn World.is_ambiguous(self, description: Description, record: Record) -> Bool {
  @records.any((_, other) => other != record and matches(description, other))
}

fn World.twins_of(self, id: Int) -> List<Int> {
  record = @records.get(id) else return []
  @records.keys().filter(other => other != id and @records[other] == record).sorted()
}

// What the record has, and then what it lacks, each in the order of the names.
fn ranked(record: Record, names: [Text]) -> List<Text> {
  names.filter(name => record.has(name)) + names.filter(name => not record.has(name))
}

// Tries every set of these attributes, in an order that puts off the lower ranked ones. Those that
// are kept count as required.
fn World.best_description(self, record: Record, names: [Text], kept: [Text] = []) -> Description {
  ranking = ranked(record, names)
  for set in 0..1 << names.size {
    chosen = names.filter(name => ((set >> (ranking.find(name) else panic("listed"))) & 1) == 1)
    details = chosen.map(attribute => Detail { attribute, value: record.get(attribute) })
    if (@required + kept).all(name => chosen.has(name))
        and not @is_ambiguous(Description { details }, record) {
      return Description { details }
    }
  }

  panic("all the attributes together match only twins")
}

// A label that was chosen from these attributes only says what its record lacks if it has to.
fn World.check_last_resort(self, label: Description, record: Record, names: [Text]) {
  if label.details.all(detail => record.has(detail.attribute) or @required.has(detail.attribute)) {
    return
  }

  usable = names.filter(name => record.has(name) or @required.has(name))
  details = usable.map(attribute => Detail { attribute, value: record.get(attribute) })
  expect @is_ambiguous(Description { details }, record)
}

fn World.apply(edit self, report: Report<Int>) {
  expect Set.of(report.changes.map(change => change.id)).size == report.changes.size
  for change in report.changes {
    expect change.before == @labels.get(change.id) and change.before != change.after
    @labels[change.id] = change.after
  }
}

fn World.send(edit self, id: Int, pairs: [(Text, Text)], is_update: Bool) -> Report<Int> {
  if is_update { @collection.update(id, pairs) } else { @collection.insert(id, pairs) }
}

// What's wrong with the first detail that's at fault.
fn World.fault_in(self, given: [Detail]) -> AttributeError? {
  details = as_stored(given)
  for at, detail in details {
    if not @names.has(detail.attribute) { return :unknown(detail.attribute) }
    if details[..at].any(earlier => earlier.attribute == detail.attribute and earlier != detail) {
      return :conflicting(detail.attribute)
    }
  }

  none
}

fn World.offer(edit self, id: Int, drawn: [(Attribute, Value)], is_update: Bool) {
  pairs: List<(Text, Text)> = drawn.map(((attribute, value)) => (attribute.name, value.words))
  before = copy @collection
  if is_update and not @records.has(id) {
    expect @send(id, pairs, is_update) fails IdError.unknown
  } else if not is_update and @records.has(id) {
    expect @send(id, pairs, is_update) fails IdError.taken
  } else if @fault_in(pairs.map(((attribute, value)) => Detail { attribute, value }))
      is some(fault) {
    _ = @send(id, pairs, is_update) catch AttributeError(error) {
      expect error == fault and @collection == before
      return
    }

    panic("{pairs} should have been refused")
  } else {
    @put(id, pairs)
    return
  }

  expect @collection == before
}

fn World.put(edit self, id: Int, pairs: [(Text, Text)]) {
  twins_before = @twins_of(id)
  labels_before = copy @labels
  report = @send(id, pairs, is_update: @records.has(id))
  record = Map.of(pairs, ((name, words)) => (name, stored(words)))
  @records[id] = record
  @apply(report)
  expect report.changes.find_where(change => change.id == id) is none | some(0)
  twins = @twins_of(id)
  expect report.twins.sorted() == twins
  expect report.former_twins.sorted() == twins_before.filter(other => not twins.has(other))

  for other, before in labels_before {
    if matches(before, @records[other]) and not @is_ambiguous(before, @records[other]) {
      expect @labels[other] == before
    } else if other != id {
      expect matches(before, record)
      if @labels[other].details.any(
        detail => detail.value is none and not before.details.has(detail)
      ) {
        expect @records[other].all((name, value) => record.get(name) == value)
      }

      telling = ranked(@records[other], @names)
        .filter(name => record.get(name) != @records[other].get(name))[0]
      expect before.details.all(detail => @labels[other].details.has(detail))
      expect @labels[other].details.filter(detail => not before.details.has(detail))
        == [Detail { attribute: telling, value: @records[other].get(telling) }]
    }
  }

  if twins.is_empty() and @labels[id] != labels_before.get(id) {
    @check_last_resort(@labels[id], record, @names)
    expect @labels[id] == @best_description(record, @names)
  }
}

fn World.remove(edit self, id: Int) {
  if not @records.has(id) {
    expect @collection.remove(id) fails :unknown
    return
  }

  report = @collection.remove(id)
  expect report.changes.is_empty() and report.twins.is_empty()
  expect report.former_twins.sorted() == @twins_of(id)
  @records.swap_remove(id)
  @labels.swap_remove(id)
}

fn World.tidy(edit self) {
  report = @collection.tidy()
  @apply(report)
  expect report.twins.is_empty() and report.former_twins.is_empty()
  expect @collection.tidy() == Report {}
  for change in report.changes {
    before = change.before else panic("a tidy adds no records")
    expect change.after.details.all(detail => before.details.has(detail))
    shown = before.details.map(detail => detail.attribute)
    @check_last_resort(change.after, @records[change.id], shown)
    expect change.after == @best_description(@records[change.id], shown)
  }

  for id, label in @labels {
    for dropped in label.details {
      if @required.has(dropped.attribute) { continue }
      shorter = Description { details: label.details.filter(detail => detail != dropped) }
      expect @is_ambiguous(shorter, @records[id])
    }
  }
}

fn mentioned(label: Description) -> List<Text> { label.details.map(detail => detail.attribute) }

// The ticket's three rules, for a record whose list has been loaded but not yet labeled.
fn World.reloaded_label(self, id: Int, before: World) -> Description {
  record = @records[id]
  known = (@twins_of(id) + [id]).filter(member => before.records.has(member))
  if known.first_where(member => before.records[member] == record) is some(member) {
    label = before.labels[member]
    if not @is_ambiguous(label, record) { return label }
    return @best_description(record, @names, kept: mentioned(label))
  }

  var working = known
    .map(member => before.labels[member])
    .filter(label => matches(label, record) and not @is_ambiguous(label, record))
  var kept = working.pop() else return @best_description(record, @names)
  for other in working {
    deciding = ranked(record, @names)
        .last_where(name => mentioned(kept).has(name) != mentioned(other).has(name))
      else continue
    if mentioned(kept).has(deciding) { kept = other }
  }

  kept
}

fn World.reload(edit self, list: [(Int, List<(Text, Text)>)]) {
  before = copy self
  report = @collection.reload(list)
  ids = list.map(((id, _)) => id)
  @records =
    Map.of(list, ((id, pairs)) => (id, Map.of(pairs, ((name, words)) => (name, stored(words)))))
  @apply(Report { changes: report.changes })
  for id in report.removed { expect @labels.swap_remove(id) is not none }

  expect report.removed.sorted() == before.records.keys().filter(id => not ids.has(id)).sorted()
  expect report.changes.map(change => change.id)
    == ids.filter(id => @labels[id] != before.labels.get(id))
  expect report.twinned
    == ids.filter(id => before.twins_of(id).is_empty() and not @twins_of(id).is_empty())
  expect report.untwinned
    == ids.filter(id => @twins_of(id).is_empty() and not before.twins_of(id).is_empty())
  for id in ids {
    expect @labels[id] == @reloaded_label(id, before)
    was = before.labels.get(id) else {
      if @twins_of(id).is_empty() { @check_last_resort(@labels[id], @records[id], @names) }
      continue
    }

    // A label that still works only gives way to a twin's, which may have gained details.
    if @labels[id] != was and matches(was, @records[id]) and not @is_ambiguous(was, @records[id]) {
      expect @twins_of(id).any(
        twin => before.labels.get(twin) is some(theirs)
          and theirs.details.all(detail => @labels[id].details.has(detail))
      )
    }
  }

  // Another order gives the same labels, and loading them again changes nothing.
  for order in [list.reversed(), list.sorted_by(((id, _)) => id * 7 % id_count)] {
    var other = copy before.collection
    _ = other.reload(order)
    expect ids.all(id => other.describe(id) == @labels[id])
    expect other.reload(list) == ReloadReport {}
  }
}

fn World.retire(edit self, attribute: Str) {
  before = copy self
  if @required.has(attribute) or not @names.has(attribute) {
    _ = @collection.retire(attribute) catch error {
      match error {
        RequiredError(refused) => expect refused.attribute == attribute and @required.has(attribute)
        AttributeError(fault) => expect fault == :unknown(attribute) and not @names.has(attribute)
      }

      expect @collection == before.collection
      return
    }

    panic("{attribute} should have been refused")
  }

  report = @collection.retire(attribute)
  @names.retain(name => name != attribute)
  for _, edit record in @records { record.swap_remove(attribute) }
  @apply(Report { changes: report.changes })

  ids = @records.keys().sorted()
  expect report.removed.is_empty() and report.untwinned.is_empty()
  expect report.twinned.sorted()
    == ids.filter(id => before.twins_of(id).is_empty() and not @twins_of(id).is_empty())
  for id in ids {
    if not mentioned(before.labels[id]).has(attribute) { expect @labels[id] == before.labels[id] }
    gained = @labels[id].details.filter(detail => not before.labels[id].details.has(detail))
    @check_last_resort(Description { details: gained }, @records[id], @names)

    shown = (@twins_of(id) + [id]).map(member => mentioned(before.labels[member]))
    kept = @names.filter(name => {
      showing = shown.count(names => names.has(name))
      if @records[id].has(name) { showing > 0 } else { showing == shown.size }
    })

    expect @labels[id] == @best_description(@records[id], @names, kept)
  }

  expect not @collection.save().contains(json.encode(attribute))
  @check()
}

fn World.check_lookup(self, description: Description) {
  if @fault_in(description.details) is some(fault) {
    _ = @collection.find(description) catch error {
      expect error == fault
      return
    }

    panic("{description} should have been refused")
  }

  meant = Description { details: as_stored(description.details) }
  ids = @records.keys().filter(id => matches(meant, @records[id])).sorted()
  are_alike = ids.all(id => @records[id] == @records[ids[0]])
  match @collection.find(description) {
    :nothing => expect ids.is_empty()
    :one(id) => expect ids == [id]
    :twins(found) => expect found.sorted() == ids and ids.size > 1 and are_alike
    :ambiguous(found) => expect found.sorted() == ids and not are_alike
  }
}

fn World.check(self) {
  expect @collection.size() == @records.size
  for id in 0..id_count {
    expect @collection.has(id) == @records.has(id)
    expect @collection.describe(id) == @labels.get(id)
  }

  expect @collection.ids().sorted() == @records.keys().sorted()
  var groups = Set<List<Int>>()
  for id, record in @records {
    label = @labels[id]
    expect @collection.attributes(id) == @names.filter_map(name => (name, try record.get(name)))
    expect matches(label, record) and not @is_ambiguous(label, record)
    expect @twins_of(id).all(twin => @labels[twin] == label)

    shown = label.details.map(detail => detail.attribute)
    expect shown == @names.filter(name => shown.has(name) or @required.has(name))

    @check_lookup(label)
    @check_lookup(Description { details: label.details.last_items(2) })
    twins = @twins_of(id)
    if not twins.is_empty() { groups.add((twins + [id]).sorted()) }
  }

  expect @collection.twins().map(group => group.sorted()).sorted() == groups.keys().sorted()
}

fn World.set(self, edit record: Record, attribute: Attribute, value: Value?) {
  if value is some(present) and @names.has(attribute.name) {
    record[attribute.name] = present.words
  } else {
    record.swap_remove(attribute.name)
  }
}

fn World.pairs_of(self, values: [Value?]) -> List<(Text, Text)> {
  var record = Map<Text, Text>()
  for at, value in values { @set(edit record, Attribute.all[at], value) }
  record.into_list()
}

fn World.step(edit self, step: Step) {
  match step {
    :put(id, values) => @put(id, @pairs_of(values))
    :vary(id, original, attribute, value) => {
      var record = copy @records.get(original) else Map()
      @set(edit record, attribute, value)
      @put(id, record.into_list())
    }
    :remove(id) => @remove(id)
    :tidy => @tidy()
    :restart => @collection = Collection<Int>.restore(@collection.save())
    :reload(changes) => {
      var list = Map.of_pairs(
        @records.map(
          (id, record) => (id, record.entry_list().map(entry => (entry.key, entry.value)))
        )
      )
      for (id, values) in changes {
        if values is some(given) { list[id] = @pairs_of(given) } else { list.swap_remove(id) }
      }

      @reload(list.into_list())
    }
    :insert(id, pairs) => @offer(id, pairs, is_update: false)
    :update(id, pairs) => @offer(id, pairs, is_update: true)
    :find(pairs) => @check_lookup(Description {
      details: pairs.map(((attribute, value)) => Detail {
        attribute: attribute.name,
        value: value?.words,
      }),
    })
  }

  @check()
}

// The two lists may overlap, repeat an attribute or leave one out.
test "the rules hold after any edits" (
  required: List<Attribute>,
  preferred: List<Attribute>,
  steps: List<Step>,
) {
  // A short order of preference makes most records twins, so it's also tried with the rest added.
  for order in [preferred, preferred + Attribute.all] {
    var world = World.new(required, order)
    for step in steps { world.step(step) }
  }
}

fn random_step(edit rng: random.Rng, values: [Value?]) -> Step {
  id = rng.below(id_count)
  match rng.below(10) {
    0 => :tidy
    1 | 2 => :remove(id)
    3..=6 => :vary(id, rng.below(id_count), pick(edit rng, Attribute.all), pick(edit rng, values))
    else => :put(id, random_values(edit rng, values))
  }
}

fn random_values(edit rng: random.Rng, values: [Value?]) -> [Value?; 5] {
  var record: [Value?; 5] = [none; 5]
  for edit value in record { value = pick(edit rng, values) }
  record
}

// The changed records take their values from a few, so that many of them become twins.
fn random_reload(edit rng: random.Rng, values: [Value?]) -> Step {
  few = List.filled_by(1 + rng.below(6), _ => some(random_values(edit rng, values))) + [none]
  :reload(List.filled_by(rng.below(2 * id_count), _ => (rng.below(id_count), pick(edit rng, few))))
}

fn pick<T: Copy + Owned>(edit rng: random.Rng, choices: [T]) -> T {
  choices[rng.below(choices.size)]
}

fn crowd(
  seed: u64,
  required: [Attribute],
  preferred: [Attribute],
  values: [Value?],
  step_count: Size = 400,
) -> World {
  var rng = random.new(seed), world = World.new(required, preferred)
  for _ in 0..step_count { world.step(random_step(edit rng, values)) }
  world
}

test "the rules hold through a long run of a crowded collection" {
  set_time_limit(120s)
  _ = crowd(each(0, 1, 2), Attribute.all[..each(0, 1)], Attribute.all, [:x, :y, none])
}

test "the same, with empty values, and required attributes from anywhere in the order" {
  set_time_limit(120s)
  required: List<Attribute> = each([:d], [:c, :b])
  _ = crowd(each(3, 4), required, [:e, :b, :d, :a, :e, :c], [:x, :empty, none])
}

test "the same, with each value in either of its spellings" {
  set_time_limit(120s)
  _ = crowd(each(6, 7), [:a], Attribute.all[..3], Value.all.map(value => some(value)) + [none])
}

test "the rules hold when a crowded collection is given calls that it may refuse" (
  id: Id,
  pairs: List<(Attribute, Value)>,
  details: List<(Attribute, Value?)>,
) {
  var world = crowd(5, [:c], [:a, :d, :b], [:x, :empty, none], step_count: 30)
  for step in [Step.find(details), :insert(id, pairs), :update(id, pairs.last_items(3))] {
    world.step(step)
  }
}

test "the rules hold when reloads are mixed with other edits" {
  set_time_limit(120s)
  values: List<Value?> = each([:x, :y, none], [:x, :x_respelled, :x, none], [:x, :empty])
  var rng = random.new(10), world = World.new(each([], [:c]), Attribute.all)
  for _ in 0..150 {
    world.step(random_reload(edit rng, values))
    for _ in 0..rng.below(6) { world.step(random_step(edit rng, values)) }
  }
}

test "a reload that's refused names the first record at fault, and changes nothing" (
  drawn: List<(Id, List<(Attribute, Value)>)>,
) {
  var world = crowd(5, [:c], [:a, :d, :b], [:x, :empty, none], step_count: 10)
  var list = List<(Int, List<(Text, Text)>)>(), fault: RecordError<Int>? = none
  for (id, values) in drawn {
    pairs: List<(Text, Text)> =
      values.first_items(2).map(((attribute, value)) => (attribute.name, value.words))
    if fault is none {
      fault = if list.any(((earlier, _)) => earlier == id) {
        :repeated_id(id)
      } else {
        world.fault_in(pairs.map(((attribute, value)) => Detail { attribute, value }))
          .map(error => RecordError<Int>.bad_attribute(id, error))
      }
    }

    list.push((id, pairs))
  }

  if fault is none { return world.reload(list) }
  before = copy world.collection
  _ = world.collection.reload(list) catch error {
    expect error == fault and world.collection == before
    return
  }

  panic("{list} should have been refused")
}

test "a restart makes no difference to any later edit" {
  set_time_limit(120s)
  var rng = random.new(each(8, 9)), steady = World.new(Attribute.all[..each(0, 1)], Attribute.all)
  var restarted = copy steady
  values: List<Value?> = [:x, :y_respelled, none]
  for at in 0..200 {
    step = if at % 10 == 9 {
      random_reload(edit rng, values)
    } else {
      random_step(edit rng, values)
    }

    steady.step(step)
    restarted.step(:restart)
    restarted.step(step)
    expect restarted.labels == steady.labels
  }
}

test "the rules hold when attributes are retired between any edits" (
  required: List<Attribute>,
  rounds: List<(List<Step>, Attribute)>,
) {
  var world = World.new(required.first_items(1), Attribute.all)
  for (steps, attribute) in rounds {
    for step in steps { world.step(step) }
    world.retire(attribute.name)
  }
}

test "the rules hold as a crowded collection's attributes are retired, with or without a restart" {
  set_time_limit(120s)
  values: List<Value?> = each([:x, :y, none], [:x, :x, :x, :y_respelled, :empty, none])
  seed: u64 = each(11, 12, 13, 14)
  var steady = crowd(seed, each([], [:c]), Attribute.all, values, step_count: 60)
  var rng = random.new(seed), order = copy Attribute.all[..]
  rng.shuffle(edit order)
  for attribute in order {
    var restarted = copy steady
    restarted.step(:restart)
    restarted.retire(attribute.name)
    steady.retire(attribute.name)
    expect restarted.labels == steady.labels
    for _ in 0..15 { steady.step(random_step(edit rng, values)) }
  }
}

// A label only has a needless `no …` once another record has gone, so half of them are removed.
test "the rules hold when a retirement makes twins of records with out-of-date labels" (seed: u64) {
  var rng = random.new(seed), world = World.new([], Attribute.all[..3])
  for id in 0..8 {
    world.step(:put(id, random_values(edit rng, [:x, :y, none, none])))
  }

  for _ in 0..6 { world.remove(rng.below(8)) }
  world.retire(pick(edit rng, world.names))
}

data SavedRecord { id: Int, attributes: List<(Text, Text)>, shown: List<Text> }

data Saved is Json {
  version: Int = 1,
  required: List<Text>,
  preferred: List<Text>,
  records: List<SavedRecord>,
}

// Takes these as its records and labels, and checks that a restore refuses just a label at fault.
fn World.restore(edit self, records: List<SavedRecord>) {
  for saved in records {
    record = Map.of(saved.attributes, ((name, words)) => (name, stored(words)))
    shown = @names.filter(name => @required.has(name) or saved.shown.has(name))
    @records[saved.id] = record
    @labels[saved.id] = Description {
      details: shown.map(attribute => Detail { attribute, value: record.get(attribute) }),
    }
  }

  text = json.encode(Saved { required: @required, preferred: @names[@required.size..], records })
  @collection = Collection<Int>.restore(text) catch error {
    match error {
      :ambiguous(id) => expect @is_ambiguous(@labels[id], @records[id])
      :twins_differ(id) => expect @twins_of(id).any(twin => @labels[twin] != @labels[id])
      else => panic("{text} has no other fault")
    }

    return
  }

  @check()
}

test "a restore gives exactly the text's descriptions, or names one that's at fault" (seed: u64) {
  var rng = random.new(seed)
  for count in 0..6 {
    var world = World.new(Attribute.all[..rng.below(2)], Attribute.all[..3])
    world.restore(List.filled_by(count, id => SavedRecord {
      id,
      attributes: world.names.filter_map(
        name => (name, try pick(edit rng, [some(Value.x), :x_respelled, :y, none])?.words)
      ),
      shown: List.filled_by(rng.below(8), _ => pick(edit rng, world.names)),
    }))
  }
}
