// Runs generated and drawn steps against the model, which checks every rule after each of them.

import random
import telltale { Detail, RecordError }
import ./model { SavedRecord, World }
import ./steps { Attribute, Id, Step, Value, pick, random_reload, random_step, random_values }

// A world after many drawn steps, whose records have only these values.
fn crowd(
  seed: u64,
  required: [Attribute],
  preferred: [Attribute],
  values: [Value?],
  step_count: Size = 400,
) -> World {
  var rng = random.new(seed), world = World.new(required, preferred)
  for _ in 0..step_count { world.step(random_step(edit rng, values)) }
  world
}

// The two lists may overlap, repeat an attribute or leave one out.
test "the rules hold after any edits" (
  required: List<Attribute>,
  preferred: List<Attribute>,
  steps: List<Step>,
) {
  // A short order of preference makes most records twins, so it's also tried with the rest added.
  for order in [preferred, preferred + Attribute.all] {
    var world = World.new(required, order)
    for step in steps { world.step(step) }
  }
}

test "the rules hold through a long run of a crowded collection" {
  set_time_limit(120s)
  _ = crowd(each(0, 1, 2), Attribute.all[..each(0, 1)], Attribute.all, [:x, :y, none])
}

test "the same, with empty values, and required attributes from anywhere in the order" {
  set_time_limit(120s)
  required: List<Attribute> = each([:d], [:c, :b])
  _ = crowd(each(3, 4), required, [:e, :b, :d, :a, :e, :c], [:x, :empty, none])
}

test "the same, with each value in either of its spellings" {
  set_time_limit(120s)
  _ = crowd(each(6, 7), [:a], Attribute.all[..3], Value.all.map(value => some(value)) + [none])
}

test "the rules hold when a crowded collection is given calls that it may refuse" (
  id: Id,
  pairs: List<(Attribute, Value)>,
  details: List<(Attribute, Value?)>,
) {
  var world = crowd(5, [:c], [:a, :d, :b], [:x, :empty, none], step_count: 30)
  for step in [Step.find(details), :insert(id, pairs), :update(id, pairs.last_items(3))] {
    world.step(step)
  }
}

test "the rules hold when reloads are mixed with other edits" {
  set_time_limit(120s)
  values: List<Value?> = each([:x, :y, none], [:x, :x_respelled, :x, none], [:x, :empty])
  var rng = random.new(10), world = World.new(each([], [:c]), Attribute.all)
  for _ in 0..150 {
    world.step(random_reload(edit rng, values))
    for _ in 0..rng.below(6) { world.step(random_step(edit rng, values)) }
  }
}

test "a reload that's refused names the first record at fault, and changes nothing" (
  drawn: List<(Id, List<(Attribute, Value)>)>,
) {
  var world = crowd(5, [:c], [:a, :d, :b], [:x, :empty, none], step_count: 10)
  var list = List<(Int, List<(Text, Text)>)>(), fault: RecordError<Int>? = none
  for (id, values) in drawn {
    pairs: List<(Text, Text)> =
      values.first_items(2).map(((attribute, value)) => (attribute.name, value.words))
    if fault is none {
      fault = if list.any(((earlier, _)) => earlier == id) {
        :repeated_id(id)
      } else {
        world.fault_in(pairs.map(((attribute, value)) => Detail { attribute, value }))
          .map(error => RecordError<Int>.bad_attribute(id, error))
      }
    }

    list.push((id, pairs))
  }

  if fault is none { return world.reload(list) }
  before = copy world.collection
  _ = world.collection.reload(list) catch error {
    expect error == fault and world.collection == before
    return
  }

  panic("{list} should have been refused")
}

test "a restart makes no difference to any later edit" {
  set_time_limit(120s)
  var rng = random.new(each(8, 9)), steady = World.new(Attribute.all[..each(0, 1)], Attribute.all)
  var restarted = copy steady
  values: List<Value?> = [:x, :y_respelled, none]
  for at in 0..200 {
    step = if at % 10 == 9 {
      random_reload(edit rng, values)
    } else {
      random_step(edit rng, values)
    }

    steady.step(step)
    restarted.step(:restart)
    restarted.step(step)
    expect restarted.labels == steady.labels
  }
}

test "the rules hold when attributes are retired between any edits" (
  required: List<Attribute>,
  rounds: List<(List<Step>, Attribute)>,
) {
  var world = World.new(required.first_items(1), Attribute.all)
  for (steps, attribute) in rounds {
    for step in steps { world.step(step) }
    world.retire(attribute.name)
  }
}

test "the rules hold as a crowded collection's attributes are retired, with or without a restart" {
  set_time_limit(120s)
  values: List<Value?> = each([:x, :y, none], [:x, :x, :x, :y_respelled, :empty, none])
  seed: u64 = each(11, 12, 13, 14)
  var steady = crowd(seed, each([], [:c]), Attribute.all, values, step_count: 60)
  var rng = random.new(seed), order = copy Attribute.all[..]
  rng.shuffle(edit order)
  for attribute in order {
    var restarted = copy steady
    restarted.step(:restart)
    restarted.retire(attribute.name)
    steady.retire(attribute.name)
    expect restarted.labels == steady.labels
    for _ in 0..15 { steady.step(random_step(edit rng, values)) }
  }
}

// A label only has a needless `no …` once another record has gone, so half of them are removed.
test "the rules hold when a retirement makes twins of records with out-of-date labels" (seed: u64) {
  var rng = random.new(seed), world = World.new([], Attribute.all[..3])
  for id in 0..8 {
    world.step(:put(id, random_values(edit rng, [:x, :y, none, none])))
  }

  for _ in 0..6 { world.remove(rng.below(8)) }
  world.retire(pick(edit rng, world.names))
}

test "a restore gives exactly the text's descriptions, or names one that's at fault" (seed: u64) {
  var rng = random.new(seed)
  for count in 0..6 {
    var world = World.new(Attribute.all[..rng.below(2)], Attribute.all[..3])
    world.restore(List.filled_by(count, id => SavedRecord {
      id,
      attributes: world.names.filter_map(
        name => (name, try pick(edit rng, [some(Value.x), :x_respelled, :y, none])?.words)
      ),
      shown: List.filled_by(rng.below(8), _ => pick(edit rng, world.names)),
    }))
  }
}
