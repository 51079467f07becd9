// The steps that tests/model.tests can take, and ways to draw them.

import random

// With so few ids and values, records often collide.
pub const id_count = 16

pub type Id = Int where 0 <= it < id_count
pub type Attribute = a | b | c | d | e

// There are three values, each with two spellings. The model only keeps the one that's stored.
pub table Value   | words: Str              | stored: Str {
  x               | "x"                     | "x"
  y               | "\u{ff} y"              | "\u{ff} y"
  empty           | ""                      | ""
  x_respelled     | "\u{feff}x\u{200b}"     | "x"
  y_respelled     | "y\u{ad}\u{308}\u{a0}y" | "\u{ff} y"
  empty_respelled | "\u{2060}"              | ""
}

pub type Step =
  | put(Id, [Value?; 5])
  | vary(Id, Id, Attribute, Value?)  // Puts a near copy of the second record under the first id.
  | remove(Id)
  | tidy
  | restart
  // Lists the records that are there, with these changes. One with no values is left out.
  | reload(List<(Id, [Value?; 5]?)>)
  // These three may be refused.
  | insert(Id, List<(Attribute, Value)>)
  | update(Id, List<(Attribute, Value)>)
  | find(List<(Attribute, Value?)>)

pub fn random_step(edit rng: random.Rng, values: [Value?]) -> Step {
  id = rng.below(id_count)
  match rng.below(10) {
    0 => :tidy
    1 | 2 => :remove(id)
    3..=6 => :vary(id, rng.below(id_count), pick(edit rng, Attribute.all), pick(edit rng, values))
    else => :put(id, random_values(edit rng, values))
  }
}

pub fn random_values(edit rng: random.Rng, values: [Value?]) -> [Value?; 5] {
  var record: [Value?; 5] = [none; 5]
  for edit value in record { value = pick(edit rng, values) }
  record
}

// The changed records take their values from a few, so that many of them become twins.
pub fn random_reload(edit rng: random.Rng, values: [Value?]) -> Step {
  few = List.filled_by(1 + rng.below(6), _ => some(random_values(edit rng, values))) + [none]
  :reload(List.filled_by(rng.below(2 * id_count), _ => (rng.below(id_count), pick(edit rng, few))))
}

pub fn pick<T: Copy + Owned>(edit rng: random.Rng, choices: [T]) -> T {
  choices[rng.below(choices.size)]
}
