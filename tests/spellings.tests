// Checks that the way a value is spelled makes no difference to any call, and that nothing else
// about a value is lost.

import random
import telltale { Collection, Description, Detail, Report }
import unicode
import ./directory { directory, lines, saying }

test "two spellings of a name are one name, so each record shows its team" {
  var zoes = directory()
  _ = zoes.insert(1, [("name", "Zo\u{eb}"), ("team", "Sales")])
  expect lines(zoes.insert(2, [("name", "Zoe\u{308}"), ("team", "Legal")]).changes)
    == ["2: new -> name: Zo\u{eb}, team: Legal", "1: name: Zo\u{eb} -> name: Zo\u{eb}, team: Sales"]
  expect zoes.find(saying([("name", "Zoe\u{308}"), ("team", "Sales")])) == :one(1)
  expect zoes.find(saying([("name", "Zo\u{eb}")])) == :ambiguous([1, 2])
}

test "records that differ only in hidden characters and no-break spaces are twins" {
  var anns = directory()
  _ = anns.insert(1, [("name", "Ann Lee")])
  report = anns.insert(2, [("name", "\u{feff}Ann\u{a0}Lee\u{200b}")])
  expect lines(report.changes) == ["2: new -> name: Ann Lee"] and report.twins == [1]
  expect anns.attributes(2) == [("name", "Ann Lee")]
  expect anns.update(1, [("name", "Ann\u{202f}Lee")]) == Report { twins: [2] }
}

test "a value may be repeated in another spelling, and one that cleans to nothing is empty" {
  var zoes = directory()
  _ = zoes.insert(1, [("name", "Zo\u{eb}"), ("name", "Zoe\u{ad}\u{308}"), ("team", "\u{200b}")])
  expect zoes.attributes(1) == [("name", "Zo\u{eb}"), ("team", "")]
  expect zoes.find(saying([("team", none)])) == :nothing
}

test "case, joiners and like letters of other scripts still count as differences" {
  var lees = directory()
  for id, name in ["Lee", "lee", "L\u{435}e", "\u{1f469}\u{200d}\u{1f4bb}"] {
    expect lees.insert(id, [("name", name)]).twins.is_empty()
    expect lees.attributes(id) == [("name", name)]
  }
}

const hidden: List<Char> = ['\u{ad}', '\u{200b}', '\u{2060}', '\u{feff}']
const spaces: List<Char> = [' ', '\u{a0}', '\u{2007}', '\u{202f}']

// Generated text seldom has a space, or anything that NFC changes.
table Piece   | words: Str {
  letter      | "e"
  space       | " "
  accented    | "\u{eb}"
  mark_above  | "\u{308}"
  mark_below  | "\u{323}"
  syllable    | "\u{d55c}"
  angstrom    | "\u{212b}"
  joiner      | "\u{200d}"
  ligature    | "\u{fb01}"
  other_space | "\u{2009}"
}

// A value as the collection should store it.
fn plain_value(pieces: [Piece], rest: Str) -> Text {
  others = rest.char_list().filter(char => not hidden.has(char) and not spaces.has(char))
  unicode.nfc(pieces.map(piece => piece.words).join("") + others.map(char => "{char}").join(""))
}

// Takes some characters apart, swaps the spaces, and puts hidden characters anywhere.
fn respelled(edit rng: random.Rng, value: Str) -> Text {
  var parts = ""
  for char in value.chars {
    parts.add(if rng.below(2) == 0 { unicode.nfd("{char}") } else { "{char}" })
  }

  var spelling = padding(edit rng)
  for char in parts.chars {
    spelling.push_char(if char == ' ' { spaces[rng.below(spaces.size)] } else { char })
    spelling.add(padding(edit rng))
  }

  spelling
}

fn padding(edit rng: random.Rng) -> Text {
  if rng.below(4) == 0 { "{hidden[rng.below(hidden.size)]}" } else { "" }
}

fn named(values: [Text]) -> Description {
  Description { details: values.map(value => Detail { attribute: "name", value }) }
}

test "every spelling of a value is that value, in every call" (
  pieces: List<Piece>,
  rest: Text,
  seed: u64,
) {
  value = plain_value(pieces, rest)
  var rng = random.new(seed), people = Collection<Int>.new(["name"])
  spellings = List.filled_by(6, _ => respelled(edit rng, value))

  _ = people.insert(1, [("name", spellings[0])])
  expect people.attributes(1) == [("name", value)] and people.describe(1) == named([value])
  expect people.insert(2, [("name", spellings[1]), ("name", spellings[2])]).twins == [1]
  expect people.update(1, [("name", spellings[3])]) == Report { twins: [2] }
  expect people.find(named(spellings[4..])) == :twins([1, 2])
  expect people.find(named([value])) == :twins([1, 2])
}

test "attribute names and ids aren't cleaned" {
  (one, other) = each(("Zo\u{eb}", "Zoe\u{308}"), ("a b", "a\u{a0}b"), ("a", "a\u{200b}"))
  var records = Collection<Text>.new([one, other])
  _ = records.insert(one, [(one, "1"), (other, "2")])
  _ = records.insert(other, [(other, "3")])
  expect records.ids() == [one, other]
  expect records.attributes(one) == [(one, "1"), (other, "2")]
  expect records.find(Description { details: [Detail { attribute: other, value: "3" }] })
    == :one(other)
}
