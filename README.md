# telltale
This package is for a picker that has to show three people named Lee, or four identical printers,
with just enough detail to tell them apart. It keeps a collection of records, and gives each of them
a brief description, such as `name: Lee, city: Oslo`. As records come and go, it keeps those
descriptions valid and steady, and tells you which ones to redraw.

The first three sections cover everyday use. Later ones say [what is proved](#what-is-proved),
[what is only tested](#what-is-only-tested), and [what the limits are](#limits).

## A first example
A *record* is one of the things to tell apart. It has an id that you choose, and a value for some
*attributes*, such as a name and a city. You say which attributes are *required*, so that they
always appear. The others are *optional*, and you list them from the most preferred.

To run the example:
1. Make a project with `stet new NAME tool`, and go into its folder.
2. Add this package with `stet add DIR my/telltale`, where DIR is the folder that holds this file.
3. Replace src/main.stet with the example, and delete the starter's src/main.tests.
4. Run `stet run`.

```stet
import my/telltale { Collection }

fn main() {
  // The name always appears. The team is tried before the city.
  var people = Collection<Int>.new(required: ["name"], preferred: ["team", "city"])
  _ = people.insert(1, [("name", "Lee"), ("team", "Sales"), ("city", "Oslo")])
  _ = people.insert(2, [("name", "Kim"), ("team", "Sales"), ("city", "Oslo")])

  // Each edit returns the descriptions to redraw. Kim's isn't one of them.
  report = people.insert(3, [("name", "Lee"), ("team", "Sales"), ("city", "Lima")])
  for change in report.changes { Console.print("{change.id} is {change.after}") }

  if people.describe(3) is some(description) and people.find(description) is :one(id) {
    Console.print("{description} finds {id}")
  }
}
```
It prints:
```text
3 is name: Lee, city: Lima
1 is name: Lee, city: Oslo
name: Lee, city: Lima finds 3
```

The later examples run in the same way. demo/main.stet is a longer one, which you can run from this
folder with `stet run demo/main.stet`.

## The everyday calls
A *description* is a list of *details*, each of which is about one attribute. A detail either gives
a value, as `city: Oslo` does, or says that the record lacks one, as `no city` does. A description
*matches* each record that all of its details are true of.

Records that agree on every attribute are *twins*. Nothing can tell them apart, so they share one
description. A description *works* for a record, or singles it out, if it matches just that record
and its twins. It's *ambiguous* if it matches two records that aren't twins.

Ids can be Ints, Texts, tuples or other keys. Attributes and values are text.

| Call | What it does |
|-|-|
| `Collection<Id>.new(required, preferred)` | It makes an empty collection, given the required attributes and the optional ones. |
| `insert(id, attributes)` | It adds a record. Each description that also matches the newcomer gains one detail, unless it's a twin's. |
| `update(id, attributes)` | It replaces all of a record's attributes. The others' descriptions change as for an insertion. |
| `remove(id)` | It removes a record, and changes no description. |
| `tidy()` | It drops the optional details that are no longer needed, and adds none. |
| `describe(id)` | It returns the record's `Description`, which you can print or send as JSON. Its `details` each have an `attribute` and a `value`. |
| `find(description)` | It returns what the description matches: `:nothing`, `:one(id)`, `:twins(ids)` or `:ambiguous(ids)`. You can write the description yourself. |
| `twins()` | It lists each group of twins. |
| `size()`, `has(id)`, `ids()`, `attributes(id)` | They read the records. |

`insert`, `update`, `remove` and `tidy` each return a `Report`:
- `changes` has the `id`, `before` and `after` of each description that's new or different. An
  inserted or updated record's change comes first, and a record that was removed has none.
- `twins` lists the inserted or updated record's twins.
- `former_twins` lists the twins that an update or a removal parted the record from.

An id that's taken or unknown fails with an `IdError`. An attribute that `new` wasn't given, or one
that has two values, fails with an `AttributeError`. A call that fails changes nothing.

## How a description is chosen
Each record *ranks* the optional attributes. Those that it has come first, by preference, and then
those that it lacks, by preference. So a detail such as `no city` is the last resort. An empty value
isn't a missing one, and counts as one that the record has.

- A newcomer with no twin gets no detail that it doesn't need. It does without a lower ranked
  attribute whenever the higher ranked ones are enough, even if that takes more of them.
- A record that becomes a twin takes the description that its twins have.
- If a newcomer makes another record's description ambiguous, that description gains its record's
  highest ranked attribute that differs from the newcomer's.
- A description that works is kept, even if it says `no city` and something else would now do. If an
  update stops a record's own description from working, it gets one as a newcomer would.
- Where either of two details would do, a tidy keeps the higher ranked.

A description lists the required attributes first, and then its other details by preference,
whatever their rank.

## Restarting, and reloading a list
`save()` returns the collection as JSON text, and `Collection<Id>.restore(text)` builds it again
with exactly the same descriptions. For those two, the ids have to be `Json`, as whole numbers,
Texts and pairs are.

`reload(list)` makes a list of `(id, attributes)` pairs the collection's records, in one edit, so it
suits a nightly export. Records that aren't listed go.

```stet
import io
import my/telltale { Collection }

fn lee(team: Str, city: Str) -> List<(Text, Text)> {
  [("name", "Lee"), ("team", team), ("city", city)]
}

fn main() {
  var before = Collection<Int>.new(required: ["name"], preferred: ["team", "city"])
  _ = before.reload([(1, lee("Sales", "Oslo")), (2, lee("Legal", "Lima"))])
  io.save("people.json", before.save())

  // After a restart, everyone has the description that they had.
  var people = Collection<Int>.restore(io.read_text("people.json"))

  // In tonight's export, 2 has left and 3 has arrived.
  report = people.reload([(1, lee("Sales", "Oslo")), (3, lee("Sales", "Rome"))])
  for change in report.changes { Console.print("{change.id} is {change.after}") }
  for id in report.removed { Console.print("{id} has gone") }
  io.save("people.json", people.save())
}
```

A new project isn't allowed to write files. Before you run this example, have Stet add
`may edit people.json` to your package.stet:
```sh
stet needs src/main.stet --fix
```
The example then prints:
```text
1 is name: Lee, team: Sales, city: Oslo
3 is name: Lee, city: Rome
2 has gone
```

A reload returns a `ReloadReport`, whose lists each name a record at most once:
- `changes` has the new or different descriptions, in the list's order.
- `removed` has the ids that went.
- `twinned` has the listed records that have a twin and didn't before.
- `untwinned` has the listed records that had a twin and now don't.

A repeated id, or attributes that an insertion would refuse, fail with a `RecordError` for the first
such record, and nothing changes.

## Retiring an attribute
`retire(attribute)` takes an optional attribute out of every record and description. Every call then
treats it as one that `new` was never given, and the other attributes keep their order.

```stet
import my/telltale { Collection }

fn main() {
  var people = Collection<Int>.new(required: ["name"], preferred: ["team", "city", "floor"])
  _ = people.reload([
    (1, [("name", "Lee"), ("team", "Sales"), ("city", "Oslo"), ("floor", "1")]),
    (2, [("name", "Lee"), ("team", "Sales"), ("city", "Lima"), ("floor", "2")]),
    (3, [("name", "Lee"), ("team", "Legal"), ("city", "Rome"), ("floor", "3")]),
  ])

  // The description of 3 doesn't mention a city, so it stays.
  report = people.retire("city")
  for change in report.changes.sorted_by(change => change.id) {
    if change.before is some(before) { Console.print("{change.id} was {before}") }
    Console.print("{change.id} is {change.after}")
  }
}
```
It prints:
```text
1 was name: Lee, city: Oslo
1 is name: Lee, floor: 1
2 was name: Lee, city: Lima
2 is name: Lee, floor: 2
```

A retirement returns a `ReloadReport` too. Its lists are in any order, and its `removed` and
`untwinned` are empty. An unknown name fails with `AttributeError.unknown`, and a required attribute
fails with a `RequiredError`. Either way, nothing changes.

## Finer points

### How values are compared
Some spellings of a value look the same, such as the two ways to write `Zoë`. So every value that's
given to `insert`, `update`, `reload`, `restore` or `find` is first *cleaned*, in three steps:
1. The hidden characters U+00AD, U+200B, U+2060 and U+FEFF are dropped.
2. The no-break spaces U+00A0, U+2007 and U+202F become ordinary spaces.
3. The value is put in Unicode's normal form NFC.

The cleaned value is the one that's stored, compared, described and returned by `attributes`, so
records that differ only in such spelling are twins. A value that cleans to nothing is empty, and
not missing. Attribute names and ids aren't cleaned.

### Which descriptions a reload gives
Descriptions are judged only against the final records, so the list's order makes no difference to
them. For each record, together with its twins, the first of these rules that applies decides:
1. If one of them was there with the same cleaned attributes, its description stays. If that's now
   ambiguous, it loses nothing, and gains just the details that a newcomer would get if its present
   ones were required.
2. If one of them had a description that still works, it's kept. If two did, the lowest ranked
   attribute that only one of those mentions decides, and the description without it is kept.
3. Otherwise they get what a newcomer with no twin would, if it arrived last.

### Which descriptions a retirement gives
A description that didn't mention the attribute doesn't change. One that did, with a value or as
`no city`, loses that detail and keeps its others, needed or not. Two things can change it further:
1. Records that differed only in that attribute become twins. They share a description that has
   every other detail with a value that any of them showed, but a `no …` only if all of them showed
   it. So a new twin may lose a `no …`.
2. A description that's then ambiguous gains just the details that a newcomer would get if its
   present ones were required.

### The saved text
```json
{"version":1,"required":["name"],"preferred":["team","city"],
 "records":[{"id":1,"attributes":[["name","Lee"],["team","Sales"]],"shown":["team"]}]}
```

`shown` lists the optional attributes in a record's description, by preference. Records may come in
any order. To a restore, order, repeats and required attributes in `shown` make no difference.

If `required` and `preferred` name an attribute twice, whether in a text or in a call to `new`, it
keeps its first place. So one that's in both lists is required.

`stet doc` shows a last parameter on `save` and on `restore`. Leave it out. It's only there so that
Stet checks the JSON code for your type of id, and all that's said here is about its default.

### When a restore is refused
A restore never repairs or tidies. It refuses a faulty text with one of these errors:

| Error | Why the text was refused |
|-|-|
| `FormError` | It isn't in the form above, has a missing or unknown field, or is of another version. |
| `RecordError`, `:repeated_id(id)` | Two records have this id. |
| `RecordError`, `:bad_attribute(id, error)` | The record holds or shows an attribute that's unlisted, or gives one two values. |
| `DescriptionError`, `:ambiguous(id)` | The record's description matches a record that isn't its twin. |
| `DescriptionError`, `:twins_differ(id)` | The record's description isn't the same as its twin's. |

The last four are generic in the id. To match one, give its type a name for your type of id, as
below. A bare `:ambiguous(id)` draws a `failure-dropped` warning, and a pattern can't have `<Int>`
in it.
```stet
import my/telltale { Collection, DescriptionError, FormError, RecordError }

type BadRecord = RecordError<Int>
type BadDescription = DescriptionError<Int>

// Both are named Lee, and the first shows nothing else.
const text = `{"version":1,"required":["name"],"preferred":["team"],"records":[`
  + `{"id":1,"attributes":[["name","Lee"],["team","Sales"]],"shown":[]},`
  + `{"id":2,"attributes":[["name","Lee"],["team","Legal"]],"shown":["team"]}]}`

fn main() {
  people = Collection<Int>.restore(text) catch error {
    Console.print(match error {
      FormError(_) => "it isn't a saved collection"
      BadRecord.repeated_id(id) => "the id {id} is repeated"
      BadRecord.bad_attribute(id, _) => "{id} has a bad attribute"
      BadDescription.ambiguous(id) => "the description of {id} is ambiguous"
      BadDescription.twins_differ(id) => "{id} and its twin have different descriptions"
    })

    return
  }

  Console.print("{people.size()} were restored")
}
```
It prints:
```text
the description of 1 is ambiguous
```

## What is proved
Stet's prover has shown that the rules in this section hold for every input, if the ids are Ints,
Texts or `(Text, Int)` pairs. Other ids run the same code, but have no proof here. The proofs are
about a description's details, and not about how it looks as text.

A rule that's marked † also rests on one fact that's only tested, which is that cleaning a value a
second time changes nothing (`cleaning_is_stable` in src/spelling.stet).

**Descriptions are valid.**
- A description matches its own record and that record's twins, and nothing else. Two records have
  the same description exactly when they're twins. That holds whatever is restored, reloaded or
  retired.
- It lists the required attributes, and then its other details by preference, each once.

**Descriptions are brief.** A detail is *needed* if its description would be ambiguous without it.
It's *essential* if that would be so even with every attribute that its record ranks higher added.
- Every optional detail of a newcomer with no twin is essential. Such a detail is only a `no …` if
  all that the record has, with the required attributes, wouldn't single it out.
- The same goes for an updated record with no twin, if its description is new, and for a record
  that gets its description by a reload's third rule.
- After a tidy, every optional detail is needed.

**Descriptions are steady.**
- An insertion changes only descriptions that the newcomer also matches. Each loses nothing and
  gains one detail, its record's highest ranked that differs from the newcomer's. That detail is
  only a `no …` if the newcomer has every value that the record has.
- An update does the same to the other records, and the updated one keeps its description if that
  still works.
- A removal changes no description.
- A tidy only drops details, and leaves a description alone if its optional ones are all needed.
- In a reload, a record whose attributes are unchanged keeps its description. If that has become
  ambiguous, it gains essential details, and no others.
- A record whose attributes a reload changes also keeps a description that still works, with two
  exceptions. It shares the description of a twin that's unchanged, and it may take one that a twin
  had.
- A retirement leaves a description alone if it didn't mention the attribute. It takes no other
  detail from one that did, except a `no …` that one of its twins didn't show. Each detail that's
  left is essential, or is a value that the record or a twin showed, or a `no …` that they all did.
- A retirement only adds a `no …` if all that the record has, with the required attributes, wouldn't
  single it out.

**A picker can redraw from the reports.** Each list in a `Report` or a `ReloadReport` names exactly
the records that it's said to above, once each, and in any order that's promised there. Every change
has the right `before` and `after`.

**Records are kept and found.**
- An edit stores the attributes that it's given, with their values cleaned, and leaves other
  records' alone. A reload stores just its list. Each is refused only for the reasons above, and
  then changes nothing.
- `find` cleans its description's values, and returns exactly the records that then match, once
  each. It's ambiguous just when two of them differ.
- Looking up a record's own description finds just it and its twins. †
- Cleaning leaves an ASCII value as it is, and takes its three steps for any other.
- `twins()` groups two records exactly when they agree on every attribute. Each group has two or
  more, and no record is listed twice.
- `size`, `ids` and `attributes` give what's stored.

**A restart loses nothing.**
- What `save` gives is always restored, with the same order of attributes, the same records and the
  same descriptions. †
- A text that's restored gives just its own records, with their values cleaned, and descriptions
  that show just what it says.

**A retired attribute is gone.**
- The collection no longer knows it, no record has a value for it, and no description mentions it.
- A new save doesn't name it. †
- Every record stays, with its other values. The other attributes keep their order, and the same
  ones are required.
- A retirement is refused just for an unknown or required attribute, and then changes nothing.

None of the calls panics, unless memory runs out or there have been 2^63 edits. Those two are
checked at run time.

## What is only tested
The proofs stop at the values that the calls return, and say nothing about speed.

These rules are tested against a slow, plain model, in tests/rules.tests:
- Where either of two details would do, a tidy keeps the higher ranked.
- A reload's twins keep the right one of two descriptions that both work, and the list's order makes
  no difference.
- Every edit after a restart gives the descriptions that it would have given without one.
- A text that `save` didn't write is only refused for a fault.
- A refusal gives the right error, and names the right record.
- `attributes` lists each attribute once, in the order of preference.

These have tests of their own:
- A save's fields are spelled as shown above, and a text in another form is refused.
- Different descriptions never have the same text, and their JSON reads back.
- A search starts from its rarest value, and skips most of the other records unread.
- A new project can add the package, and run each example above with no warning and with the output
  that's shown (test/readme.sh).

These are tested by timing them:
- A call's time grows no faster than the number of attributes while descriptions stay short, whether
  or not any value is rare (test/wide.stet and test/extras.stet).
- A sorted list takes at most twice as long to insert or reload as it does shuffled
  (test/sorted.stet).
- Restoring and reloading keep up with inserting, and aren't slowed by twins. Retiring keeps up with
  reloading into an empty collection (test/loading.stet).

The first and the last have exceptions, which are among the limits below.

## Limits

### What to watch for
- **A description is not an id.** One that you kept can become ambiguous, and once its record has
  changed or gone, it can match another.
- **Descriptions depend on the edits that led to them.** The same records may get others if you
  insert or reload them into a new collection. To keep them, use `save` and `restore`.
- **Two descriptions that differ may look the same.** Case, other spaces, joiners and like letters
  of different scripts aren't cleaned, and count as differences. If they shouldn't, normalize them
  first.
- **A description can be long.** What a record has is tried first, so it can take dozens of details
  if the records have nearly all of many attributes, with the same values. Among 4,000 records that
  each lack about six of 300 flags, a description averages 40 details.
- **A misspelled field in a description's JSON may find the wrong record,** since a detail with no
  `value` says that the record lacks the attribute. If other code writes that JSON, read it with
  `json.decode_strict`.
- **A retired attribute stays in two places.** The `before` of each change in the retirement's
  report still has it, and a text that was saved earlier still restores with it.
- **A function can only pass on a restore's errors for one type of id,** since all but `FormError`
  are generic in the id.

### Time and memory
A search only scans the records that share the rarest value that it asks for. These are the average
times that bench/main.stet gave on one core. Each retirement was of the most preferred optional
attribute.

| Records | Insert | Find | Tidy them all | Restore | First reload | Same list again | Retire |
|-|-|-|-|-|-|-|-|
| 1,000,000 people, about 10 to a name | 6 µs | 2 µs | 2.3 s | 6.3 s | 7.1 s | 5.7 s | 7.9 s |
| 100,000, with 8 attributes of 10 values each | 42 µs | 11 µs | 2.1 s | 1.8 s | 5.6 s | 0.5 s | 3.2 s |
| 50,000, with 20 attributes of 2 values each | 170 µs | 19 µs | 7.3 s | 1.6 s | 13 s | 0.4 s | 5.3 s |

- **Where descriptions have no rare value,** as in the last two rows, each call's time grows with
  the collection. Choosing a description also takes longer with each detail that it needs.
- **A tidy checks every description,** even if nothing has changed.
- **Restoring, or reloading into an empty collection, takes about as long as inserting the
  records.** The worst that was measured is 1.8 times as long, where an insertion takes under 2 µs.
  But a restore checks each description as `find` would, so it's slower if the descriptions have no
  rare value, even where the records do. A reload that changes nothing takes time in proportion to
  its list.
- **A retirement takes about as long as a first reload, or less,** since it only searches for the
  descriptions that mentioned the attribute. The exception is again where those descriptions have no
  rare value and the records do. There its time grows with the square of the records, and for 50,000
  it took twice as long as a first reload.
- **A reload or a retirement builds a new collection beside the old one,** so it needs the memory
  for both.
- **A record takes time and memory for every attribute that `new` was given,** even those that it
  lacks. With 1,000 attributes, 10,000 records take 3 s to insert, and 750 MB. Attributes that no
  record has, or that all have the same value for, add little to a search. With 32 of them beside
  the second row's 8, each call took at most 1.6 times as long.
- **Attributes on which nearly all records agree cost more,** if they're scattered among those that
  descriptions need. With five times the attributes, choosing descriptions then took up to 7.4 times
  as long.
- **A large group of twins is slow to build by inserting,** since an edit lists all of its record's
  twins. With Text ids, 20,000 twins take 1 s to insert, and 100,000 take 40 s. Restoring or
  reloading that many takes about 0.1 s, and grows only in proportion.
