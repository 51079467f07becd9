# telltale
A collection that gives every record a brief description that singles it out from the rest, and
keeps those descriptions valid and steady as records come and go. It's for a picker that has to show
three people named Lee, or four identical printers, with just enough detail to tell them apart.

Add it with `stet add DIR my/telltale`, where DIR is this folder. To try an example, do that in a
new tool project (`stet new NAME tool`), replace src/main.stet with the example, delete the
starter's src/main.tests, and run `stet run`.

```stet
import my/telltale { Collection }

fn main() {
  // The name always appears. The team is tried before the city.
  var people = Collection<Int>.new(required: ["name"], preferred: ["team", "city"])
  _ = people.insert(1, [("name", "Lee"), ("team", "Sales"), ("city", "Oslo")])
  _ = people.insert(2, [("name", "Kim"), ("team", "Sales"), ("city", "Oslo")])

  // Each edit returns the labels to redraw. Kim's isn't one of them.
  report = people.insert(3, [("name", "Lee"), ("team", "Sales"), ("city", "Lima")])
  for change in report.changes { Console.print("{change.id} is {change.after}") }

  if people.describe(3) is some(label) and people.find(label) is :one(id) {
    Console.print("{label} finds {id}")
  }
}
```
```text
3 is name: Lee, city: Lima
1 is name: Lee, city: Oslo
name: Lee, city: Lima finds 3
```
demo/main.stet is a longer example, with twins, an update, a removal and a tidy. Run it from this
folder, with `stet run demo/main.stet`.

## Calls
You choose the ids, which can be Ints, Texts, tuples or other keys. Attributes and values are text.

| Call | What it does |
|-|-|
| `Collection<Id>.new(required, preferred)` | Names the attributes that always appear, and the optional ones from the most preferred. |
| `insert(id, attributes)` | Adds a record. Each description that it also matches gains one detail, unless it's a twin's. |
| `update(id, attributes)` | Replaces all of a record's attributes. It keeps its description if that still works. |
| `remove(id)` | Removes a record, and changes no description. |
| `tidy()` | Drops the optional details that are no longer needed. It adds none. |
| `reload(list)` | Makes a list of `(id, attributes)` pairs the collection's records, in one edit. |
| `retire(attribute)` | Takes an optional attribute out of every record and description, and forgets it. |
| `save()` | Returns the collection as JSON text. The ids have to be `Json`, as whole numbers, Texts and pairs are. |
| `Collection<Id>.restore(text)` | Builds a collection from that text, with exactly its descriptions. |
| `describe(id)` | Returns a `Description`, whose `details` each have an `attribute` and a `value`. It can be printed, or sent as JSON. |
| `find(description)` | Returns `:nothing`, `:one(id)`, `:twins(ids)` or `:ambiguous(ids)`. You can write the description yourself. |
| `twins()` | Lists each group of records that agree on every attribute. |
| `size()`, `has(id)`, `ids()`, `attributes(id)` | Read the records. |

`insert`, `update`, `remove` and `tidy` return a `Report`. Its `changes` have the `id`, `before` and
`after` of each description that's new or different. Its `twins` and `former_twins` are the edited
record's.

An id that's taken or unknown fails with an `IdError`. An attribute that `new` wasn't given, or one
that has two values, fails with an `AttributeError`.

## A restart, and a nightly reload
```stet
import io
import my/telltale { Collection }

fn lee(team: Str, city: Str) -> List<(Text, Text)> {
  [("name", "Lee"), ("team", team), ("city", city)]
}

fn main() {
  var before = Collection<Int>.new(required: ["name"], preferred: ["team", "city"])
  _ = before.reload([(1, lee("Sales", "Oslo")), (2, lee("Legal", "Lima"))])
  io.save("people.json", before.save())

  // After a restart, everyone has the label that they had.
  var people = Collection<Int>.restore(io.read_text("people.json"))

  // In tonight's export, 2 has left and 3 has arrived.
  report = people.reload([(1, lee("Sales", "Oslo")), (3, lee("Sales", "Rome"))])
  for change in report.changes { Console.print("{change.id} is {change.after}") }
  for id in report.removed { Console.print("{id} has gone") }
  io.save("people.json", people.save())
}
```
A new project isn't allowed to write files. Before you run it, have Stet add `may edit people.json`
to your package.stet:
```sh
stet needs src/main.stet --fix
```
It then prints:
```text
1 is name: Lee, team: Sales, city: Oslo
3 is name: Lee, city: Rome
2 has gone
```

### Saving and restoring
```json
{"version":1,"required":["name"],"preferred":["team","city"],
 "records":[{"id":1,"attributes":[["name","Lee"],["team","Sales"]],"shown":["team"]}]}
```
`shown` lists the optional attributes in a record's description, by preference. Records may come in
any order. To a restore, order, repeats and required attributes in `shown` make no difference.

A text that names an attribute twice among `required` and `preferred` is accepted, and read as `new`
reads those lists. The attribute keeps its first place, so one that's in both is required.

`stet doc` shows a last parameter on `save` and on `restore`. Leave it out. It's only there so that
Stet checks the JSON code for your type of id, and all that's said here is about its default.

A restore never repairs or tidies. The last four of its errors are generic in the id, so one
function can only pass them on for one type of id.

| Error | Why the text was refused |
|-|-|
| `FormError` | It isn't in this form, has a missing or unknown field, or is of another version. |
| `RecordError`, `:repeated_id(id)` | Two records have this id. |
| `RecordError`, `:bad_attribute(id, error)` | It holds or shows an attribute that's unlisted, or gives one two values. |
| `DescriptionError`, `:ambiguous(id)` | Its description matches a record that isn't its twin. |
| `DescriptionError`, `:twins_differ(id)` | Its description isn't the same as its twin's. |

To match one of those four, give its type a name for your type of id, as below. A bare
`:ambiguous(id)` draws a `failure-dropped` warning, and a pattern can't have `<Int>` in it.
```stet
import my/telltale { Collection, DescriptionError, FormError, RecordError }

type BadRecord = RecordError<Int>
type BadDescription = DescriptionError<Int>

// Both are named Lee, and the first shows nothing else.
const text = `{"version":1,"required":["name"],"preferred":["team"],"records":[`
  + `{"id":1,"attributes":[["name","Lee"],["team","Sales"]],"shown":[]},`
  + `{"id":2,"attributes":[["name","Lee"],["team","Legal"]],"shown":["team"]}]}`

fn main() {
  people = Collection<Int>.restore(text) catch error {
    Console.print(match error {
      FormError(_) => "it isn't a saved collection"
      BadRecord.repeated_id(id) => "the id {id} is repeated"
      BadRecord.bad_attribute(id, _) => "{id} has a bad attribute"
      BadDescription.ambiguous(id) => "the description of {id} is ambiguous"
      BadDescription.twins_differ(id) => "{id} and its twin have different descriptions"
    })

    return
  }

  Console.print("{people.size()} were restored")
}
```
```text
the description of 1 is ambiguous
```

### Reloading
Records that aren't listed go. A repeated id, or attributes that an insertion would refuse, fail
with a `RecordError` for the first such record, and nothing changes.

Descriptions are judged only against the final records, so the list's order makes no difference to
them. For each record, together with its twins, the first rule that applies decides:
1. One of them was there with the same cleaned attributes. Its description stays. If that's now
   ambiguous, it loses nothing, and gains just the details that a newcomer would get if its present
   ones were required.
2. One of them had a description that matches just them. It's kept. Between two such, take the
   lowest ranked attribute that only one mentions, and keep the other.
3. They get what a newcomer with no twin would, arriving last.

It returns a `ReloadReport`, whose lists name a record at most once:
- `changes` has the new or different descriptions, in the list's order.
- `removed` has the ids that went.
- `twinned` has the listed records that have a twin and didn't before, and `untwinned` those that
  had one and now don't.

## Retiring an attribute
```stet
import my/telltale { Collection }

fn main() {
  var people = Collection<Int>.new(required: ["name"], preferred: ["team", "city", "floor"])
  _ = people.reload([
    (1, [("name", "Lee"), ("team", "Sales"), ("city", "Oslo"), ("floor", "1")]),
    (2, [("name", "Lee"), ("team", "Sales"), ("city", "Lima"), ("floor", "2")]),
    (3, [("name", "Lee"), ("team", "Legal"), ("city", "Rome"), ("floor", "3")]),
  ])

  // The label of 3 doesn't mention a city, so it stays.
  report = people.retire("city")
  for change in report.changes.sorted_by(change => change.id) {
    if change.before is some(before) { Console.print("{change.id} was {before}") }
    Console.print("{change.id} is {change.after}")
  }
}
```
```text
1 was name: Lee, city: Oslo
1 is name: Lee, floor: 1
2 was name: Lee, city: Lima
2 is name: Lee, floor: 2
```
Every record loses its value for the attribute, and every call then treats it as one that `new` was
never given. The others keep their order. A text that was saved earlier still restores with it.

A description that didn't mention the attribute doesn't change. One that did, with a value or as
`no city`, loses that detail and keeps its others, needed or not. Two things can change it further:
1. Records that differed only in that attribute become twins. They share a description that has
   every other detail with a value that any of them showed, but a `no …` only if all of them showed
   it. So a new twin may lose a `no …`.
2. A description that's then ambiguous gains just the details that a newcomer would get if its
   present ones were required.

It returns a `ReloadReport`, in any order, whose `removed` and `untwinned` are empty. The `before`
of each change is the old label, so it still has the retired detail.

An unknown name fails with `AttributeError.unknown`, and a required attribute with a
`RequiredError`. Either way, nothing changes.

## How values are compared
Every value that's given to `insert`, `update`, `reload`, `restore` or `find` is cleaned first:
1. U+00AD, U+200B, U+2060 and U+FEFF are dropped.
2. U+00A0, U+2007 and U+202F become ordinary spaces.
3. It's put in Unicode's normal form NFC.

The cleaned value is the one that's stored, compared, described and returned by `attributes`. So the
two spellings of `Zoë` are one name, and records that differ only in such spelling are twins. A
value that cleans to nothing is empty, and not missing. Attribute names and ids aren't cleaned.

That doesn't catch all that looks alike. Case, other spaces, joiners and like letters of different
scripts still count as differences, so two descriptions that differ may look the same. If those
shouldn't count, normalize them first.

## How descriptions are chosen
A missing attribute counts as a difference, and reads as `no city`, but it's the last resort. Each
record ranks the optional attributes that it has first, by preference, and then those that it lacks,
by preference. An empty value is one that it has.
- A newcomer with no twin gets no detail that it doesn't need, and does without a lower ranked
  attribute whenever the higher ranked ones are enough, even if that takes more of them.
- An existing description gains its record's highest ranked attribute that differs from the
  newcomer's.
- Where either of two details would do, a tidy keeps the higher ranked.
- A description that works is kept, even if it says `no city` and something else would now do.
- Details are listed by preference, whatever their rank.
- Twins share one description, so a record that becomes a twin takes the one that's there.

A description is not an id. One that you kept can become ambiguous, and once its record has changed
or gone, it can match another.

Descriptions also depend on the edits that led to them, so the same records may get others if you
insert or reload them into a new collection. To keep them, `save` and `restore`.

In JSON, a detail with no `value` says that the record lacks the attribute. If other code writes
that JSON, read it with `json.decode_strict`, or a misspelled `value` may find the wrong record.

## What's proved
These are proved for ids that are Ints, Texts or `(Text, Int)` pairs. Other ids run the same code,
but have no proof here. The proofs are about a description's details, and not how it looks.

A rule that's marked † also rests on one fact that's only tested: cleaning a value a second time
changes nothing (`cleaning_is_stable` in src/spelling.stet).

**Descriptions are valid.**
- A description matches its own record and that record's twins, and nothing else. Two records have
  the same description exactly when they're twins. That holds whatever is restored, reloaded or
  retired.
- It lists the required attributes, and then its other details by preference, each once.

**They're brief.** A detail is *essential* if the description would be ambiguous without it, even
with every attribute that its record ranks higher added.
- Every optional detail of a newcomer with no twin is essential. Such a detail is only a `no …` if
  all that the record has, with the required attributes, wouldn't single it out.
- The same goes for an updated record with no twin, if its description is new, and for a record
  that gets its description by a reload's third rule.
- After a tidy, no optional detail can be dropped without making its description ambiguous.

**They're steady.**
- An insertion changes only descriptions that the newcomer also matches. Each loses nothing and
  gains one detail, its record's highest ranked that differs from the newcomer's. That detail is
  only a `no …` if the newcomer has every value that the record has.
- An update does the same to the other records, and the updated one keeps its description if that
  still matches just it and its twins.
- A removal changes no description.
- A tidy only drops details, and leaves a description alone if all of them are needed.
- In a reload, a record whose attributes are unchanged keeps its description. If that has become
  ambiguous, it gains essential details, and no others.
- A record whose attributes a reload changes also keeps a description that still works, with two
  exceptions. It shares the description of a twin that's unchanged, and it may take one that a twin
  had.
- A retirement leaves a description alone if it didn't mention the attribute. It takes no other
  detail from one that did, except a `no …` that one of its twins didn't show. Each detail that's
  left is essential, or is a value that the record or a twin showed, or a `no …` that they all did.
- A retirement only adds a `no …` if all that the record has, with the required attributes, wouldn't
  single it out.

**A picker can redraw from the reports.**
- `changes` names exactly the records whose descriptions are new or different, once each, with the
  right `before` and `after`. An inserted or updated record comes first, and a reload's are in the
  list's order.
- `twins` lists exactly the inserted or updated record's twins, and `former_twins` exactly those
  that an update or a removal parted it from, once each. Otherwise they're empty.
- After a reload or a retirement, `removed`, `twinned` and `untwinned` name exactly the records that
  went, that now have a twin and didn't, and that had one and now don't.

**Records are kept and found.**
- An edit stores the attributes that it's given, with their values cleaned, and leaves other
  records' alone. A reload stores just its list. Each is refused only for the reasons above, and
  then changes nothing.
- `find` cleans its description's values in the same way. It returns exactly the records that then
  match, once each, and is ambiguous just when two of them differ.
- Looking up a record's own description finds just it and its twins. †
- Cleaning leaves an ASCII value as it is, and takes the three steps above for any other.
- `twins()` groups two records exactly when they agree on every attribute. Each group has two or
  more, and no record is listed twice.
- `size`, `ids` and `attributes` give what's stored.

**A restart loses nothing.**
- What `save` gives is always restored, with the same order of attributes, the same records and the
  same descriptions. †
- A text that's restored gives just its own records, with their values cleaned, and descriptions
  that show just what it says.

**A retired attribute is gone.**
- The collection no longer knows it, no record has a value for it, and no description mentions it.
- A new save doesn't name it. †
- Every record stays, with its other values. The other attributes keep their order, and the same
  ones are required.
- A retirement is refused just for an unknown or required attribute, and then changes nothing.

None of the calls in the table panics, unless memory runs out or there have been 2^63 edits. Those
two are checked at run time.

The proofs stop at the values that those calls return. These are only tested, the first six
against a plain model in tests/rules.tests:
- which details a tidy keeps, where either of two would do
- which of two descriptions that both work a reload's twins keep, and that the list's order makes
  no difference
- that every edit after a restart gives the descriptions that it would have given without one
- that a text which `save` didn't write is only refused for a fault
- which error a refusal gives, and which record it names
- that `attributes` lists each attribute once, in the order of preference
- how a save's fields are spelled, and that a text in another form is refused
- that different descriptions never have the same text, and that their JSON reads back
- that a search starts from its rarest value, and skips most of the other records unread
- that a call's time grows no faster than the number of attributes while descriptions stay short,
  whether or not any value is rare, apart from the exception below
- that a sorted list takes at most twice as long to insert or reload as it does shuffled
- that restoring and reloading keep up with inserting, and aren't slowed by twins
- that retiring keeps up with reloading into an empty collection, apart from the exception below
- that a new project can add the package, and run each example above with no warning and the output
  that's shown (test/readme.sh)

## Speed
A search only scans the records that share the rarest value that it asks for. These are the average
times that bench/main.stet gave on one core.

| Records | Insert | Find | Tidy them all | Restore | First reload | Same list again |
|-|-|-|-|-|-|-|
| 1,000,000 people, about 10 to a name | 6 µs | 2 µs | 2.3 s | 6.3 s | 7.1 s | 5.7 s |
| 100,000, with 8 attributes of 10 values each | 42 µs | 11 µs | 2.1 s | 1.8 s | 5.6 s | 0.5 s |
| 50,000, with 20 attributes of 2 values each | 170 µs | 19 µs | 7.3 s | 1.6 s | 13 s | 0.4 s |

Where descriptions have no rare value, as in the last two rows, each call's time grows with the
collection. A tidy checks every description, even if nothing has changed. A sorted list loads about
as quickly as a shuffled one.

Restoring, or reloading into an empty collection, takes about as long as inserting the records. The
worst that was measured is 1.8 times as long, where an insertion takes under 2 µs. A restore checks
each description as `find` would, so it's slower if the descriptions have no rare value, even where
the records do. A reload that changes nothing takes time in proportion to its list. Every reload
builds a new collection beside the old one, so it needs the memory for both.

Retiring the most preferred optional attribute took 7.9 s, 3.2 s and 5.3 s in those three
collections. Like a reload, it builds a new collection beside the old one. It only searches for the
descriptions that mentioned the attribute, so it takes about as long as a first reload, or less. As
with a restore, the exception is where those descriptions have no rare value and the records do.
There it grows with the square of the records, and took twice as long as a first reload for
50,000.

A record takes time and memory for every attribute that `new` was given, even those that it lacks.
With 1,000 attributes, 10,000 records take 3 s to insert, and 750 MB. Choosing a description takes
longer with each detail that it needs. It can need dozens if the records have nearly all of many
attributes, with the same values, since what a record has is tried first. Among 4,000 records that
each lack about six of 300 flags, a label averages 40 details.

Attributes that no record has, or that all have the same value for, add little to a search. With 32
of them beside the second row's 8, each of those calls took at most 1.6 times as long. Attributes on
which nearly all records agree cost more, if they're scattered among those that descriptions need.
With five times the attributes, choosing descriptions then took up to 7.4 times as long.

An edit lists all of its record's twins, so a large group is slow to build. 20,000 twins with Text
ids take 1 s to insert, and 100,000 take 40 s. Restoring or reloading that many takes about
0.1 s, and grows only in proportion.
