# Reviews

## 2027-01-09, after retiring was added (1234cb1)
I found one bug, in speed. I found no wrong answer, lost data or panic.

**Tried,** from a new project that added the package:
- 200,000 random calls against a model written afresh from README.md, with many ties and twins,
  missing and empty values, other spellings and odd attribute names. Reloads, retirements and
  restarts were mixed with the other edits. Every report and lookup agreed, and no two different
  descriptions had the same text.
- A save cut short at every byte, doubled, inside another, with repeated or null fields, and with
  ids at and past an Int's limits. Each was restored exactly, or refused.
- Saving and restoring with ten other types of id, among them u64, i128, optionals and records.
- Times for serial numbers, large groups of twins, sparse flags, long runs of accents, and the same
  records with more attributes listed.

### Bug: listing attributes that no record has turns seconds into minutes
**Input.** The second row of README.md's table of speeds, with some unused attributes listed last.
```stet
used = List.filled_by(8, at => "a{at}")
unused = List.filled_by(32, at => "x{at}")
var rng = random.new(1), collection = Collection<Int>.new(used[..1], used + unused)
for id in 0..100_000 {
  _ = collection.insert(id, used.map(name => (name, "{rng.below(10)}")))
}
```
**Right answer.** README.md says that "a call's time grows no faster than the number of attributes
while descriptions stay short". The descriptions here don't depend on the unused attributes, and
average 5.4 details. So 40 attributes should take at most about 5 times as long as 8, and 72 about 9
times.

**What it did.** Inserting took 14 to 19 times as long with 40, and 39 times with 72.

| Records | Attributes listed | Insert all | Find each | Save and restore |
|-|-|-|-|-|
| 100,000 | 8 | 5.6 s | 1.8 s | 2.5 s |
| 100,000 | 40 | 104 s | 30 s | 36 s |
| 100,000 | 72 | 221 s | 43 s | 41 s |
| 20,000 | 8 | 0.3 s | 0.08 s | 0.2 s |
| 20,000 | 136 | 26 s | 1.7 s | 2.1 s |

The machine was noisy: a second run of the first two rows took 8.5 s and 117 s to insert. Retiring
slows in the same way. Among the 20,000, retiring `a1` took 0.3 s with 8 attributes, and 18 s with
136.

### For the owner to decide
README.md or NOTES.md names each of these gaps. I tried them, and they could hurt a user.
1. **Retiring can take longer than loading everyone again,** which the ticket asks it not to. Load
   200,000 records with 8 attributes of 10 values, and then reload them with a unique `mail`, which
   is the most preferred. Retiring the first of the 8 took 6.5 s, against 1.9 s to load the result
   afresh. For 400,000 it took 15 s, against 1.9 s. The reload that added `mail` took 33 s and 73 s.
2. **A retirement can put `no …` in a label that had none** (question 2 in NOTES.md). Insert 1 (Lee,
   city Oslo), 2 (Lee, Sales, Oslo) and 3 (Lee, city Lima), remove 2, and retire `city`. 3 goes from
   `name: Lee, city: Lima` to `name: Lee, no team` until a tidy, though nobody has a team.
3. **The retired value is still in the report,** in each change's `before`. The ticket's case 1 asks
   for that, but a caller that logs reports keeps the cities.
4. **Labels can still look the same.** Lees in three teams, two with U+200D or U+FE0F after the
   name, all look like `name: Lee`. None shows a team, and no twins are reported.
5. **A lookup can find the wrong person, with no warning.** Keep `name: Lee`, remove that Lee and
   insert another: it finds the new one. And `{"attribute":"city","valeu":"Oslo"}`, read with
   `json.decode`, finds the record that has no city.
6. **Inserting 100,000 twins with Text ids took 60 s.** With Int ids it took 1.2 s.

## 2027-01-09, a second look at the same code (9e28db3)
I found one more bug, in speed. I found no wrong answer, lost data or panic.

**Tried,** from new projects that added the package:
- The same records sorted and shuffled. Also reloads that replace every id or swap every serial
  number, moving everyone to one site, and retiring until almost all are twins.
- Cleaning, against Python's NFC, for 1.5 million values: every code point, hidden characters inside
  accented letters, and random accents and Hangul. Each was found by its given spelling and survived
  a restart, and no two different values had the same label.
- 50,000 random edits and restarts, built natively, as JavaScript and as Wasm. The reports and saves
  were the same, byte for byte.
- `stet release` of a caller whose id is a record, and retiring from a collection that had been
  copied. The copy kept the attribute.
- Saving with ids that are variants, Moments, UUIDs, Decimals, Chars, bytes and odd Texts. Restoring
  with a byte-order mark, with the wrong type of id, and from a text of 420 MB. A run with ten times
  that much ran out of memory at 22 GB.
- 3,000,000 insertions into a collection that's kept at 10,000 records. Time per edit and memory
  stayed level.

### Bug: a sorted list takes minutes to load, where the same list shuffled takes seconds
**Input.** Printers of two models at two sites, each with its own serial number. They're sorted by
model and then by site, as an export often is.
```stet
count = 1_000_000
list: List<(Int, List<(Text, Text)>)> = List.filled_by(count, id => {
  group = 4 * id / count
  (id, [("model", "M{group / 2}"), ("site", "S{group % 2}"), ("serial", "{id}")])
})

var printers = Collection<Int>.new(["model"], ["site", "serial"])
_ = printers.reload(list)  // Or insert each in turn.
```
**Right answer.** A few seconds, as for the shuffled list. A reload gives the same labels in either
order, such as `model: M1, serial: 999999`, and each has a value that no other record has. README.md
only warns that a call's time grows with the collection "where descriptions have no rare value", and
its table gives 7.1 s for a first reload of 1,000,000 records.

**What it did.** The time grows with the square of the records, or faster.

| Records | Insert all, shuffled | Insert all, sorted | First reload, shuffled | First reload, sorted |
|-|-|-|-|-|
| 100,000 | 0.3 s | 0.8 s | 0.3 s | 1.5 s |
| 200,000 | 0.5 s | 4.8 s | 0.6 s | 9.5 s |
| 400,000 | 1.2 s | 35 s | 1.5 s | 79 s |
| 1,000,000 | 4.3 s | 248 s | 6.4 s | 476 s |

The last row ran beside other work. So did a second run of 400,000 sorted, which took 48 s and 85 s.
It also happens with more values: 400,000 printers of 5 models, at 10 sites with 10 floors, took
1.4 s to insert in random order, and 13 s sorted. Tidying and restoring weren't slowed.

### For the owner to decide
README.md names these two gaps as well, and the first review doesn't list them.
1. **A restart can take far longer than inserting everyone again.** Load 200,000 records with 8
   attributes of 10 values, and then reload them with a unique `mail`, which is the most preferred.
   Restoring their save took 7.9 s, against 0.6 s to insert the same records afresh.
2. **A label can be too long for a picker, even after a tidy.** Among 4,000 records that each lack
   about six of 300 flags, labels averaged 40 details, and the longest had 174. That follows from
   rule 9 in NOTES.md.
