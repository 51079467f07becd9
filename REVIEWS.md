# Reviews

## 2027-01-09, after retiring was added (1234cb1)
I found one bug, in speed. I found no wrong answer, lost data or panic.

**Tried,** from a new project that added the package:
- 200,000 random calls against a model written afresh from README.md, with many ties and twins,
  missing and empty values, other spellings and odd attribute names. Reloads, retirements and
  restarts were mixed with the other edits. Every report and lookup agreed, and no two different
  descriptions had the same text.
- A save cut short at every byte, doubled, inside another, with repeated or null fields, and with
  ids at and past an Int's limits. Each was restored exactly, or refused.
- Saving and restoring with ten other types of id, among them u64, i128, optionals and records.
- Times for serial numbers, large groups of twins, sparse flags, long runs of accents, and the same
  records with more attributes listed.

### Bug: listing attributes that no record has turns seconds into minutes
**Input.** The second row of README.md's table of speeds, with some unused attributes listed last.
```stet
used = List.filled_by(8, at => "a{at}")
unused = List.filled_by(32, at => "x{at}")
var rng = random.new(1), collection = Collection<Int>.new(used[..1], used + unused)
for id in 0..100_000 {
  _ = collection.insert(id, used.map(name => (name, "{rng.below(10)}")))
}
```
**Right answer.** README.md says that "a call's time grows no faster than the number of attributes
while descriptions stay short". The descriptions here don't depend on the unused attributes, and
average 5.4 details. So 40 attributes should take at most about 5 times as long as 8, and 72 about 9
times.

**What it did.** Inserting took 14 to 19 times as long with 40, and 39 times with 72.

| Records | Attributes listed | Insert all | Find each | Save and restore |
|-|-|-|-|-|
| 100,000 | 8 | 5.6 s | 1.8 s | 2.5 s |
| 100,000 | 40 | 104 s | 30 s | 36 s |
| 100,000 | 72 | 221 s | 43 s | 41 s |
| 20,000 | 8 | 0.3 s | 0.08 s | 0.2 s |
| 20,000 | 136 | 26 s | 1.7 s | 2.1 s |

The machine was noisy: a second run of the first two rows took 8.5 s and 117 s to insert. Retiring
slows in the same way. Among the 20,000, retiring `a1` took 0.3 s with 8 attributes, and 18 s with
136.

### For the owner to decide
README.md or NOTES.md names each of these gaps. I tried them, and they could hurt a user.
1. **Retiring can take longer than loading everyone again,** which the ticket asks it not to. Load
   200,000 records with 8 attributes of 10 values, and then reload them with a unique `mail`, which
   is the most preferred. Retiring the first of the 8 took 6.5 s, against 1.9 s to load the result
   afresh. For 400,000 it took 15 s, against 1.9 s. The reload that added `mail` took 33 s and 73 s.
2. **A retirement can put `no …` in a label that had none** (question 2 in NOTES.md). Insert 1 (Lee,
   city Oslo), 2 (Lee, Sales, Oslo) and 3 (Lee, city Lima), remove 2, and retire `city`. 3 goes from
   `name: Lee, city: Lima` to `name: Lee, no team` until a tidy, though nobody has a team.
3. **The retired value is still in the report,** in each change's `before`. The ticket's case 1 asks
   for that, but a caller that logs reports keeps the cities.
4. **Labels can still look the same.** Lees in three teams, two with U+200D or U+FE0F after the
   name, all look like `name: Lee`. None shows a team, and no twins are reported.
5. **A lookup can find the wrong person, with no warning.** Keep `name: Lee`, remove that Lee and
   insert another: it finds the new one. And `{"attribute":"city","valeu":"Oslo"}`, read with
   `json.decode`, finds the record that has no city.
6. **Inserting 100,000 twins with Text ids took 60 s.** With Int ids it took 1.2 s.
