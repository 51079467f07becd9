# Notes

## Open questions
None.

## Rules that must always hold
1. A record's description is true of it, and matches no other record but its twins, which share it.
   That holds whatever text is restored, list reloaded or attribute retired.
2. Records are twins exactly when they agree on every attribute.
3. The attributes that I required are in every description.
4. An insertion changes only the descriptions that the newcomer also matches, and a removal changes
   none.
5. After a tidy, no optional attribute can be dropped from any description without making it
   ambiguous.
6. An edit tells me of every description that it changed, and one that's refused changes nothing.
7. Looking up a description finds all the records that it matches, and no others. So a record's own
   description finds just it and its twins.
8. Spellings that clean to the same value are the same value, in every call. README.md gives the
   steps.
9. A newly chosen description mentions an optional attribute that its record lacks only if all that
   the record has, with the required attributes, wouldn't single it out. A twin still takes the
   description that's there. What a record has comes first even where that makes its label long.
10. A description gains `no …` only if the other record has every value that this one has.
11. A saved and restored collection has the same records and descriptions, and every later edit
    gives the descriptions that it would have given without the restart.
12. A restore never repairs. It gives exactly the text's descriptions, tidy or not, or refuses it.
13. A reload's descriptions don't depend on the list's order, and one that still works changes only
    to match a twin's. README.md gives the three rules that choose them.
14. Someone who follows README.md in a new project can add the package and run every example.
15. Once an attribute is retired, no record, description or new save has any trace of it, and every
    call treats it as one that the collection was never given. The others keep their order.
16. A retirement removes no record, and takes no other value or detail from one, except a `no …` that
    a new twin didn't show. A description that didn't mention the attribute doesn't change.
17. A retirement adds a `no …` to a description only if all that its record has, with the required
    attributes, wouldn't single it out.

## Other rules
- A record is never refused for being a twin, and the caller can't declare records that differ to be
  twins.
- A description lists the required attributes first, and then the optional ones by preference.
- A record may repeat an attribute with the same value, in any of its spellings.
- A required attribute may be missing from a record, and then appears as `no name`.
- An empty value isn't the same as a missing one.
- With no required attributes, a record that's on its own can have an empty description.
- A description's text quotes a name or a value that's empty, has any kind of space at either end,
  or has a comma, a colon, a quote or a character that's unsafe to print. That last kind is escaped.
- An insertion's or an update's report lists the edited record's change first, if it has one. No
  report has a change for a record that was removed.
- An update that makes a record's description false or ambiguous chooses a new one from scratch,
  unless the record now has a twin.
- A call with several faults fails with the first: its id, and then its attributes in order.
- In a reload, a repeated id is at fault where it appears for the second time.
- A reload goes by ids. A record under a new id is a newcomer, even if one with the same attributes
  has just gone.
- A restore of a text with several faults gives any one of them.
- After a restore, a reload or a retirement, lists of ids whose order isn't promised may come in
  another order.
