# Notes

## Rules that must always hold
1. Records are twins exactly when they agree on every attribute. A record is never refused for being
   a twin, and the caller can't declare records that differ to be twins.
2. A record's description is true of it, has every required attribute, and matches no other record
   but its twins, which share it. That holds whatever is restored, reloaded or retired.
3. Looking up a description finds all the records that it matches, and no others.
4. An insertion changes only the descriptions that the newcomer also matches, and a removal changes
   none.
5. After a tidy, no optional attribute can be dropped from any description without making it
   ambiguous.
6. An edit reports every description that it changed, and one that's refused changes nothing.
7. Spellings that clean to the same value are the same value, in every call.
8. `no …` is the last resort. A description that's chosen or extended only gains one for an optional
   attribute if some record that isn't a twin has every value that this one has, and agrees with it
   on the required attributes. A record that joins its twins takes their description as it is.
9. A restore gives exactly the text's records and descriptions, tidy or not, or else refuses it. A
   saved collection comes back, and every later edit gives the descriptions that it would have given
   without the restart.
10. A reload's descriptions don't depend on the list's order, and one that still works changes only
    to match a twin's.
11. A retirement leaves no trace of its attribute in any record, description or new save, and every
    call then treats the attribute as unknown. It takes away nothing else, except a `no …` that a
    new twin didn't show. The other attributes keep their order, and a description that didn't
    mention it doesn't change.
12. Someone who follows README.md in a new project can add the package and run every example.

## Other rules
- A record may repeat an attribute with the same value, in any of its spellings.
- A required attribute may be missing from a record, and then appears as `no name`.
- With no required attributes, a record that's on its own can have an empty description.
- A description's text quotes a name or a value that's empty, has any kind of space at either end,
  or has a comma, a colon, a quote or a character that's unsafe to print. That last kind is escaped.
- A call with several faults fails with the first: its id, and then its attributes in order. In a
  reload, a repeated id is at fault where it appears for the second time. A restore may give any one
  of its text's faults.
- A reload goes by ids. A record under a new id is a newcomer, even if one with the same attributes
  has just gone.
- After a restore, a reload or a retirement, lists of ids whose order isn't promised may come in
  another order.
