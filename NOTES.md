# Notes

## Open questions
- **Can a missing attribute tell records apart?** The spec doesn't say. Here it can, as in
  `name: Lee, no city`. Otherwise a record with fewer attributes than another would have no
  description of its own, though the two aren't the same.
- **Who declares twins?** Here the collection does, by reporting them. It never refuses a record for
  being a twin, and the caller can't declare records that differ to be twins.
- **What about an attribute that's in neither the order of preference nor the required ones?** Here
  the record is refused. Using the attribute could show something private, and ignoring it would
  report records that differ as twins.

## Rules that must always hold
1. A record's description is true of it, and matches no other record but its twins.
2. Records are twins exactly when they agree on every attribute.
3. The attributes that I required are in every description.
4. An insertion changes only the descriptions that the newcomer also matches, and a removal changes
   none.
5. After a tidy, no optional attribute can be dropped from any description without making it
   ambiguous.
6. An edit tells me of every description that it changed, and one that's refused changes nothing.
7. Looking up a description finds all the records that it matches, and no others.
