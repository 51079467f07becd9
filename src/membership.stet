// Which entry each record belongs to. Records that share an entry are twins.

import ./index { EntryId }

// For each entry that a reload or a retirement makes, the entries that its records had before, if
// any did.
pub type Origins = Map<EntryId, Set<EntryId>>

pub type Membership<Id: Key + Copy + Owned> {
  pub readonly entry_of: Map<Id, EntryId>,
  // Each entry's records, in the order that they joined it.
  pub readonly members: Map<EntryId, List<Id>>,
}
  claim every id, entry in @entry_of { @members.get(entry) is some(ids) and ids.has(id) }
  claim every entry, ids in @members {
    not ids.is_empty() and every id in ids { @entry_of.get(id) == entry and ids.count_of(id) == 1 }
  }

pub fn Membership.new() -> Membership<Id> {
  claim result.entry_of.is_empty() and result.members.is_empty()

  Membership { entry_of: Map(), members: Map() }
}

// The other members of a record's entry.
pub fn Membership.twins_of(self, id: Id) -> List<Id> {
  require @entry_of.has(id)
  claim every other: Id {
    result.has(other) == (other != id and @entry_of.get(other) == @entry_of[id])
  }

  claim every twin in result { result.count_of(twin) == 1 }

  @members[@entry_of[id]].filter(member => member != id)
}

pub fn Membership.has_twin(self, id: Id) -> Bool {
  claim result
    == (@entry_of.has(id)
      and any other: Id { other != id and @entry_of.get(other) == @entry_of.get(id) })

  @entry_of.get(id) is some(entry) and @members[entry].size > 1
}

pub fn Membership.origins(self, before: Membership<Id>) -> Origins {
  claim @has_origins(result, before)

  var origins: Origins = Map()
  for id, origin in before.entry_of {
    invariant every entry: EntryId {
      every each: EntryId {
        if is_origin(origins, entry, each) {
          any done: Id {
            before.entry_of.get(done) == each and @entry_of.get(done) == entry
          }
        }
      }
    }

    if @entry_of.get(id) is some(entry) { origins.get_or_insert(entry, Set()).add(origin) }
  }

  origins
}

// Makes a record a member of an entry, and returns the members that were already there.
pub fn Membership.join(edit self, id: Id, entry: EntryId) -> List<Id> {
  proved require not @entry_of.has(id)
  claim @entry_of.get(id) == entry
  claim every other: Id {
    other == id or @entry_of.get(other) == (old @entry_of).get(other)
  }

  claim every other: EntryId {
    @members.has(other) == (other == entry or (old @members).has(other))
  }

  claim every other: Id { result.has(other) == ((old @entry_of).get(other) == entry) }
  claim every twin in result { result.count_of(twin) == 1 }

  twins = copy @members.get(entry) else []
  @add(id, entry)
  twins
}

// The same without the list, so it's as quick for a large group as for a small one.
pub fn Membership.add(edit self, id: Id, entry: EntryId) {
  proved require not @entry_of.has(id)
  claim @entry_of.get(id) == entry
  claim every other: Id {
    other == id or @entry_of.get(other) == (old @entry_of).get(other)
  }

  claim every other: EntryId {
    @members.has(other) == (other == entry or (old @members).has(other))
  }

  @members.get_or_insert(entry, []).push(id)
  @entry_of[id] = entry
}

// Takes a record out of its entry, and returns the members that remain.
pub fn Membership.leave(edit self, id: Id) -> List<Id> {
  require @entry_of.has(id)
  spec left = old @entry_of[id]
  claim not @entry_of.has(id)
  claim every other: Id {
    other == id or @entry_of.get(other) == (old @entry_of).get(other)
  }

  claim every other: EntryId {
    @members.has(other)
      == if other == left { not result.is_empty() } else { (old @members).has(other) }
  }

  claim every other: Id { result.has(other) == (@entry_of.get(other) == left) }
  claim every twin in result { result.count_of(twin) == 1 }

  entry = @entry_of[id]
  remaining = @twins_of(id)
  @entry_of.swap_remove(id)
  if remaining.is_empty() { @members.swap_remove(entry) } else { @members[entry] = remaining }
  remaining
}

pub spec fn is_origin(origins: Origins, entry: EntryId, origin: EntryId) -> Bool {
  origins.get(entry) is some(own) and own.has(origin)
}

pub spec fn Membership.has_origins(self, origins: Origins, before: Membership<Id>) -> Bool {
  (every id, origin in before.entry_of {
    if @entry_of.get(id) is some(entry) { is_origin(origins, entry, origin) }
  })
    and every entry: EntryId {
      every origin: EntryId {
        if is_origin(origins, entry, origin) {
          any id: Id {
            before.entry_of.get(id) == origin and @entry_of.get(id) == entry
          }
        }
      }
    }
}

// Listing the members of some entries names each record as often as its entry.
pub proof fn Membership.counts_follow_entries(self, entries: [EntryId]) {
  require every entry in entries { @members.has(entry) }

  spec ids = entries.flat_map(entry => @members[entry])
  claim every id: Id {
    ids.count_of(id) == if @entry_of.get(id) is some(entry) { entries.count_of(entry) } else { 0 }
  }
}
