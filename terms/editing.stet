// The terms that the claims use for an insertion, an update, a removal and a tidy.

part of telltale

// Apart from this one, the records and their attributes are as they were.
pub spec fn Collection.keeps_others(self, before: Collection<Id>, id: Id) -> Bool {
  identical(@schema, before.schema)
    and every other: Id { other == id or @row_of(other) == before.row_of(other) }
}

// The only new detail is the record's highest ranked one that tells it from the rival.
pub spec fn Collection.gains_one_detail(
  self,
  before: Description,
  after: Description,
  id: Id,
  rival: Id,
) -> Bool {
  says_no_more(before, after) and any added in after.details {
    (every detail in after.details { before.details.has(detail) == (detail != added) })
      and @value(id, added.attribute) != @value(rival, added.attribute)
      and @agree_before(added.attribute, id, rival)
  }
}

pub spec fn Report.has_change<Id: Key + Copy + Owned>(self, id: Id) -> Bool {
  @changes.any(change => change.id == id)
}

pub spec fn Report.has_no_repeats<Id: Key + Copy + Owned>(self) -> Bool {
  @changes.all_distinct(change => change.id)
    and has_no_repeats(@twins)
    and has_no_repeats(@former_twins)
}

// If the record has a change, it comes before the others.
pub spec fn Report.puts_first<Id: Key + Copy + Owned>(self, id: Id) -> Bool {
  every at, change in @changes { at == 0 or change.id != id }
}
