// The terms that the claims use for an insertion, an update, a removal and a tidy.

part of telltale

// Apart from this one, the records and their attributes are as they were.
pub spec fn Collection.keeps_others(self, before: Collection<Id>, id: Id) -> Bool {
  identical(@schema, before.schema)
    and every other: Id { other == id or @row_of(other) == before.row_of(other) }
}

// What an insertion or an update of this record does to the other records' descriptions.
pub spec fn Collection.extends_only_what_matches(self, before: Collection<Id>, id: Id) -> Bool {
  // One only changes if it now matches this record too, and isn't a twin's.
  (every other: Id {
    if other != id and before.describe(other) is some(was) and @describe(other) != was {
      @matches(was, id) and not @are_alike(id, other)
    }
  })
    // It then gains one detail, and loses none.
    and (every other: Id {
      if other != id and before.describe(other) is some(was) and @describe(other) is some(now) {
        now == was or @gains_one_detail(was, now, other, id)
      }
    })
    // That detail is only something that its record lacks if nothing that it has would do.
    and every other: Id {
      if other != id and before.describe(other) is some(was) and @describe(other) is some(now) {
        not gains_a_no(was, now) or @has_all_of(id, other)
      }
    }
}

// The only new detail is the record's highest ranked one that tells it from the rival.
pub spec fn Collection.gains_one_detail(
  self,
  before: Description,
  after: Description,
  id: Id,
  rival: Id,
) -> Bool {
  says_no_more(before, after) and any added in after.details {
    (every detail in after.details { before.details.has(detail) == (detail != added) })
      and @value(id, added.attribute) != @value(rival, added.attribute)
      and @agree_before(added.attribute, id, rival)
  }
}

// What an insertion or an update of this record reports. A newcomer has no former twins.
pub spec fn Collection.is_edit_reported_by(
  self,
  report: Report<Id>,
  before: Collection<Id>,
  id: Id,
) -> Bool {
  @has_just_the_changes(report, before)
    and report.has_no_repeats()
    and report.puts_first(id)
    and (every other: Id { report.twins.has(other) == @are_twins(id, other) })
    and every other: Id {
      report.former_twins.has(other) == (before.are_twins(id, other) and not @are_twins(id, other))
    }
}

// The report has each description that's different, and no others.
pub spec fn Collection.has_just_the_changes(
  self,
  report: Report<Id>,
  before: Collection<Id>,
) -> Bool {
  (every id: Id {
    report.has_change(id) == (@describe(id) != before.describe(id))
  })
    and every change in report.changes {
      change.before == before.describe(change.id) and change.after == @describe(change.id)
    }
}

pub spec fn Report.has_change<Id: Key + Copy + Owned>(self, id: Id) -> Bool {
  @changes.any(change => change.id == id)
}

pub spec fn Report.has_no_repeats<Id: Key + Copy + Owned>(self) -> Bool {
  @changes.all_distinct(change => change.id)
    and has_no_repeats(@twins)
    and has_no_repeats(@former_twins)
}

// If the record has a change, it comes before the others.
pub spec fn Report.puts_first<Id: Key + Copy + Owned>(self, id: Id) -> Bool {
  every at, change in @changes { at == 0 or change.id != id }
}
