// The terms that the claims use for a reload, and for its report, which a retirement also gives.

part of telltale

// Its records are the listed ones, and no others.
pub spec fn Collection.holds_just(self, list: [(Id, List<(Text, Text)>)]) -> Bool {
  (every id: Id { @has(id) == list.any(record => record.0 == id) })
    and every record in list { @holds(record.0, cleaned_attributes(record.1)) }
}

// The record was there before, with the same attributes.
pub spec fn Collection.is_unchanged(self, before: Collection<Id>, id: Id) -> Bool {
  @has(id) and @row_of(id) == before.row_of(id)
}

// The record had a description that now matches just it and its twins.
pub spec fn Collection.still_works(self, before: Collection<Id>, id: Id) -> Bool {
  @has(id) and before.describe(id) is some(was) and @singles_out(was, id)
}

// A reload's first rule. An unchanged record's description stays if it still works. It loses
// nothing, and gains only what's essential.
pub spec fn Collection.extends_if_unchanged(self, before: Collection<Id>, id: Id) -> Bool {
  if @is_unchanged(before, id) and before.describe(id) is some(was) and @describe(id) is some(now) {
    (now == was or not @singles_out(was, id))
      and says_no_more(was, now)
      and every detail in now.details { was.details.has(detail) or @is_essential(now, detail, id) }
  }
}

// The second. A description that still works is kept, unless a twin is unchanged or keeps its own.
pub spec fn Collection.keeps_what_works(self, before: Collection<Id>, id: Id) -> Bool {
  if @still_works(before, id) and @describe(id) != before.describe(id) {
    any twin: Id {
      @are_twins(id, twin)
        and (@is_unchanged(before, twin) or @describe(id) == before.describe(twin))
    }
  }
}

// The third. Where neither applies to a record or its twins, its description is as good as a
// newcomer's.
pub spec fn Collection.is_otherwise_best(self, before: Collection<Id>, id: Id) -> Bool {
  if @describe(id) is some(now) {
    (any other: Id {
      @are_alike(id, other) and (@is_unchanged(before, other) or @still_works(before, other))
    }) or @is_well_chosen(now, id)
  }
}

// The report has just what's different, and goes by the list's order.
pub spec fn Collection.is_reported_by(
  self,
  report: ReloadReport<Id>,
  before: Collection<Id>,
  listed: [Id],
) -> Bool {
  report.changes.map(change => change.id)
      == listed.filter(id => @describe(id) != before.describe(id))
    and (every change in report.changes {
      change.before == before.describe(change.id) and change.after == @describe(change.id)
    })
    and (every id: Id { report.removed.has(id) == (before.has(id) and not @has(id)) })
    and has_no_repeats(report.removed)
    and report.twinned == listed.filter(id => @has_twin(id) and not before.has_twin(id))
    and report.untwinned == listed.filter(id => before.has_twin(id) and not @has_twin(id))
}
