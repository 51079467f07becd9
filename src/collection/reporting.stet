// Turns the catalog's masks into descriptions, and its edits into the changes that a caller sees.

part of telltale

fn Collection.entry_description(self, entry: EntryId) -> Description {
  proved require @catalog.masks.has(entry)

  @schema.describe(@catalog.row(entry), @catalog.mask(entry))
}

fn Collection.former_description(self, revision: Revision) -> Description {
  proved require @catalog.masks.has(revision.entry) and revision.before.size == @catalog.width

  @schema.describe(@catalog.row(revision.entry), revision.before)
}

fn Collection.changes(self, revisions: [Revision]) -> List<Change<Id>> {
  proved require every revision in revisions {
    @catalog.masks.has(revision.entry) and revision.before.size == @catalog.width
  }

  proved require revisions.all_distinct(revision => revision.entry)
  claim result.all_distinct(change => change.id)
  claim every change in result {
    every revision in revisions {
      if @records.entry_of.get(change.id) == revision.entry {
        change.before == @former_description(revision)
      }
    }
  }

  claim every id: Id {
    result.any(change => change.id == id) == @is_revised(id, revisions)
  }

  claim every change in result { @describe(change.id) == change.after }

  var changes = List<Change<Id>>()
  for at, revision in revisions {
    invariant changes.all_distinct(change => change.id)
    invariant every change in changes {
      every each in revisions {
        if @records.entry_of.get(change.id) == each.entry {
          change.before == @former_description(each)
        }
      }
    }

    invariant every change in changes { @describe(change.id) == change.after }
    invariant every id: Id {
      changes.any(change => change.id == id) == @is_revised(id, revisions[..at])
    }

    before = @former_description(revision)
    after = @entry_description(revision.entry)
    members = @records.members[revision.entry]
    proof no_repeats_are_distinct(members)
    for done, id in members {
      invariant changes.all_distinct(change => change.id)
      invariant every change in changes {
        every each in revisions {
          if @records.entry_of.get(change.id) == each.entry {
            change.before == @former_description(each)
          }
        }
      }

      invariant every change in changes { @describe(change.id) == change.after }
      invariant every each: Id {
        changes.any(change => change.id == each)
          == (@is_revised(each, revisions[..at]) or members[..done].has(each))
      }

      prove not members[..done].has(id)
      prove not @is_revised(id, revisions[..at])
      prove not changes.any(change => change.id == id)
      changes.push(Change { id, before, after })
    }
  }

  changes
}

fn Collection.report_since(self, earlier: Collection<Id>, listed: [Id]) -> ReloadReport<Id> {
  proved require every id in listed { @has(id) }
  claim @is_reported_by(result, earlier, listed)

  var report = ReloadReport { removed: earlier.ids().filter(id => not @has(id)) }
  for at, id in listed {
    invariant @is_reported_by(report, earlier, listed[..at])

    before = earlier.describe(id)
    after = @describe(id) else panic("each listed record was loaded")
    if before != after { report.changes.push(Change { id, before, after }) }

    had_twin = earlier.records.has_twin(id)
    has_twin = @records.has_twin(id)
    prove had_twin == earlier.has_twin(id) by { earlier.twins_share_an_entry() }
    prove has_twin == @has_twin(id) by { @twins_share_an_entry() }
    if has_twin and not had_twin { report.twinned.push(id) }
    if had_twin and not has_twin { report.untwinned.push(id) }
  }

  report
}
