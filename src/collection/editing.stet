// Puts a record in and takes one out, for an insertion, an update or a removal.

part of telltale

// Puts a record in, under a new entry unless it has twins. For an update, `before` is the
// description that it had, and `wanted` is that one's mask if it's still true.
fn Collection.admit(
  edit self,
  id: Id,
  take row: Row,
  take before: Description?,
  wanted: Mask?,
) -> Report<Id> {
  proved require not @has(id) and row.size == @catalog.width and is_clean(row)
  proved require if wanted is some(mask) { is_part_of(@catalog.required, mask) }
  claim @row_of(id) == old row and @keeps_others(old self, id)
  claim if result.twins.is_empty() { @catalog.is_chosen(@records.entry_of[id], wanted) }
  claim every other: Id {
    if (old self).describe(other) is some(was) and @describe(other) is some(now) and now != was {
      @matches(was, id) and not @are_alike(id, other) and @gains_one_detail(was, now, other, id)
    }
  }

  claim every other: Id {
    result.has_change(other)
      == (@describe(other) != if other == id { old before } else { (old self).describe(other) })
  }

  claim every change in result.changes {
    change.before == (if change.id == id { old before } else { (old self).describe(change.id) })
      and change.after == @describe(change.id)
  }

  claim result.has_no_repeats() and result.puts_first(id) and result.former_twins.is_empty()
  claim every other: Id { result.twins.has(other) == @are_twins(id, other) }

  placement = @catalog.place(row, wanted)
  twins = @records.join(id, placement.entry)
  after = @entry_description(placement.entry)
  own: List<Change<Id>> = if before == after { [] } else { [Change { id, before, after }] }
  proof @twins_share_an_entry()
  proof descriptions_follow_masks(old self, self)
  proof others_gain_one_detail(old self, self, id)
  proof revisions_recall_descriptions(old self, self, placement.revisions)
  prove not @is_revised(id, placement.revisions)
  Report { changes: own + @changes(placement.revisions), twins }
}

// Takes a record out, along with its entry unless twins remain there, and returns those.
fn Collection.withdraw(edit self, id: Id) -> List<Id> {
  proved require @has(id)
  claim not @has(id) and @keeps_others(old self, id)
  claim every other: Id {
    other == id or @describe(other) == (old self).describe(other)
  }

  claim every other: Id { result.has(other) == (old self).are_twins(id, other) }
  claim has_no_repeats(result)

  proof @twins_share_an_entry()
  entry = @records.entry_of[id]
  twins = @records.leave(id)
  if twins.is_empty() { @catalog.remove(entry) }
  twins
}
