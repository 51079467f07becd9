// The terms that the claims use for a retirement.

part of telltale

// The attribute is unknown now. The records, and all that concerns the others, are as they were.
pub spec fn Collection.has_lost_just(self, before: Collection<Id>, attribute: Str) -> Bool {
  (every name: Text {
    @schema.knows(name) == (name != attribute and before.schema.knows(name))
      and @is_required(name) == before.is_required(name)
  })
    and (every a: Text {
      every b: Text {
        a == attribute or b == attribute or @prefers(a, b) == before.prefers(a, b)
      }
    })
    and every id: Id {
      @has(id) == before.has(id) and every name: Text {
        name == attribute or @value(id, name) == before.value(id, name)
      }
    }
}

pub spec fn Collection.is_handed_down_or_essential(
  self,
  before: Collection<Id>,
  description: Description,
  id: Id,
) -> Bool {
  every detail in description.details {
    @is_essential(description, detail, id) or @is_handed_down(before, detail, id)
  }
}

// Of the record and its twins, any showed the detail before if it has a value, or all if it hasn't.
pub spec fn Collection.is_handed_down(
  self,
  before: Collection<Id>,
  detail: Detail,
  id: Id,
) -> Bool {
  if detail.value is none {
    every other: Id { before.shows(other, detail) or not @are_alike(id, other) }
  } else {
    any other: Id { before.shows(other, detail) and @are_alike(id, other) }
  }
}

// The description has each detail about another attribute that the record showed before, unless
// that's a `no …` which one of its twins didn't show.
pub spec fn Collection.keeps_all_but(
  self,
  before: Collection<Id>,
  description: Description,
  id: Id,
  attribute: Str,
) -> Bool {
  before.describe(id) is some(was) and every detail in was.details {
    detail.attribute == attribute
      or description.details.has(detail)
      or (detail.value is none
        and any twin: Id { @are_twins(id, twin) and not before.shows(twin, detail) })
  }
}

pub spec fn is_named_in<Id: Key + Copy + Owned>(form: Saved<Id>, attribute: Str) -> Bool {
  (any name in form.required + form.preferred { name == attribute }) or any record in form.records {
    (any name in record.shown { name == attribute })
      or any pair in record.attributes { pair.0 == attribute }
  }
}
