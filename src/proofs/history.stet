// Proves that a well-formed history can be read whole, and that neighbors are enough to compare.
part of history

spec fn are_about_history(found: [Finding]) -> Bool {
  every finding in found { finding.check.is_about_history() }
}

spec fn is_readable(tracking: Value) -> Bool {
  opaque

  items = tracking.items_of("revision_history")
  rules.label_in(tracking, "version") is not none
    and not items.is_empty()
    and every item in items { rules.revision_in(item) is not none }
}

proof fn revision_is_readable(item: Value) {
  require structure.is_well_formed(item.document)
  require structure.slot_of(item) == structure.Slot { shape: :object(:revision) }
  claim rules.revision_in(item) is not none

  structure.required_members_are_there(item, :revision)
}

proof fn history_is_readable(tracking: Value) {
  require structure.is_well_formed(tracking.document),
    structure.has_shape(tracking, :object(:tracking))
  claim is_readable(tracking)

  structure.required_members_are_there(tracking, :tracking)
  prove every item in tracking.items_of("revision_history") {
    rules.revision_in(item) is not none
  } by {
    revision_is_readable(item)
  }
}

proof fn all_are_read(items: [Value]) {
  require every item in items { rules.revision_in(item) is not none }

  spec revisions = items.filter_map(item => rules.revision_in(item))
  claim revisions.size == items.size
  claim items.filter_map(item => rules.label_in(item, "number"))
    == revisions.map(revision => revision.number)

  if items.size > 0 { all_are_read(items[..items.size - 1]) }
}

// Of the first `count` revisions, none is lower than one before it.
spec fn rises(revisions: [Revision], count: Int) -> Bool {
  every j in 0..min(count, revisions.size) {
    every i in 0..j { not is_lower(revisions[j].number, revisions[i].number) }
  }
}

// This major version is at most one more than the one before it, or 1 if it's the first.
spec fn follows(sorted: [Label], at: Int) -> Bool {
  0 <= at < sorted.size
    and major_of(sorted[at]) <= if at == 0 { 1 } else { major_of(sorted[at - 1]) + 1 }
}

proof fn gaps_are_jumps(sorted: [Label]) {
  require every j in 0..sorted.size {
    every i in 0..j { major_of(sorted[i]) <= major_of(sorted[j]) }
  }

  claim rules.has_no_gap(sorted) == every at in 0..sorted.size { follows(sorted, at) }

  if sorted.size > 0 { gaps_are_jumps(sorted[..sorted.size - 1]) }
}
