// Proves that in a readable document, every score is found and has the members that are checked.
part of scores

proof fn all_are_found(document: Document) {
  claim every score: Value {
    if score.document == document and structure.is_well_formed(document) {
      structure.has_shape(score, :object(:cvss_v2)) == places.is_cvss_2(score)
        and structure.has_shape(score, :object(:cvss_v3)) == places.is_cvss_3(score)
    }
  } by {
    places.schema_agrees(score)
    if places.is_cvss_2(score) or places.is_cvss_3(score) { places.lookups_agree(score, "version") }
  }
}

spec fn holds(score: Value, name: Str, shape: Shape) -> Bool {
  opaque

  score.member(name) is some(member)
    and structure.has_shape(member, shape)
    and structure.meets_expectation(member, shape)
}

proof fn has_its_members(score: Value) {
  claim if are_readable(score.document) and structure.has_shape(score, :object(:cvss_v2)) {
    holds(score, "version", :choice(:cvss_v2_version))
      and holds(score, "vectorString", :string(:text))
  }

  claim if are_readable(score.document) and structure.has_shape(score, :object(:cvss_v3)) {
    holds(score, "version", :choice(:cvss_v3_version))
      and holds(score, "vectorString", :string(:text))
      and holds(score, "baseScore", :score)
      and holds(score, "baseSeverity", :choice(:cvss_v3_severity))
  }

  holds_required(score, :cvss_v2, "version", :choice(:cvss_v2_version))  // A step for each member.
  holds_required(score, :cvss_v2, "vectorString", :string(:text))        // As for version 3, below.
  holds_required(score, :cvss_v3, "version", :choice(:cvss_v3_version))
  holds_required(score, :cvss_v3, "vectorString", :string(:text))  // Its form is checked later.
  holds_required(score, :cvss_v3, "baseScore", :score)

  // The schema's table requires this one too.
  holds_required(score, :cvss_v3, "baseSeverity", :choice(:cvss_v3_severity))
}

proof fn holds_required(score: Value, object: Object, name: Str, shape: Shape) {
  require object.member(name) is some(member)
    and member.is_required
    and member.shape == shape
    and member.count is :one
  claim if are_readable(score.document) and structure.has_shape(score, :object(object)) {
    holds(score, name, shape)
  }
}
