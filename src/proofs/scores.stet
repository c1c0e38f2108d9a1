// Proves that in a readable document, every score is found and has the members that are checked.
part of scores

proof fn all_are_found(document: Document) {
  claim every score: Value {
    if score.document == document and structure.is_well_formed(document) {
      structure.has_shape(score, :object(:cvss_v2)) == places.is_cvss_2(score)
        and structure.has_shape(score, :object(:cvss_v3)) == places.is_cvss_3(score)
    }
  } by {
    places.schema_agrees(score)
    if places.is_cvss_2(score) or places.is_cvss_3(score) { places.lookups_agree(score, "version") }
  }
}

spec fn holds(score: Value, name: Str, shape: Shape) -> Bool {
  opaque

  score.member(name) is some(member)
    and structure.has_shape(member, shape)
    and structure.meets_expectation(member, shape)
}

// So `faultless_member` finds each member that the checks of a score read.
proof fn has_its_members(score: Value) {
  claim if are_readable(score.document) and structure.has_shape(score, :object(:cvss_v2)) {
    holds(score, "version", :choice(:cvss_v2_version))
      and holds(score, "vectorString", :string(:text))
  }

  claim if are_readable(score.document) and structure.has_shape(score, :object(:cvss_v3)) {
    holds(score, "version", :choice(:cvss_v3_version))
      and holds(score, "vectorString", :string(:text))
      and holds(score, "baseScore", :score)
      and holds(score, "baseSeverity", :choice(:cvss_v3_severity))
  }

  structure.required_members_are_there(score, :cvss_v2)
  structure.required_members_are_there(score, :cvss_v3)
}
