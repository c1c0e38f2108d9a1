// Proves that a profile's requirements add up to its rule.
part of profiles

spec fn Requirement.allows(self, value: Value) -> Bool {
  opaque

  not structure.has_shape(value, :object(@object)) or @is_met_by(value)
}

spec fn Requirement.is_met_in(self, document: Document) -> Bool {
  opaque

  every value: Value {
    if value.document == document { @allows(value) }
  }
}

proof fn requirements_agree(document: Document, profile: Profile) {
  claim if structure.is_well_formed(document) {
    profile_rules.has_its_members(document, profile)
      == every requirement in profile.requirements() { requirement.is_met_in(document) }
  }

  prove every value: Value {
    if value.document == document and structure.is_well_formed(document) {
      profile_rules.suits(value, profile)
        == every requirement in profile.requirements() { requirement.allows(value) }
    }
  } by {
    if value.document == document and structure.is_well_formed(document) {
      value_agrees(value, profile)
    }
  }
}

proof fn value_agrees(value: Value, profile: Profile) {
  require structure.is_well_formed(value.document)
  claim profile_rules.suits(value, profile)
      == every requirement in profile.requirements() { requirement.allows(value) } by {
    cases profile
  }

  places.containers_agree(value)
}
