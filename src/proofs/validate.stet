// Proves that the check of the structure reaches every CPE and package URL.
part of validate

proof fn identifiers_are_expected(document: Document) {
  claim if structure.is_well_formed(document) and structure.has_expected_values(document) {
    not rules.has_broken_identifier(document)
  }

  if structure.is_well_formed(document) and structure.has_expected_values(document) {
    prove every value: located.Value {
      if value.document == document { not rules.is_broken_identifier(value) }
    } by {
      places.formats_agree(value)
      prove structure.fits_its_slot(document.value(value.id))
    }
  }
}

proof fn faults_are_errors(found: [Finding]) {
  claim if reports_history(found) or reports_profile(found) { has_error(found) }
  claim every label: findings.Check {
    if reports(found, label) and label != :unknown_member { has_error(found) }
  }
}
