// Proves that the findings of the separate checks add up to what `validate` promises.
part of validate

// The history's part of `fails_firm_rules_despite_warn`. For the other contents, it follows from
// which tests are reported.
spec fn fails_disorder(found: [Finding], document: Document) -> Bool {
  if structure.is_well_formed(document) {
    has_firm_error(found, required: none) or not rules.has_disordered_history(document)
  }
}

// The profile's part.
spec fn fails_firm_profile(found: [Finding], document: Document, required: Profile?) -> Bool {
  if categories.is_readable(document) {
    has_firm_error(found, required) or profile_rules.firm_ones_are_kept(document, required)
  }
}

proof fn findings_add_up(
  document: Document,
  required: Profile?,
  about_structure: [Finding],
  about_contents: [Finding],
  about_profile: [Finding],
) {
  require every finding in about_structure { finding.check is :structure | :unknown_member }
  require fails_bad_structure(about_structure, document)

  require is_exact_about_contents(about_contents, document)
  require fails_disorder(about_contents, document)
  require not reports_profile(about_contents)

  require is_exact_about_profile(about_profile, document, required)
  require required is not none or is_exact_about_declared_rows(about_profile, document)
  require fails_firm_profile(about_profile, document, required)
  require every finding in about_profile { finding.check.is_about_profile() }

  spec found = about_structure + about_contents + about_profile
  claim fails_bad_structure(found, document)
  claim fails_firm_rules_despite_warn(found, document, required)
  claim is_exact_about_contents(found, document)
  claim is_exact_about_profile(found, document, required)
  claim required is not none or is_exact_about_declared_rows(found, document)

  identifiers_are_expected(document)
  prove if has_error(about_structure) { has_error(found) and has_firm_error(found, required) }
  prove reports_history(found) == reports_history(about_contents)
  prove reports_profile(found) == reports_profile(about_profile)
  prove reports_row(found) == reports_row(about_profile)
}

// The check of the structure reaches every CPE and package URL.
proof fn identifiers_are_expected(document: Document) {
  claim if structure.is_well_formed(document) and structure.has_expected_values(document) {
    not rules.has_broken_identifier(document)
  }

  if structure.is_well_formed(document) and structure.has_expected_values(document) {
    prove every value: located.Value {
      if value.document == document { not rules.is_broken_identifier(value) }
    } by {
      places.formats_agree(value)
      prove structure.fits_its_slot(document.value(value.id))
    }
  }
}

proof fn faults_are_errors(found: [Finding]) {
  claim if reports_history(found) or reports_profile(found) { has_error(found) }
  claim every label: findings.Check {
    if reports(found, label) and label != :unknown_member { has_error(found) }
  }
}

proof fn profile_findings_add_up(
  about_category: [Finding],
  unmet: [Finding],
  uncovered: [Finding],
  required: Profile?,
) {
  require every finding in about_category { finding.check is :reserved_category | :wrong_category }
  require every finding in unmet { finding.check.is_row() }
  require every finding in uncovered {
    finding.check is :missing_justification | :missing_remediation
  }

  spec found = about_category + unmet + uncovered
  claim reports_profile(found) != found.is_empty()
  claim reports_row(found) != (unmet.is_empty() and uncovered.is_empty())
  claim uncovered.is_empty() or has_firm_error(found, required)
  claim required is none or unmet.is_empty() or has_firm_error(found, required)
  claim not reports(about_category, :wrong_category) or has_firm_error(found, required)

  prove if unmet.first() is some(first) { reports(found, first.check) }
  prove if uncovered.first() is some(first) { reports(found, first.check) }
}
