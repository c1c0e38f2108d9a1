// Runs every check on one file.
part proofs/validate

import ./categories
import ./cover
import ./cycles
import ./definitions
import ./findings {
  Finding, Place, has_error, has_firm_error, reports, reports_history, reports_profile, reports_row,
}
import ./flags
import ./history
import ./identification
import ./located { Document }
import ./places
import ./profile_rules
import ./profiles { Profile }
import ./rules
import ./scores
import ./statuses
import ./structure { Advisory }
import ./translation
import ./vulnerabilities

pub data TooLarge {}

// Returns the findings in the order of their places in the file. A required profile is checked
// instead of the file's own.
pub fn validate(file: [u8], required: Profile? = none) -> List<Finding> {
  // What can't be read never passes.
  claim if located.parse(file) fails { fails or has_firm_error(result, required: none) }
  claim if located.parse(file) returns document { succeeds and judges(result, document) }
  claim if located.parse(file) returns document {
    succeeds and (has_error(result) or rules.are_kept(document))
  }

  claim if located.parse(file) returns document {
    succeeds and judges_profile(result, document, required)
  }

  claim if located.parse(file) returns document {
    succeeds and (has_error(result) or profile_rules.are_kept(document, required))
  }

  claim if located.parse(file) returns document {
    succeeds and (required is not none or judges_rows(result, document))
  }

  // What breaks a rule that must always hold has an error that --warn can't make a warning.
  claim if located.parse(file) returns document {
    succeeds and upholds_firm_rules(result, document, required)
  }

  document = located.parse(file) catch e {
    :malformed(position, reason) = e else fail TooLarge {}
    place = Place { position, pointer: "" }
    return [Finding { check: :syntax, place, message: "the file {reason}" }]
  }

  found = check(document, required)
  proof faults_are_errors(found)
  found
}

// Each of these tests is reported exactly when the document breaks its rule. A broken identifier
// has no test of its own, but is an error.
pub spec fn judges(found: [Finding], document: Document) -> Bool {
  reports(found, :undefined_product)
      == rules.uses_undefined(document, :product_use, :product_definition)
    and reports(found, :redefined_product) == rules.defines_twice(document, :product_definition)
    and reports(found, :undefined_group)
      == rules.uses_undefined(document, :group_use, :group_definition)
    and reports(found, :redefined_group) == rules.defines_twice(document, :group_definition)
    and if structure.is_well_formed(document) {
      reports(found, :contradicting_status) == rules.contradicts_itself(document)
        and reports(found, :circular_product) == rules.defines_in_a_circle(document)
        and reports_history(found) == rules.has_faulty_history(document)
    } else {
      has_error(found)
    }
    and if scores.are_readable(document) {
      reports(found, :malformed_vector) == rules.has_broken_vector(document)
        and reports(found, :wrong_severity) == rules.has_wrong_severity(document)
    } else {
      has_error(found)
    }
    and (has_error(found) or not rules.has_broken_identifier(document))
}

// A test of the category or the profile is reported exactly when one of their rules is broken.
pub spec fn judges_profile(found: [Finding], document: Document, required: Profile?) -> Bool {
  if categories.is_readable(document) {
    reports_profile(found) != profile_rules.are_kept(document, required)
  } else {
    has_error(found)
  }
}

// However a category spells a profile's name, a row is reported exactly when the document doesn't
// keep that profile. A category that matches none is held to no row.
pub spec fn judges_rows(found: [Finding], document: Document) -> Bool {
  if categories.is_readable(document) {
    reports_row(found) == any profile: Profile {
      profile_rules.declares(document, profile) and not profile_rules.keeps(document, profile)
    }
  }
}

pub spec fn upholds_firm_rules(found: [Finding], document: Document, required: Profile?) -> Bool {
  has_firm_error(found, required)
    or (rules.firm_ones_are_kept(document) and profile_rules.firm_ones_are_kept(document, required))
}

fn check(document: Document, required: Profile?) -> List<Finding> {
  claim judges(result, document)
  claim judges_profile(result, document, required)
  claim required is not none or judges_rows(result, document)
  claim upholds_firm_rules(result, document, required)

  var found = List<Finding>()
  advisory = structure.check(document, edit found)
  spec structural = found
  found += definitions.check(advisory)
  found += cycles.check(advisory)
  found += statuses.check(advisory)
  found += history.check(advisory)
  found += vulnerabilities.check(advisory)
  found += scores.check(advisory)
  found += flags.check(advisory)
  found += identification.check(advisory)
  found += translation.check(advisory)
  prove not reports_profile(found)
  about_profile = check_profile(advisory, required)
  prove if about_profile.first() is some(first) { reports(about_profile, first.check) }
  found += about_profile
  prove if has_error(structural) { has_error(found) }
  proof identifiers_are_expected(document)
  prove judges(found, document)
  prove judges_profile(found, document, required)
  prove if has_error(structural) { has_firm_error(found, required) }
  in_file_order(found)
}

fn check_profile(advisory: Advisory, required: Profile?) -> List<Finding> {
  claim every finding in result { finding.check.is_about_profile() }
  claim if categories.is_readable(advisory.document) {
    result.is_empty() == profile_rules.are_kept(advisory.document, required)
  }

  claim required is not none or judges_rows(result, advisory.document)
  claim if categories.is_readable(advisory.document) {
    has_firm_error(result, required)
      or profile_rules.firm_ones_are_kept(advisory.document, required)
  }

  var found = categories.check(advisory, required)
  profile = required else categories.declared_profile(advisory) else return found
  unmet = profiles.check(advisory, profile)
  uncovered = if profile is :csaf_vex { cover.check(advisory) } else { List<Finding>() }
  prove if required is not none and unmet.first() is some(first) {
    not first.check.may_warn(required) and has_firm_error(unmet, required)
  }

  prove if uncovered.first() is some(first) {
    not first.check.may_warn(required) and has_firm_error(uncovered, required)
  }

  found += unmet
  found += uncovered
  prove if required is not none and not has_firm_error(found, required) { found.is_empty() }
  prove if unmet.first() is some(first) { reports(found, first.check) and reports_row(found) }
  prove if uncovered.first() is some(first) { reports(found, first.check) and reports_row(found) }
  prove reports_row(found) != (unmet.is_empty() and uncovered.is_empty())
  found
}

fn in_file_order(take found: List<Finding>) -> List<Finding> {
  claim has_error(result) == has_error(old found)
  claim every required: Profile? {
    has_firm_error(result, required) == has_firm_error(old found, required)
  }

  claim every label: findings.Check { reports(result, label) == reports(old found, label) }

  found.sorted_by(finding => finding.place.position)
}
