// Runs every check on one file. The checks come first, and then what each promise about them means.
part proofs/validate

import ./categories
import ./cover
import ./cycles
import ./definitions
import ./findings {
  Finding, Place, has_error, has_firm_error, reports, reports_history, reports_profile, reports_row,
}
import ./flags
import ./history
import ./identification
import ./located { Document }
import ./places
import ./profile_rules
import ./profiles { Profile }
import ./rules
import ./scores
import ./statuses
import ./structure { Advisory }
import ./translation
import ./vulnerabilities

pub data TooLarge {}

// Returns the findings in the order of their places in the file. A required profile is checked
// instead of the file's own.
pub fn validate(file: [u8], required: Profile? = none) -> List<Finding> {
  // What can't be read never passes.
  claim if located.parse(file) fails { fails or has_firm_error(result, required: none) }

  // Anything else passes only if it keeps the rules, and gets no false alarm from the main tests.
  claim if located.parse(file) returns document {
    succeeds
      and fails_bad_structure(result, document)
      and fails_any_broken_rule(result, document, required)
      and fails_firm_rules_despite_warn(result, document, required)
      and is_exact_about_contents(result, document)
      and is_exact_about_profile(result, document, required)
      and (required is not none or is_exact_about_declared_rows(result, document))
  }

  document = located.parse(file) catch e {
    :malformed(position, reason) = e else fail TooLarge {}
    place = Place { position, pointer: "" }
    return [Finding { check: :syntax, place, message: "the file {reason}" }]
  }

  found = check(document, required)
  proof faults_are_errors(found)
  found
}

fn check(document: Document, required: Profile?) -> List<Finding> {
  claim fails_bad_structure(result, document)
  claim fails_firm_rules_despite_warn(result, document, required)
  claim is_exact_about_contents(result, document)
  claim is_exact_about_profile(result, document, required)
  claim required is not none or is_exact_about_declared_rows(result, document)

  var about_structure = List<Finding>()
  advisory = structure.check(document, edit about_structure)
  about_contents = check_contents(advisory)
  about_profile = check_profile(advisory, required)
  proof findings_add_up(document, required, about_structure, about_contents, about_profile)
  in_file_order(about_structure + about_contents + about_profile)
}

fn check_contents(advisory: Advisory) -> List<Finding> {
  claim is_exact_about_contents(result, advisory.document)
  claim fails_disorder(result, advisory.document)
  claim not reports_profile(result)

  var found = definitions.check(advisory)
  found += cycles.check(advisory)
  found += statuses.check(advisory)
  found += history.check(advisory)
  found += vulnerabilities.check(advisory)
  found += scores.check(advisory)
  found += flags.check(advisory)
  found += identification.check(advisory)
  found += translation.check(advisory)
  found
}

fn check_profile(advisory: Advisory, required: Profile?) -> List<Finding> {
  claim is_exact_about_profile(result, advisory.document, required)
  claim required is not none or is_exact_about_declared_rows(result, advisory.document)
  claim fails_firm_profile(result, advisory.document, required)
  claim every finding in result { finding.check.is_about_profile() }

  about_category = categories.check(advisory, required)
  profile = required else categories.declared_profile(advisory) else return about_category
  unmet = profiles.check(advisory, profile)
  uncovered = if profile is :csaf_vex { cover.check(advisory) } else { List<Finding>() }
  proof profile_findings_add_up(about_category, unmet, uncovered, required)
  about_category + unmet + uncovered
}

fn in_file_order(take found: List<Finding>) -> List<Finding> {
  claim has_error(result) == has_error(old found)
  claim every required: Profile? {
    has_firm_error(result, required) == has_firm_error(old found, required)
  }

  claim every label: findings.Check { reports(result, label) == reports(old found, label) }

  found.sorted_by(finding => finding.place.position)
}

// Three promises say that a fault is never missed.

// A document has an error if its structure keeps one of the later checks from reading it.
pub spec fn fails_bad_structure(found: [Finding], document: Document) -> Bool {
  has_error(found) or (scores.are_readable(document) and categories.is_readable(document))
}

// One that breaks any of the rules has an error, though --warn may lower it.
pub spec fn fails_any_broken_rule(
  found: [Finding],
  document: Document,
  required: Profile?,
) -> Bool {
  has_error(found) or (rules.are_kept(document) and profile_rules.are_kept(document, required))
}

// One that breaks a rule that must always hold has an error that --warn can't lower.
pub spec fn fails_firm_rules_despite_warn(
  found: [Finding],
  document: Document,
  required: Profile?,
) -> Bool {
  has_firm_error(found, required)
    or (rules.firm_ones_are_kept(document) and profile_rules.firm_ones_are_kept(document, required))
}

// Three more say that a test is reported exactly when its rule is broken, if the structure lets it
// run. So they rule out false alarms too. They differ in which tests they're about.

// The tests of products, groups, statuses, the history and scores.
pub spec fn is_exact_about_contents(found: [Finding], document: Document) -> Bool {
  reports(found, :undefined_product)
      == rules.uses_undefined(document, :product_use, :product_definition)
    and reports(found, :redefined_product) == rules.defines_twice(document, :product_definition)
    and reports(found, :undefined_group)
      == rules.uses_undefined(document, :group_use, :group_definition)
    and reports(found, :redefined_group) == rules.defines_twice(document, :group_definition)
    and if structure.is_well_formed(document) {
      reports(found, :contradicting_status) == rules.contradicts_itself(document)
        and reports(found, :circular_product) == rules.defines_in_a_circle(document)
        and reports_history(found) == rules.has_faulty_history(document)
    }
    and if scores.are_readable(document) {
      reports(found, :malformed_vector) == rules.has_broken_vector(document)
        and reports(found, :wrong_severity) == rules.has_wrong_severity(document)
    }
}

// The tests of the category and the profile, taken together: one of them is reported exactly when
// one of their rules is broken.
pub spec fn is_exact_about_profile(
  found: [Finding],
  document: Document,
  required: Profile?,
) -> Bool {
  if categories.is_readable(document) {
    reports_profile(found) != profile_rules.are_kept(document, required)
  }
}

// The rows of 6.1.27, apart from the category. The promise above says nothing of them for a
// misspelled category, whose own finding meets it. Here a row is reported exactly when the document
// breaks the profile that its category matches, and never if it matches none.
pub spec fn is_exact_about_declared_rows(found: [Finding], document: Document) -> Bool {
  if categories.is_readable(document) {
    reports_row(found) == any profile: Profile {
      profile_rules.declares(document, profile) and not profile_rules.keeps(document, profile)
    }
  }
}
