// What a check can say about an advisory.
import json
import ./located { Position, Value }
import ./profiles { Profile }

// Why --warn can't lower an error. The numbers are those of the rules in NOTES.md that must always
// hold, since a file that breaks one could otherwise pass.
pub type Safeguard =
  | no_contradiction  // Rule 2.
  | defined_once      // Rule 3.
  | no_circle         // Rule 4.
  | history_in_step   // Rule 5.
  | sound_scores      // Rule 8.
  | vex_cover         // Rule 9.
  | required_profile  // Rule 10, which applies only under --profile.
  | unnumbered        // It has no number for --warn to name.

// A numbered label is a mandatory test in section 6.1 of the standard. Three tests have a second
// case, for a finding that's the only sign of a history's disorder (see history.stet).
pub table Check                   | label: Str  | kept_by: Safeguard? | is_error: Bool = true {
  syntax                          | "json"      | :unnumbered
  structure                       | "schema"    | :unnumbered
  unknown_member                  | "schema"    | :unnumbered         | false
  malformed_vector                | "schema"    | :unnumbered
  undefined_product               | "6.1.1"     | :defined_once
  redefined_product               | "6.1.2"     | :defined_once
  circular_product                | "6.1.3"     | :no_circle
  undefined_group                 | "6.1.4"     | none
  redefined_group                 | "6.1.5"     | none
  contradicting_status            | "6.1.6"     | :no_contradiction
  repeated_score                  | "6.1.7"     | none
  wrong_severity                  | "6.1.9"     | :sound_scores
  unsorted_history                | "6.1.14"    | :history_in_step
  missing_source_language         | "6.1.15"    | none
  not_latest_version              | "6.1.16"    | :history_in_step
  should_be_draft                 | "6.1.17"    | none
  unreleased_revision             | "6.1.18"    | none
  prerelease_revision             | "6.1.19"    | none
  prerelease_revision_in_disorder | "6.1.19"    | :history_in_step
  released_prerelease             | "6.1.20"    | none
  released_prerelease_in_disorder | "6.1.20"    | :history_in_step
  missing_revision                | "6.1.21"    | :history_in_step
  repeated_revision               | "6.1.22"    | none
  repeated_cve                    | "6.1.23"    | none
  repeated_involvement            | "6.1.24"    | none
  repeated_hash_algorithm         | "6.1.25"    | none
  reserved_category               | "6.1.26"    | none
  wrong_category                  | "profile"   | :unnumbered
  missing_summary_note            | "6.1.27.1"  | :required_profile
  missing_external_reference      | "6.1.27.2"  | :required_profile
  unwanted_vulnerabilities        | "6.1.27.3"  | :required_profile
  missing_product_tree            | "6.1.27.4"  | :required_profile
  missing_notes                   | "6.1.27.5"  | :required_profile
  missing_product_status          | "6.1.27.6"  | :required_profile
  missing_vex_status              | "6.1.27.7"  | :required_profile
  missing_vulnerability_id        | "6.1.27.8"  | :required_profile
  missing_justification           | "6.1.27.9"  | :vex_cover
  missing_remediation             | "6.1.27.10" | :vex_cover
  missing_vulnerabilities         | "6.1.27.11" | :required_profile
  same_language                   | "6.1.28"    | none
  remediation_without_product     | "6.1.29"    | none
  mixed_versioning                | "6.1.30"    | none
  mixed_versioning_in_disorder    | "6.1.30"    | :history_in_step
  range_as_version                | "6.1.31"    | none
  flag_without_product            | "6.1.32"    | none
  repeated_flag                   | "6.1.33"    | none
}

// Whether --warn can make this a warning. `required` is what --profile names.
pub fn Check.may_warn(self, required: Profile?) -> Bool {
  safeguard = @kept_by else return true
  safeguard is :required_profile and required is none
}

// The case that a finding takes in a history with hidden disorder.
pub table Check.in_disorder(self) -> Check {
  :prerelease_revision => :prerelease_revision_in_disorder
  :released_prerelease => :released_prerelease_in_disorder
  :mixed_versioning    => :mixed_versioning_in_disorder
  else                 => self
}

pub Check is Shown {
  fn text(self) -> Text { @label }
}

// A command line can name only a numbered test, which is read as its first case.
pub Check is FromText {
  misfit = "must be the whole number of one test as the report prints it, such as 6.1.27.5"

  fn read(text: Str) -> Check? {
    if not text.starts_with("6.") { return none }
    Check.all.first_where(check => check.label == text)
  }
}

pub spec fn Check.is_about_history(self) -> Bool {
  self is :unsorted_history | :not_latest_version | :should_be_draft | :unreleased_revision
    or self is :prerelease_revision | :released_prerelease | :missing_revision | :repeated_revision
    or self is :mixed_versioning | :mixed_versioning_in_disorder
    or self is :prerelease_revision_in_disorder | :released_prerelease_in_disorder
}

pub spec fn Check.is_about_profile(self) -> Bool {
  self is :reserved_category | :wrong_category | :missing_summary_note | :missing_external_reference
    or self is :unwanted_vulnerabilities | :missing_product_tree | :missing_notes
    or self is :missing_product_status | :missing_vex_status | :missing_vulnerability_id
    or self is :missing_justification | :missing_remediation | :missing_vulnerabilities
}

// Whether it's one of the rows of 6.1.27.
pub spec fn Check.is_row(self) -> Bool {
  @is_about_profile() and self is not :reserved_category | :wrong_category
}

pub data Place { position: Position, pointer: Text }

// Where two values disagree, `place` is the one that's blamed and `related` is the other.
pub data Finding { check: Check, place: Place, message: Text, related: Place? = none }

pub fn Finding.new(check: Check, value: Value, message: Str, related: Value? = none) -> Finding {
  Finding { check, place: place_of(value), message, related: related.map(other => place_of(other)) }
}

fn place_of(value: Value) -> Place {
  Place { position: value.position(), pointer: value.pointer() }
}

const max_quoted_bytes = 200

// Quotes a string from the advisory for a message, and shortens it if it's very long.
pub fn quoted(text: Str) -> Text {
  json.quote(text.first_bytes(max_quoted_bytes))
    + if text.size > max_quoted_bytes { "..." } else { "" }
}

expect quoted("a\"\n") == `"a\"\n"`
expect quoted("a".repeat(201)) == "\"" + "a".repeat(200) + "\"..."

pub spec fn reports(found: [Finding], check: Check) -> Bool {
  any finding in found { finding.check == check }
}

pub spec fn reports_history(found: [Finding]) -> Bool {
  any label: Check { label.is_about_history() and reports(found, label) }
}

pub spec fn reports_profile(found: [Finding]) -> Bool {
  any label: Check { label.is_about_profile() and reports(found, label) }
}

pub spec fn reports_row(found: [Finding]) -> Bool {
  any label: Check { label.is_row() and reports(found, label) }
}

pub spec fn has_error(found: [Finding]) -> Bool {
  any finding in found { finding.check.is_error }
}

// Whether --warn leaves an error, even if it names every test.
pub spec fn has_firm_error(found: [Finding], required: Profile?) -> Bool {
  any finding in found {
    finding.check.is_error and not finding.check.may_warn(required)
  }
}

pub proof fn reports_only(found: [Finding], check: Check) {
  require every finding in found { finding.check == check }
  claim every other: Check {
    reports(found, other) == (other == check and not found.is_empty())
  }
}

pub proof fn reports_join(a: [Finding], b: [Finding], check: Check) {
  about reports(a + b, check)
  claim reports(a + b, check) == (reports(a, check) or reports(b, check))
}
