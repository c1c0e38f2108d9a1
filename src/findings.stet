// What a check can say about an advisory.
import json
import ./located { Position, Value }

// A numbered label is a mandatory test in section 6.1 of the standard. Three tests have a second
// case, for a finding that's the only sign of a history's disorder (see history.stet).
pub table Check                   | label: Str | is_error: Bool = true {
  syntax                          | "json"
  structure                       | "schema"
  unknown_member                  | "schema"   | false
  malformed_vector                | "schema"
  undefined_product               | "6.1.1"
  redefined_product               | "6.1.2"
  circular_product                | "6.1.3"
  undefined_group                 | "6.1.4"
  redefined_group                 | "6.1.5"
  contradicting_status            | "6.1.6"
  repeated_score                  | "6.1.7"
  wrong_severity                  | "6.1.9"
  unsorted_history                | "6.1.14"
  missing_source_language         | "6.1.15"
  not_latest_version              | "6.1.16"
  should_be_draft                 | "6.1.17"
  unreleased_revision             | "6.1.18"
  prerelease_revision             | "6.1.19"
  prerelease_revision_in_disorder | "6.1.19"
  released_prerelease             | "6.1.20"
  released_prerelease_in_disorder | "6.1.20"
  missing_revision                | "6.1.21"
  repeated_revision               | "6.1.22"
  repeated_cve                    | "6.1.23"
  repeated_involvement            | "6.1.24"
  repeated_hash_algorithm         | "6.1.25"
  reserved_category               | "6.1.26"
  wrong_category                  | "profile"
  missing_summary_note            | "6.1.27.1"
  missing_external_reference      | "6.1.27.2"
  unwanted_vulnerabilities        | "6.1.27.3"
  missing_product_tree            | "6.1.27.4"
  missing_notes                   | "6.1.27.5"
  missing_product_status          | "6.1.27.6"
  missing_vex_status              | "6.1.27.7"
  missing_vulnerability_id        | "6.1.27.8"
  missing_justification           | "6.1.27.9"
  missing_remediation             | "6.1.27.10"
  missing_vulnerabilities         | "6.1.27.11"
  same_language                   | "6.1.28"
  remediation_without_product     | "6.1.29"
  mixed_versioning                | "6.1.30"
  mixed_versioning_in_disorder    | "6.1.30"
  range_as_version                | "6.1.31"
  flag_without_product            | "6.1.32"
  repeated_flag                   | "6.1.33"
}

pub Check is Shown {
  fn text(self) -> Text { @label }
}

// A command line can name only a numbered test, which is read as its first case.
pub Check is FromText {
  misfit = "must be the whole number of one test as the report prints it, such as 6.1.27.5"

  fn read(text: Str) -> Check? {
    if not text.starts_with("6.") { return none }
    Check.all.first_where(check => check.label == text)
  }
}

pub spec fn Check.is_about_history(self) -> Bool {
  self is :unsorted_history | :not_latest_version | :should_be_draft | :unreleased_revision
    or self is :prerelease_revision | :released_prerelease | :missing_revision | :repeated_revision
    or self is :mixed_versioning | :mixed_versioning_in_disorder
    or self is :prerelease_revision_in_disorder | :released_prerelease_in_disorder
}

pub spec fn Check.is_about_profile(self) -> Bool {
  self is :reserved_category | :wrong_category | :missing_summary_note | :missing_external_reference
    or self is :unwanted_vulnerabilities | :missing_product_tree | :missing_notes
    or self is :missing_product_status | :missing_vex_status | :missing_vulnerability_id
    or self is :missing_justification | :missing_remediation | :missing_vulnerabilities
}

// Whether it's one of the rows of 6.1.27.
pub spec fn Check.is_row(self) -> Bool {
  @is_about_profile() and self is not :reserved_category | :wrong_category
}

pub data Place { position: Position, pointer: Text }

// Where two values disagree, `place` is the one that's blamed and `related` is the other.
pub data Finding { check: Check, place: Place, message: Text, related: Place? = none }

pub fn Finding.new(check: Check, value: Value, message: Str, related: Value? = none) -> Finding {
  Finding { check, place: place_of(value), message, related: related.map(other => place_of(other)) }
}

// Whether --warn can make this a warning. It can't if a file could then pass that breaks one of the
// rules in NOTES.md that must always hold.
pub fn Finding.may_warn(self, is_profile_required: Bool) -> Bool {
  match @check {
    :undefined_group | :redefined_group | :repeated_score | :missing_source_language => true
    :should_be_draft | :unreleased_revision | :repeated_revision | :repeated_cve => true
    :repeated_involvement | :repeated_hash_algorithm | :reserved_category | :same_language => true
    :remediation_without_product | :range_as_version | :flag_without_product => true
    :repeated_flag => true
    :prerelease_revision | :released_prerelease | :mixed_versioning => true
    :missing_summary_note | :missing_external_reference | :unwanted_vulnerabilities
      | :missing_product_tree | :missing_notes | :missing_product_status | :missing_vex_status
      | :missing_vulnerability_id | :missing_vulnerabilities => not is_profile_required
    else => false
  }
}

fn place_of(value: Value) -> Place {
  Place { position: value.position(), pointer: value.pointer() }
}

const max_quoted_bytes = 200

// Quotes a string from the advisory for a message, and shortens it if it's very long.
pub fn quoted(text: Str) -> Text {
  json.quote(text.first_bytes(max_quoted_bytes))
    + if text.size > max_quoted_bytes { "..." } else { "" }
}

expect quoted("a\"\n") == `"a\"\n"`
expect quoted("a".repeat(201)) == "\"" + "a".repeat(200) + "\"..."

pub spec fn reports(found: [Finding], check: Check) -> Bool {
  any finding in found { finding.check == check }
}

pub spec fn reports_history(found: [Finding]) -> Bool {
  any label: Check { label.is_about_history() and reports(found, label) }
}

pub spec fn reports_profile(found: [Finding]) -> Bool {
  any label: Check { label.is_about_profile() and reports(found, label) }
}

pub spec fn reports_row(found: [Finding]) -> Bool {
  any label: Check { label.is_row() and reports(found, label) }
}

pub spec fn has_error(found: [Finding]) -> Bool {
  any finding in found { finding.check.is_error }
}

// Whether --warn leaves an error, even if it names every test.
pub spec fn has_firm_error(found: [Finding], is_profile_required: Bool) -> Bool {
  any finding in found {
    finding.check.is_error and not finding.may_warn(is_profile_required)
  }
}

pub proof fn reports_only(found: [Finding], check: Check) {
  require every finding in found { finding.check == check }
  claim every other: Check {
    reports(found, other) == (other == check and not found.is_empty())
  }
}

pub proof fn reports_join(a: [Finding], b: [Finding], check: Check) {
  about reports(a + b, check)
  claim reports(a + b, check) == (reports(a, check) or reports(b, check))
}
