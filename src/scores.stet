// A score's vector has the form that its version of CVSS gives it, and its severity fits its
// number.
part proofs/scores

import ./cvss { Version }
import ./findings { Finding, quoted, reports }
import ./located { Document, Value }
import ./places
import ./rules
import ./schema { Object, Shape }
import ./structure { Advisory }

// No check of a score is skipped in such a document. Any other has an error in its structure.
pub spec fn are_readable(document: Document) -> Bool {
  structure.is_well_formed(document) and structure.has_expected_values(document)
}

pub fn check(advisory: Advisory) -> List<Finding> {
  claim every finding in result { finding.check is :malformed_vector | :wrong_severity }
  claim if are_readable(advisory.document) {
    reports(result, :malformed_vector) == rules.has_broken_vector(advisory.document)
      and reports(result, :wrong_severity) == rules.has_wrong_severity(advisory.document)
  }

  vectors = check_vectors(advisory, :cvss_v2) + check_vectors(advisory, :cvss_v3)
  severities = check_severities(advisory)
  proof all_are_found(advisory.document)
  proof findings.reports_only(vectors, :malformed_vector)
  proof findings.reports_only(severities, :wrong_severity)
  vectors + severities
}

fn check_vectors(advisory: Advisory, object: Object) -> List<Finding> {
  proved require object is :cvss_v2 | :cvss_v3
  claim every finding in result { finding.check is :malformed_vector }
  claim if are_readable(advisory.document) {
    result.is_empty() == every score: Value {
      if score.document == advisory.document and structure.has_shape(score, :object(object)) {
        rules.has_its_vector(score)
      }
    }
  }

  scores = advisory.all(:object(object))
  var found = List<Finding>()
  for at, score in scores {
    invariant if are_readable(advisory.document) {
      found.is_empty() == every done in 0..at { rules.has_its_vector(scores[done]) }
    }

    if check_vector(advisory, score) is some(finding) { found.push(finding) }
  }

  found
}

fn check_severities(advisory: Advisory) -> List<Finding> {
  claim every finding in result { finding.check is :wrong_severity }
  claim if are_readable(advisory.document) {
    result.is_empty() == every score: Value {
      if score.document == advisory.document and structure.has_shape(score, :object(:cvss_v3)) {
        rules.has_its_severity(score)
      }
    }
  }

  scores = advisory.all(:object(:cvss_v3))
  var found = List<Finding>()
  for at, score in scores {
    invariant if are_readable(advisory.document) {
      found.is_empty() == every done in 0..at { rules.has_its_severity(scores[done]) }
    }

    if check_severity(advisory, score) is some(finding) { found.push(finding) }
  }

  found
}

fn check_vector(advisory: Advisory, score: Value) -> Finding? {
  proved require score.document == advisory.document
  claim if result is some(finding) { finding.check is :malformed_vector }
  claim if are_readable(advisory.document)
      and (structure.has_shape(score, :object(:cvss_v2))
        or structure.has_shape(score, :object(:cvss_v3))) {
    (result is none) == rules.has_its_vector(score)
  }

  proof has_its_members(score)
  version = try Version.parse(try advisory.faultless_member(score, "version")?.text())
  vector = try advisory.faultless_member(score, "vectorString")?.string()
  if cvss.is_vector(vector.text, version) { return none }
  message = "\"vectorString\" must be a CVSS {version.number} vector, not {quoted(vector.text)}"
  Finding(:malformed_vector, vector.value, message)
}

fn check_severity(advisory: Advisory, score: Value) -> Finding? {
  proved require score.document == advisory.document
  claim if result is some(finding) { finding.check is :wrong_severity }
  claim if are_readable(advisory.document) and structure.has_shape(score, :object(:cvss_v3)) {
    (result is none) == rules.has_its_severity(score)
  }

  proof has_its_members(score)
  expected = try cvss.severity_of(try advisory.faultless_member(score, "baseScore")?.as_written())
  severity = try advisory.faultless_member(score, "baseSeverity")?.string()
  if severity.text == expected { return none }
  message =
    "\"baseSeverity\" must be {quoted(expected)} for this score, not {quoted(severity.text)}"
  Finding(:wrong_severity, severity.value, message)
}
