// A score's vector has the form that its version of CVSS gives it, and its severity fits its
// number.
import ./cvss { Version }
import ./findings { Finding, quoted }
import ./located { Value }
import ./structure { Advisory }

pub fn check(advisory: Advisory) -> List<Finding> {
  claim every finding in result { finding.check is :malformed_vector | :wrong_severity }

  version_2 = advisory.all(:object(:cvss_v2))
  version_3 = advisory.all(:object(:cvss_v3))
  version_2.filter_map(score => check_vector(advisory, score))
    + version_3.filter_map(score => check_vector(advisory, score))
    + version_3.filter_map(score => check_severity(advisory, score))
}

fn check_vector(advisory: Advisory, score: Value) -> Finding? {
  proved require score.document == advisory.document

  version = try Version.parse(try advisory.faultless_member(score, "version")?.text())
  vector = try advisory.faultless_member(score, "vectorString")?.string()
  if cvss.is_vector(vector.text, version) { return none }
  message = "\"vectorString\" must be a CVSS {version.number} vector, not {quoted(vector.text)}"
  Finding(:malformed_vector, vector.value, message)
}

fn check_severity(advisory: Advisory, score: Value) -> Finding? {
  proved require score.document == advisory.document

  expected = try cvss.severity_of(try advisory.faultless_member(score, "baseScore")?.as_written())
  severity = try advisory.faultless_member(score, "baseSeverity")?.string()
  if severity.text == expected { return none }
  message =
    "\"baseSeverity\" must be {quoted(expected)} for this score, not {quoted(severity.text)}"
  Finding(:wrong_severity, severity.value, message)
}
