// A score's vector has the form that its version of CVSS gives it.
import ./cvss { Version }
import ./findings { Finding, quoted }
import ./located { Value }
import ./structure { Advisory }

pub fn check(advisory: Advisory) -> List<Finding> {
  claim every finding in result { finding.check is :malformed_vector }

  scores = advisory.all(:object(:cvss_v2)) + advisory.all(:object(:cvss_v3))
  scores.filter_map(score => check_vector(advisory, score))
}

fn check_vector(advisory: Advisory, score: Value) -> Finding? {
  version = try Version.parse(try advisory.faultless_member(score, "version")?.text())
  vector = try advisory.faultless_member(score, "vectorString")?.string()
  if cvss.is_vector(vector.text, version) { return none }
  message = "\"vectorString\" must be a CVSS {version.number} vector, not {quoted(vector.text)}"
  Finding(:malformed_vector, vector.value, message)
}
