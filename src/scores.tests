import ./samples { faults_in, harmless_cvss, sample }

const scores = "/vulnerabilities/0/scores"

// The findings for a score with this CVSS object, with their pointers starting at that object.
fn faults_of(member: Str, cvss: Str) -> List<Text> {
  advisory = sample([(scores, "[\{\"products\": [\"OS\"], \"{member}\": \"HERE\"}]")])
  faults_in(advisory.replace(`"HERE"`, cvss)).map(fault => fault.replace("{scores}/0/{member}", ""))
}

test "a vector is checked whatever is wrong with the members that it doesn't depend on" {
  cvss = harmless_cvss("3.1").replace("AV:N", "AV:X")
  expect faults_of("cvss_v3", cvss) == ["schema /vectorString"]
  expect faults_of("cvss_v3", cvss.replace(": 0", ": 11").replace("NONE", "none"))
    == ["schema /vectorString", "schema /baseScore", "schema /baseSeverity"]
}

test "a vector isn't checked by a version that's missing or faulty" {
  (version, fault) = each(
    ("", "schema "),
    (`"version": 3.1, `, "schema /version"),
    (`"version": "4.0", `, "schema /version"),
    (`"version": "2.0", `, "schema /version"),
    (`"version": "3.1", "version": "3.1", `, "schema /version"),
  )

  cvss = harmless_cvss("3.1").replace("AV:N", "AV:X").replace(`"version": "3.1", `, version)
  expect faults_of("cvss_v3", cvss) == [fault]
  expect faults_of("cvss_v2", harmless_cvss("3.1").replace("AV:N", "AV:X")) == ["schema /version"]
}

test "a vector that's empty, mistyped or given twice is reported only as that" {
  vector = each(`""`, "7", `["a"]`, `"a", "vectorString": "b"`)
  cvss = "\{\"version\": \"2.0\", \"baseScore\": 0, \"vectorString\": {vector}}"
  expect faults_of("cvss_v2", cvss) == ["schema /vectorString"]
}

test "a severity is checked in both versions of CVSS 3, even beside a broken vector" {
  cvss =
    harmless_cvss(each("3.0", "3.1")).replace("NONE", each("LOW", "MEDIUM", "HIGH", "CRITICAL"))
  expect faults_of("cvss_v3", cvss) == ["6.1.9 /baseSeverity"]
  expect faults_of("cvss_v3", cvss.replace("AV:N", "AV:X"))
    == ["schema /vectorString", "6.1.9 /baseSeverity"]
}

test "CVSS 2.0 has no severity, so one that a publisher adds isn't checked" {
  expect faults_of("cvss_v2", harmless_cvss("2.0").replace("NONE", "HIGH")) == []
}

test "a severity isn't checked if it or its score is missing or faulty" {
  (members, fault) = each(
    (`"baseSeverity": "LOW"`, "schema "),
    (`"baseScore": "9.8", "baseSeverity": "LOW"`, "schema /baseScore"),
    (`"baseScore": 10.1, "baseSeverity": "LOW"`, "schema /baseScore"),
    (`"baseScore": -1, "baseSeverity": "HIGH"`, "schema /baseScore"),
    (`"baseScore": 9.8, "baseScore": 1, "baseSeverity": "LOW"`, "schema /baseScore"),
    (`"baseScore": 9.8`, "schema "),
    (`"baseScore": 9.8, "baseSeverity": 1`, "schema /baseSeverity"),
    (`"baseScore": 9.8, "baseSeverity": "critical"`, "schema /baseSeverity"),
    (`"baseScore": 9.8, "baseSeverity": "LOW", "baseSeverity": "CRITICAL"`, "schema /baseSeverity"),
  )

  cvss = harmless_cvss("3.1").replace(`"baseScore": 0, "baseSeverity": "NONE"`, members)
  expect faults_of("cvss_v3", cvss) == [fault]
}
