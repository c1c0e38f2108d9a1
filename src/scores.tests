import server/scenarios { CommandResult }
import ./advisories { advisory, list, products, score, vulnerability, worst_vector }
import ./main { run }
import ./samples { faults_in, harmless_cvss, sample }

const scores = "/vulnerabilities/0/scores"

// The findings for a score with this CVSS object, with their pointers starting at that object.
fn faults_of(member: Str, cvss: Str) -> List<Text> {
  advisory = sample([(scores, "[\{\"products\": [\"OS\"], \"{member}\": \"HERE\"}]")])
  faults_in(advisory.replace(`"HERE"`, cvss)).map(fault => fault.replace("{scores}/0/{member}", ""))
}

test "a vector is checked whatever is wrong with the members that it doesn't depend on" {
  cvss = harmless_cvss("3.1").replace("AV:N", "AV:X")
  expect faults_of("cvss_v3", cvss) == ["schema /vectorString"]
  expect faults_of("cvss_v3", cvss.replace(": 0", ": 11").replace("NONE", "none"))
    == ["schema /vectorString", "schema /baseScore", "schema /baseSeverity"]
}

test "a vector isn't checked by a version that's missing or faulty" {
  (version, fault) = each(
    ("", "schema "),
    (`"version": 3.1, `, "schema /version"),
    (`"version": "4.0", `, "schema /version"),
    (`"version": "2.0", `, "schema /version"),
    (`"version": "3.1", "version": "3.1", `, "schema /version"),
  )

  cvss = harmless_cvss("3.1").replace("AV:N", "AV:X").replace(`"version": "3.1", `, version)
  expect faults_of("cvss_v3", cvss) == [fault]
  expect faults_of("cvss_v2", harmless_cvss("3.1").replace("AV:N", "AV:X")) == ["schema /version"]
}

test "a vector that's empty, mistyped or given twice is reported only as that" {
  vector = each(`""`, "7", `["a"]`, `"a", "vectorString": "b"`)
  cvss = "\{\"version\": \"2.0\", \"baseScore\": 0, \"vectorString\": {vector}}"
  expect faults_of("cvss_v2", cvss) == ["schema /vectorString"]
}

test "a severity is checked in both versions of CVSS 3, even beside a broken vector" {
  cvss =
    harmless_cvss(each("3.0", "3.1")).replace("NONE", each("LOW", "MEDIUM", "HIGH", "CRITICAL"))
  expect faults_of("cvss_v3", cvss) == ["6.1.9 /baseSeverity"]
  expect faults_of("cvss_v3", cvss.replace("AV:N", "AV:X"))
    == ["schema /vectorString", "6.1.9 /baseSeverity"]
}

test "CVSS 2.0 has no severity, so one that a publisher adds isn't checked" {
  expect faults_of("cvss_v2", harmless_cvss("2.0").replace("NONE", "HIGH")) == []
}

test "a severity isn't checked if it or its score is missing or faulty" {
  (members, fault) = each(
    (`"baseSeverity": "LOW"`, "schema "),
    (`"baseScore": "9.8", "baseSeverity": "LOW"`, "schema /baseScore"),
    (`"baseScore": 10.1, "baseSeverity": "LOW"`, "schema /baseScore"),
    (`"baseScore": -1, "baseSeverity": "HIGH"`, "schema /baseScore"),
    (`"baseScore": 9.8, "baseScore": 1, "baseSeverity": "LOW"`, "schema /baseScore"),
    (`"baseScore": 9.8`, "schema "),
    (`"baseScore": 9.8, "baseSeverity": 1`, "schema /baseSeverity"),
    (`"baseScore": 9.8, "baseSeverity": "critical"`, "schema /baseSeverity"),
    (`"baseScore": 9.8, "baseSeverity": "LOW", "baseSeverity": "CRITICAL"`, "schema /baseSeverity"),
  )

  cvss = harmless_cvss("3.1").replace(`"baseScore": 0, "baseSeverity": "NONE"`, members)
  expect faults_of("cvss_v3", cvss) == [fault]
}

// An advisory with a vulnerability for each of these scores. They start on line 4, a line for each.
fn scored(written: [Text]) -> Text {
  advisory(tree: [products(["GW"])], vulnerabilities: written.map(one => vulnerability([
    list("scores", [one]),
  ])))
}

test "a broken vector is reported at its string, with its version" with scenarios {
  vectors = [
    ("3.1", "hello"),
    ("3.1", "AV:N/AC:L/PR:N/UI:N/S:U/C:H/I:H/A:H"),
    ("3.0", worst_vector),
    ("3.1", "CVSS:3.1/AV:N/AC:L/PR:N/UI:N/S:U/C:H/I:H"),
    ("3.1", "CVSS:3.1/AV:N/AC:L/PR:N/UI:N/S:U/C:H/I:H/A:H/AV:N"),
    ("3.1", "CVSS:3.1/AV:N/AC:L/PR:N/UI:N/S:U/C:H/I:H/A:H/"),
    ("3.1", "CVSS:3.1/AV:X/AC:L/PR:N/UI:N/S:U/C:H/I:H/A:H"),
    ("2.0", "(AV:N/AC:L/Au:N/C:C/I:C/A:C)"),
    ("2.0", "AV:N/AC:L/AU:N/C:C/I:C/A:C"),
    ("2.0", "AV:N/AC:L/Au:N/C:C/I:C/A:C/E:X"),
  ]

  var report = ""
  for at, (version, vector) in vectors {
    report += "<stdin>:{at + 4}:80: error: \"vectorString\" must be a CVSS {version} vector, "
    report += "not \"{vector}\" [schema]\n"
    report += "  at /vulnerabilities/{at}/scores/0/cvss_v{version[..1]}/vectorString\n"
  }

  input = scored(vectors.map(((version, vector)) => score(["GW"], version, vector)))
  expect run("-", input: input)
    == CommandResult { exit_code: 1, stdout: report + "<stdin>: invalid, 10 errors\n" }
}

test "well-formed scores have no findings" with scenarios {
  input = scored([
    score(["GW"], "3.0", "CVSS:3.0/A:H/I:H/C:H/S:U/UI:N/PR:N/AC:L/AV:N", "9.8"),
    score(["GW"], "3.1", "{worst_vector}/E:P/RL:O/RC:C/CR:X/MAV:P/MS:X/MA:N", "9.8"),
    score(["GW"], "2.0", "AV:N/AC:L/Au:N/C:C/I:C/A:C/E:POC/RL:OF/RC:ND/CDP:LM/TD:H/AR:ND", "10"),
    score(["GW"], "3.1", "CVSS:3.1/AV:N/AC:L/PR:N/UI:N/S:U/C:N/I:N/A:N", "0.0", "NONE"),
    score(["GW"], "3.1", "CVSS:3.1/AV:N/AC:H/PR:H/UI:R/S:U/C:L/I:L/A:L", "3.9", "LOW"),
    score(["GW"], "3.1", "CVSS:3.1/AV:N/AC:H/PR:N/UI:N/S:C/C:L/I:N/A:N", "4.0", "MEDIUM"),
    score(["GW"], "3.1", "CVSS:3.1/AV:N/AC:L/PR:H/UI:R/S:C/C:H/I:L/A:N", "6.9", "MEDIUM"),
    score(["GW"], "3.1", "CVSS:3.1/AV:N/AC:H/PR:N/UI:N/S:U/C:H/I:L/A:L", "7", "HIGH"),
    score(["GW"], "3.1", "CVSS:3.1/AV:N/AC:L/PR:L/UI:R/S:C/C:H/I:H/A:L", "8.9", "HIGH"),
    score(["GW"], "3.1", "CVSS:3.1/AV:N/AC:L/PR:L/UI:R/S:C/C:H/I:H/A:H", "9.0"),
    score(["GW"], "3.1", "CVSS:3.1/AV:N/AC:L/PR:N/UI:N/S:C/C:H/I:H/A:H", "10"),
  ])

  expect run("-", input: input) == CommandResult { stdout: "<stdin>: valid\n" }
}

test "a wrong severity is reported at its string, with the right one" with scenarios {
  cases = [
    (worst_vector, "9.8", "LOW", "CRITICAL"),
    ("CVSS:3.1/AV:N/AC:L/PR:N/UI:N/S:U/C:N/I:N/A:N", "0.0", "LOW", "NONE"),
    ("CVSS:3.1/AV:N/AC:H/PR:N/UI:N/S:C/C:L/I:N/A:N", "4.0", "LOW", "MEDIUM"),
    ("CVSS:3.1/AV:N/AC:L/PR:L/UI:R/S:C/C:H/I:H/A:L", "8.9", "CRITICAL", "HIGH"),
  ]

  var report = "", written = List<Text>()
  for at, (vector, number, given, right) in cases {
    written.push(score(["GW"], "3.1", vector, number, given))
    report += "<stdin>:{at + 4}:162: error: \"baseSeverity\" must be \"{right}\" for this score, "
    report += "not \"{given}\" [6.1.9]\n  at /vulnerabilities/{at}/scores/0/cvss_v3/baseSeverity\n"
  }

  expect run("-", input: scored(written))
    == CommandResult { exit_code: 1, stdout: report + "<stdin>: invalid, 4 errors\n" }
}

test "a check of a score is skipped only if a member that it reads is at fault" with scenarios {
  input = scored([
    score(["GW"], "3.1", "", "19.8", "LOW"),
    score(["GW"], "3.1", "hello", "9.8", "HIGH").replace(`"version": "3.1", `, ""),
  ])

  report = """
    <stdin>:4:80: error: "vectorString" must be a string that isn't empty, not "" [schema]
      at /vulnerabilities/0/scores/0/cvss_v3/vectorString
    <stdin>:4:97: error: "baseScore" must be a score from 0 to 10, not 19.8 [schema]
      at /vulnerabilities/0/scores/0/cvss_v3/baseScore
    <stdin>:5:45: error: "cvss_v3" must have "version" [schema]
      at /vulnerabilities/1/scores/0/cvss_v3
    <stdin>:5:105: error: "baseSeverity" must be "CRITICAL" for this score, not "HIGH" [6.1.9]
      at /vulnerabilities/1/scores/0/cvss_v3/baseSeverity
    <stdin>: invalid, 4 errors

    """

  expect run("-", input: input) == CommandResult { exit_code: 1, stdout: report }
}
