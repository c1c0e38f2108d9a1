import ./samples { declared, faults, note }

const first = "/vulnerabilities/0"
const reference = `{"summary": "More", "url": "https://example.com"}`

// The findings of the sample, once it has all that an incident response needs and then the changes.
fn incident_faults(changes: [(Text, Text)]) -> List<Text> {
  start: List<(Text, Text)> = [
    declared("csaf_security_incident_response"),
    ("/document/notes", "[{note("summary")}]"),
    ("/document/references", "[{reference}]"),
  ]

  faults(start + changes)
}

// The same for a security advisory or a VEX.
fn faults_as(category: Str, changes: [(Text, Text)]) -> List<Text> {
  start: List<(Text, Text)> = [
    declared(category),
    ("{first}/notes", "[{note("other")}]"),
    ("{first}/product_status", `{"fixed": ["OS"]}`),
  ]

  faults(start + changes)
}

test "each profile has its own rows, which come in order after the other findings at a place" {
  (category, in_document, in_root, in_vulnerability) = each(
    ("csaf_security_incident_response", "1 2", "", ""),
    ("csaf_informational_advisory", "1 2", "", ""),
    ("csaf_security_advisory", "", "4 11", "5 6"),
    ("csaf_vex", "", "4 11", "5 7 8"),
    ("csaf_base", "", "", ""),
    ("Example VEX", "", "", ""),
  )

  expect faults([declared(category), ("/product_tree", ""), ("/vulnerabilities", "")])
    == rows(in_root, "") + rows(in_document, "/document")

  unwanted =
    rows(if category == "csaf_informational_advisory" { "3" } else { "" }, "/vulnerabilities")
  expect faults([declared(category), (first, `{}`)])
    == rows(in_document, "/document")
      + unwanted
      + ["schema {first}"]
      + rows(in_vulnerability, first)
}

fn rows(numbers: Str, pointer: Str) -> List<Text> {
  numbers.words().map(number => "6.1.27.{number} {pointer}")
}

test "four categories of note describe a document" {
  good = note(each("description", "details", "general", "summary"))
  other = note(each("faq", "legal_disclaimer", "other"))
  expect incident_faults([("/document/notes", "[{other}, {good}]")]) == []
  expect incident_faults([("/document/notes", "[{other}]"), ("{first}/notes", "[{good}]")])
    == ["6.1.27.1 /document"]
}

test "a reference is external unless it has another category" {
  expect incident_faults([]) == []
  expect incident_faults([("/document/references/0/category", `"external"`)]) == []
  expect incident_faults([("/document/references/0/category", `"self"`)]) == ["6.1.27.2 /document"]
  expect incident_faults([("/document/references", ""), ("{first}/references", "[{reference}]")])
    == ["6.1.27.2 /document"]
}

test "a malformed note or reference is passed over" {
  (list, row) = each(("/document/notes", 1), ("/document/references", 2))
  pointer = list + each("", "/0", "/0/category")
  expect incident_faults([(pointer, each("null", "[]", `"External"`))])
    == ["6.1.27.{row} /document", "schema {pointer}"]
}

test "four statuses will do for a VEX, and any for a security advisory" {
  (status, will_do) = each(
    ("fixed", true),
    ("known_affected", true),
    ("known_not_affected", true),
    ("under_investigation", true),
    ("first_affected", false),
    ("last_affected", false),
    ("first_fixed", false),
    ("recommended", false),
  )

  changes: List<(Text, Text)> = [
    ("{first}/product_status", "\{\"{status}\": [\"GW-1.0\"]}"),
    ("{first}/flags", `[{"label": "component_not_present", "group_ids": ["OLD"]}]`),
  ]

  expect faults_as("csaf_security_advisory", changes) == []
  expect faults_as("csaf_vex", changes) == rows(if will_do { "" } else { "7" }, first)
}

test "a malformed member counts as present" {
  (category, pointer) = each(
    ("csaf_vex", "/vulnerabilities"),
    ("csaf_vex", "{first}/notes"),
    ("csaf_vex", "{first}/cve"),
    ("csaf_vex", "{first}/product_status/fixed"),
    ("csaf_security_advisory", "{first}/product_status"),
  )

  malformed = each("null", "[]", "7")
  expect faults_as(category, [(pointer, malformed)]) == ["schema {pointer}"]
  expect faults_as("csaf_vex", [("{first}/cve", ""), ("{first}/ids", malformed)])
    == ["schema {first}/ids"]
  expect faults_as(category, [("/product_tree", malformed), ("/vulnerabilities", malformed)])
    == ["schema /product_tree", "schema /vulnerabilities"]
  expect incident_faults([declared("csaf_informational_advisory"), ("/vulnerabilities", malformed)])
    == ["schema /vulnerabilities", "6.1.27.3 /vulnerabilities"]
}

test "a mistyped vulnerability is passed over, and a mistyped product_status has no status" {
  expect faults_as("csaf_vex", [(first, "7")]) == ["schema {first}"]
  expect faults_as("csaf_vex", [("{first}/product_status", `["fixed"]`)])
    == ["6.1.27.7 {first}", "schema {first}/product_status"]
}
