import server/scenarios { CommandResult }
import ./advisories {
  advisory, cve, list, note, notes, object, product_status, products, text, vulnerability,
}
import ./cover { sound_vex }
import ./main { run }
import ./samples { declared, faults, valid }

const first = "/vulnerabilities/0"
const reference = `{"summary": "More", "url": "https://example.com"}`
const unremedied = vulnerability([notes(), product_status(`"known_affected": ["GW-1"]`)])

fn reference_of(category: Str) -> Text {
  object([text("category", category), text("summary", "More"), text("url", "https://example.com")])
}

// The findings of the sample, once it has all that an incident response needs and then the changes.
fn incident_faults(changes: [(Text, Text)]) -> List<Text> {
  start: List<(Text, Text)> = [
    declared("csaf_security_incident_response"),
    ("/document/notes", "[{note("summary")}]"),
    ("/document/references", "[{reference}]"),
  ]

  faults(start + changes)
}

// The same for a security advisory or a VEX.
fn faults_as(category: Str, changes: [(Text, Text)]) -> List<Text> {
  start: List<(Text, Text)> = [
    declared(category),
    ("{first}/notes", "[{note("other")}]"),
    ("{first}/product_status", `{"fixed": ["OS"]}`),
  ]

  faults(start + changes)
}

test "each profile has its own rows, which come in order after the other findings at a place" {
  (category, in_document, in_root, in_vulnerability) = each(
    ("csaf_security_incident_response", "1 2", "", ""),
    ("csaf_informational_advisory", "1 2", "", ""),
    ("csaf_security_advisory", "", "4 11", "5 6"),
    ("csaf_vex", "", "4 11", "5 7 8"),
    ("csaf_base", "", "", ""),
    ("Example VEX", "", "", ""),
  )

  expect faults([declared(category), ("/product_tree", ""), ("/vulnerabilities", "")])
    == rows(in_root, "") + rows(in_document, "/document")

  unwanted =
    rows(if category == "csaf_informational_advisory" { "3" } else { "" }, "/vulnerabilities")
  expect faults([declared(category), (first, `{}`)])
    == rows(in_document, "/document")
      + unwanted
      + ["schema {first}"]
      + rows(in_vulnerability, first)
}

fn rows(numbers: Str, pointer: Str) -> List<Text> {
  numbers.words().map(number => "6.1.27.{number} {pointer}")
}

test "four categories of note describe a document" {
  good = note(each("description", "details", "general", "summary"))
  other = note(each("faq", "legal_disclaimer", "other"))
  expect incident_faults([("/document/notes", "[{other}, {good}]")]) == []
  expect incident_faults([("/document/notes", "[{other}]"), ("{first}/notes", "[{good}]")])
    == ["6.1.27.1 /document"]
}

test "a reference is external unless it has another category" {
  expect incident_faults([]) == []
  expect incident_faults([("/document/references/0/category", `"external"`)]) == []
  expect incident_faults([("/document/references/0/category", `"self"`)]) == ["6.1.27.2 /document"]
  expect incident_faults([("/document/references", ""), ("{first}/references", "[{reference}]")])
    == ["6.1.27.2 /document"]
}

test "a malformed note or reference is passed over" {
  (list, row) = each(("/document/notes", 1), ("/document/references", 2))
  pointer = list + each("", "/0", "/0/category")
  expect incident_faults([(pointer, each("null", "[]", `"External"`))])
    == ["6.1.27.{row} /document", "schema {pointer}"]
}

test "four statuses will do for a VEX, and any for a security advisory" {
  (status, will_do) = each(
    ("fixed", true),
    ("known_affected", true),
    ("known_not_affected", true),
    ("under_investigation", true),
    ("first_affected", false),
    ("last_affected", false),
    ("first_fixed", false),
    ("recommended", false),
  )

  changes: List<(Text, Text)> = [
    ("{first}/product_status", "\{\"{status}\": [\"GW-1.0\"]}"),
    ("{first}/flags", `[{"label": "component_not_present", "group_ids": ["OLD"]}]`),
  ]

  expect faults_as("csaf_security_advisory", changes) == []
  expect faults_as("csaf_vex", changes) == rows(if will_do { "" } else { "7" }, first)
}

test "a malformed member counts as present" {
  (category, pointer) = each(
    ("csaf_vex", "/vulnerabilities"),
    ("csaf_vex", "{first}/notes"),
    ("csaf_vex", "{first}/cve"),
    ("csaf_vex", "{first}/product_status/fixed"),
    ("csaf_security_advisory", "{first}/product_status"),
  )

  malformed = each("null", "[]", "7")
  expect faults_as(category, [(pointer, malformed)]) == ["schema {pointer}"]
  expect faults_as("csaf_vex", [("{first}/cve", ""), ("{first}/ids", malformed)])
    == ["schema {first}/ids"]
  expect faults_as(category, [("/product_tree", malformed), ("/vulnerabilities", malformed)])
    == ["schema /product_tree", "schema /vulnerabilities"]
  expect incident_faults([declared("csaf_informational_advisory"), ("/vulnerabilities", malformed)])
    == ["schema /vulnerabilities", "6.1.27.3 /vulnerabilities"]
}

test "a mistyped vulnerability is passed over, and a mistyped product_status has no status" {
  expect faults_as("csaf_vex", [(first, "7")]) == ["schema {first}"]
  expect faults_as("csaf_vex", [("{first}/product_status", `["fixed"]`)])
    == ["6.1.27.7 {first}", "schema {first}/product_status"]
}

test "a VEX or a security advisory is told what it lacks" with scenarios {
  bare = `{"title": "Path traversal"}`
  vague = vulnerability([
    cve(10001),
    notes(),
    product_status(`"first_fixed": ["GW-1"], "recommended": ["GW-1"]`),
  ])

  files: List<(Text, Text)> = [
    ("empty.json", advisory("csaf_vex")),
    ("vex.json", advisory("csaf_vex", tree: [products(["GW-1"])], vulnerabilities: [bare, vague])),
    ("security.json", advisory("csaf_security_advisory", vulnerabilities: [bare])),
  ]

  report = """
    empty.json:1:1: error: csaf_vex needs "product_tree" [6.1.27.4]
    empty.json:1:1: error: csaf_vex needs "vulnerabilities" [6.1.27.11]
    empty.json: invalid, 2 errors
    vex.json:4:1: error: csaf_vex needs "notes" [6.1.27.5]
      at /vulnerabilities/0
    vex.json:4:1: error: csaf_vex needs a fixed, known_affected, known_not_affected or under_investigation status [6.1.27.7]
      at /vulnerabilities/0
    vex.json:4:1: error: csaf_vex needs "cve" or "ids" [6.1.27.8]
      at /vulnerabilities/0
    vex.json:5:1: error: csaf_vex needs a fixed, known_affected, known_not_affected or under_investigation status [6.1.27.7]
      at /vulnerabilities/1
    vex.json: invalid, 4 errors
    security.json:1:1: error: csaf_security_advisory needs "product_tree" [6.1.27.4]
    security.json:3:1: error: csaf_security_advisory needs "notes" [6.1.27.5]
      at /vulnerabilities/0
    security.json:3:1: error: csaf_security_advisory needs "product_status" [6.1.27.6]
      at /vulnerabilities/0
    security.json: invalid, 3 errors

    """

  expect run("empty.json vex.json security.json", files)
    == CommandResult { exit_code: 1, stdout: report }
}

test "so is an informational advisory or an incident response" with scenarios {
  info = advisory("csaf_informational_advisory", vulnerabilities: [
    vulnerability([notes(), list("references", [reference])]),
  ])

  incident = advisory("csaf_security_incident_response", document: [
    notes(["legal_disclaimer"]),
    list("references", [reference_of("self")]),
  ])

  report = """
    info.json:1:14: error: csaf_informational_advisory needs a description, details, general or summary note [6.1.27.1]
      at /document
    info.json:1:14: error: csaf_informational_advisory needs an external reference [6.1.27.2]
      at /document
    info.json:2:20: error: csaf_informational_advisory can't have "vulnerabilities" [6.1.27.3]
      at /vulnerabilities
    info.json: invalid, 3 errors
    incident.json:1:14: error: csaf_security_incident_response needs a description, details, general or summary note [6.1.27.1]
      at /document
    incident.json:1:14: error: csaf_security_incident_response needs an external reference [6.1.27.2]
      at /document
    incident.json: invalid, 2 errors

    """

  expect run("info.json incident.json", [("info.json", info), ("incident.json", incident)])
    == CommandResult { exit_code: 1, stdout: report }
}

test "an advisory that keeps its profile passes" with scenarios {
  info = advisory("csaf_informational_advisory", document: [
    notes(["faq", "summary"]),
    list("references", [reference_of("self"), reference]),
  ])

  incident = advisory(
    "csaf_security_incident_response",
    document: [notes(["general"]), list("references", [reference_of("external")])],
    vulnerabilities: [`{"title": "Breach"}`],
  )

  security =
    advisory("csaf_security_advisory", tree: [products(["GW-1"])], vulnerabilities: [unremedied])
  files: List<(Text, Text)> = [
    ("vex.json", sound_vex),
    ("security.json", security),
    ("info.json", info),
    ("incident.json", incident),
  ]

  expect run("vex.json security.json info.json incident.json", files) == CommandResult {
    stdout: "vex.json: valid\nsecurity.json: valid\ninfo.json: valid\nincident.json: valid\n",
  }
}

test "--profile checks every file against that profile instead of its own" with scenarios {
  misspelled = vulnerability([
    cve(10001),
    notes(),
    product_status(`"fixed": ["GW-1"]`),
    `"titel": "Path traversal"`,
  ])

  files: List<(Text, Text)> = [
    ("vex.json", sound_vex),
    ("base.json", advisory(tree: [products(["GW-1"])], vulnerabilities: [unremedied])),
    ("info.json", advisory("csaf_informational_advisory")),
    ("alike.json", advisory("VEX", tree: [products(["GW-1"])], vulnerabilities: [misspelled])),
  ]

  report = """
    vex.json: valid
    base.json:1:27: error: category must be "csaf_vex", not "csaf_base" [profile]
      at /document/category
    base.json:4:1: error: csaf_vex needs "cve" or "ids" [6.1.27.8]
      at /vulnerabilities/0
    base.json:5:39: error: product "GW-1" needs a remediation [6.1.27.10]
      at /vulnerabilities/0/product_status/known_affected/0
    base.json: invalid, 3 errors
    info.json:1:1: error: csaf_vex needs "product_tree" [6.1.27.4]
    info.json:1:1: error: csaf_vex needs "vulnerabilities" [6.1.27.11]
    info.json:1:27: error: category must be "csaf_vex", not "csaf_informational_advisory" [profile]
      at /document/category
    info.json: invalid, 3 errors
    alike.json:1:27: error: category "VEX" is reserved, but isn't a profile's exact name [6.1.26]
      at /document/category
    alike.json:1:27: error: category must be "csaf_vex", not "VEX" [profile]
      at /document/category
    alike.json:7:10: error: CSAF 2.0 has no "titel" here, so its contents aren't checked [schema]
      at /vulnerabilities/0/titel
    alike.json: invalid, 3 errors

    """

  expect run("--strict --profile csaf_vex vex.json base.json info.json alike.json", files)
    == CommandResult { exit_code: 1, stdout: report }
}

test "--profile takes each of the four categories, which --help lists" with scenarios {
  name = each(Profile.all).name
  outcome = run("- --profile {name}", input: valid)
  expect outcome.exit_code == 1 and outcome.stdout.contains("must be \"{name}\", not \"csaf_base\"")
  help = run("--help").stdout
  expect help.contains("--profile NAME") and help.contains(name)
}

test "anything else after --profile is a wrong command line" with scenarios {
  rest = each(" vex", " csaf_base", " CSAF_VEX", " csaf-vex", "=", "", " csaf_vex --profile vex")
  outcome = run("vex.json --profile{rest}", [("vex.json", sound_vex)])
  expect outcome.exit_code == 2 and outcome.stdout.is_empty()
  expect outcome.stderr.contains("--profile")
}
