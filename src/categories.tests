import server/scenarios { CommandResult }
import ./advisories {
  advisory, cve, list, notes, product_status, products, remediation, vulnerability,
}
import ./main { run }
import ./model { Plan }
import ./samples { declared, faults, faults_in, sample }
import ./validate { validate }

test "a category that's missing or faulty selects no profile, and isn't reserved" {
  expect faults([("/document/category", "")]) == ["schema /document"]
  category = each(
    `"csaf_vex "`,
    `["csaf_vex"]`,
    `"csaf_vex", "category": "csaf_vex"`,
    `"VEX", "category": "VEX"`,
  )
  expect faults_in(sample([declared("HERE")]).replace(`"HERE"`, category))
    == ["schema /document/category"]
}

const reserved: List<Text> = ["6.1.26 /document/category"]

test "a profile's name is reserved however it's set out, and still selects that profile" {
  (exact, words) = each(
    ("csaf_security_incident_response", "security incident response"),
    ("csaf_informational_advisory", "informational advisory"),
    ("csaf_security_advisory", "security advisory"),
    ("csaf_vex", "v ex"),
  )

  separator = each("", " ", "-", "_", "\t", " -_", "\u{A0}", "\u{3000}")
  name = (each("", "csaf ", "cs af") + words).replace(" ", separator)
  expected = (faults([declared(exact)]) + reserved).sorted()
  expect expected != reserved  // The sample keeps none of the profiles.
  expect faults([declared(name.upper_ascii())]).sorted() == expected
  if name != exact { expect faults([declared(name)]).sorted() == expected }
}

test "whatever else begins with csaf_ is reserved and selects no profile, apart from csaf_base" {
  category = each("csaf_x", "cSaF_notice", "CSAF_BASE", "csaf_Base", "csaf__base", "csaf_vex2")
  expect faults([declared(category)]) == reserved
}

test "a category that's only close to those is free" {
  category = each(
    "csaf_base",
    "csaf",
    "base",
    "CSAF Base",
    "csaf-notice",
    "my csaf_vex",
    "csaf csaf vex",
    "vex csaf",
    "v.ex",
    "vexing",
    "advisory",
    "\u{17F}ecurity advisory",
    "security\u{2011}advisory",
  )

  expect faults([declared(category)]) == []
}

test "a required profile applies whatever is wrong with the category" {
  (change, fault) = each(
    (("/document/category", ""), "schema /document"),
    (("/document/category", "7"), "schema /document/category"),
    (("/document/category", `"VEX."`), "schema /document/category"),
    (("/document", "7"), "schema /document"),
  )

  expect faults_in(sample([change]), :csaf_security_advisory)
    == [fault, "6.1.27.5 /vulnerabilities/0"]
}

test "a required profile asks nothing of an object that isn't there" {
  expect faults_in("[]", each(Profile.all)) == ["schema "]
  expect faults_in(`{}`, :csaf_informational_advisory) == ["schema "]
  expect faults_in(`{}`, :csaf_vex) == ["schema ", "6.1.27.4 ", "6.1.27.11 "]
}

// What may follow a letter of a misspelled name.
table Gap   | text: Str {
  nothing   | ""
  hyphen    | "-"
  underline | "_"
  space     | " "
  no_break  | "\u{A0}"
}

// Each finding, without its position, which moves with the length of the category.
fn said_of(plan: Plan, category: Str, required: Profile?) -> List<Text> {
  advisory = plan.written().replace("csaf_vex", category).replace("csaf_base", category)
  validate(advisory, required)
    .filter(finding => finding.place.pointer != "/document/category")
    .map(finding => "{finding.check.label} {finding.place.pointer} {finding.message}")
}

test "apart from its category, an advisory gets the same findings however that's spelled" (
  plan: Plan,
  profile: Profile,
  required: Profile?,
  has_prefix: Bool,
  slips: List<(Bool, Gap)>,
) {
  letters = profile.name.trim_prefix(if has_prefix { "" } else { "csaf" }).replace("_", "")
  var spelled = ""
  for at, letter in letters.char_list() {
    (is_upper, gap) = slips.get(at) else (false, Gap.nothing)
    spelled += if is_upper { "{letter}".upper_ascii() } else { "{letter}" }
    if at < letters.size - 1 { spelled += gap.text }
  }

  expect said_of(plan, spelled, required) == said_of(plan, profile.name, required)
}

test "a look-alike of a profile's name is reported at the category" with scenarios {
  matching = [
    ("a", "Security Advisory", "csaf_security_advisory"),
    ("b", "CSAF-VEX", "csaf_vex"),
    ("c", "V_eX", "csaf_vex"),
  ]

  others = [
    ("d", "Csaf_notice"),
    ("e", "CSAF Base"),
    ("f", "Example Security Advisory"),
    ("g", "csaf_vex "),
  ]

  var report = ""
  for (name, category, profile) in matching {
    report += """
      {name}.json:1:1: error: {profile} needs "product_tree" [6.1.27.4]
      {name}.json:1:1: error: {profile} needs "vulnerabilities" [6.1.27.11]
      {name}.json:1:27: error: category "{category}" is reserved, but isn't a profile's exact name [6.1.26]
        at /document/category
      {name}.json: invalid, 3 errors

      """
  }

  report += """
    d.json:1:27: error: category "Csaf_notice" is reserved, but isn't a profile's exact name [6.1.26]
      at /document/category
    d.json: invalid, 1 error
    e.json: valid
    f.json: valid
    g.json:1:27: error: "category" must be one line with no whitespace, hyphen, underscore or dot at either end, not "csaf_vex " [schema]
      at /document/category
    g.json: invalid, 1 error

    """

  names = matching.map(((name, category, _)) => (name, category))[..] + others
  files: List<(Text, Text)> = names.map(((name, category)) => ("{name}.json", advisory(category)))
  expect run("a.json b.json c.json d.json e.json f.json g.json", files)
    == CommandResult { exit_code: 1, stdout: report }
}

test "a misspelled category is checked against the profile that it matches" with scenarios {
  bare: List<Text> = [cve(1000), product_status(`"known_affected": ["P1"]`)]
  remedied = list("remediations", [remediation(`"product_ids": ["P1"]`)])
  cases: List<(Text, Text, List<Text>)> = [
    ("vex.json", "CSAF-VEX", bare + [notes()]),
    ("kept.json", "CSAF_VEX", bare + [notes(), remedied]),
    ("security.json", "Security Advisory", bare),
    ("notice.json", "Csaf_notice", bare),
  ]

  files: List<(Text, Text)> = cases.map(((name, category, members)) => {
    (
      name,
      advisory(category, tree: [products(["P1", "P2"])], vulnerabilities: [vulnerability(members)]),
    )
  })

  report = """
    vex.json:1:27: warning: category "CSAF-VEX" is reserved, but isn't a profile's exact name [6.1.26]
      at /document/category
    vex.json:5:39: error: product "P1" needs a remediation [6.1.27.10]
      at /vulnerabilities/0/product_status/known_affected/0
    vex.json: invalid, 1 error, 1 warning
    kept.json:1:27: warning: category "CSAF_VEX" is reserved, but isn't a profile's exact name [6.1.26]
      at /document/category
    kept.json: valid, 1 warning
    security.json:1:27: warning: category "Security Advisory" is reserved, but isn't a profile's exact name [6.1.26]
      at /document/category
    security.json:4:1: warning: csaf_security_advisory needs "notes" [6.1.27.5]
      at /vulnerabilities/0
    security.json: valid, 2 warnings
    notice.json:1:27: warning: category "Csaf_notice" is reserved, but isn't a profile's exact name [6.1.26]
      at /document/category
    notice.json: valid, 1 warning

    """

  expect run("--warn 6.1.26 --warn 6.1.27.5 vex.json kept.json security.json notice.json", files)
    == CommandResult { exit_code: 1, stdout: report }
}
