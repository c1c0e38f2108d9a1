import ./model { Plan }
import ./samples { declared, faults, faults_in, sample }
import ./validate { validate }

test "a category that's missing or faulty selects no profile, and isn't reserved" {
  expect faults([("/document/category", "")]) == ["schema /document"]
  category = each(
    `"csaf_vex "`,
    `["csaf_vex"]`,
    `"csaf_vex", "category": "csaf_vex"`,
    `"VEX", "category": "VEX"`,
  )
  expect faults_in(sample([declared("HERE")]).replace(`"HERE"`, category))
    == ["schema /document/category"]
}

const reserved: List<Text> = ["6.1.26 /document/category"]

test "a profile's name is reserved however it's set out, and still selects that profile" {
  (exact, words) = each(
    ("csaf_security_incident_response", "security incident response"),
    ("csaf_informational_advisory", "informational advisory"),
    ("csaf_security_advisory", "security advisory"),
    ("csaf_vex", "v ex"),
  )

  separator = each("", " ", "-", "_", "\t", " -_", "\u{A0}", "\u{3000}")
  name = (each("", "csaf ", "cs af") + words).replace(" ", separator)
  expected = (faults([declared(exact)]) + reserved).sorted()
  expect expected != reserved  // The sample keeps none of the profiles.
  expect faults([declared(name.upper_ascii())]).sorted() == expected
  if name != exact { expect faults([declared(name)]).sorted() == expected }
}

test "whatever else begins with csaf_ is reserved and selects no profile, apart from csaf_base" {
  category = each("csaf_x", "cSaF_notice", "CSAF_BASE", "csaf_Base", "csaf__base", "csaf_vex2")
  expect faults([declared(category)]) == reserved
}

test "a category that's only close to those is free" {
  category = each(
    "csaf_base",
    "csaf",
    "base",
    "CSAF Base",
    "csaf-notice",
    "my csaf_vex",
    "csaf csaf vex",
    "vex csaf",
    "v.ex",
    "vexing",
    "advisory",
    "\u{17F}ecurity advisory",
    "security\u{2011}advisory",
  )

  expect faults([declared(category)]) == []
}

test "a required profile applies whatever is wrong with the category" {
  (change, fault) = each(
    (("/document/category", ""), "schema /document"),
    (("/document/category", "7"), "schema /document/category"),
    (("/document/category", `"VEX."`), "schema /document/category"),
    (("/document", "7"), "schema /document"),
  )

  expect faults_in(sample([change]), :csaf_security_advisory)
    == [fault, "6.1.27.5 /vulnerabilities/0"]
}

test "a required profile asks nothing of an object that isn't there" {
  expect faults_in("[]", each(Profile.all)) == ["schema "]
  expect faults_in(`{}`, :csaf_informational_advisory) == ["schema "]
  expect faults_in(`{}`, :csaf_vex) == ["schema ", "6.1.27.4 ", "6.1.27.11 "]
}

// What may follow a letter of a misspelled name.
table Gap   | text: Str {
  nothing   | ""
  hyphen    | "-"
  underline | "_"
  space     | " "
  no_break  | "\u{A0}"
}

// Each finding, without its position, which moves with the length of the category.
fn said_of(plan: Plan, category: Str, required: Profile?) -> List<Text> {
  advisory = plan.written().replace("csaf_vex", category).replace("csaf_base", category)
  validate(advisory, required)
    .filter(finding => finding.place.pointer != "/document/category")
    .map(finding => "{finding.check.label} {finding.place.pointer} {finding.message}")
}

test "apart from its category, an advisory gets the same findings however that's spelled" (
  plan: Plan,
  profile: Profile,
  required: Profile?,
  has_prefix: Bool,
  slips: List<(Bool, Gap)>,
) {
  letters = profile.name.trim_prefix(if has_prefix { "" } else { "csaf" }).replace("_", "")
  var spelled = ""
  for at, letter in letters.char_list() {
    (is_upper, gap) = slips.get(at) else (false, Gap.nothing)
    spelled += if is_upper { "{letter}".upper_ascii() } else { "{letter}" }
    if at < letters.size - 1 { spelled += gap.text }
  }

  expect said_of(plan, spelled, required) == said_of(plan, profile.name, required)
}
