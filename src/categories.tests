import ./samples { declared, faults, faults_in, sample }

test "a category that's missing or faulty selects no profile, and isn't reserved" {
  expect faults([("/document/category", "")]) == ["schema /document"]
  category = each(
    `"csaf_vex "`,
    `["csaf_vex"]`,
    `"csaf_vex", "category": "csaf_vex"`,
    `"VEX", "category": "VEX"`,
  )
  expect faults_in(sample([declared("HERE")]).replace(`"HERE"`, category))
    == ["schema /document/category"]
}

const reserved: List<Text> = ["6.1.26 /document/category"]

test "a profile's name is reserved however it's set out, and then selects no profile" {
  words = each("security incident response", "informational advisory", "security advisory", "v ex")
  separator = each("", " ", "-", "_", "\t", " -_", "\u{A0}", "\u{3000}")
  name = (each("", "csaf ", "cs af") + words).replace(" ", separator)
  expect faults([declared(name.upper_ascii())]) == reserved
  if Profile.from_name(name) is none { expect faults([declared(name)]) == reserved }
}

test "so is whatever else begins with csaf_, apart from csaf_base" {
  category = each("csaf_x", "cSaF_notice", "CSAF_BASE", "csaf_Base", "csaf__base", "csaf_vex2")
  expect faults([declared(category)]) == reserved
}

test "a category that's only close to those is free" {
  category = each(
    "csaf_base",
    "csaf",
    "base",
    "CSAF Base",
    "csaf-notice",
    "my csaf_vex",
    "csaf csaf vex",
    "vex csaf",
    "v.ex",
    "vexing",
    "advisory",
    "\u{17F}ecurity advisory",
    "security\u{2011}advisory",
  )

  expect faults([declared(category)]) == []
}

test "a required profile applies whatever is wrong with the category" {
  (change, fault) = each(
    (("/document/category", ""), "schema /document"),
    (("/document/category", "7"), "schema /document/category"),
    (("/document/category", `"VEX."`), "schema /document/category"),
    (("/document", "7"), "schema /document"),
  )

  expect faults_in(sample([change]), :csaf_security_advisory)
    == [fault, "6.1.27.5 /vulnerabilities/0"]
}

test "a required profile asks nothing of an object that isn't there" {
  expect faults_in("[]", each(Profile.all)) == ["schema "]
  expect faults_in(`{}`, :csaf_informational_advisory) == ["schema "]
  expect faults_in(`{}`, :csaf_vex) == ["schema ", "6.1.27.4 ", "6.1.27.11 "]
}
