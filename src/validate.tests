import json
import ./model { Plan }
import ./samples { complete, faults_and_causes_in, faults_in }

test "any value of another type is an error, and upsets none of the later checks" {
  document = located.parse(complete)
  tree = json.parse(complete).tree()
  other = json.parse(each("null", "true", "7", `"s"`, "[[]]", `{"a": []}`)).tree()
  other_kind = located.parse(other.json()).root().kind()
  for id in 1..document.size() {
    value = document.value(id)
    if value.name() == "attackVector" { continue }  // CVSS's optional members aren't checked.

    pointer = value.pointer()
    var changed = copy tree
    expect changed.put_at(pointer.split('/').list()[1..], other)
    found = faults_in(changed.json())
    if value.kind() != other_kind { expect found.has("schema {pointer}") }
  }
}

test "a letter that was saved in Latin-1 is reported where it is" {
  (before, after) = complete.cut_text(`"Ann"`)
  found = validate(concat([before, `"J`, [0xFC], `rgen"`, try after]))
  expect found.map(finding => "{finding.place.position} {finding.message}")
    == ["4:20 the file must be JSON in UTF-8"]
}

// The plan's advisory has just the findings that the plain model says, in their places.
fn expect_as_modeled(plan: Plan) {
  expect faults_and_causes_in(plan.written()).sorted() == plan.expected_faults().sorted()
}

test "a whole advisory has just the findings that a plain model says, in their places" (
  plan: Plan,
) {
  expect_as_modeled(plan)
}

test "so has one that's crowded with flags, by the plain model" (plan: Plan) {
  expect_as_modeled(plan.with_only_flags())
}

test "so has a VEX in which every product needs cover, by the plain model" (plan: Plan) {
  expect_as_modeled(plan.with_all_listed())
}

test "one vulnerability's flags count for nothing in the next, by the plain model" (plan: Plan) {
  expect_as_modeled(plan.with_only_flags().with_echo())
}

test "statuses conflict across just those items that have one CVE, by the plain model" (
  plan: Plan,
) {
  expect_as_modeled(plan.with_common_product())
}

// This leaves out 6.1.4, since splitting a group with no products leaves it undefined.
fn faults_of_vulnerabilities(plan: Plan) -> List<Text> {
  faults_in(plan.written())
    .filter(fault => fault.contains(" /vulnerabilities") and not fault.starts_with("6.1.4 "))
}

test "a group means the same to flags and to cover, however it's split into definitions" (
  plan: Plan,
) {
  whole = each(plan.with_only_flags(), plan.with_all_listed())
  expect faults_of_vulnerabilities(whole.with_split_groups()) == faults_of_vulnerabilities(whole)
}
