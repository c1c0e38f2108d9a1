import ./samples { declared, faults, note }

const first = "/vulnerabilities/0"
const unaffected = "{first}/product_status/known_not_affected/0"
const affected = "{first}/product_status/known_affected"

// The findings of the sample as a VEX. A threat covers its unaffected product, and the group OLD
// its two affected ones, which are GW-1.0 and GW-1.0 on that product.
fn vex_faults(changes: [(Text, Text)]) -> List<Text> {
  start: List<(Text, Text)> = [
    declared("csaf_vex"),
    ("{first}/notes", "[{note("other")}]"),
    ("{first}/threats", `[{"category": "impact", "details": "d", "product_ids": ["OS"]}]`),
  ]

  faults(start + changes)
}

test "only a VEX needs cover" {
  bare: List<(Text, Text)> = [("{first}/threats", ""), ("{first}/remediations", "")]
  expect vex_faults([]) == []
  expect vex_faults(bare)
    == ["6.1.27.10 {affected}/0", "6.1.27.10 {affected}/1", "6.1.27.9 {unaffected}"]
  expect vex_faults(bare + [declared(each("csaf_security_advisory", "csaf_base"))]) == []
}

test "only a threat of category impact covers a product" {
  category = "{first}/threats/0/category"
  expect vex_faults([(category, each(`"exploit_status"`, `"target_set"`))])
    == ["6.1.27.9 {unaffected}"]
  expect vex_faults([(category, `"Impact"`)]) == ["6.1.27.9 {unaffected}", "schema {category}"]
}

test "cover doesn't pass between a relationship and its parts" {
  (named, left_out) = each((`["GW-1.0", "OS"]`, 1), (`["GW-1.0:OS"]`, 0))
  remediation = "{first}/remediations/0"
  expect vex_faults([("{remediation}/group_ids", ""), ("{remediation}/product_ids", named)])
    == ["6.1.27.10 {affected}/{left_out}"]
}

test "a product is reported each time that it's listed, even if it's undefined" {
  expect vex_faults([(affected, `["OLD", "OLD"]`)]) == [
    "6.1.1 {affected}/0",
    "6.1.27.10 {affected}/0",
    "schema {affected}/1",
    "6.1.1 {affected}/1",
    "6.1.27.10 {affected}/1",
  ]
}

test "a malformed list needs no cover and gives none" {
  malformed = each(`"OS"`, `{"a": "OS"}`)
  expect vex_faults([(affected, malformed)]) == ["schema {affected}"]
  list = "{first}/threats/0/product_ids"
  expect vex_faults([(list, malformed)]) == ["6.1.27.9 {unaffected}", "schema {list}"]
}

test "a statement covers its products whatever else is wrong with it" {
  expect vex_faults([("{first}/remediations/0/category", "")]) == ["schema {first}/remediations/0"]
}
